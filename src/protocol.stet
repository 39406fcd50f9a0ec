// The lines that clients and the station send each other. README.md describes them.
import ./channel { Notice }
import ./name { Name }
import ./station { Action, Reply }

pub const max_line_size = 256

// A connection's first line.
pub type Greeting = pack(Name)

pub type PackCommand = ping | action(Action)

// Why the station ends a connection.
pub type Goodbye = bad_command | name_taken | station_full | silent | shutting_down

pub fn parse_greeting(line: [u8]) -> Greeting? {
  match (try line.utf8()).words().list() {
    ["pack", name] => :pack(try Name.of(name))
    else => none
  }
}

pub fn parse_pack_command(line: [u8]) -> PackCommand? {
  match (try line.utf8()).words().list() {
    ["ping"] => :ping
    ["join", channel] => :action(:join(channel))
    ["leave", channel] => :action(:leave(channel))
    ["talk", channel] => :action(:talk(channel))
    ["release"] => :action(:release)
    ["flash", channel] => :action(:flash(channel))
    else => none
  }
}

pub fn format_reply(reply: Reply) -> Text {
  match reply {
    :ok => "ok\n"
    :refused(refusal) => "error {refusal.name}\n"
  }
}

pub fn format_notice(notice: Notice) -> Text {
  match notice.event {
    :standing(:talking) => "talking {notice.channel}\n"
    :standing(:waiting(place)) => "waiting {notice.channel} {place}\n"
    :standing(:off) => "off {notice.channel}\n"
    :light(light) => "light {notice.channel} {light.number} {light.from}\n"
  }
}

pub fn format_goodbye(goodbye: Goodbye) -> Text { "bye {goodbye.name}\n" }
