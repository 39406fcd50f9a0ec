// The lines that clients and the station send each other. README.md describes them.
import ./channel { Event, Listing, parse_limit }
import ./name { Name }
import ./station { Action, Order, PackListing, Reply }

pub const max_line_size = 256

// A connection's first line. A pack's words aren't checked yet, since a patch changes what a bad
// one is told. Its key is empty if it gave none.
pub type Greeting = pack(name: List<u8>, key: List<u8>) | console(token: Text)

pub type PackCommand = ping | action(Action)
pub type ConsoleCommand = ping | order(Order)

// Why the station ends a connection.
pub type Goodbye =
  | bad_command
  | bad_key
  | bad_token
  | try_later
  | name_taken
  | replaced
  | station_full
  | silent
  | too_slow
  | shutting_down

pub fn parse_greeting(line: [u8]) -> Greeting? {
  match line.words().list() {
    ["pack", name] => :pack(name, [])
    ["pack", name, key] => :pack(name, key)
    ["console", token] => :console(try token.utf8())
    else => none
  }
}

pub fn parse_pack_command(line: [u8]) -> PackCommand? {
  match (try line.utf8()).words().list() {
    ["ping"] => :ping
    ["join", channel] => :action(:join(channel))
    ["leave", channel] => :action(:leave(channel))
    ["talk", channel] => :action(:talk(channel))
    ["release"] => :action(:release)
    ["flash", channel] => :action(:flash(channel))
    else => none
  }
}

// Whether a console's line gives this order, as README.md words it.
pub spec fn gives_order(line: [u8], order: Order) -> Bool {
  match order {
    :list => line.word_list() == ["list".bytes]
    :packs => line.word_list() == ["packs".bytes]
    :cut(channel) => line.word_list() == ["cut".bytes, channel.bytes]
    :limit(channel, limit) => {
      words = line.word_list()
      words.size == 3
        and words[..2] == ["limit".bytes, channel.bytes]
        and if parsed_int(words[2]) is some(number) and 1 <= number <= Int.max_value() {
          limit == number
        } else {
          limit is none
        }
    }
    :patch(pack, channel) => line.word_list() == ["patch".bytes, pack.bytes, channel.bytes]
    :unpatch(pack, channel) => line.word_list() == ["unpatch".bytes, pack.bytes, channel.bytes]
  }
}

pub fn parse_console_command(line: [u8]) -> ConsoleCommand? {
  claim if result is some(:order(order)) { gives_order(line, order) }

  match (try line.utf8()).words().list() {
    ["ping"] => :ping
    ["list"] => :order(:list)
    ["packs"] => :order(:packs)
    ["cut", channel] => :order(:cut(channel))
    ["limit", channel, limit] => :order(:limit(channel, parse_limit(limit)))
    ["patch", pack, channel] => :order(:patch(pack, channel))
    ["unpatch", pack, channel] => :order(:unpatch(pack, channel))
    else => none
  }
}

pub fn format_reply(reply: Reply) -> Text {
  match reply {
    :ok | :unchanged => "ok\n"
    :listed(listings) => "{listings.map(format_listing).join("")}ok\n"
    :listed_packs(listings) => "{listings.map(format_pack).join("")}ok\n"
    :refused(refusal) => "error {refusal.name}\n"
  }
}

fn format_listing(listing: Listing) -> Text {
  channel = listing.name
  var text = "channel {channel} {listing.limit}\n"
  for pack in listing.talkers { text.add("talking {channel} {pack}\n") }
  for index, pack in listing.waiting { text.add("waiting {channel} {index + 1} {pack}\n") }
  for light in listing.lights {
    text.add("flashed {channel} {light.number} {light.from} {light.at.seconds()}\n")
  }

  text
}

fn format_pack(listing: PackListing) -> Text {
  pack = listing.name
  var text = "pack {pack} {if listing.is_online { "online" } else { "offline" }}\n"
  for membership in listing.channels {
    text.add(
      "patched {pack} {membership.channel} {if membership.is_member { "in" } else { "out" }}\n"
    )
  }

  text
}

// A notice's line, as README.md gives it.
pub spec fn event_line(channel: Name, event: Event) -> [u8] {
  match event {
    :standing(:talking) => "talking ".bytes + channel.bytes + ['\n']
    :standing(:waiting(place)) =>
      "waiting ".bytes + channel.bytes + [' '] + signed_decimal(place) + ['\n']
    :standing(:off) => "off ".bytes + channel.bytes + ['\n']
    :cut => "cut ".bytes + channel.bytes + ['\n']
    :patched => "patched ".bytes + channel.bytes + ['\n']
    :unpatched => "unpatched ".bytes + channel.bytes + ['\n']
    :light(light) => {
      "light ".bytes
        + channel.bytes
        + [' ']
        + signed_decimal(light.number)
        + [' ']
        + light.from.bytes
        + ['\n']
    }
  }
}

pub fn format_event(channel: Name, event: Event) -> Text {
  claim result.bytes == event_line(channel, event)

  match event {
    :standing(:talking) => "talking {channel}\n"
    :standing(:waiting(place)) => "waiting {channel} {place}\n"
    :standing(:off) => "off {channel}\n"
    :cut => "cut {channel}\n"
    :patched => "patched {channel}\n"
    :unpatched => "unpatched {channel}\n"
    :light(light) => "light {channel} {light.number} {light.from}\n"
  }
}

pub fn format_goodbye(goodbye: Goodbye) -> Text { "bye {goodbye.name}\n" }
