// One connection of a pack in a simulated show, and what it heard on its socket. The checks here go
// by the pack's own commands and their replies, and not by who the station thinks is a member.
import server/scenarios { write_bytes }

// Who flashed on each channel so far, in order.
pub type Flashers = Map<Text, List<Text>>

// A command, with the flashes so far when it was sent, and when the pack stopped listening.
data Command { text: Text, before: Flashers, after: Flashers }

pub type Link { pub readonly pack: Text, commands: List<Command> = [], heard: Text = "" }

pub fn Link.new(pack: Str) -> Link { Link { pack } }

// Sends these lines together, and waits for their replies.
pub fn Link.send(edit self, lines: Str, flashers: fn() -> Flashers) {
  before = flashers()
  reply = write_bytes(@pack, lines, 200ms)
  expect not reply.is_closed()
  @heard.add(reply.bytes().utf8_lossy())
  after = flashers()
  for text in lines.lines() { @commands.push(Command { text, before, after }) }
}

fn count(flashers: Flashers, channel: Str) -> Int { flashers.get(channel)?.size else 0 }

// Checks what the pack heard of one channel, given everyone who flashed on it in the whole show.
pub fn Link.check(self, channel: Str, flashers: [Text]) {
  var answered = 0, is_member = false
  var latest: Int? = none  // the last light that it has seen since it joined
  var joined_by = 0        // No more lights than this came before it joined.
  var has_seen_own = false
  for line in @heard.lines() {
    command = @commands.get(answered)
    match line.words().list() {
      ["light", on, digits, from] if on == channel => {
        // A light may come between a join and its reply.
        expect is_member or command?.text == "join {channel}"
        number = digits.to_int() else panic("a light has no number")
        expect flashers.get(number - 1) == from
        if latest is some(previous) {
          expect number == previous + 1
        } else if is_member {
          expect number <= joined_by + 1
        }

        latest = number
        if command is some(sent) and from == @pack and number > count(sent.before, channel) {
          has_seen_own = true
        }
      }
      ["talking" | "waiting" | "off" | "cut", on, ..] if on == channel => expect is_member
      ["ok" | "error", ..] => {
        sent = command else panic("there's a reply to no command")

        // It has seen every light that arrived before it sent this command.
        if is_member {
          expect (latest else joined_by) >= count(sent.before, channel)
        }

        if sent.text == "talk {channel}" or sent.text == "flash {channel}" {
          expect line == if is_member { "ok" } else { "error not_member" }
        }

        if sent.text == "flash {channel}" and is_member { expect has_seen_own }
        if sent.text == "leave {channel}" { (is_member, latest) = (false, none) }
        if sent.text == "join {channel}" and not is_member {
          (is_member, joined_by) = (true, count(sent.after, channel))
        }

        (answered, has_seen_own) = (answered + 1, false)
      }
      else => {}
    }
  }

  expect answered == @commands.size
}
