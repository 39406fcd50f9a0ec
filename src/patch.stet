// The patch file, which lists the show's packs, with each one's key and channels.
import cli
import io
import sha256
import server/config
import ./name { Name }

const blanks = ascii_set(" \t")
const byte_order_mark = "\u{feff}"  // Some editors begin a file with one.

type Key = Text where 16 <= it.size <= 64 and it.bytes.all(byte => byte is '!'..='~')

// The channels of each pack, in the file's order.
pub type Patch = Map<Name, Set<Name>>

// No other module can read a key, so none can print one.
pub type Keys { by_pack: Map<Name, Key> = Map() }

pub fn Keys.accepts(self, pack: Name, key: [u8]) -> Bool {
  claim result == (@by_pack.get(pack) is some(own) and own.bytes == key)

  @by_pack.get(pack) is some(own) and sha256.constant_time_eq(own, key)
}

// It holds none of the line's words, since any of them may be a key that's in the wrong place.
data BadLine { number: Int, flaw: Flaw }

table Flaw        | phrase: Literal {
  bad_name        | "has a bad name"
  bad_key         | "has a bad or missing key"
  repeated_name   | "repeats an earlier name"
  unknown_channel | "has an unknown channel"
}

// Fails in a way that makes main exit with 2.
pub fn read(file: cli.File, channels: [Name], room: Size) -> (Patch, Keys) {
  claim if succeeds { 1 <= result.0.size <= room }

  // Knowing a channel's name gets nobody in.
  claim if succeeds {
    every pack: Name {
      every channel in channels { not result.1.accepts(pack, channel.bytes) }
    }
  }

  contents = io.read(file.path()) catch e { fail config.invalid("--patch", "{e}") }
  (patch, keys) = parse(contents, channels) catch e {
    fail config.invalid("--patch", "line {e.number} {e.flaw.phrase}")
  }

  if patch.is_empty() { fail config.invalid("--patch", "the file has no packs") }
  if patch.size > room {
    fail config.invalid("--patch", "the file has {patch.size} packs, and there's room for {room}")
  }

  (patch, keys)
}

fn parse(contents: [u8], channels: [Name]) -> (Patch, Keys) fails BadLine {
  var patch: Patch = Map(), keys = Keys {}
  unmarked = contents.strip_prefix(byte_order_mark) else contents
  for index, line in unmarked.lines() {
    words = line.split_in(blanks).filter(word => not word.is_empty())
    if words.is_empty() or line.starts_with("#") { continue }

    number = index + 1
    pack = name.parse(words[0]) else fail BadLine { number, flaw: :bad_name }
    key = parse_key(words.get(1)) else fail BadLine { number, flaw: :bad_key }

    // If the key was left out, the first channel would pass for it.
    if channels.any(channel => channel == key) { fail BadLine { number, flaw: :bad_key } }
    if patch.has(pack) { fail BadLine { number, flaw: :repeated_name } }

    var patched = Set<Name>()
    for word in words[2..] {
      channel = channels.first_where(known => known.bytes == word)
        else fail BadLine { number, flaw: :unknown_channel }
      patched.add(channel)
    }

    keys.by_pack[pack] = key
    patch[pack] = patched
  }

  (patch, keys)
}

fn parse_key(word: [u8]?) -> Key? { Key.of(try (try word).utf8()) }
