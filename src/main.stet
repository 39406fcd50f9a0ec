// CONSOLE_TOKENS=NAME:TOKEN partyline --listen HOST:PORT [--patch FILE] NAME:LIMIT...
//
// A base station for party-line beltpacks. README.md describes its protocol.

// A panic in the owner or the roster would end the whole show.
must only panic explicitly

import cli
import net
import tasks
import server/listener
import server/mailbox
import ./capacity
import ./channel { Limit, parse_limit }
import ./ending
import ./name { Name }
import ./owner { Requests }
import ./patch { Keys }
import ./roster { Roster }
import ./session
import ./station { Station }
import ./tokens

// The channels hear only the requests that come from a connection, by way of the mailbox.
claim never uses Requests except [owner.ask, owner.run]
claim never uses mailbox.call except [owner.ask]
claim never uses owner.ask except [session.handle_connection]
claim never uses Station.handle except [owner.answer]
claim before owner.answer(_, _) inside mailbox.serve_batches { true }

// A base station for party-line beltpacks. Set CONSOLE_TOKENS to NAME:TOKEN for the console.
data Options {
  channels: List<Text>,  // each channel, and how many may talk on it at once, as in stage:2
  listen: net.Address,   // where packs and consoles connect
  patch: cli.File?,      // the show's packs, with a line of NAME KEY CHANNEL... for each
}

Options is cli.Cli { channels as "NAME:LIMIT" }

fn parse_channel(argument: Str) -> (Name, Limit)? {
  (name, limit) = argument.cut(':')
  (try Name.of(name), try parse_limit(try limit))
}

fn parse_station(arguments: [Text]) -> Station fails cli.Error {
  if arguments.is_empty() { fail cli.invalid("partyline", "name at least one channel") }
  var station = Station()
  for argument in arguments {
    (name, limit) = parse_channel(argument)
      else fail cli.invalid("partyline", "{argument} isn't a name and a limit, such as stage:2")
    if not station.add_channel(name, limit) {
      fail cli.invalid("partyline", "there are two channels named {name}")
    }
  }

  station
}

// Runs the station until it's told to stop. The caller provides Requests and Roster.
pub fn run(room: Size) {
  Options { channels, listen: address, patch: file } = cli.read<Options>("partyline")
  var station = parse_station(channels)
  console_tokens = tokens.from_env()
  var keys: Keys? = none
  if file is some(given) {
    (patched, known) = patch.read(given, station.channels.map(channel => channel.name), room)
    station = station.with_patch(patched)
    keys = known
  }

  has_listened = listener.serve(
    address.host,
    address.port,
    capacity.listener_options(has_patch: keys is not none),
    port => Console.line("listening on {address.line_with_port(port)}"),
    connection => session.handle_connection(edit connection, console_tokens, keys),
    ending.on_end,
    background: () => owner.run(station),
  )
  if not has_listened { tasks.quit(1) }
}

// The exit code is 2 for a bad option, and 1 for any other failure.
pub fn main() {
  room = capacity.room_for_packs()
  if room < roster.max_packs { Log.line("there's only memory and files for {room} packs") }
  with Requests = mailbox.new(), Roster = roster.new(room) { run(room) }
}
