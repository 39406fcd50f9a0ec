// Handles one connection: it reads each line, passes it to the owner, and sends the reply.
import tasks
import server/auth_throttle
import server/config
import server/listener { Connection, EndReason }
import server/rate
import ./downlink { Downlink }
import ./ending { Cause, goodbye_for, say_goodbye, turn_away }
import ./name { Name }
import ./outbox
import ./owner { Call }
import ./patch { Keys }
import ./protocol { Goodbye, PackCommand }
import ./reading { console_timeout, newcomer_timeout, pack_timeout, read_line, read_pack_line }
import ./roster { Roster, Seat }
import ./station { Order, Reply }

// Every member is sent each flash, so without a limit, one stuck button could overflow their
// outboxes. It goes by the pack's name, so it outlasts a connection.
const flash_rate = rate.Rate { name: "flashes", n: 20, per: 1s, burst: 100 }

// There are keys just if the station has a patch.
pub fn handle_connection(edit connection: Connection, tokens: config.Tokens, keys: Keys?)
    fails EndReason {
  // No order is carried out for a connection that hasn't given a valid token.
  claim never uses owner.ask except [ask_owner, disconnect]
  claim before ask_owner(request) {
    if request is :console(_) { auth_throttle.verify_token_text returned :valid(_) }
  }

  // With a patch, only a pack's own key gets its name. Without one, no name is taken over.
  claim before Roster.sign_in(pack, has_patch) {
    has_patch == (keys is not none)
      and (keys is none
        or any Keys.accepts(known, named, _) returned true {
          identical(some(known), keys) and named == pack
        })
  }

  // Nor can a connection go around the owner, or around the claims below.
  claim never uses owner.Requests except [owner.ask]
  claim never uses ask_owner except [serve_pack, serve_console]
  claim never uses Roster except [handle_pack]
  claim never uses Roster.post
  claim never uses Roster.discard_output
  claim never uses Roster.sign_out except [disconnect]

  connection.mark_idle()
  line = read_line(edit connection, newcomer_timeout) catch reason {
    return turn_away(connection.socket, goodbye_for(reason))
  }

  match protocol.parse_greeting(line) {
    some(:pack(word, key)) => {
      pack = identify(word, key, keys) catch goodbye {
        return turn_away(connection.socket, goodbye)
      }

      handle_pack(edit connection, pack, has_patch: keys is not none)
    }
    some(:console(token)) => {
      match auth_throttle.verify_token_text(connection.socket, token, tokens) {
        :valid(director) => serve_console(edit connection, director)
        :invalid => turn_away(connection.socket, :bad_token)
        :try_later => turn_away(connection.socket, :try_later)
      }
    }
    none => turn_away(connection.socket, :bad_command)
  }
}

// Wrong keys aren't throttled as wrong tokens are, or one client could lock out its whole gateway.
fn identify(word: [u8], key: [u8], keys: Keys?) -> Name fails Goodbye {
  match (name.parse(word), keys) {
    (some(pack), some(known)) if known.accepts(pack, key) => pack
    (_, some(_)) => fail :bad_key
    (some(pack), none) if key.is_empty() => pack
    (_, none) => fail :bad_command
  }
}

spec fn was_given(seat: Seat) -> Bool {
  any Roster.sign_in returned :accepted(given) { given == seat }
}

// Signs a pack in, serves it, signs it out and closes its connection. With a patch, it has given
// its key by now.
fn handle_pack(edit connection: Connection, name: Name, has_patch: Bool) fails EndReason {
  // A connection acts for just its own pack, and only once it has been given the name.
  claim before Roster.sign_in(whose, _) { whose == name and Roster.sign_in never called }
  claim before ask_owner(request) { request is :pack(from, _) and was_given(from) }
  claim before Roster.take_output(whose) { was_given(whose) }
  claim never uses Roster except [Roster.sign_in, serve_pack, disconnect]

  // With a patch, it's connected afresh before it's sent anything or asks for anything else.
  claim before Roster.take_output(_) { not has_patch or ask_owner returned _ }
  claim before ask_owner(request) {
    if has_patch and ask_owner never called { request is :pack(_, :connect) }
  }

  // It disconnects that pack as it ends, and no other.
  claim after Roster.sign_in returned :accepted(given) { disconnect(given) called }
  claim if succeeds or fails {
    not any disconnect(gone) returned _ { not was_given(gone) }
  }

  // The pack is off its channels before anything waits for it to read.
  claim before Downlink.finish(_) { disconnect returned _ }
  claim before Connection.send(_, _) { disconnect returned _ }

  socket = connection.socket
  seat = match Roster.sign_in(name, has_patch) {
    :accepted(given) => given
    :name_taken => return turn_away(socket, :name_taken)
    :full => return turn_away(socket, :station_full)
  }

  pack = SignedInPack { seat }
  ending.close_lingering(name)
  var downlink = Downlink(socket)
  cause = Cause.goodbye(serve_pack(edit connection, edit downlink, seat, has_patch)) catch reason {
    Cause.failure(reason)
  }

  was_latest = disconnect(seat)
  pack.cancel_cleanup()
  if not was_latest { return ending.close_replaced(downlink, cause) }
  if has_patch { ending.close_when_back(name, socket) }
  ending.linger(edit connection, downlink, cause)
}

// If a pack's connection panics or is stopped, this is dropped, and that runs the cleanup.
unique type SignedInPack { seat: Seat } cleanup disconnect(seat)

// The name is freed last, so that a new pack of that name can't inherit this one's channels. If the
// name has been taken over, neither step does anything, and this returns false.
fn disconnect(seat: Seat) -> Bool {
  claim before owner.ask(request) { request == :pack(seat, :disconnect) }
  claim before Roster.sign_out(freed) {
    freed == seat and owner.ask(:pack(seat, :disconnect)) returned _
  }

  claim Roster.sign_out(seat) called

  // This only goes unanswered once the owner has stopped, and the channels are gone with it.
  _ = tasks.uncanceled(forever, () => owner.ask(:pack(seat, :disconnect)))
  was_latest = Roster.holds(seat)
  Roster.sign_out(seat)
  was_latest
}

// Whether the socket has been offered what's unsent, since the last wait for a line and since
// anything was added.
spec fn has_offered_all() -> Bool {
  Downlink.send_what_fits returned _
    and (after Downlink.add returned _ { Downlink.send_what_fits returned _ })
    and (after Connection.read_line returned _ { Downlink.send_what_fits returned _ })
    and (after Connection.read_line failed _ { Downlink.send_what_fits returned _ })
    and (after Connection.read_line_or returned _ { Downlink.send_what_fits returned _ })
    and (after Connection.read_line_or failed _ { Downlink.send_what_fits returned _ })
}

// Carries out a pack's commands and sends its notices, until there's a reason to stop.
fn serve_pack(
  edit connection: Connection,
  edit downlink: Downlink,
  seat: Seat,
  has_patch: Bool,
) -> Goodbye fails EndReason {
  proved require downlink.socket == connection.socket

  // What's taken from its outbox is put in line for its socket before any more is taken.
  claim before Roster.take_output(_) {
    after Roster.take_output returned some(taken) {
      any Downlink.add(_, added) returned _ { added.starts_with(taken) }
    }
  }

  // Whenever it waits for a line, it has offered its socket all that's unsent, and knows whether
  // any is left. There's no other Downlink, and no other way to wait for the socket.
  claim before Connection.read_line(_, _) { has_offered_all() }
  claim before Connection.read_line_or(_, _, _, _) { has_offered_all() }
  claim before Net.write_some(socket, _) { socket == old connection.socket }
  claim before read_pack_line(_, _, _, is_behind) {
    last Downlink.send_what_fits(offered) returned _ and is_behind == offered.is_behind()
  }

  claim never uses Downlink.new
  claim never uses network except [
    Connection.read_line,
    Connection.read_line_or,
    Downlink.send_what_fits,
  ]

  // Nothing waits for it to read.
  claim never uses Connection.send
  claim never uses Downlink.finish

  connection.idle_timeout = forever  // line_due takes its place.
  var reply = protocol.format_reply(if has_patch { ask_owner(:pack(seat, :connect)) } else { :ok })
  var line_due = Clock.monotonic() + pack_timeout
  while Roster.holds(seat) {
    // The notices that a command caused go out before its reply. Others stay in the outbox while
    // the socket is full.
    if not reply.is_empty() or not downlink.is_behind() {
      if downlink.unsent.size > outbox.max_size { return :too_slow }
      notices = Roster.take_output(seat) else return :too_slow
      downlink.add(notices + replace(edit reply, ""))
    }

    downlink.send_what_fits()
    connection.mark_idle()
    line = read_pack_line(edit connection, seat, line_due, downlink.is_behind()) else continue
    if not Roster.holds(seat) { break }  // Its flash mustn't even count toward the name's limit.
    line_due = Clock.monotonic() + pack_timeout

    // The client may be speaking some other protocol, so nothing after a bad line is run.
    command = protocol.parse_pack_command(line) else return :bad_command
    reply = protocol.format_reply(run_pack_command(seat, command))
  }

  :replaced
}

fn run_pack_command(seat: Seat, command: PackCommand) -> Reply fails EndReason {
  :action(action) = command else return :ok
  if action is :flash(_) and not rate.spend(flash_rate, seat.pack, 1) { return :refused(:too_fast) }

  ask_owner(:pack(seat, action))
}

fn serve_console(edit connection: Connection, director: Str) fails EndReason {
  // A console can't act for a pack, or take its notices.
  claim before ask_owner(request) { request is :console(_) }
  claim never uses Roster

  // The owner is only given the order on the console's latest line, and only once.
  claim before owner.ask(request) {
    request is :console(order)
      and last Connection.read_line returned line
      and protocol.gives_order(line, order)
  }

  claim before owner.ask(_) {
    after owner.ask returned _ { Connection.read_line returned _ }
  }

  connection.idle_timeout = console_timeout
  connection.send(protocol.format_reply(:ok))
  loop {
    connection.mark_idle()
    command = protocol.parse_console_command(read_line(edit connection, console_timeout))
      else return say_goodbye(edit connection, :bad_command)
    reply: Reply = match command {
      :ping => :ok
      :order(order) => ask_owner(:console(order))
    }

    if command is :order(order) and reply is :ok { log_change(director, order) }
    connection.send(protocol.format_reply(reply))
  }
}

fn log_change(director: Str, order: Order) {
  match order {
    :list | :packs | :limit(_, none) => {}
    :cut(channel) => Log.line("{director} forced the talkers off {channel}")
    :limit(channel, some(limit)) => Log.line("{director} set the limit of {channel} to {limit}")
    :patch(pack, channel) => Log.line("{director} patched {pack} to {channel}")
    :unpatch(pack, channel) => Log.line("{director} unpatched {pack} from {channel}")
  }
}

fn ask_owner(request: Call) -> Reply fails EndReason {
  claim before owner.ask(asked) { asked == request }

  owner.ask(request) else fail :draining
}
