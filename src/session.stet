// Handles one connection: it reads each line, passes it to the owner, and sends the reply.
import net
import tasks
import server/auth_throttle
import server/config
import server/listener { Connection, EndReason }
import ./name { Name }
import ./owner
import ./protocol { Goodbye, max_line_size }
import ./roster { Roster }
import ./station { Reply, Request }

// A pack with a dead battery or out of range closes nothing, so only its silence shows that it's
// gone.
const pack_idle_timeout = 10s
const console_idle_timeout = 10m

pub const options: listener.Options = listener.Options {
  idle_timeout: pack_idle_timeout,
  write_timeout: 5s,  // A pack's commands aren't read while a write to it is stuck.
  files_per_connection: 0,
  shutdown_timeout: 4s,
}

pub fn handle_connection(edit connection: Connection, tokens: config.Tokens) fails EndReason {
  connection.mark_idle()
  match protocol.parse_greeting(connection.read_line(max_line_size)) {
    some(:pack(name)) => serve_pack(edit connection, name)
    some(:console(token)) => {
      match auth_throttle.verify_token_text(connection.socket, token, tokens) {
        :valid(director) => serve_console(edit connection, director)
        :invalid => say_goodbye(edit connection, :bad_token)
        :try_later => say_goodbye(edit connection, :try_later)
      }
    }
    none => say_goodbye(edit connection, :bad_command)
  }
}

// However a pack's connection ends, even in a panic, this is dropped, and that runs the cleanup.
unique type SignedInPack { name: Name } cleanup disconnect(name)

// The name is freed last, so that a new pack of that name can't inherit this one's channels.
fn disconnect(pack: Name) {
  // This only goes unanswered once the owner has stopped, and the channels are gone with it.
  _ = tasks.uncanceled(forever, () => owner.ask(:pack(pack, :disconnect)))
  Roster.sign_out(pack)
}

fn serve_pack(edit connection: Connection, name: Name) fails EndReason {
  if not Roster.sign_in(name) { return say_goodbye(edit connection, :name_taken) }
  pack = SignedInPack { name }
  connection.send(protocol.format_reply(:ok))
  loop {
    send_notices(edit connection, pack.name)
    connection.mark_idle()
    line = connection.read_line_or(
      max_line_size,
      roster.output_added(name),
      () => Roster.has_output(name),
    ) else continue

    reply: Reply = match protocol.parse_pack_command(line) {
      some(:ping) => :ok
      some(:action(action)) => ask_owner(:pack(pack.name, action))
      // The client may be speaking some other protocol, so its later lines mustn't run.
      none => return say_goodbye(edit connection, :bad_command)
    }

    send_notices(edit connection, pack.name)  // What a command caused comes before its reply.
    connection.send(protocol.format_reply(reply))
  }
}

fn send_notices(edit connection: Connection, pack: Name) fails EndReason {
  if Roster.has_output(pack) { connection.send(Roster.take_output(pack)) }
}

fn serve_console(edit connection: Connection, director: Str) fails EndReason {
  connection.idle_timeout = console_idle_timeout
  connection.send(protocol.format_reply(:ok))
  loop {
    connection.mark_idle()
    command = protocol.parse_console_command(connection.read_line(max_line_size))
      else return say_goodbye(edit connection, :bad_command)
    reply: Reply = match command {
      :ping => :ok
      :order(order) => ask_owner(:console(order))
    }

    if command is :order(:cut(channel)) and reply is :ok {
      Log.line("{director} forced the talkers off {channel}")
    }

    connection.send(protocol.format_reply(reply))
  }
}

fn ask_owner(request: Request) -> Reply fails EndReason { owner.ask(request) else fail :draining }

fn say_goodbye(edit connection: Connection, goodbye: Goodbye) fails EndReason {
  connection.send(protocol.format_goodbye(goodbye))
}

// The listener calls this whenever a connection ends, unless handle_connection returned normally.
pub fn on_end(socket: net.Conn, reason: EndReason) {
  goodbye: Goodbye = match reason {
    :full => :station_full
    :idle => :silent
    :too_long => :bad_command
    :draining => :shutting_down
    :stopped(_) | :closed | :aborted => return
  }

  _ = Net.write(socket, protocol.format_goodbye(goodbye))
}
