// Reads a connection's next line, which has to arrive in time. Only a whole line counts, or a pack
// that dribbled bytes could keep a floor for good. The listener's own timeouts won't do for that,
// since they start again at each byte.
import tasks
import server/listener { Connection, EndReason }
import ./protocol { max_line_size }
import ./roster { Roster, Seat }

// A pack with a dead battery or out of range closes nothing, so only its silence shows that it's
// gone.
pub const pack_timeout = 10s
pub const newcomer_timeout = 10s  // for a connection's first line
pub const console_timeout = 10m

const last_look = 100ms   // to read a line that arrived in time, while the station was busy
const write_retry = 50ms  // how often a full socket is tried again

// For a newcomer or a console, which is sent nothing while it's waited for.
pub fn read_line(edit connection: Connection, timeout: Duration) -> List<u8> fails EndReason {
  due = Clock.monotonic() + timeout
  loop {
    line = look(due, forever, _ => connection.read_line(max_line_size)) else continue
    return line
  }
}

// Returns none if it may be time to send something first, or the name has been taken over.
pub fn read_pack_line(
  edit connection: Connection,
  seat: Seat,
  due: MonotonicTime,
  is_behind: Bool,
) -> List<u8>? fails EndReason {
  look(due, if is_behind { write_retry } else { forever }, is_last => {
    // A steady stream of notices mustn't put off the end of the last look.
    wakes_for_output = not is_behind and not is_last
    connection.read_line_or(
      max_line_size,
      roster.output_added(seat.pack),
      () => not Roster.holds(seat) or (wakes_for_output and Roster.has_output(seat.pack)),
    )
  })
}

// Lets `read` wait once, until the line is due or for `longest`, and returns none if it timed out.
// That can happen though the line arrived in time, if the station was held up. So only the last
// look, which is taken once the time is up, fails with `:idle`. `read` is told if it's that one.
fn look(
  due: MonotonicTime,
  longest: Duration,
  read: fn(Bool) -> List<u8>? fails EndReason,
) -> List<u8>? fails EndReason {
  time_left = due - Clock.monotonic()
  is_last = time_left < last_look
  limit = if is_last { last_look } else { min(time_left, longest) }
  tasks.limit_waits(limit, () => read(is_last)) catch :idle {
    if is_last { fail :idle }
    none
  }
}
