// How a connection is closed. It keeps one of the listener's slots until then, and there aren't two
// for each pack, so not all of them are given time to read what they were last sent.
//
//     The connection      Closed by       Gets its bye     Time to read    Is reset
//     never signed in     turn_away       at once          none            if it goes on sending
//     has been replaced   close_replaced  if there's room  none            if its socket is full
//     is a pack's latest  linger          after the rest   5 seconds       if that runs out
//     is a console's      the listener    after the rest   while it reads  if it stalls
//
// The exceptions are in `goodbye_for`: there's no `bye` for a client that hung up, and a connection
// that has broken, stalled or panicked is just reset.
import net
import server/listener { Connection, EndReason }
import ./downlink { Downlink }
import ./name { Name }
import ./protocol { Goodbye }

// Why a pack is no longer being served. Either the station chose to stop, or a read or write
// failed.
pub type Cause = goodbye(Goodbye) | failure(EndReason)

// The socket that each pack of a patch last left lingering. Closing one that has closed since does
// nothing.
shared port Lingering = Sockets { add, remove }

default Lingering = Sockets {}

type Sockets { by_pack: Map<Name, net.ConnId> = Map() }

fn Sockets.add(edit self, pack: Name, socket: net.ConnId) { @by_pack[pack] = socket }

fn Sockets.remove(edit self, pack: Name) -> net.ConnId? { @by_pack.swap_remove(pack) }

// It has been sent nothing, so its socket has room. Left to the listener, it would keep its slot
// for as long as it went on sending.
pub fn turn_away(socket: net.ConnId, goodbye: Goodbye?) {
  if goodbye is some(given) { _ = Net.write_some(socket, protocol.format_goodbye(given)) }
  hang_up(socket)
}

// Nothing waits for it, or a few stuck ones could keep the next pack out.
pub fn close_replaced(take downlink: Downlink, cause: Cause) fails EndReason {
  goodbye: Goodbye = match cause {
    :goodbye(given) => given
    :failure(_) => :replaced
  }

  downlink.add(protocol.format_goodbye(goodbye))
  downlink.send_what_fits()
  if downlink.is_behind() { net.reset(downlink.socket) } else { hang_up(downlink.socket) }
}

// Waits for the pack to read what was being sent, and leaves the closing to the listener.
pub fn linger(edit connection: Connection, take downlink: Downlink, cause: Cause) fails EndReason {
  if cause is not :failure(:aborted) { downlink.finish() }
  match cause {
    :goodbye(goodbye) => say_goodbye(edit connection, goodbye)
    :failure(reason) => fail reason  // The listener then calls `on_end`.
  }
}

// With a patch, a connection lingers only until its pack is back, so each pack keeps one slot at
// most. Call this before it starts to linger, and `close_lingering` as the pack signs in.
pub fn close_when_back(pack: Name, socket: net.ConnId) { Lingering.add(pack, socket) }

pub fn close_lingering(pack: Name) {
  if Lingering.remove(pack) is some(socket) { hang_up(socket) }
}

pub fn say_goodbye(edit connection: Connection, goodbye: Goodbye) fails EndReason {
  connection.send(protocol.format_goodbye(goodbye))
}

// The listener calls this whenever a connection ends, unless its handler returned normally.
pub fn on_end(socket: net.Conn, reason: EndReason) {
  if goodbye_for(reason) is some(goodbye) {
    _ = Net.write(socket, protocol.format_goodbye(goodbye))
  }
}

pub fn goodbye_for(reason: EndReason) -> Goodbye? {
  match reason {
    :full => :station_full
    :idle => :silent
    :too_long => :bad_command
    :draining => :shutting_down
    :stopped(_) | :closed | :aborted => none
  }
}

// Frees a connection's slot at once. The system goes on trying to deliver what the socket took.
fn hang_up(socket: net.ConnId) {
  Net.shutdown(socket)  // So the client sees a clean end, even if unread input then resets it.
  Net.close(socket)
}
