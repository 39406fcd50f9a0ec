// A connection that has ended lingers for some seconds, so that its client can read the last that
// it was sent. Meanwhile it keeps one of the listener's slots, and there aren't two for each pack.
// So with a patch, only a pack's latest connection may linger, and only until its next one.
import net
import ./name { Name }

shared port Latest = Connections { begin, end }

default Latest = Connections {}

data Connection { socket: net.ConnId, has_ended: Bool = false }

type Connections { by_pack: Map<Name, Connection> = Map() }

// Returns the pack's previous socket, if that connection has ended.
fn Connections.begin(edit self, pack: Name, socket: net.ConnId) -> net.ConnId? {
  previous = copy @by_pack.get(pack)
  @by_pack[pack] = Connection { socket }
  if previous is some(last) and last.has_ended { last.socket } else { none }
}

// Returns whether it was the pack's latest.
fn Connections.end(edit self, pack: Name, socket: net.ConnId) -> Bool {
  edit latest = @by_pack.get(pack) else panic("the connection never began")
  if latest.socket == socket { latest.has_ended = true }
  latest.socket == socket
}

// Call this once a connection has given the pack's key. One that hasn't ended yet is left to find
// that it's replaced, and to say so.
pub fn displace(pack: Name, newcomer: net.ConnId) {
  if Latest.begin(pack, newcomer) is some(socket) { hang_up(socket) }
}

// Call this as that connection ends.
pub fn is_allowed(pack: Name, socket: net.ConnId) -> Bool { Latest.end(pack, socket) }

// Frees a connection's slot at once. The system goes on trying to deliver what the socket took.
pub fn hang_up(socket: net.ConnId) {
  Net.shutdown(socket)  // So the client sees a clean end, even if unread input then resets it.
  Net.close(socket)
}
