// What's on its way to one pack, from its outbox to its socket. Sending never waits while the pack
// is on its channels, so its commands are still read when it's behind.
import net
import tasks
import server/listener { EndReason }

pub const write_timeout = 5s

// It can't be copied, so what's been added can only be sent from here.
pub unique type Downlink {
  pub readonly socket: net.ConnId,
  pub readonly unsent: List<u8> = [],
  moved_at: MonotonicTime,  // when the socket last took something, or had nothing left to take
}
  claim every method { @socket == old @socket }

pub fn Downlink.new(socket: net.ConnId) -> Downlink {
  claim result.socket == socket and result.unsent.is_empty()

  Downlink { socket, moved_at: Clock.monotonic() }
}

pub fn Downlink.is_behind(self) -> Bool { not @unsent.is_empty() }

pub fn Downlink.add(edit self, text: Str) {
  claim @unsent == old @unsent + text.bytes

  if not @is_behind() { @moved_at = Clock.monotonic() }
  @unsent.extend(text)
}

// Fails if the socket has closed, or has taken nothing for too long.
pub fn Downlink.send_what_fits(edit self) fails EndReason {
  // Just what the socket took is given up, so nothing is sent twice or skipped.
  claim before Net.write_some(socket, bytes) { socket == old @socket and bytes == old @unsent }
  claim Net.write_some.calls.size <= 1
  claim if succeeds and (old self).is_behind() {
    any Net.write_some returned :sent(count) { @unsent == (old @unsent)[count..] }
  }

  claim if not (old self).is_behind() { not @is_behind() }

  if not @is_behind() { return }
  :sent(count) = Net.write_some(@socket, @unsent) else fail :aborted
  @unsent.remove_range(0, count)
  now = Clock.monotonic()
  if count > 0 { @moved_at = now }
  if now - @moved_at >= write_timeout { fail :aborted }
}

// Waits for the socket to take the rest, once the pack is off its channels.
pub fn Downlink.finish(take self) fails EndReason {
  claim before Net.write(socket, bytes) { socket == @socket and bytes == @unsent }
  claim if succeeds and @is_behind() { Net.write returned :sent }

  if not @is_behind() { return }
  if tasks.limit_waits(write_timeout, () => Net.write(@socket, @unsent)) is not :sent {
    fail :aborted
  }
}
