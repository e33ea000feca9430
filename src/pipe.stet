// Writes to a connection's socket. It never waits to write, and it knows when the caller is behind.
import net
import runtime
import tasks
import server/listener

const write_timeout = 60s

// How often a connection that's waiting to write looks at how its caller is getting on.
const poll_interval = 100ms

// The last write found too little room. `unread` is what the network then held for the caller,
// which has read nothing since `stuck_since`.
data Blockage { at: MonotonicTime, idle_time: Duration, unread: Int, stuck_since: MonotonicTime }

pub type Pipe { socket: net.ConnId, blockage: Blockage? = none }

pub fn Pipe.new(socket: net.ConnId) -> Pipe { Pipe { socket } }

pub fn Pipe.is_blocked(self) -> Bool { @blockage is not none }

// Returns how many of the bytes there was room for.
pub fn Pipe.write(edit self, bytes: [u8]) -> Size {
  :sent(count) = Net.write_some(@socket, bytes) else fail listener.EndReason.aborted
  before = @blockage.take()
  if count == bytes.size { return count }

  at = Clock.monotonic()
  unread = Net.unacked_bytes(@socket)
  stuck_since = if count == 0 and before is some(last) and last.unread <= unread {
    last.stuck_since
  } else {
    at
  }

  if at - stuck_since >= write_timeout { fail listener.EndReason.aborted }
  @blockage = Blockage { at, idle_time: idle_time(), unread, stuck_since }
  count
}

// This may return sooner.
pub fn Pipe.wait_for_room(self, or_input: Bool, timeout: Duration) {
  to_read: List<net.ConnId> = if or_input { [@socket] } else { [] }
  _ = tasks.limit_waits(min(timeout, poll_interval), () => Net.wait_for_any(to_read, [@socket]))
}

// Returns a time up to which, since the last write, the caller is known to have had something left
// to read. From then on, it may have been waiting for the server.
pub fn Pipe.behind_until(self, now: MonotonicTime) -> MonotonicTime? {
  blockage = try @blockage
  if Net.unacked_bytes(@socket) > 0 { return now }

  // A slow caller's system takes its data in gulps, so it may only just have caught up. Room would
  // have woken an idle server, but one that has missed a poll may have been stopped instead.
  if now - blockage.at > poll_interval { return none }
  min(blockage.at + (idle_time() - blockage.idle_time), now)
}

// How long the server has had nothing to do, in all. If that's unknown, no time is held against a
// caller for it.
fn idle_time() -> Duration { 1us * (runtime.read(:idle_micros) else 0) }
