// Decides when to check whether a connection's caller has stalled, and as of what time. That's left
// to the connection, since only it knows whose a delay was.
import shared_state
import ./library { Shared }
import ./party { CallerId }
import ./stopwatch { Stopwatch }

pub type StallTimer {
  caller: CallerId,
  ack_timeout: Duration,
  pub stopwatch: Stopwatch = Stopwatch(),
  // The caller can't have stalled before this. It's none only if no piece is unacknowledged.
  next_check: MonotonicTime? = none,
}

pub fn StallTimer.new(caller: CallerId, ack_timeout: Duration) -> StallTimer {
  StallTimer { caller, ack_timeout }
}

pub fn StallTimer.add_piece(edit self, queued_at: MonotonicTime) {
  @next_check = @next_check else (queued_at + @ack_timeout)
}

pub fn StallTimer.time_to_check(self) -> Duration {
  if @next_check is some(time) { time - Clock.monotonic() } else { forever }
}

pub fn StallTimer.is_check_due(self) -> Bool {
  @next_check is some(time) and (time <= Clock.monotonic() or @stopwatch.has_much_to_forget())
}

// Drops the caller if it had stalled by that time, up to which the stopwatch has to have run. No
// piece has used more of its timeout than the oldest, so that's the one to look at.
pub fn StallTimer.check(edit self, time: MonotonicTime) {
  oldest = shared_state.read(Shared, state => state.oldest_offer(@caller))
  @stopwatch.forget_before(oldest else time)
  @next_check = none
  queued_at = oldest else return
  delay = @stopwatch.delay_of(queued_at)
  due = queued_at + delay + @ack_timeout
  if time < due {
    @next_check = due
  } else {
    library.change((state, tx, now) => state.drop_if_stalled(edit tx, @caller, time - delay, now))
  }
}
