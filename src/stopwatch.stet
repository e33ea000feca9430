// Tells the server's delay in sending a piece from the time that counts against its caller.
//
// Once a piece has been sent, all time counts. Until then, it counts only while the network is busy
// with what was sent before, since the piece couldn't have gone any sooner.

// Between those two times, the server kept back the pieces that were queued from `first_unsent` on.
data Delay { first_unsent: MonotonicTime, from: MonotonicTime, to: MonotonicTime } where from <= to

pub type Stopwatch {
  accounted_to: MonotonicTime = MonotonicTime.distant_past(),
  delays: List<Delay> = [],
  kept_count: Size = 0,
}

pub fn Stopwatch.new() -> Stopwatch { Stopwatch {} }

// Accounts for the time since the last call. `kept_back` is when the first of the pieces that the
// server has kept back all that time was queued, or none if it has kept back none.
pub fn Stopwatch.advance(edit self, now: MonotonicTime, kept_back: MonotonicTime?) {
  require @accounted_to <= now

  from = replace(edit @accounted_to, now)
  first_unsent = kept_back else return
  if edit @delays.last() is some(last) and last.first_unsent == first_unsent and last.to == from {
    last.to = now
  } else {
    @delays.push(Delay { first_unsent, from, to: now })
  }
}

// None of the time up to then is the server's delay, unless it has been accounted for already.
pub fn Stopwatch.skip_to(edit self, time: MonotonicTime) {
  @accounted_to = max(@accounted_to, time)
}

// How long the server has kept back the piece that was queued at that time.
pub fn Stopwatch.delay_of(self, queued_at: MonotonicTime) -> Duration {
  var total = 0s
  for delay in @delays {
    if delay.first_unsent <= queued_at < delay.to { total += delay.to - max(delay.from, queued_at) }
  }

  total
}

// Call this once every piece that was queued before that time has been settled.
pub fn Stopwatch.forget_before(edit self, time: MonotonicTime) {
  @delays.retain(delay => delay.to > time)
  @kept_count = @delays.size
}

// With a long timeout, the delays would pile up if they were forgotten only when it ran out.
pub fn Stopwatch.has_much_to_forget(self) -> Bool { @delays.size > 2 * @kept_count + 1_000 }
