const start = MonotonicTime.distant_past()

// Each takes a second. A piece is queued at its start, or sent at its end.
type Step = queue | send | lag | wait_for_caller | forget

test "a piece's delay is just the time for which it was unsent and the caller wasn't behind" (
  steps: List<Step>,
) {
  var stopwatch = Stopwatch(), pieces = List<(MonotonicTime, Duration)>(), sent = 0, settled = 0
  for i, step in steps {
    if step is :queue { pieces.push((start + 1s * i, 0s)) }
    is_callers = step is :wait_for_caller
    if is_callers { stopwatch.skip_to(start + 1s * (i + 1)) }
    stopwatch.advance(start + 1s * (i + 1), pieces.get(sent)?.0)
    if not is_callers {
      for edit piece in pieces[sent..] { piece.1 += 1s }
    }

    if step is :send and sent < pieces.size { sent += 1 }
    if step is :forget {
      settled = min(settled + 1, sent)
      stopwatch.forget_before(pieces.get(settled)?.0 else start + 1s * (i + 1))
    }

    for (queued_at, delay) in pieces[settled..] { expect stopwatch.delay_of(queued_at) == delay }
  }
}

test "the time before a piece was queued is no delay of its" {
  var stopwatch = Stopwatch()
  stopwatch.advance(start + 9s, start + 7s)
  expect [6s, 7s, 8s, 10s].map(time => stopwatch.delay_of(start + time)) == [0s, 2s, 1s, 0s]
}

test "a long download's delays are forgotten as it goes" {
  var stopwatch = Stopwatch()
  for i in 0..5_000 {
    stopwatch.advance(start + 1s * (i + 1), start + 1s * i)
    if stopwatch.has_much_to_forget() { stopwatch.forget_before(start + 1s * i) }
    expect stopwatch.delays.size < 1_100
  }
}
