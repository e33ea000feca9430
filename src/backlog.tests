fn ticket(number: Int) -> Ticket {
  Ticket { number, caller: number, made_at: MonotonicTime.distant_past() }
}

fn run(first: Size, count: Size) -> Run {
  Run { file: 0, first, count, tape: 7, start: 100 + first }
}

test "a piece is taken for everyone who waits for it, and the rest stay where they lie" {
  var backlog = Backlog()
  backlog.add(ticket(1), [run(0, 5)])
  backlog.add(ticket(2), [run(2, 1), run(4, 1)])
  backlog.add(ticket(3), [Run { ..run(0, 5), file: 1 }])

  expect backlog.take_piece(Piece { file: 0, number: 2 }) == [ticket(1), ticket(2)]
  expect backlog.take_piece(Piece { file: 0, number: 2 }) == []

  backlog.remove(:request(ticket(3)))
  expect backlog.needs.map(need => (need.party.oldest.number, need.run))
    == [(1, run(0, 2)), (1, run(3, 2)), (2, run(4, 1))]
}

test "requests for the same run share a need, which is as old as the oldest that's left" {
  var backlog = Backlog()
  for number in [2, 1, 3] { backlog.add(ticket(number), [run(0, 2), run(5, 1)]) }
  expect backlog.needs.map(need => need.party.oldest.number) == [1, 1]
  backlog.remove(each(Leaver.request(ticket(1)), :caller(1)))
  expect backlog.needs.map(need => need.party.oldest.number) == [2, 2]
  expect backlog.take_piece(Piece { file: 0, number: 5 }) == [ticket(2), ticket(3)]
}

test "a run is used up whatever order its pieces are taken in" {
  var backlog = Backlog()
  backlog.add(ticket(1), [run(0, 3)])
  for number in each([0, 1, 2], [2, 1, 0], [1, 0, 2]) {
    expect backlog.take_piece(Piece { file: 0, number }) == [ticket(1)]
  }

  expect backlog.needs.is_empty()
}

type Number = Int where 0 <= it <= 11
type Step = ask | read(Number) | fail_to_read(Number)

// Every read goes through the whole backlog, so a stretch of pieces mustn't become many entries.
test "a request's pieces that follow each other on a tape are always one need" (steps: List<Step>) {
  var backlog = Backlog()
  for at, step in [Step.ask] + steps {
    match step {
      :ask => backlog.add(ticket(at), [run(0, 12)])
      :read(number) => _ = backlog.take_piece(Piece { file: 0, number })
      :fail_to_read(number) =>
        backlog.redirect(Piece { file: 0, number }, Run { ..run(number, 1), tape: 8 })
    }

    own = backlog.needs.flat_map(need => need.party.tickets().map(each => (each, need.run)))
    ends = own.map(((each, part)) => (each, part.tape, part.start + part.count))
    expect not own.any(((each, part)) => ends.has((each, part.tape, part.start)))
  }
}
