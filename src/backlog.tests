fn ticket(number: Int) -> Ticket {
  Ticket { number, caller: number, made_at: MonotonicTime.distant_past() }
}

fn run(first: Size, count: Size) -> Run {
  Run { file: 0, first, count, tape: 7, start: 100 + first }
}

test "a piece is taken for everyone who waits for it, and the rest stay where they lie" {
  var backlog = Backlog()
  backlog.add(ticket(1), [run(0, 5)])
  backlog.add(ticket(2), [run(2, 1), run(4, 1)])
  backlog.add(ticket(3), [Run { ..run(0, 5), file: 1 }])

  expect backlog.take_piece(Piece { file: 0, number: 2 }) == [ticket(1), ticket(2)]
  expect backlog.take_piece(Piece { file: 0, number: 2 }) == []

  backlog.remove_request(ticket(3))
  expect backlog.needs.map(need => (need.ticket.number, need.run))
    == [(1, run(0, 2)), (1, run(3, 2)), (2, run(4, 1))]
}

test "a run is used up whatever order its pieces are taken in" {
  var backlog = Backlog()
  backlog.add(ticket(1), [run(0, 3)])
  for number in each([0, 1, 2], [2, 1, 0], [1, 0, 2]) {
    expect backlog.take_piece(Piece { file: 0, number }) == [ticket(1)]
  }

  expect backlog.needs.is_empty()
}

type Number = Int where 0 <= it <= 11
type Step = ask | read(Number) | fail_to_read(Number)

// Every read goes through the whole backlog, so a stretch of pieces mustn't become many entries.
test "a request's pieces that follow each other on a tape are always one need" (steps: List<Step>) {
  var backlog = Backlog()
  for at, step in [Step.ask] + steps {
    match step {
      :ask => backlog.add(ticket(at), [run(0, 12)])
      :read(number) => _ = backlog.take_piece(Piece { file: 0, number })
      :fail_to_read(number) =>
        backlog.redirect(Piece { file: 0, number }, Run { ..run(number, 1), tape: 8 })
    }

    ends = backlog.needs.map(need => (need.ticket, need.run.tape, need.run.start + need.run.count))
    expect not backlog.needs.any(need => ends.has((need.ticket, need.run.tape, need.run.start)))
  }
}
