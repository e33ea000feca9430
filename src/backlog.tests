fn ticket(number: Int) -> Ticket {
  Ticket { number, caller: number, made_at: MonotonicTime.distant_past() }
}

fn run(first: Size, count: Size) -> Run {
  Run { file: 0, first, count, tape: 7, start: 100 + first }
}

test "a piece is taken for everyone who waits for it, and the rest stay where they lie" {
  var backlog = Backlog()
  backlog.add(ticket(1), [run(0, 5)])
  backlog.add(ticket(2), [run(2, 1), run(4, 1)])
  backlog.add(ticket(3), [Run { ..run(0, 5), file: 1 }])

  expect backlog.take_piece(Piece { file: 0, number: 2 }) == [ticket(1), ticket(2)]
  expect backlog.take_piece(Piece { file: 0, number: 2 }) == []

  backlog.remove_request(ticket(3))
  expect backlog.needs.map(need => (need.ticket.number, need.run))
    == [(1, run(0, 2)), (1, run(3, 2)), (2, run(4, 1))]
}

test "a run is used up whatever order its pieces are taken in" {
  var backlog = Backlog()
  backlog.add(ticket(1), [run(0, 3)])
  for number in each([0, 1, 2], [2, 1, 0], [1, 0, 2]) {
    expect backlog.take_piece(Piece { file: 0, number }) == [ticket(1)]
  }

  expect backlog.needs.is_empty()
}
