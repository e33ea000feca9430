const start = MonotonicTime.distant_past()

fn ticket(number: Int) -> Ticket { Ticket { number, caller: number, made_at: start } }

fn piece(number: Size) -> Piece { Piece { file: 0, number } }

// Drive 0 has one slot, which holds piece 0 for requests 1 and 2.
fn full_staging() -> Staging {
  var staging = Staging(1, 30s)
  staging.stage(0, 1, piece(0), Frozen.of(List<u8>()), [ticket(1), ticket(2)], start)
  staging
}

test "a slot is free once everyone has acknowledged its piece" {
  var staging = full_staging()
  staging.join(0, ticket(3), start)
  for number in [2, 1, 3] {
    expect not staging.has_room(0)
    expect staging.acknowledge(ticket(number), piece(0))
  }

  expect staging.has_room(0)
}

test "a full drive leaves the others their room" { expect full_staging().has_room(1) }

test "only a piece that's held can be acknowledged" {
  var staging = full_staging()
  expect not staging.acknowledge(ticket(3), piece(0))
  expect not staging.acknowledge(ticket(1), piece(1))
  expect staging.acknowledge(ticket(1), piece(0))
  expect not staging.acknowledge(ticket(1), piece(0))
}

test "a request that ends leaves the piece for the others" {
  var staging = full_staging()
  staging.release_request(ticket(1))
  expect not staging.has_room(0)
  staging.release_request(ticket(2))
  expect staging.has_room(0)
}

test "each request has the whole timeout, from when it was offered the piece" {
  var staging = full_staging()
  staging.join(0, ticket(3), start + 20s)
  expect staging.acknowledge(ticket(1), piece(0))
  expect [1, 2, 3].map(caller => staging.oldest_offer(caller)) == [none, start, start + 20s]
  expect staging.offered_at(3, piece(0)) == start + 20s
  expect staging.offered_at(3, piece(1)) is none

  expect not staging.has_timed_out(2, start + 30s - 1us)
  expect staging.has_timed_out(2, start + 30s)
  expect not staging.has_timed_out(3, start + 50s - 1us)
  expect staging.has_timed_out(3, start + 50s)

  staging.stage(1, 1, piece(1), Frozen.of(List<u8>()), [ticket(3)], start + 10s)
  expect staging.oldest_offer(3) == start + 10s
}
