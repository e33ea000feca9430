// The pieces that requests are waiting for the drives to read.
import ./catalog { Piece, Run, Spot }

pub type CallerId = Int

// Stands for one request. An older request has a lower number.
pub data Ticket { number: Int, caller: CallerId, made_at: MonotonicTime }

// Pieces that one request is waiting for. Keeping them in runs makes a large file as cheap to
// schedule as a small one.
pub data Need { ticket: Ticket, run: Run }

pub type Backlog { pub readonly needs: List<Need> = [] }

pub fn Backlog.new() -> Backlog { Backlog {} }

pub spec fn waits_for(needs: [Need], ticket: Ticket, piece: Piece) -> Bool {
  any need in needs { need.ticket == ticket and need.run.has(piece) }
}

// The request is waiting for the piece to be read from that spot.
pub spec fn waits_at(needs: [Need], ticket: Ticket, piece: Piece, spot: Spot) -> Bool {
  any need in needs { need.ticket == ticket and need.run.puts(piece, spot) }
}

// How many times a read of the piece would serve the request.
pub spec fn times_wanted(needs: [Need], ticket: Ticket, piece: Piece) -> Int {
  needs.count(need => need.ticket == ticket and need.run.has(piece))
}

pub fn Backlog.add(edit self, ticket: Ticket, runs: [Run]) {
  // The request now waits for the runs' pieces too, where they lie, and nothing else changes.
  claim every other: Ticket, piece: Piece, spot: Spot {
    waits_at(@needs, other, piece, spot)
      == (waits_at(old @needs, other, piece, spot)
        or (other == ticket and any run in runs { run.puts(piece, spot) }))
  }

  claim every other: Ticket, piece: Piece {
    times_wanted(@needs, other, piece)
      == times_wanted(old @needs, other, piece)
        + if other == ticket { runs.count(run => run.has(piece)) } else { 0 }
  }

  for run in runs { @needs.push(Need { ticket, run }) }
}

pub fn Backlog.runs_for(self, ticket: Ticket) -> List<Run> {
  claim every piece: Piece {
    result.count(run => run.has(piece)) == times_wanted(@needs, ticket, piece)
  }

  claim every piece: Piece, spot: Spot {
    result.any(run => run.puts(piece, spot)) == waits_at(@needs, ticket, piece, spot)
  }

  @needs.filter(need => need.ticket == ticket).map(need => need.run)
}

pub fn Backlog.remove_request(edit self, ticket: Ticket) {
  // The request waits for nothing more, and the others wait just as they did.
  claim every other: Ticket, piece: Piece, spot: Spot {
    waits_at(@needs, other, piece, spot)
      == (other != ticket and waits_at(old @needs, other, piece, spot))
  }

  claim every other: Ticket, piece: Piece {
    times_wanted(@needs, other, piece)
      == if other == ticket { 0 } else { times_wanted(old @needs, other, piece) }
  }

  @needs.retain(need => need.ticket != ticket)
}

pub fn Backlog.remove_caller(edit self, caller: CallerId) {
  // The caller waits for nothing more, and the others wait just as they did.
  claim every ticket: Ticket, piece: Piece, spot: Spot {
    waits_at(@needs, ticket, piece, spot)
      == (ticket.caller != caller and waits_at(old @needs, ticket, piece, spot))
  }

  claim every ticket: Ticket, piece: Piece {
    times_wanted(@needs, ticket, piece)
      == if ticket.caller == caller { 0 } else { times_wanted(old @needs, ticket, piece) }
  }

  @needs.retain(need => need.ticket.caller != caller)
}

// Takes a piece off the backlog, and returns the requests that were waiting for it.
pub fn Backlog.take_piece(edit self, piece: Piece) -> List<Ticket> {
  // **Sharing.** One read serves exactly those who are waiting for the piece.
  claim every ticket: Ticket { result.has(ticket) == waits_for(old @needs, ticket, piece) }

  // It leaves nobody waiting for that piece, and everybody waiting for their others.
  claim every ticket: Ticket, other: Piece {
    waits_for(@needs, ticket, other) == (other != piece and waits_for(old @needs, ticket, other))
  }

  // No request is served more often than it asked, by this read or a later one.
  claim every ticket: Ticket {
    result.count_of(ticket) == times_wanted(old @needs, ticket, piece)
  }

  claim every ticket: Ticket, other: Piece {
    times_wanted(@needs, ticket, other)
      == if other == piece { 0 } else { times_wanted(old @needs, ticket, other) }
  }

  // The pieces that are left stay on their tapes, at their positions.
  claim every ticket: Ticket, other: Piece, spot: Spot {
    waits_at(@needs, ticket, other, spot)
      == (other != piece and waits_at(old @needs, ticket, other, spot))
  }

  var served = List<Ticket>(), left = List<Need>()
  for need in @needs {
    if not need.run.has(piece) {
      left.push(need)
      continue
    }

    served.push(need.ticket)
    if part_before(need.run, piece) is some(run) { left.push(Need { ..need, run }) }
    if part_after(need.run, piece) is some(run) { left.push(Need { ..need, run }) }
  }

  @needs = left
  served
}

// Has those who are waiting for a piece wait for it in `run` instead.
pub fn Backlog.redirect(edit self, piece: Piece, run: Run) {
  require run.count == 1, run.has(piece)
  claim every ticket: Ticket, other: Piece {
    times_wanted(@needs, ticket, other) == times_wanted(old @needs, ticket, other)
  }

  claim every ticket: Ticket, other: Piece, spot: Spot {
    if waits_at(@needs, ticket, other, spot) {
      if other == piece { run.puts(piece, spot) } else { waits_at(old @needs, ticket, other, spot) }
    }
  }

  tickets = @take_piece(piece)
  for at, ticket in tickets {
    invariant every each: Ticket, other: Piece {
      times_wanted(@needs, each, other)
        == if other == piece {
          tickets[..at].count_of(each)
        } else {
          times_wanted(old @needs, each, other)
        }
    }

    @add(ticket, [run])
  }

  @join_around(run)
}

// Makes one need of a request's pieces in `run` and those on either side. Otherwise a damaged
// stretch of tape would add a need for each piece, and each read goes through them all.
fn Backlog.join_around(edit self, run: Run) {
  claim are_alike(@needs, old @needs)

  near = @needs
    .filter(need => is_near(need.run, run))
    .sorted_by(need => (need.ticket.number, need.run.first))
  @needs.retain(need => not is_near(need.run, run))
  @needs.append(joined(near))
}

// The same requests wait for the same pieces, in the same places.
spec fn are_alike(a: [Need], b: [Need]) -> Bool {
  (every ticket: Ticket, piece: Piece {
    times_wanted(a, ticket, piece) == times_wanted(b, ticket, piece)
  })
    and every ticket: Ticket, piece: Piece, spot: Spot {
      waits_at(a, ticket, piece, spot) == waits_at(b, ticket, piece, spot)
    }
}

fn joined(needs: [Need]) -> List<Need> {
  claim are_alike(result, needs)

  var longer = List<Need>()
  for at, need in needs {
    invariant are_alike(longer, needs[..at])

    if edit longer.last() is some(last)
        and last.ticket == need.ticket
        and leads_to(last.run, need.run) {
      last.run.count += need.run.count
    } else {
      longer.push(need)
    }
  }

  longer
}

fn is_near(a: Run, b: Run) -> Bool { a == b or leads_to(a, b) or leads_to(b, a) }

// The next run carries on where this one ends, both in the file and on the tape.
fn leads_to(run: Run, next: Run) -> Bool {
  run.file == next.file
    and run.tape == next.tape
    and run.first + run.count == next.first
    and run.start + run.count == next.start
}

fn part_before(run: Run, piece: Piece) -> Run? {
  count = piece.number - run.first
  if count == 0 { none } else { Run { ..run, count } }
}

fn part_after(run: Run, piece: Piece) -> Run? {
  skipped = piece.number - run.first + 1
  if skipped == run.count { return none }
  Run { ..run, first: run.first + skipped, start: run.start + skipped, count: run.count - skipped }
}
