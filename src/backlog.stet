// The pieces that requests are waiting for the drives to read.
import ./catalog { Piece, Run, Spot }
import ./party { Joiner, Leaver, Party, Ticket }

// Pieces that some requests are waiting for. Keeping them in runs makes a large file as cheap to
// schedule as a small one, and keeping the requests in parties does the same for a crowd.
pub data Need { party: Party, run: Run }

pub type Backlog { pub readonly needs: List<Need> = [] }

pub fn Backlog.new() -> Backlog { Backlog {} }

pub spec fn waits_for(needs: [Need], ticket: Ticket, piece: Piece) -> Bool {
  any need in needs { need.party.has(ticket) and need.run.has(piece) }
}

// The request is waiting for the piece to be read from that spot.
pub spec fn waits_at(needs: [Need], ticket: Ticket, piece: Piece, spot: Spot) -> Bool {
  any need in needs { need.party.has(ticket) and need.run.puts(piece, spot) }
}

// How many times a read of the piece would serve the request.
pub spec fn times_wanted(needs: [Need], ticket: Ticket, piece: Piece) -> Int {
  needs.count(need => need.party.has(ticket) and need.run.has(piece))
}

// The request now waits for the runs' pieces too, where they lie, and nothing else has changed.
pub spec fn has_added(needs: [Need], before: [Need], ticket: Ticket, runs: [Run]) -> Bool {
  (every other: Ticket, piece: Piece, spot: Spot {
    waits_at(needs, other, piece, spot)
      == (waits_at(before, other, piece, spot)
        or (other == ticket and any run in runs { run.puts(piece, spot) }))
  })
    and every other: Ticket, piece: Piece {
      times_wanted(needs, other, piece)
        == times_wanted(before, other, piece)
          + if other == ticket { runs.count(run => run.has(piece)) } else { 0 }
    }
}

// The request joins the party for each run that's wanted already.
pub fn Backlog.add(edit self, ticket: Ticket, runs: [Run]) {
  claim has_added(@needs, old @needs, ticket, runs)

  places = places_of(runs, @needs)
  var joiner = Joiner(ticket)
  alone = Party(ticket)
  for at, run in runs {
    invariant joiner.ticket == ticket and has_added(@needs, old @needs, ticket, runs[..at])

    if places.get(run) is some(index)
        and index < @needs.size
        and @needs[index].run == run
        and joiner.join(@needs[index].party) is some(larger) {
      @needs[index].party = larger
    } else {
      @needs.push(Need { party: alone, run })
    }
  }
}

// Finds where the runs might be among the needs.
fn places_of(runs: [Run], needs: [Need]) -> Map<Run, Size> {
  var places = Map<Run, Size>()
  file = runs.first()?.file else return places
  starts = Set.of(runs.map(run => run.first))
  for index, need in needs {
    if need.run.file == file and starts.has(need.run.first) { places[need.run] = index }
  }

  places
}

pub fn Backlog.runs_for(self, ticket: Ticket) -> List<Run> {
  claim every piece: Piece {
    result.count(run => run.has(piece)) == times_wanted(@needs, ticket, piece)
  }

  claim every piece: Piece, spot: Spot {
    result.any(run => run.puts(piece, spot)) == waits_at(@needs, ticket, piece, spot)
  }

  @needs.filter(need => need.party.has(ticket)).map(need => need.run)
}

pub fn Backlog.remove(edit self, leaver: Leaver) {
  // The request or the caller waits for nothing more, and the others wait just as they did.
  claim every ticket: Ticket, piece: Piece, spot: Spot {
    waits_at(@needs, ticket, piece, spot)
      == (not leaver.has(ticket) and waits_at(old @needs, ticket, piece, spot))
  }

  claim every ticket: Ticket, piece: Piece {
    times_wanted(@needs, ticket, piece)
      == if leaver.has(ticket) { 0 } else { times_wanted(old @needs, ticket, piece) }
  }

  // Needs that shared a list of tickets share the shorter one too.
  var left = List<Need>(), rest: Party? = none
  for at, need in @needs {
    invariant at == 0 or leaver.leaves(@needs[at - 1].party, rest)

    if at == 0 or need.party != @needs[at - 1].party { rest = need.party.without(leaver) }
    if rest is some(party) { left.push(Need { ..need, party }) }
  }

  @needs = left
}

// Takes a piece off the backlog, and returns the requests that were waiting for it.
pub fn Backlog.take_piece(edit self, piece: Piece) -> List<Ticket> {
  // **Sharing.** One read serves exactly those who are waiting for the piece.
  claim every ticket: Ticket { result.has(ticket) == waits_for(old @needs, ticket, piece) }

  // It leaves nobody waiting for that piece, and everybody waiting for their others.
  claim every ticket: Ticket, other: Piece {
    waits_for(@needs, ticket, other) == (other != piece and waits_for(old @needs, ticket, other))
  }

  // No request is served more often than it asked, by this read or a later one.
  claim every ticket: Ticket {
    result.count_of(ticket) == times_wanted(old @needs, ticket, piece)
  }

  claim every ticket: Ticket, other: Piece {
    times_wanted(@needs, ticket, other)
      == if other == piece { 0 } else { times_wanted(old @needs, ticket, other) }
  }

  // The pieces that are left stay on their tapes, at their positions.
  claim every ticket: Ticket, other: Piece, spot: Spot {
    waits_at(@needs, ticket, other, spot)
      == (other != piece and waits_at(old @needs, ticket, other, spot))
  }

  var served = List<Ticket>(), left = List<Need>()
  for need in @needs {
    if not need.run.has(piece) {
      left.push(need)
      continue
    }

    served.extend(need.party.tickets())
    if part_before(need.run, piece) is some(run) { left.push(Need { ..need, run }) }
    if part_after(need.run, piece) is some(run) { left.push(Need { ..need, run }) }
  }

  @needs = left
  served
}

// Has those who are waiting for a piece wait for it in `run` instead.
pub fn Backlog.redirect(edit self, piece: Piece, run: Run) {
  require run.count == 1, run.has(piece)
  claim every ticket: Ticket, other: Piece {
    times_wanted(@needs, ticket, other) == times_wanted(old @needs, ticket, other)
  }

  claim every ticket: Ticket, other: Piece, spot: Spot {
    if waits_at(@needs, ticket, other, spot) {
      if other == piece { run.puts(piece, spot) } else { waits_at(old @needs, ticket, other, spot) }
    }
  }

  moved = @needs.filter(need => need.run.has(piece)).map(need => Need { ..need, run })
  _ = @take_piece(piece)
  @needs.append(moved)
  @join_around(run)
}

// Makes one need of a party's pieces in `run` and those on either side. Otherwise a damaged
// stretch of tape would add a need for each piece, and each read goes through them all.
fn Backlog.join_around(edit self, run: Run) {
  claim are_alike(@needs, old @needs)

  near = @needs
    .filter(need => is_near(need.run, run))
    .sorted_by(need => (need.party.oldest.number, need.run.first))
  @needs.retain(need => not is_near(need.run, run))
  @needs.append(joined(near))
}

// The same requests wait for the same pieces, in the same places.
spec fn are_alike(a: [Need], b: [Need]) -> Bool {
  (every ticket: Ticket, piece: Piece {
    times_wanted(a, ticket, piece) == times_wanted(b, ticket, piece)
  })
    and every ticket: Ticket, piece: Piece, spot: Spot {
      waits_at(a, ticket, piece, spot) == waits_at(b, ticket, piece, spot)
    }
}

fn joined(needs: [Need]) -> List<Need> {
  claim are_alike(result, needs)

  var longer = List<Need>()
  for at, need in needs {
    invariant are_alike(longer, needs[..at])

    if edit longer.last() is some(last)
        and last.party == need.party
        and leads_to(last.run, need.run) {
      last.run.count += need.run.count
    } else {
      longer.push(need)
    }
  }

  longer
}

fn is_near(a: Run, b: Run) -> Bool { a == b or leads_to(a, b) or leads_to(b, a) }

// The next run carries on where this one ends, both in the file and on the tape.
fn leads_to(run: Run, next: Run) -> Bool {
  run.file == next.file
    and run.tape == next.tape
    and run.first + run.count == next.first
    and run.start + run.count == next.start
}

fn part_before(run: Run, piece: Piece) -> Run? {
  count = piece.number - run.first
  if count == 0 { none } else { Run { ..run, count } }
}

fn part_after(run: Run, piece: Piece) -> Run? {
  skipped = piece.number - run.first + 1
  if skipped == run.count { return none }
  Run { ..run, first: run.first + skipped, start: run.start + skipped, count: run.count - skipped }
}
