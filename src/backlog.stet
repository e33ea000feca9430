// The pieces that requests are waiting for the drives to read.
import ./catalog { Piece, Run }

pub type CallerId = Int

// Stands for one request. An older request has a lower number.
pub data Ticket { number: Int, caller: CallerId, made_at: MonotonicTime }

// Pieces that one request is waiting for. Keeping them in runs makes a large file as cheap to
// schedule as a small one.
pub data Need { ticket: Ticket, run: Run }

pub type Backlog { pub readonly needs: List<Need> = [] }

pub fn Backlog.new() -> Backlog { Backlog {} }

spec fn waits_for(needs: [Need], ticket: Ticket, piece: Piece) -> Bool {
  any need in needs { need.ticket == ticket and need.run.has(piece) }
}

pub fn Backlog.add(edit self, ticket: Ticket, runs: [Run]) {
  for run in runs { @needs.push(Need { ticket, run }) }
}

pub fn Backlog.remove_request(edit self, ticket: Ticket) {
  @needs.retain(need => need.ticket != ticket)
}

pub fn Backlog.remove_caller(edit self, caller: CallerId) {
  @needs.retain(need => need.ticket.caller != caller)
}

// Takes a piece off the backlog, and returns the requests that were waiting for it.
pub fn Backlog.take_piece(edit self, piece: Piece) -> List<Ticket> {
  // **Sharing.** One read serves exactly those who are waiting for the piece.
  claim every ticket: Ticket { result.has(ticket) == waits_for(old @needs, ticket, piece) }

  // It leaves nobody waiting for that piece, and everybody waiting for their others.
  claim every ticket: Ticket, other: Piece {
    waits_for(@needs, ticket, other) == (other != piece and waits_for(old @needs, ticket, other))
  }

  var served = List<Ticket>(), left = List<Need>()
  for need in @needs {
    if not need.run.has(piece) {
      left.push(need)
      continue
    }

    served.push(need.ticket)
    if part_before(need.run, piece) is some(run) { left.push(Need { ..need, run }) }
    if part_after(need.run, piece) is some(run) { left.push(Need { ..need, run }) }
  }

  @needs = left
  served
}

fn part_before(run: Run, piece: Piece) -> Run? {
  count = piece.number - run.first
  if count == 0 { none } else { Run { ..run, count } }
}

fn part_after(run: Run, piece: Piece) -> Run? {
  skipped = piece.number - run.first + 1
  if skipped == run.count { return none }
  Run { ..run, first: run.first + skipped, start: run.start + skipped, count: run.count - skipped }
}
