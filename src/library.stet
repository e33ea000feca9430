// The state that the callers and the drives share. It moves each request's pieces from the
// backlog to the staging area, and hands out the planner's jobs. Nothing here waits.
part drives

import shared_state { SharedState, Tx, Visitor }
import tasks
import ./backlog { Backlog, Need, times_wanted, waits_at }
import ./callers { Callers, Request }
import ./catalog { Catalog, FileId, Piece, Run, Spot, Tape }
import ./choice { Choice }
import ./forecast
import ./hardware { Speeds }
import ./party { CallerId, Ticket }
import ./planner { Drive, DriveId, Job }
import ./protocol { Notice, Refusal }
import ./staging { AckTimeout, Contents, Staging, is_held, is_staged_from }

// Derive the first by the drive's id.
pub const job_assigned = tasks.Notify.new()
pub const request_made = tasks.Notify.new()
pub const alarm_changed = tasks.Notify.new()

pub shared port Shared = SharedState<Library>

// Every change goes through here. It reads the clock once it has the state, since a time that was
// read before might be older than another task's change.
pub fn change<R: Owned, E>(f: pure fn(edit Library, edit Tx, MonotonicTime) -> R fails E) -> R {
  shared_state.change(Shared, (state, tx) => f(edit state, edit tx, Clock.monotonic()))
}

// What the operator chooses.
pub data Policy {
  drive_count: Size,
  slots_per_drive: Size,
  ack_timeout: AckTimeout,
  wait_limit: Duration,
  linger: Duration,
  estimate_every: Duration,
}

// Every change copies the fields that aren't Frozen or in a Table.
pub type Library {
  catalog: Frozen<Catalog>,
  speeds: Speeds,
  wait_limit: Duration,
  linger: Duration,
  backlog: Frozen<Backlog> = Frozen.of(Backlog()),
  staging: Staging,
  drives: List<Drive>,
  // When to dispatch again for an idle drive, even if nothing else has happened.
  pub readonly alarm: MonotonicTime? = none,
  callers: Callers,
  // Requests from this number on have yet to get an estimate.
  first_unestimated: Int = 1,
  // Where the drives have reported a bad read.
  failures: ProofOnly<List<Spot>> = proof_only([]),
}
  // **Every piece.** The backlog has each piece that a request is owed, once, and nothing else.
  claim every ticket: Ticket, piece: Piece {
    times_wanted(@backlog.needs, ticket, piece) == Int(@callers.pending(ticket, piece) == :owed)
  }

  // **Holding.** A piece is held for a request from its offer until it's acknowledged or the
  // request ends.
  claim holds_offers(@staging, @callers)

  // **Second copies.** Only a piece's own copies are waited for or read, and the first comes first.
  claim every ticket: Ticket, piece: Piece, spot: Spot {
    if waits_at(@backlog.needs, ticket, piece, spot) { may_try(@catalog, @failures, piece, spot) }
  }

  claim read_only_copies(@drives, @catalog, @failures)

  // **One drive.** A tape is in one drive at a time, even while it's being unloaded.
  claim share_no_tape(@drives)
  claim every drive in @drives { drive.unloading is none or drive.job is some(:mount(_)) }

  // A drive reads from the tape that it has, and has room for the piece.
  claim can_finish_reads(@drives, @staging)

  // **Lingering.** 0s turns it off, and no staged piece can be mistaken for a later mount's.
  claim @linger != 0s or every drive in @drives { drive.linger is none }
  claim are_from_past_mounts(@staging, @drives)

  claim identical(@callers.catalog, @catalog)
  claim every method {
    identical(@catalog, old @catalog) and @wait_limit == old @wait_limit and @linger == old @linger
  }

  // A notice stays in its outbox until it's taken, or its request ends early.
  claim every pub method except [take_notices, cancel, disconnect, drop_if_stalled] {
    @callers.has_kept_notices(old @callers)
  }

  // Only these methods change a request or a drive, and each claims how.
  claim every pub method except [
    get,
    acknowledge,
    cancel,
    disconnect,
    drop_if_stalled,
    finish_mount,
    finish_read,
    dispatch,
  ] {
    @drives == old @drives
      and @alarm == old @alarm
      and @backlog.needs == old @backlog.needs
      and identical(@staging, old @staging)
      and @callers.has_same_requests(old @callers)
  }

spec fn holds_offers(staging: Staging, callers: Callers) -> Bool {
  every ticket: Ticket, piece: Piece {
    is_held(staging.slots, ticket, piece) == (callers.pending(ticket, piece) == :offered)
  }
}

pub fn Library.new(take catalog: Frozen<Catalog>, policy: Policy, speeds: Speeds) -> Library {
  Library {
    catalog,
    speeds,
    wait_limit: policy.wait_limit,
    linger: policy.linger,
    staging: Staging(policy.slots_per_drive, policy.ack_timeout),
    drives: List.filled(policy.drive_count, Drive {}),
    callers: Callers(catalog),
  }
}

pub fn Library.visit_tables(edit self, edit visitor: Visitor) {
  @callers.visit_tables(edit visitor)
}

// ## Callers

pub fn Library.connect(edit self) -> CallerId { @callers.connect() }

// This is safe to repeat, as a cleanup has to be.
pub fn Library.disconnect(edit self, edit tx: Tx, caller: CallerId, now: MonotonicTime) {
  claim @has_kept_drives_going(old self, now)

  claim @callers.has_dropped(old @callers, caller)

  if not @callers.has(caller) { return }
  _ = @withdraw_all(caller)
  @callers.disconnect(caller)
  @dispatch(edit tx, now)
}

pub fn Library.has_requests(self, caller: CallerId) -> Bool {
  not @callers.requests(caller).is_empty()
}

pub fn Library.has_request_for(self, caller: CallerId, name: Str) -> Bool {
  @catalog.find(name) is some(file) and @callers.find_request(caller, file) is not none
}

pub fn Library.has_notices(self, caller: CallerId) -> Bool { @callers.has_notices(caller) }

pub fn Library.take_notices(edit self, caller: CallerId) -> List<Notice> {
  @callers.take_notices(caller)
}

// ## Requests

pub fn Library.get(
  edit self,
  edit tx: Tx,
  caller: CallerId,
  name: Str,
  choice: Choice,
  now: MonotonicTime,
) {
  claim @has_kept_drives_going(old self, now)

  // A request for a file in the catalog is accepted, unless it's a repeat or one too many, or its
  // ranges aren't allowed.
  claim succeeds
    == ((old @catalog).find(name) is some(id)
      and (old @callers).may_request(caller, id)
      and choice.is_allowed(@catalog.files[id].piece_count))
  claim if fails { identical(self, old self) }

  // **Shortcuts.** A connection may refuse a repeat without coming here.
  claim if (old self).has_request_for(caller, name) { fails :already_requested }

  // The new request is owed or offered just the chosen pieces, and no other request changes.
  claim if succeeds {
    @catalog.find(name) is some(id) and every ticket: Ticket, piece: Piece {
      if ticket == (old @callers).next_ticket(caller, now) {
        (@callers.pending(ticket, piece) is not none)
          == (piece.file == id and choice.has(piece.number, @catalog.files[id].piece_count))
      } else {
        @callers.pending(ticket, piece) == (old @callers).pending(ticket, piece)
      }
    }
  }

  // An empty file is done at once.
  claim if succeeds and @catalog.find(name) is some(id) and @catalog.files[id].piece_count == 0 {
    @callers.outbox(caller).has(:done(@catalog.files[id].name))
  }

  id = @catalog.find(name) else fail Refusal.no_such_file
  file = @catalog.files[id]
  ticket = @callers.accept(edit tx, caller, id, choice, now)
  if file.piece_count == 0 { return }

  chosen = choice.runs(file)
  unread = offer_staged_pieces(edit @staging, edit @callers, edit tx, ticket, chosen, now)
  @backlog.edit_value(backlog => backlog.add(ticket, unread))
  tx.wake_all(request_made)
  @dispatch(edit tx, now)
}

// A piece that's still staged doesn't have to be read again for a new request. Returns the rest.
fn offer_staged_pieces(
  edit staging: Staging,
  edit callers: Callers,
  edit tx: Tx,
  ticket: Ticket,
  runs: [Run],
  now: MonotonicTime,
) -> List<Run> {
  proved require holds_offers(staging, callers), are_owed(runs, callers, ticket)
  claim holds_offers(staging, callers), are_owed(result, callers, ticket)
  claim callers.has_kept_notices(old callers)
  claim every piece: Piece {
    (callers.pending(ticket, piece) is none) == ((old callers).pending(ticket, piece) is none)
  }

  claim every other: Ticket, piece: Piece {
    other == ticket or callers.pending(other, piece) == (old callers).pending(other, piece)
  }

  claim every piece: Piece, spot: Spot {
    if result.any(run => run.puts(piece, spot)) { runs.any(run => run.puts(piece, spot)) }
  }

  var own = Backlog()
  own.add(ticket, runs)
  for index in 0..staging.slots.size {
    invariant holds_offers(staging, callers)
    invariant every each: Piece, spot: Spot {
      if waits_at(own.needs, ticket, each, spot) { runs.any(run => run.puts(each, spot)) }
    }

    invariant every each: Piece {
      times_wanted(own.needs, ticket, each) == Int(callers.pending(ticket, each) == :owed)
    }

    piece = staging.slots[index].piece
    if not staging.can_join(index, now) or not own.take_piece(piece).has(ticket) { continue }
    staging.join(index, ticket, now)
    callers.offer(edit tx, ticket, piece, staging.slots[index].contents)
  }

  own.runs_for(ticket)
}

// The runs have each piece that the request is owed, once, and nothing else.
spec fn are_owed(runs: [Run], callers: Callers, ticket: Ticket) -> Bool {
  every piece: Piece {
    runs.count(run => run.has(piece)) == Int(callers.pending(ticket, piece) == :owed)
  }
}

pub fn Library.acknowledge(
  edit self,
  edit tx: Tx,
  caller: CallerId,
  name: Str,
  number: Size,
  now: MonotonicTime,
) {
  claim @has_kept_drives_going(old self, now)

  // An acknowledgment settles that piece of that caller's request, if it was offered, and nothing
  // else.
  claim every ticket: Ticket, piece: Piece {
    is_named =
      ticket.caller == caller and @catalog.find(name) == piece.file and piece.number == number
    if is_named and (old @callers).pending(ticket, piece) == :offered {
      succeeds and @callers.pending(ticket, piece) is none
    } else {
      @callers.pending(ticket, piece) == (old @callers).pending(ticket, piece)
    }
  }

  // **Shortcuts.** A connection can tell beforehand whether this would be refused, and why.
  claim match (old self).ack_refusal(caller, name, number) {
    some(reason) => fails reason
    none => succeeds
  }

  request = @open_request(caller, name)
  staged_before = @staging.slots.size
  piece = Piece { file: request.file, number }
  if not @staging.acknowledge(request.ticket, piece) { fail Refusal.not_offered }

  @callers.acknowledge(edit tx, request.ticket, piece)
  if @staging.slots.size < staged_before { @dispatch(edit tx, now) }
}

// Returns why `acknowledge` would fail, or none if it would succeed.
pub fn Library.ack_refusal(self, caller: CallerId, name: Str, number: Size) -> Refusal? {
  request = @open_request(caller, name) catch reason { return reason }
  piece = Piece { file: request.file, number }
  if @staging.offered_at(caller, piece) is none { :not_offered } else { none }
}

pub fn Library.cancel(edit self, edit tx: Tx, caller: CallerId, name: Str, now: MonotonicTime) {
  claim @has_kept_drives_going(old self, now)

  // It ends that caller's request for that file, and no other.
  claim @callers.has_told_only(old @callers, caller)
  claim every ticket: Ticket, piece: Piece {
    is_named = ticket.caller == caller and @catalog.find(name) == piece.file
    @callers.pending(ticket, piece)
      == if is_named { none } else { (old @callers).pending(ticket, piece) }
  }

  ticket = @open_request(caller, name).ticket
  @backlog.edit_value(backlog => backlog.remove(:request(ticket)))
  @staging.release_request(ticket)
  @callers.withdraw(ticket)
  @callers.tell(edit tx, caller, :canceled(name))
  @dispatch(edit tx, now)
}

// Ends all of a stalled caller's requests, or each in its turn would hold a drive for the timeout.
// `as_of` is the caller's own time: it leaves out the server's delay, and every acknowledgment that
// had arrived by then has been dealt with.
pub fn Library.drop_if_stalled(
  edit self,
  edit tx: Tx,
  caller: CallerId,
  as_of: MonotonicTime,
  now: MonotonicTime,
) {
  claim @has_dispatched(old @drives, now)

  // **Stalls.** The caller is left with no piece that's past the timeout. It loses its requests
  // just if it had one, and nobody else loses any.
  claim not @staging.has_stalled(caller, as_of), @staging.has_no_new_holds(old @staging)
  claim if (old @staging).has_stalled(caller, as_of) {
    @callers.has_dropped(old @callers, caller)
  } else {
    @callers.has_same_requests(old @callers)
  }

  if @staging.has_timed_out(caller, as_of) {
    for request in @withdraw_all(caller) {
      @callers.tell(edit tx, caller, :stalled(@catalog.files[request.file].name))
    }

    // Each hold is for an open request, and the caller now has none.
    prove every slot in @staging.slots {
      every hold in slot.holds {
        is_held(@staging.slots, hold.ticket, slot.piece) and hold.ticket.caller != caller
      }
    }
  }

  @dispatch(edit tx, now)
}

pub fn Library.oldest_offer(self, caller: CallerId) -> MonotonicTime? {
  @staging.oldest_offer(caller)
}

pub fn Library.offered_at(self, caller: CallerId, name: Str, number: Size) -> MonotonicTime? {
  @staging.offered_at(caller, Piece { file: try @catalog.find(name), number })
}

// Ends all of a caller's requests in one pass over the backlog, and returns them.
fn Library.withdraw_all(edit self, caller: CallerId) -> List<Request> {
  claim @callers.has_dropped(old @callers, caller), @staging.has_no_new_holds(old @staging)

  requests = copy @callers.requests(caller)
  if requests.is_empty() { return [] }
  @backlog.edit_value(backlog => backlog.remove(:caller(caller)))
  for at, request in requests {
    invariant holds_offers(@staging, @callers)
    invariant every ticket: Ticket {
      is_gone = requests[..at].any(each => each.ticket == ticket)
      identical(
        @callers.request(ticket),
        if is_gone { none } else { (old @callers).request(ticket) },
      )
    }

    @staging.release_request(request.ticket)
    @callers.withdraw(request.ticket)
  }

  requests
}

fn Library.open_request(self, caller: CallerId, name: Str) -> Request {
  file = @catalog.find(name) else fail Refusal.no_such_file
  @callers.find_request(caller, file) else fail Refusal.not_requested
}

// ## Estimates

pub type Audience = new_requests | everyone

pub fn Library.has_new_requests(self) -> Bool { @first_unestimated < @callers.next_request }

// A request whose pieces have all been read gets none.
pub fn Library.send_estimates(edit self, edit tx: Tx, audience: Audience, now: MonotonicTime) {
  finishes = forecast.finish_times(@backlog.needs, @drives, @speeds, @wait_limit, @linger, now)
  for ticket, finish in finishes {
    if audience is :new_requests and ticket.number < @first_unestimated { continue }
    seconds = (finish - now).round_up(1s).seconds()
    @callers.tell(edit tx, ticket.caller, :estimate(@callers.name_of(ticket), seconds))
  }

  @first_unestimated = @callers.next_request
}
