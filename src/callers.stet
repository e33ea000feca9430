// The connected callers, with each one's open requests and what it has yet to be told.
import shared_state { Table, Tx, Visitor }
import tasks
import ./backlog { CallerId, Ticket }
import ./catalog { File, FileId, Piece, PieceSize }
import ./protocol { Notice, Refusal }
import ./staging { Contents }

const max_requests_per_caller = 16

// Derive this by the caller's id.
pub const notice_queued = tasks.Notify.new()

pub type Request {
  pub readonly ticket: Ticket,
  pub readonly file: FileId,
  // The pieces that are neither acknowledged nor lost, whether read or not.
  unsettled: Size,
  lost_count: Size = 0,
}

type Outcome = acknowledged | lost
type Caller { requests: List<Request> = [], outbox: List<Notice> = [] }

pub type Callers {
  rows: Table<CallerId, Caller> = Table(),
  next_caller: CallerId = 1,
  pub readonly next_request: Int = 1,
}

pub fn Callers.new() -> Callers { Callers {} }

pub fn Callers.visit_tables(edit self, edit visitor: Visitor) { @rows.visit(edit visitor) }

// ## Connections

pub fn Callers.connect(edit self) -> CallerId {
  @rows.put(@next_caller, Caller {})
  @next_caller += 1
  @next_caller - 1
}

pub fn Callers.has(self, caller: CallerId) -> Bool { @rows.has(caller) }

pub fn Callers.disconnect(edit self, caller: CallerId) { @rows.remove(caller) }

// ## Notices

pub fn Callers.has_notices(self, caller: CallerId) -> Bool {
  not @rows.at(caller).outbox.is_empty()
}

// Stops after one piece, so that a connection has no more than that outside the staging area.
pub fn Callers.take_notices(edit self, caller: CallerId) -> List<Notice> {
  edit outbox = @rows.at_to_edit(caller).outbox
  last = outbox.find_where(notice => notice is :piece(..)) else outbox.size - 1
  later = outbox.split_off(last + 1)
  replace(edit outbox, later)
}

pub fn Callers.tell(edit self, edit tx: Tx, caller: CallerId, take notice: Notice) {
  @rows.at_to_edit(caller).outbox.push(notice)
  tx.wake_all(notice_queued.derive(caller))
}

// ## Requests

pub fn Callers.requests(self, caller: CallerId) -> [Request] { @rows.at(caller).requests }

pub fn Callers.accept(
  edit self,
  edit tx: Tx,
  caller: CallerId,
  id: FileId,
  file: File,
  piece_size: PieceSize,
  now: MonotonicTime,
) -> Ticket {
  if @requests(caller).any(request => request.file == id) { fail Refusal.already_requested }
  if @requests(caller).size >= max_requests_per_caller { fail Refusal.too_many_requests }

  ticket = Ticket { number: @next_request, caller, made_at: now }
  @next_request += 1
  @tell(edit tx, caller, :accepted(file.name, file.size, file.piece_count, piece_size))
  if file.piece_count == 0 {
    @tell(edit tx, caller, :done(file.name))
  } else {
    @rows.at_to_edit(caller).requests
      .push(Request { ticket, file: id, unsettled: file.piece_count })
  }

  ticket
}

// Ends a request early, and takes back its pieces that have yet to be sent.
pub fn Callers.withdraw(edit self, ticket: Ticket, name: Str) {
  edit caller = @rows.at_to_edit(ticket.caller)
  caller.requests.retain(request => request.ticket != ticket)
  caller.outbox.retain(notice => not (notice is :piece(of, _, _) and of == name))
}

// ## Pieces

pub fn Callers.offer(
  edit self,
  edit tx: Tx,
  ticket: Ticket,
  name: Str,
  piece: Piece,
  contents: Contents,
) {
  @tell(edit tx, ticket.caller, :piece(name, piece.number, contents))
}

pub fn Callers.acknowledge(edit self, edit tx: Tx, ticket: Ticket, name: Str) {
  @settle(edit tx, ticket, name, :acknowledged)
}

pub fn Callers.report_lost(edit self, edit tx: Tx, ticket: Ticket, name: Str, piece: Piece) {
  @tell(edit tx, ticket.caller, :lost(name, piece.number))
  @settle(edit tx, ticket, name, :lost)
}

// Counts one of a request's pieces as dealt with, and ends the request at its last.
fn Callers.settle(edit self, edit tx: Tx, ticket: Ticket, name: Str, outcome: Outcome) {
  edit requests = @rows.at_to_edit(ticket.caller).requests
  index = requests.find_where(request => request.ticket == ticket)
    else panic("a request's pieces are withdrawn with it")
  requests[index].unsettled -= 1
  if outcome is :lost { requests[index].lost_count += 1 }
  if requests[index].unsettled > 0 { return }

  lost_count = requests.remove(index).lost_count
  @tell(
    edit tx,
    ticket.caller,
    if lost_count == 0 { :done(name) } else { :incomplete(name, lost_count) },
  )
}
