// The connected callers, with each one's open requests and what it has yet to be told.
import shared_state { Table, Tx, Visitor }
import tasks
import ./catalog { Catalog, File, FileId, Piece }
import ./choice { Choice }
import ./party { CallerId, Ticket }
import ./protocol { Notice, Refusal }
import ./staging { Contents }

const max_requests_per_caller = 16

// Derive this by the caller's id.
pub const notice_queued = tasks.Notify.new()

// How far one of a request's pieces has got.
pub type Status = unchosen | owed | offered | acknowledged | lost

pub type Request {
  pub readonly ticket: Ticket,
  pub readonly file: FileId,
  unsettled: Size,
  lost_count: Size = 0,
  statuses: ProofOnly<List<Status>>,
}
  // The two counts are right.
  claim @unsettled == @statuses.count(status => status is :owed | :offered)
  claim @lost_count == @statuses.count(status => status is :lost)

type Caller { requests: List<Request> = [], outbox: List<Notice> = [] }
  claim every i, a in @requests {
    every j, b in @requests { i == j or (a.ticket != b.ticket and a.file != b.file) }
  }

pub type Callers {
  pub readonly catalog: Frozen<Catalog>,
  rows: Table<CallerId, Caller> = Table(),
  next_caller: CallerId = 1,
  pub readonly next_request: Int = 1,
  last_request_at: MonotonicTime = MonotonicTime.distant_past(),
}
  claim every caller: CallerId {
    if @rows.get(caller) is some(row) {
      every request in row.requests { request.ticket.caller == caller }
    }
  }

  // No id or ticket is given out while it's in use.
  claim every caller: CallerId {
    if @rows.has(caller) { caller < @next_caller }
  }
  claim every ticket: Ticket {
    if is_in(@rows, ticket) {
      ticket.number < @next_request and ticket.made_at <= @last_request_at
    }
  }

  // **Age.** A request with a lower number was made no later.
  claim every a: Ticket, b: Ticket {
    if is_in(@rows, a) and is_in(@rows, b) and a.number <= b.number { a.made_at <= b.made_at }
  }

pub fn Callers.new(take catalog: Frozen<Catalog>) -> Callers {
  claim every ticket: Ticket { result.request(ticket) is none }

  Callers { catalog }
}

pub fn Callers.visit_tables(edit self, edit visitor: Visitor) {
  claim @has_same_requests(old self), @has_same_notices(old self)

  @rows.visit(edit visitor)
}

// ## Words for claims

spec fn request_in(rows: Table<CallerId, Caller>, ticket: Ticket) -> Request? {
  (try rows.get(ticket.caller)).requests.first_where(request => request.ticket == ticket)
}

spec fn is_in(rows: Table<CallerId, Caller>, ticket: Ticket) -> Bool {
  request_in(rows, ticket) is not none
}

// This is none unless the request is open.
pub spec fn Callers.request(self, ticket: Ticket) -> Request? { request_in(@rows, ticket) }

// This is none unless an open request is owed the piece, or has yet to acknowledge it.
pub spec fn Callers.pending(self, ticket: Ticket, piece: Piece) -> Status? {
  request = try @request(ticket)
  status = try request.statuses.get(piece.number)
  if piece.file == request.file and status is :owed | :offered { status } else { none }
}

spec fn Callers.name(self, file: FileId) -> Text { @catalog.files.get(file)?.name else "" }

pub spec fn Callers.outbox(self, caller: CallerId) -> [Notice] {
  if @rows.get(caller) is some(row) { row.outbox } else { [] }
}

pub spec fn Callers.has_same_requests(self, before: Callers) -> Bool {
  every ticket: Ticket { identical(@request(ticket), before.request(ticket)) }
}

spec fn Callers.has_same_notices(self, before: Callers) -> Bool {
  every caller: CallerId { @outbox(caller) == before.outbox(caller) }
}

// The caller's requests have ended, and nothing has changed for anyone else.
pub spec fn Callers.has_dropped(self, before: Callers, caller: CallerId) -> Bool {
  @has_told_only(before, caller) and every ticket: Ticket {
    identical(@request(ticket), if ticket.caller == caller { none } else { before.request(ticket) })
  }
}

// A caller may have 16 requests open, for different files.
pub spec fn Callers.may_request(self, caller: CallerId, file: FileId) -> Bool {
  @rows.get(caller) is some(row)
    and row.requests.size < 16
    and every request in row.requests { request.file != file }
}

pub spec fn Callers.next_ticket(self, caller: CallerId, now: MonotonicTime) -> Ticket {
  Ticket { number: @next_request, caller, made_at: max(now, @last_request_at) }
}

// Each of the requests is owed the piece, and none is listed twice.
spec fn Callers.owes_each(self, tickets: [Ticket], piece: Piece) -> Bool {
  every ticket: Ticket {
    tickets.count_of(ticket) <= Int(@pending(ticket, piece) == :owed)
  }
}

// The piece has a new status for those requests, and no other status has changed.
pub spec fn Callers.has_moved(
  self,
  before: Callers,
  tickets: [Ticket],
  piece: Piece,
  status: Status?,
) -> Bool {
  every ticket: Ticket, each: Piece {
    @pending(ticket, each)
      == if tickets.has(ticket) and each == piece { status } else { before.pending(ticket, each) }
  }
}

// Those notices have been queued for that caller, and no others for anyone.
spec fn Callers.has_told(self, before: Callers, caller: CallerId, notices: [Notice]) -> Bool {
  @outbox(caller) == before.outbox(caller) + notices and @has_told_only(before, caller)
}

pub spec fn Callers.has_told_only(self, before: Callers, caller: CallerId) -> Bool {
  every other: CallerId { other == caller or @outbox(other) == before.outbox(other) }
}

// Nothing has been taken out of any outbox.
pub spec fn Callers.has_kept_notices(self, before: Callers) -> Bool {
  every caller: CallerId { before.outbox(caller).is_prefix_of(@outbox(caller)) }
}

// The piece is in the outbox of the request's caller, under its file's name.
pub spec fn Callers.has_queued(self, ticket: Ticket, piece: Piece, contents: Contents) -> Bool {
  @outbox(ticket.caller).has(:piece(@name(piece.file), piece.number, contents))
}

pub spec fn Callers.has_reported_lost(self, ticket: Ticket, piece: Piece) -> Bool {
  @outbox(ticket.caller).has(:lost(@name(piece.file), piece.number))
}

// The notice that ends a request once a piece has that outcome, if it was the last to be settled.
spec fn Request.ending_after(self, name: Text, piece: Piece, outcome: Status) -> [Notice] {
  if piece.number >= @statuses.size { return [] }
  statuses = @statuses.with_item_at(piece.number, outcome)
  if statuses.any(status => status is :owed | :offered) { return [] }
  lost_count = Size.of(statuses.count(status => status is :lost)) else return []
  if lost_count == 0 { [:done(name)] } else { [:incomplete(name, lost_count)] }
}

// What a request hears when a read delivers its piece, or loses it if `contents` is none.
spec fn Request.news_of_read(self, name: Text, piece: Piece, contents: Contents?) -> [Notice] {
  match contents {
    some(bytes) => [:piece(name, piece.number, bytes)]
    none => [Notice.lost(name, piece.number)] + @ending_after(name, piece, :lost)
  }
}

spec fn Callers.request_for(self, caller: CallerId, file: FileId) -> Request? {
  (try @rows.get(caller)).requests.first_where(request => request.file == file)
}

// Each caller who was owed the piece, and no longer is, has had the news queued once. Nothing else
// has been queued for anyone.
pub spec fn Callers.has_told_of_read(
  self,
  before: Callers,
  piece: Piece,
  contents: Contents?,
) -> Bool {
  every caller: CallerId {
    if before.request_for(caller, piece.file) is some(request)
        and before.pending(request.ticket, piece) == :owed
        and @pending(request.ticket, piece) != :owed {
      @outbox(caller)
        == before.outbox(caller) + request.news_of_read(before.name(piece.file), piece, contents)
    } else {
      @outbox(caller) == before.outbox(caller)
    }
  }
}

// A caller has one request for a file, so looking it up by its file or by its ticket is the same.
proof fn one_request_per_file(callers: Callers, piece: Piece) {
  claim every ticket: Ticket {
    if callers.pending(ticket, piece) is not none {
      identical(callers.request_for(ticket.caller, piece.file), callers.request(ticket))
    }
  }

  claim every caller: CallerId {
    if callers.request_for(caller, piece.file) is some(request) { request.ticket.caller == caller }
  }
}

// ## Connections

pub fn Callers.connect(edit self) -> CallerId {
  claim @has_same_requests(old self), @has_same_notices(old self)

  @rows.put(@next_caller, Caller {})
  @next_caller += 1
  @next_caller - 1
}

pub fn Callers.has(self, caller: CallerId) -> Bool { @rows.has(caller) }

pub fn Callers.disconnect(edit self, caller: CallerId) {
  claim @has_dropped(old self, caller)

  @rows.remove(caller)
}

// ## Notices

pub fn Callers.has_notices(self, caller: CallerId) -> Bool {
  not @rows.at(caller).outbox.is_empty()
}

pub fn Callers.take_notices(edit self, caller: CallerId) -> List<Notice> {
  // Each notice comes out once, in its turn.
  claim result == (old self).outbox(caller) and @outbox(caller).size == 0
  claim @has_same_requests(old self), @has_told_only(old self, caller)

  replace(edit @rows.at_to_edit(caller).outbox, [])
}

// The other kinds of notice come only from the methods below, which keep count of them.
pub fn Callers.tell(edit self, edit tx: Tx, caller: CallerId, take notice: Notice) {
  proved require notice is :estimate(..) | :canceled(_) | :stalled(_)
  claim @has_same_requests(old self), @has_told(old self, caller, [old notice])

  @queue(edit tx, caller, notice)
}

fn Callers.queue(edit self, edit tx: Tx, caller: CallerId, take notice: Notice) {
  claim @has_same_requests(old self), @has_told(old self, caller, [old notice])

  @rows.at_to_edit(caller).queue(edit tx, caller, notice)
}

fn Caller.queue(edit self, edit tx: Tx, id: CallerId, take notice: Notice) {
  @outbox.push(notice)
  tx.wake_all(notice_queued.derive(id))
}

// ## Requests

pub fn Callers.requests(self, caller: CallerId) -> [Request] {
  claim every ticket: Ticket {
    result.any(request => request.ticket == ticket)
      == (ticket.caller == caller and @request(ticket) is not none)
  }

  @rows.at(caller).requests
}

pub fn Callers.find_request(self, caller: CallerId, file: FileId) -> Request? {
  claim if result is some(request) { request.ticket.caller == caller and request.file == file }
  claim every ticket: Ticket, piece: Piece {
    if @pending(ticket, piece) is not none {
      (result?.ticket == ticket) == (ticket.caller == caller and piece.file == file)
    }
  }

  @requests(caller).first_where(request => request.file == file)
}

pub fn Callers.name_of(self, ticket: Ticket) -> Text {
  row = @rows.at(ticket.caller)
  @catalog.files[row.requests[row.index_of(ticket)].file].name
}

fn Caller.index_of(self, ticket: Ticket) -> Size {
  @requests.find_where(request => request.ticket == ticket)
    else panic("a request's pieces are withdrawn with it")
}

pub fn Callers.accept(
  edit self,
  edit tx: Tx,
  caller: CallerId,
  id: FileId,
  choice: Choice,
  now: MonotonicTime,
) -> Ticket {
  claim succeeds
    == ((old self).may_request(caller, id)
      and id < @catalog.files.size
      and choice.is_allowed(@catalog.files[id].piece_count))
  claim if fails { identical(self, old self) }
  claim if (old self).find_request(caller, id) is not none { fails :already_requested }
  claim @has_kept_notices(old self)

  // The caller is told the file's size, and that it's done only if it's empty.
  claim if succeeds {
    file = @catalog.files[id]
    @has_told(
      old self,
      caller,
      [Notice.accepted(file.name, file.size, file.piece_count, @catalog.piece_size)]
        + if file.piece_count == 0 { [Notice.done(file.name)] } else { [] },
    )
  }

  // Otherwise it gets a new ticket, and is owed just the chosen pieces.
  claim if succeeds {
    result == (old self).next_ticket(caller, now) and (old self).request(result) is none
  }

  claim if succeeds {
    every ticket: Ticket, piece: Piece {
      @pending(ticket, piece)
        == if ticket == result
            and piece.file == id
            and choice.has(piece.number, @catalog.files[id].piece_count) {
              some(Status.owed)
            } else {
              (old self).pending(ticket, piece)
            }
    }
  }

  if @requests(caller).any(request => request.file == id) { fail Refusal.already_requested }
  if @requests(caller).size >= max_requests_per_caller { fail Refusal.too_many_requests }

  catalog = copy @catalog
  file = catalog.files[id]
  if choice.refusal(file.piece_count) is some(reason) { fail reason }

  ticket = @issue_ticket(caller, now)
  if file.piece_count > 0 {
    @rows.at_to_edit(caller).requests.push(Request(ticket, id, file, choice))
  }

  @queue(edit tx, caller, :accepted(file.name, file.size, file.piece_count, catalog.piece_size))
  if file.piece_count == 0 { @queue(edit tx, caller, :done(file.name)) }
  ticket
}

fn Callers.issue_ticket(edit self, caller: CallerId, now: MonotonicTime) -> Ticket {
  // The planner takes "older" from the numbers, so the times mustn't disagree with them.
  @last_request_at = max(now, @last_request_at)
  @next_request += 1
  Ticket { number: @next_request - 1, caller, made_at: @last_request_at }
}

fn Request.new(ticket: Ticket, id: FileId, file: File, choice: Choice) -> Request {
  proved require choice.is_allowed(file.piece_count)

  Request {
    ticket,
    file: id,
    unsettled: choice.count(file.piece_count),
    statuses: proof_only(
      range_list(0, file.piece_count).map(number => if choice.has(number, file.piece_count) {
        Status.owed
      } else {
        Status.unchosen
      })
    ),
  }
}

// Ends a request early, and takes back its pieces that have yet to be sent.
pub fn Callers.withdraw(edit self, ticket: Ticket) {
  claim every other: Ticket {
    identical(@request(other), if other == ticket { none } else { (old self).request(other) })
  }

  claim @has_told_only(old self, ticket.caller)
  claim (old self).request(ticket) is some(request)
    and @outbox(ticket.caller) == (old self).outbox(ticket.caller)
      .filter(notice => not (notice is :piece(of, _, _) and of == @name(request.file)))

  edit caller = @rows.at_to_edit(ticket.caller)
  name = @catalog.files[caller.requests.remove(caller.index_of(ticket)).file].name
  caller.outbox.retain(notice => not (notice is :piece(of, _, _) and of == name))
}

// ## Pieces
//
// **Once.** A piece is offered or reported lost only while it's owed, and then it no longer is.

pub fn Callers.offer(edit self, edit tx: Tx, ticket: Ticket, piece: Piece, contents: Contents) {
  proved require @pending(ticket, piece) == :owed
  claim @has_moved(old self, [ticket], piece, :offered)
  claim @has_told(old self, ticket.caller, [:piece(@name(piece.file), piece.number, contents)])

  edit caller = @rows.at_to_edit(ticket.caller)
  edit request = caller.requests[caller.index_of(ticket)]
  request.statuses = proof_only(request.statuses.with_item_at(piece.number, :offered))
  caller.queue(
    edit tx,
    ticket.caller,
    :piece(@catalog.files[piece.file].name, piece.number, contents),
  )
}

pub fn Callers.offer_to_all(
  edit self,
  edit tx: Tx,
  tickets: [Ticket],
  piece: Piece,
  contents: Contents,
) {
  proved require @owes_each(tickets, piece)
  claim @has_moved(old self, tickets, piece, :offered), @has_kept_notices(old self)
  claim every ticket in tickets { @has_queued(ticket, piece, contents) }
  claim @has_told_of_read(old self, piece, contents)

  proof one_request_per_file(self, piece)
  for at, ticket in tickets {
    invariant @has_moved(old self, tickets[..at], piece, :offered)
    invariant every done in tickets[..at] { @has_queued(done, piece, contents) }
    invariant @has_told_of_read(old self, piece, contents)

    @offer(edit tx, ticket, piece, contents)
  }
}

pub fn Callers.report_lost_to_all(edit self, edit tx: Tx, tickets: [Ticket], piece: Piece) {
  proved require @owes_each(tickets, piece)
  claim @has_moved(old self, tickets, piece, none), @has_kept_notices(old self)
  claim every ticket in tickets { @has_reported_lost(ticket, piece) }
  claim @has_told_of_read(old self, piece, none)

  proof one_request_per_file(self, piece)
  for at, ticket in tickets {
    invariant @has_moved(old self, tickets[..at], piece, none)
    invariant every done in tickets[..at] { @has_reported_lost(done, piece) }
    invariant @has_told_of_read(old self, piece, none)
    invariant every other: Ticket {
      tickets[..at].has(other) or identical(@request(other), (old self).request(other))
    }

    @report_lost(edit tx, ticket, piece)
  }
}

pub fn Callers.acknowledge(edit self, edit tx: Tx, ticket: Ticket, piece: Piece) {
  proved require @pending(ticket, piece) == :offered
  claim @has_moved(old self, [ticket], piece, none)
  claim (old self).request(ticket) is some(before)
    and @has_told(
      old self,
      ticket.caller,
      before.ending_after(@name(piece.file), piece, :acknowledged),
    )

  @settle(edit tx, ticket, piece, :acknowledged)
}

fn Callers.report_lost(edit self, edit tx: Tx, ticket: Ticket, piece: Piece) {
  proved require @pending(ticket, piece) == :owed
  claim @has_moved(old self, [ticket], piece, none)
  claim every other: Ticket {
    other == ticket or identical(@request(other), (old self).request(other))
  }

  claim (old self).request(ticket) is some(before)
    and @has_told(
      old self,
      ticket.caller,
      [Notice.lost(@name(piece.file), piece.number)]
        + before.ending_after(@name(piece.file), piece, :lost),
    )

  @queue(edit tx, ticket.caller, :lost(@catalog.files[piece.file].name, piece.number))
  @settle(edit tx, ticket, piece, :lost)
}

// Counts one of a request's pieces as dealt with, and ends the request at its last.
fn Callers.settle(edit self, edit tx: Tx, ticket: Ticket, piece: Piece, outcome: Status) {
  proved require @pending(ticket, piece) is not none, outcome is :acknowledged | :lost
  claim @has_moved(old self, [ticket], piece, none)
  claim every other: Ticket {
    other == ticket or identical(@request(other), (old self).request(other))
  }

  // **Ending.** A request ends just when its last piece is settled, and is done only if none was
  // lost.
  claim (old self).request(ticket) is some(before)
    and @has_told(old self, ticket.caller, before.ending_after(@name(piece.file), piece, outcome))
    and (@request(ticket) is none)
      == (before.ending_after(@name(piece.file), piece, outcome).size > 0)

  edit caller = @rows.at_to_edit(ticket.caller)
  index = caller.index_of(ticket)
  edit request = caller.requests[index]
  request.statuses = proof_only(request.statuses.with_item_at(piece.number, outcome))
  request.unsettled -= 1
  if outcome is :lost { request.lost_count += 1 }
  if request.unsettled > 0 { return }

  ended = caller.requests.remove(index)
  name = @catalog.files[ended.file].name
  @queue(
    edit tx,
    ticket.caller,
    if ended.lost_count == 0 { :done(name) } else { :incomplete(name, ended.lost_count) },
  )
}
