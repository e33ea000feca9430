// Handles one caller's connection.
//
// It never waits to write without reading too, and it deals with all the lines that have arrived.
// So an acknowledgment counts at once, whatever came before it and whatever is being sent.
import net
import shared_state
import tasks
import server/listener
import ./callers { notice_queued }
import ./catalog { Catalog }
import ./incoming { Incoming }
import ./library { Shared }
import ./outgoing { Outgoing }
import ./party { CallerId }
import ./protocol { Action, Command, Notice, Refusal }
import ./sender { Sender, has_notices }
import ./turns { Turns }

const max_line_size = 512
const idle_timeout = 60s

// Enough to share the cost of a change, and few enough not to hold up other tasks for long.
const max_acks_at_once = 256

// How long a connection may spend on waiting commands before it reads and writes again.
const time_for_turns = 5ms

// How long it may spend on lines before it lets other tasks run. If that were short, a busy server
// would take longer over a stream of lines than the caller took to send them.
const time_for_lines = 20ms

pub fn options(catalog: Catalog) -> listener.Options {
  listener.Options {
    max_connections: 1_000,
    files_per_connection: 0,
    memory_per_connection: (128 << 10) + catalog.piece_size,
    idle_timeout: forever,
    read_timeout: idle_timeout,
    shutdown_timeout: 4s,
  }
}

// However the connection ends, dropping this withdraws the caller's requests.
unique type Presence { caller: CallerId } cleanup disconnect(caller)

fn disconnect(caller: CallerId) {
  library.change((state, tx, now) => state.disconnect(edit tx, caller, now))
}

// An acknowledgment, with the line that it came in.
data Ack { line: List<u8>, name: Text, number: Size }

// Why no more lines are read.
type Ending = bad_command | failed(listener.EndReason)

type Session {
  caller: CallerId,
  sender: Sender,
  turns: Turns,
  incoming: Incoming = Incoming(),
  acks: List<Ack> = [],
  turns_end: MonotonicTime = MonotonicTime.distant_past(),
  ending: Ending? = none,
}

pub fn handle_connection(
  edit connection: listener.Connection,
  catalog: Frozen<Catalog>,
  ack_timeout: Duration,
) {
  presence = Presence { caller: library.change((state, _, _) => state.connect()) }
  var session = Session {
    caller: presence.caller,
    sender: Sender(presence.caller, connection.socket, catalog, ack_timeout),
    turns: Turns(catalog),
  }

  // The listener reads the first line, so that it can turn away a web page, or make room when full.
  session.wait(edit connection)
  session.incoming.add_line(connection.read_line(max_line_size))
  loop {
    // Whatever had arrived by the time of a check is dealt with before the caller is judged.
    check_time = session.sender.begin_check()
    session.receive(edit connection)
    if check_time is some(time) { session.sender.timer.check(time) }
    session.send()

    // The commands that came before the end are still answered, and no message is cut short.
    if session.ending is some(ending) and session.turns.is_empty() {
      session.sender.outgoing.drop_pieces()
      if session.sender.outgoing.is_empty() {
        :failed(reason) = ending else return connection.send("BYE bad-command\n")
        fail reason
      }
    }

    session.wait(edit connection)
  }
}

fn Session.wait(self, edit connection: listener.Connection) {
  if not tasks.yield_now() { fail listener.EndReason.aborted }
  until_check = @sender.timer.time_to_check()
  if @sender.pipe.is_blocked() {
    return @sender.pipe.wait_for_room(@is_reading(), until_check)
  }

  if not @sender.outgoing.is_empty() or not @turns.is_empty() { return }

  // A caller who's waiting for a tape has nothing to say, so only the silence after its last
  // request counts. The listener's own timeout would count from its last line.
  caller = @caller
  has_requests = shared_state.read(Shared, state => state.has_requests(caller))
  until_idle = if not @incoming.is_empty() {
    @incoming.last_arrival_at + idle_timeout - Clock.monotonic()
  } else if has_requests {
    forever
  } else {
    idle_timeout
  }

  connection.mark_idle()
  timeout = if has_requests { min(until_check, until_idle) } else { until_idle }
  if connection.wait_for_input_or(notice_queued.derive(caller), timeout, () => has_notices(caller))
        is :timed_out
      and timeout == until_idle
      and Net.peek(connection.socket) is :quiet {
    fail listener.EndReason.idle
  }
}

// ## Reading

fn Session.is_reading(self) -> Bool { @ending is none and @turns.room() > 0 }

// Deals with every line that has arrived, unless too many are waiting their turn already. It reads
// first, since a caller might otherwise send lines as fast as they're dealt with and never be
// judged.
fn Session.receive(edit self, edit connection: listener.Connection) {
  if not @is_reading() { return }
  is_closed = @incoming.read_arrivals(edit connection, @turns.room())
  @turns_end = Clock.monotonic() + time_for_turns
  var yield_at = Clock.monotonic() + time_for_lines
  while @is_reading() and @incoming.first_line() is some(line) {
    @hear(copy line)
    @incoming.skip_line()
    if Clock.monotonic() < yield_at { continue }
    if not tasks.yield_now() { fail listener.EndReason.aborted }
    yield_at = Clock.monotonic() + time_for_lines
  }

  @incoming.free_skipped_lines()
  @act_on_acks()
  if not @is_reading() or @incoming.first_line() is not none { return }
  if @incoming.unfinished_size() > max_line_size {
    @ending = :bad_command
  } else if is_closed {
    @ending = :failed(:closed)
  } else if listener.is_draining() {
    @ending = :failed(:draining)
  }
}

// A line that will be refused costs no change, so that a flood of them doesn't put off a check.
fn Session.hear(edit self, line: [u8]) {
  // A bad line closes the connection, since the caller may be speaking some other protocol.
  command = (if line.size <= max_line_size { protocol.parse_command(line) } else { none }) else {
    @ending = :bad_command
    return
  }

  if command is :about_file(name, :acknowledge(number)) {
    return @hear_ack(Ack { line, name, number })
  }

  @act_on_acks()
  match command {
    :about_file(name, :get(_)) if @is_next(name) => @postpone([:refused(name, :already_requested)])
    :about_file(name, :cancel) if @is_next(name) => {
      @sender.collect_notices()
      @postpone(act(@caller, name, :cancel))
    }
    else => @turns.add_command(line, command)
  }

  @take_turns()
}

fn Session.hear_ack(edit self, take ack: Ack) {
  if @acks.is_empty()
      and shared_state.read(Shared, state => state.ack_refusal(@caller, ack.name, ack.number))
        is some(reason) {
    @answer(ack, @refusal_of(ack, reason))
    return @take_turns()
  }

  @acks.push(ack)
  if @acks.size == max_acks_at_once { @act_on_acks() }
}

// The file has a request open, and no other command for it is waiting. So a command can be dealt
// with now and have the answer that it would have in its turn, and a CANCEL is never late.
fn Session.is_next(self, name: Str) -> Bool {
  shared_state.read(Shared, state => state.has_request_for(@caller, name))
    and not @turns.has_command_about(name)
}

// ## Acting

// One change deals with them all, since each change copies the list of slots.
fn Session.act_on_acks(edit self) {
  if @acks.is_empty() { return }
  @sender.collect_notices()
  acks = replace(edit @acks, [])
  answers = library.change((state, tx, now) => {
    var all = List<List<Notice>?>()
    for ack in acks {
      if @sender.outgoing.has_piece(ack.name, ack.number) {
        all.push(none)
        continue
      }

      state.acknowledge(edit tx, @caller, ack.name, ack.number, now) catch reason {
        all.push(@refusal_of(ack, reason))
        continue
      }

      all.push(state.take_notices(@caller))
    }

    all
  })

  for i, ack in acks { @answer(ack, answers[i]) }
  @take_turns()
}

// Returns none if a command that's waiting might change the answer.
fn Session.refusal_of(self, ack: Ack, reason: Refusal) -> List<Notice>? {
  if @turns.has_command_about(ack.name) { none } else { [Notice.refused(ack.name, reason)] }
}

// An acknowledgment that has no answer yet waits its turn.
fn Session.answer(edit self, ack: Ack, answer: List<Notice>?) {
  match answer {
    some(notices) => @postpone(notices)
    none => @turns.add_command(ack.line, :about_file(ack.name, :acknowledge(ack.number)))
  }
}

// The reply to a command that was dealt with at once still waits its turn.
fn Session.postpone(edit self, notices: [Notice]) {
  for notice in notices {
    @sender.take_back_pieces(notice)
    @turns.add_reply(notice.line())
  }
}

fn Session.take_turns(edit self) {
  while not @turns.is_empty()
      and @sender.outgoing.has_room_for_reply()
      and Clock.monotonic() < @turns_end {
    @sender.collect_notices()
    turn = @turns.take_next(
      command => command is not :about_file(name, action)
        or is_ready(name, action, @sender.outgoing)
    )
    match take turn else return {
      :reply(line) => @sender.outgoing.add_line(line)
      :command(:list) => @sender.outgoing.add_listing()
      :command(:about_file(name, action)) => @sender.queue(act(@caller, name, action))
    }
  }
}

// An acknowledgment waits until its piece has begun to be sent. Otherwise a caller who read nothing
// could free slot after slot, and have the connection hold any number of pieces.
fn is_ready(name: Str, action: Action, outgoing: Outgoing) -> Bool {
  not (action is :acknowledge(number) and outgoing.has_piece(name, number))
}

// Returns what the caller is to be told.
fn act(caller: CallerId, name: Str, action: Action) -> List<Notice> {
  library.change((state, tx, now) => {
    match action {
      :get(choice) => state.get(edit tx, caller, name, choice, now)
      :acknowledge(number) => state.acknowledge(edit tx, caller, name, number, now)
      :cancel => state.cancel(edit tx, caller, name, now)
    }

    state.take_notices(caller)
  }) catch reason {
    [:refused(name, reason)]
  }
}

// ## Writing

// Writes as much of one buffer as the network has room for.
fn Session.send(edit self) {
  @sender.collect_notices()
  @turns_end = Clock.monotonic() + time_for_turns
  @take_turns()
  while @sender.outgoing.prepare() { @take_turns() }
  @sender.write()
}

pub fn send_goodbye(socket: net.Conn, reason: listener.EndReason) {
  word = match reason {
    :full => "full"
    :idle => "idle"
    :draining => "shutdown"
    :too_long => "bad-command"
    :stopped(_) | :closed | :aborted => return
  }

  _ = Net.write(socket, "BYE {word}\n")
}
