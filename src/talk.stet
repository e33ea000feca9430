// Handles one caller's connection. Incoming splits its lines, Commands carries them out, and Sender
// writes the replies and the pieces.
//
// It never waits to write without reading too, and it deals with all the lines that have arrived.
// So an acknowledgment counts at once, whatever came before it and whatever is being sent.
import net
import shared_state
import tasks
import server/listener
import ./callers { notice_queued }
import ./catalog { Catalog }
import ./commands { Commands }
import ./incoming { Incoming }
import ./library { Shared }
import ./party { CallerId }
import ./protocol
import ./sender { Sender, has_notices }

const max_line_size = 512
const idle_timeout = 60s

// How long a connection may spend on lines before it lets other tasks run. If that were short, a
// busy server would take longer over a stream of lines than the caller took to send them.
const time_for_lines = 20ms

pub fn options(catalog: Catalog) -> listener.Options {
  listener.Options {
    max_connections: 1_000,
    files_per_connection: 0,
    memory_per_connection: (128 << 10) + catalog.piece_size,
    idle_timeout: forever,
    read_timeout: idle_timeout,
    shutdown_timeout: 4s,
  }
}

// However the connection ends, dropping this withdraws the caller's requests.
unique type Presence { caller: CallerId } cleanup disconnect(caller)

fn disconnect(caller: CallerId) {
  library.change((state, tx, now) => state.disconnect(edit tx, caller, now))
}

// Why no more lines are read.
type Ending = bad_command | failed(listener.EndReason)

type Session {
  caller: CallerId,
  incoming: Incoming = Incoming(),
  commands: Commands,
  sender: Sender,
  ending: Ending? = none,
}

pub fn handle_connection(
  edit connection: listener.Connection,
  catalog: Frozen<Catalog>,
  ack_timeout: Duration,
) {
  presence = Presence { caller: library.change((state, _, _) => state.connect()) }
  var session = Session {
    caller: presence.caller,
    commands: Commands(presence.caller, catalog),
    sender: Sender(presence.caller, connection.socket, catalog, ack_timeout),
  }

  // The listener reads the first line, so that it can turn away a web page, or make room when full.
  session.wait(edit connection)
  session.incoming.add_line(connection.read_line(max_line_size))
  loop {
    // Whatever had arrived by the time of a check is dealt with before the caller is judged.
    check_time = session.sender.begin_check()
    session.receive(edit connection)
    if check_time is some(time) { session.sender.timer.check(time) }
    session.send()

    // The commands that came before the end are still answered, and no message is cut short.
    if session.ending is some(ending) and session.commands.turns.is_empty() {
      session.sender.outgoing.drop_pieces()
      if session.sender.outgoing.is_empty() {
        :failed(reason) = ending else return connection.send("BYE bad-command\n")
        fail reason
      }
    }

    session.wait(edit connection)
  }
}

fn Session.wait(self, edit connection: listener.Connection) {
  if not tasks.yield_now() { fail listener.EndReason.aborted }
  until_check = @sender.timer.time_to_check()
  if @sender.pipe.is_blocked() {
    return @sender.pipe.wait_for_room(@is_reading(), until_check)
  }

  if not @sender.outgoing.is_empty() or not @commands.turns.is_empty() { return }

  // A caller who's waiting for a tape has nothing to say, so only the silence after its last
  // request counts. The listener's own timeout would count from its last line.
  caller = @caller
  has_requests = shared_state.read(Shared, state => state.has_requests(caller))
  until_idle = if not @incoming.is_empty() {
    @incoming.last_arrival_at + idle_timeout - Clock.monotonic()
  } else if has_requests {
    forever
  } else {
    idle_timeout
  }

  connection.mark_idle()
  timeout = if has_requests { min(until_check, until_idle) } else { until_idle }
  if connection.wait_for_input_or(notice_queued.derive(caller), timeout, () => has_notices(caller))
        is :timed_out
      and timeout == until_idle
      and Net.peek(connection.socket) is :quiet {
    fail listener.EndReason.idle
  }
}

// ## Reading

fn Session.is_reading(self) -> Bool { @ending is none and @commands.turns.room() > 0 }

// Deals with every line that has arrived, unless too many are waiting their turn already. It reads
// first, since a caller might otherwise send lines as fast as they're dealt with and never be
// judged.
fn Session.receive(edit self, edit connection: listener.Connection) {
  if not @is_reading() { return }
  is_closed = @incoming.read_arrivals(edit connection, @commands.turns.room())
  @commands.renew_time_for_turns()
  var yield_at = Clock.monotonic() + time_for_lines
  while @is_reading() and @incoming.first_line() is some(line) {
    // A bad line closes the connection, since the caller may be speaking some other protocol.
    command = if line.size <= max_line_size { protocol.parse_command(line) } else { none }
    match take command {
      some(known) => @commands.receive(line, known, edit @sender)
      none => @ending = :bad_command
    }

    @incoming.skip_line(line.size)
    if Clock.monotonic() < yield_at { continue }
    if not tasks.yield_now() { fail listener.EndReason.aborted }
    yield_at = Clock.monotonic() + time_for_lines
  }

  @incoming.free_skipped_lines()
  @commands.finish_batch(edit @sender)
  if not @is_reading() or @incoming.first_line() is not none { return }
  if @incoming.unfinished_size() > max_line_size {
    @ending = :bad_command
  } else if is_closed {
    @ending = :failed(:closed)
  } else if listener.is_draining() {
    @ending = :failed(:draining)
  }
}

// ## Writing

// Writes as much of one buffer as the network has room for.
fn Session.send(edit self) {
  @sender.collect_notices()
  @commands.renew_time_for_turns()
  @commands.take_turns(edit @sender)
  while @sender.outgoing.prepare() { @commands.take_turns(edit @sender) }
  @sender.write()
}

pub fn send_goodbye(socket: net.Conn, reason: listener.EndReason) {
  word = match reason {
    :full => "full"
    :idle => "idle"
    :draining => "shutdown"
    :too_long => "bad-command"
    :stopped(_) | :closed | :aborted => return
  }

  _ = Net.write(socket, "BYE {word}\n")
}
