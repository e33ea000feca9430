// Takes a caller's notices from the library to the network. It tells the stall timer when each
// piece was queued, and for how long the server kept it back.
import net
import shared_state
import ./catalog { Catalog }
import ./library { Shared }
import ./outgoing { Outgoing, Parcel }
import ./party { CallerId }
import ./pipe { Pipe }
import ./protocol { Notice }
import ./stall_timer { StallTimer }

pub type Sender {
  caller: CallerId,
  pub readonly pipe: Pipe,
  pub outgoing: Outgoing,
  pub timer: StallTimer,
}

pub fn Sender.new(
  caller: CallerId,
  socket: net.ConnId,
  take catalog: Frozen<Catalog>,
  ack_timeout: Duration,
) -> Sender {
  Sender {
    caller,
    pipe: Pipe(socket),
    outgoing: Outgoing(catalog),
    timer: StallTimer(caller, ack_timeout),
  }
}

// ## Queuing

pub fn has_notices(caller: CallerId) -> Bool {
  shared_state.read(Shared, state => state.has_notices(caller))
}

pub fn Sender.collect_notices(edit self) {
  if has_notices(@caller) {
    @queue(library.change((state, _, _) => state.take_notices(@caller)))
  }
}

pub fn Sender.queue(edit self, take notices: List<Notice>) {
  var first_queued_at: MonotonicTime? = none
  for notice in take notices {
    @take_back_pieces(notice)
    match take notice {
      :piece(name, number, contents) => {
        queued_at = first_queued_at else @offered_at(name, number)
        first_queued_at = queued_at
        @timer.add_piece(queued_at)
        @outgoing.add_piece(Parcel { name, number, contents, queued_at })
      }
      other => @outgoing.add_line(other.line())
    }
  }
}

fn Sender.offered_at(self, name: Str, number: Size) -> MonotonicTime {
  shared_state.read(Shared, state => state.offered_at(@caller, name, number))
    else panic("no piece is acknowledged before it has been collected")
}

// A request that has ended early holds no slots, so its unsent pieces mustn't be kept.
pub fn Sender.take_back_pieces(edit self, notice: Notice) {
  if notice is :canceled(name) | :stalled(name) { @outgoing.drop_pieces_of(name) }
}

// ## Writing and timing

// Writes as much of what has been prepared as the network has room for.
pub fn Sender.write(edit self) {
  if @outgoing.unwritten().is_empty() { return }
  _ = @keep_time()
  count = @pipe.write(@outgoing.unwritten())
  @timer.stopwatch.advance(Clock.monotonic(), @outgoing.first_unsent())
  @outgoing.mark_written(count)
}

// Returns the time to give the timer's `check`, if one is due.
pub fn Sender.begin_check(edit self) -> MonotonicTime? {
  if @timer.is_check_due() { @keep_time() } else { none }
}

// Brings the stopwatch up to the present, and returns that.
fn Sender.keep_time(edit self) -> MonotonicTime {
  now = Clock.monotonic()
  @collect_notices()
  if @pipe.behind_until(now) is some(time) { @timer.stopwatch.skip_to(time) }
  @timer.stopwatch.advance(now, @outgoing.first_unsent())
  now
}
