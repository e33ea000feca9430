// What's left to read from one tape, for the forecast. It goes from the end of one stretch to the
// end of the next, so that a large file is as cheap to forecast as a small one.
import ./backlog { Ticket }

// The positions from `start` up to `end`, which one request is waiting for. `order` is its need's
// place in the backlog.
pub data Stretch { ticket: Ticket, start: Size, end: Size, order: Size }

// `first_start` and `oldest` cover this stretch and all that end later.
data Stop { stretch: Stretch, first_start: Size, oldest: Ticket }

// The stop that comes next is the last in `ahead`.
pub type Sweep { ahead: List<Stop> = [], behind: List<Stretch> = [] }

// No stretch may lie on both sides of the head.
pub fn Sweep.new(stretches: [Stretch], head: Size) -> Sweep {
  var ahead = List<Stop>()
  for _, stretch in reverse stretches.filter(each => each.end > head).sorted_by(each => each.end) {
    later = ahead.last() else Stop { stretch, first_start: stretch.start, oldest: stretch.ticket }
    first_start = min(stretch.start, later.first_start)
    oldest = if stretch.ticket.number < later.oldest.number { stretch.ticket } else { later.oldest }
    ahead.push(Stop { stretch, first_start, oldest })
  }

  Sweep { ahead, behind: stretches.filter(each => each.end <= head) }
}

pub fn Sweep.is_finished(self) -> Bool { @ahead.is_empty() and @behind.is_empty() }

pub fn Sweep.oldest_ahead(self) -> Ticket? { @ahead.last()?.oldest }

// Returns the positions to read next, up to where the first stretch ends. It starts again from the
// beginning of the tape if there's nothing ahead.
pub fn Sweep.next_reads(edit self, head: Size) -> (Size, Size)? {
  starts_again = @ahead.is_empty() and not @behind.is_empty()
  if starts_again { self = Sweep(@behind, 0) }
  stop = try @ahead.last()
  (if starts_again { stop.first_start } else { max(stop.first_start, head) }, stop.stretch.end)
}

// Removes a stretch that the head has passed, and returns its request.
pub fn Sweep.take_passed(edit self, head: Size) -> Ticket? {
  if (try @ahead.last()).stretch.end > head { return none }
  @ahead.pop()?.stretch.ticket
}

pub fn Sweep.unread(self, head: Size) -> List<Stretch> {
  @behind + @ahead.map(stop => Stretch { ..stop.stretch, start: max(stop.stretch.start, head) })
}
