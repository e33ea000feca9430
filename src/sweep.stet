// What's left to read from one tape, for the forecast. It goes a segment at a time, so that a large
// file is as cheap to forecast as a small one.
import sorted { SortedMap }
import ./party { Ticket }
import ./planner

// The positions from `start` up to `end`, which one of the backlog's needs is for. `ticket` is that
// need's oldest request, and `order` its place in the backlog.
pub data Stretch { ticket: Ticket, start: Size, end: Size, order: Size }

// Positions that the same stretches cover. They're always read from the first, so `start` moves on
// as they are.
pub data Segment {
  start: Size,
  end: Size,
  oldest: Ticket,
  last_read_at: MonotonicTime = MonotonicTime.distant_past(),
}

pub type Sweep {
  stretches: List<Stretch> = [],
  // These are in position order, and the fields below have their indexes.
  pub readonly segments: List<Segment> = [],
  // The unread segments by their ends, and those of them that an overdue request wants.
  unread: SortedMap<Size, Size> = SortedMap(),
  overdue: SortedMap<Size, Size> = SortedMap(),
  // The rest, with the next to become overdue last.
  not_overdue: List<Size> = [],
}

pub fn Sweep.empty() -> Sweep { Sweep {} }

// No segment lies on both sides of the head.
pub fn Sweep.new(stretches: [Stretch], head: Size) -> Sweep {
  segments = segments_of(stretches, head)
  var unread = SortedMap<Size, Size>()
  for index, segment in segments { _ = unread.put(segment.end, index) }
  not_overdue = unread.values().sorted_by(index => -segments[index].oldest.number)
  Sweep { stretches: stretches.sorted_by(each => each.end), segments, unread, not_overdue }
}

fn segments_of(stretches: [Stretch], head: Size) -> List<Segment> {
  var edges = stretches.map(each => each.start) + stretches.map(each => each.end) + [head]
  edges.sort()
  edges.dedup()

  var later = stretches.sorted_by(each => -each.start)
  var begun = Heap<Stretch>(), segments = List<Segment>()
  for i in 1..edges.size {
    start = edges[i - 1]
    while later.last() is some(next) and next.start == start {
      begun.push(next, is_older)
      _ = later.pop()
    }

    while begun.peek() is some(first) and first.end <= start { begun.pop(is_older) }
    if begun.peek() is some(oldest) {
      segments.push(Segment { start, end: edges[i], oldest: oldest.ticket })
    }
  }

  segments
}

fn is_older(a: Stretch, b: Stretch) -> Bool { a.ticket.number < b.ticket.number }

// ## Overdue requests

// The three methods after this one go by the time that it was last given.
pub fn Sweep.mark_overdue(edit self, now: MonotonicTime, wait_limit: Duration) {
  while @not_overdue.last() is some(index) {
    segment = @segments[index]
    if segment.start < segment.end {
      if not planner.is_overdue(segment.oldest, now, wait_limit) { return }
      _ = @overdue.put(segment.end, index)
    }

    _ = @not_overdue.pop()
  }
}

pub fn Sweep.has_overdue_ahead(self, head: Size) -> Bool { first_ahead(@overdue, head) is not none }

// Returns the request that will be the first on the tape to be overdue, unless one already is.
pub fn Sweep.first_to_be_overdue(self) -> Ticket? {
  if @overdue.is_empty() { @segments[try @not_overdue.last()].oldest } else { none }
}

// As in the planner. Returns the segment to read next.
pub fn Sweep.next_reads(self, head: Size) -> Segment? {
  due = if @overdue.is_empty() { @unread } else { @overdue }
  @segments[try (first_ahead(due, head) else first_ahead(due, 0))]
}

fn first_ahead(by_end: SortedMap<Size, Size>, head: Size) -> Size? {
  var ahead = by_end.iter().greater_than(head)
  ahead.next()?.value
}

// ## Reading

pub fn Sweep.is_finished(self) -> Bool { @unread.is_empty() }

pub fn Sweep.is_wanted(self, position: Size) -> Bool {
  first_ahead(@unread, position) is some(index) and @segments[index].start <= position
}

// A segment has been read up to the head. If that finishes it, this returns its oldest request.
pub fn Sweep.finish_reads(edit self, head: Size, now: MonotonicTime) -> Ticket? {
  edit segment = @segments[first_ahead(@unread, head - 1) else panic("the pieces were wanted")]
  segment.start = head
  segment.last_read_at = now
  if head < segment.end { return none }
  _ = @unread.remove(head)
  _ = @overdue.remove(head)
  segment.oldest
}

pub fn Sweep.unfinished(self) -> List<Stretch> {
  @stretches.filter(
    each => first_ahead(@unread, each.start) is some(index) and @segments[index].end <= each.end
  )
}

// Returns each stretch's `order`, with when the last of its segments was read.
pub fn Sweep.finish_times(self) -> List<(Size, MonotonicTime)> {
  // Of the segments so far, `latest` has those that were read later than all that lie after them.
  var latest = List<Segment>(), count = 0, times = List<(Size, MonotonicTime)>()
  for stretch in @stretches {
    while @segments.get(count) is some(segment) and segment.end <= stretch.end {
      while latest.last() is some(last) and last.last_read_at <= segment.last_read_at {
        _ = latest.pop()
      }

      latest.push(segment)
      count += 1
    }

    first = latest.partition_point(segment => segment.end <= stretch.start)
    times.push((stretch.order, latest[first].last_read_at))
  }

  times
}
