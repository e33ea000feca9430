// Which of a file's pieces a request is for. The work here goes by ranges and never by pieces, so a
// long range is as cheap as a short one.
import ./catalog { File, Piece, Run, Spot }
import ./protocol { Refusal }

const max_ranges = 16

// Both ends are included. If `last` is none, the range goes through the file's last piece.
pub data Range { first: Size, last: Size? } where first <= (last else first)

// These are as the caller wrote them, so they may overlap and come in any order.
pub type Ranges = List<Range> where it.size >= 1

pub type Choice = whole_file | ranges(Ranges)

// The pieces from `first` up to `end`, which is left out.
data Span { first: Size, end: Size }

pub spec fn Choice.has(self, number: Int, piece_count: Int) -> Bool {
  0 <= number < piece_count and match self {
    :whole_file => true
    :ranges(ranges) => any range in ranges { range.first <= number <= (range.last else number) }
  }
}

// A request may have 16 ranges, and every number in them has to be a piece of the file.
pub spec fn Choice.is_allowed(self, piece_count: Int) -> Bool {
  :ranges(ranges) = self else return true
  ranges.size <= 16 and every range in ranges {
    range.first < piece_count and (range.last else 0) < piece_count
  }
}

pub fn Choice.refusal(self, piece_count: Size) -> Refusal? {
  claim (result is none) == @is_allowed(piece_count)

  :ranges(ranges) = self else return none
  if ranges.size > max_ranges { return :too_many_ranges }
  if ranges.any(range => (range.last else range.first) >= piece_count) { return :no_such_piece }
  none
}

// How many pieces are chosen.
pub fn Choice.count(self, piece_count: Size) -> Size {
  @spans(piece_count).sum(span => span.end - span.first)
}

// Where the chosen pieces lie in the file's first copy.
pub fn Choice.runs(self, file: File) -> List<Run> {
  spans = @spans(file.piece_count)
  var runs = List<Run>()
  for run in file.first_copy {
    for span in spans {
      if part_within(run, span) is some(part) { runs.push(part) }
    }
  }

  runs
}

fn part_within(run: Run, span: Span) -> Run? {
  first = max(run.first, span.first)
  end = min(run.first + run.count, span.end)
  if first >= end { return none }
  Run { ..run, first, count: end - first, start: run.start + first - run.first }
}

// The chosen pieces in order, in as few spans as will hold them.
fn Choice.spans(self, piece_count: Size) -> List<Span> {
  :ranges(ranges) = self else return [Span { first: 0, end: piece_count }]
  var spans = List<Span>()
  for range in ranges.sorted_by(each => each.first) {
    end = if range.last is some(last) { last + 1 } else { piece_count }
    if edit spans.last() is some(span) and range.first <= span.end {
      span.end = max(span.end, end)
    } else {
      spans.push(Span { first: range.first, end })
    }
  }

  spans
}
