// Which of a file's pieces a request is for. The work here goes by ranges and never by pieces, so a
// long range is as cheap as a short one.
import ./catalog { File, Piece, Run, Spot }
import ./protocol { Refusal }

const max_ranges = 16

// Both ends are included. If `last` is none, the range goes through the file's last piece.
pub data Range { first: Size, last: Size? } where first <= (last else first)

// These are as the caller wrote them, so they may overlap and come in any order.
pub type Ranges = List<Range> where it.size >= 1

pub type Choice = whole_file | ranges(Ranges)

// The pieces from `first` up to `end`, which is left out.
data Span { first: Size, end: Size } where first <= end

spec fn times_spanned(spans: [Span], number: Int) -> Int {
  spans.count(span => span.first <= number < span.end)
}

pub spec fn Choice.has(self, number: Int, piece_count: Int) -> Bool {
  0 <= number < piece_count and match self {
    :whole_file => true
    :ranges(ranges) => names(ranges, number)
  }
}

spec fn names(ranges: [Range], number: Int) -> Bool {
  any range in ranges { range.first <= number <= (range.last else number) }
}

// A request may have 16 ranges, and every number in them has to be a piece of the file.
pub spec fn Choice.is_allowed(self, piece_count: Int) -> Bool {
  :ranges(ranges) = self else return true
  ranges.size <= 16 and every range in ranges {
    range.first < piece_count and (range.last else 0) < piece_count
  }
}

pub fn Choice.refusal(self, piece_count: Size) -> Refusal? {
  claim (result is none) == @is_allowed(piece_count)

  :ranges(ranges) = self else return none
  if ranges.size > max_ranges { return :too_many_ranges }
  if ranges.any(range => (range.last else range.first) >= piece_count) { return :no_such_piece }
  none
}

// How many pieces are chosen.
pub fn Choice.count(self, piece_count: Size) -> Size {
  proved require @is_allowed(piece_count)
  claim result == range_list(0, piece_count).count(number => @has(number, piece_count))

  spans = @spans(piece_count)
  proof sizes_add_up(spans, piece_count)
  spans.sum(span => span.end - span.first)
}

spec fn size_below(spans: [Span], limit: Int) -> Int {
  spans.sum(span => min(span.end, limit) - min(span.first, limit))
}

// Counting the pieces below a limit one by one gives the same as counting them span by span.
proof fn sizes_add_up(spans: [Span], limit: Size) {
  require every number: Int { times_spanned(spans, number) <= 1 }
  decreases limit
  claim range_list(0, limit).count(number => times_spanned(spans, number) == 1)
    == size_below(spans, limit)

  if limit > 0 {
    sizes_add_up(spans, limit - 1)
    one_more_piece(spans, limit - 1)
  }
}

proof fn one_more_piece(spans: [Span], number: Int) {
  claim size_below(spans, number + 1) == size_below(spans, number) + times_spanned(spans, number)

  if spans.size > 0 { one_more_piece(spans[..spans.size - 1], number) }
}

// Where the chosen pieces lie in the file's first copy.
pub fn Choice.runs(self, file: File) -> List<Run> {
  proved require @is_allowed(file.piece_count)

  // **Chosen pieces.** The runs have each that's chosen, however many ranges name it, and no other.
  claim every piece: Piece {
    result.count(run => run.has(piece))
      == if @has(piece.number, file.piece_count) {
        file.first_copy.count(run => run.has(piece))
      } else {
        0
      }
  }

  claim every piece: Piece, spot: Spot {
    if result.any(run => run.puts(piece, spot)) {
      file.first_copy.any(run => run.puts(piece, spot))
    }
  }

  spans = @spans(file.piece_count)
  var runs = List<Run>()
  for run in file.first_copy { runs.append(parts_within(run, spans)) }
  runs
}

fn parts_within(run: Run, spans: [Span]) -> List<Run> {
  claim every piece: Piece {
    result.count(part => part.has(piece))
      == if run.has(piece) { times_spanned(spans, piece.number) } else { 0 }
  }

  claim every piece: Piece, spot: Spot {
    if result.any(part => part.puts(piece, spot)) { run.puts(piece, spot) }
  }

  var parts = List<Run>()
  for span in spans {
    first = max(run.first, span.first)
    end = min(run.first + run.count, span.end)
    if first >= end { continue }
    parts.push(Run { ..run, first, count: end - first, start: run.start + first - run.first })
  }

  parts
}

// The chosen pieces in order, in as few spans as will hold them.
fn Choice.spans(self, piece_count: Size) -> List<Span> {
  proved require @is_allowed(piece_count)
  claim every number: Int {
    times_spanned(result, number) == Int(@has(number, piece_count))
  }

  claim every span in result { span.end <= piece_count }

  :ranges(ranges) = self else return [Span { first: 0, end: piece_count }]
  sorted = ranges.sorted_by(range => range.first)
  var spans = List<Span>()
  for at, range in sorted {
    invariant every number: Int {
      times_spanned(spans, number) == Int(number < piece_count and names(sorted[..at], number))
    }

    invariant if spans.last() is some(latest) {
      latest.end <= piece_count
        and (every each in spans { each.end <= latest.end })
        and every later in sorted[at..] { latest.first <= later.first }
    }

    end = if range.last is some(last) { last + 1 } else { piece_count }
    if edit spans.last() is some(span) and range.first <= span.end {
      span.end = max(span.end, end)
    } else {
      spans.push(Span { first: range.first, end })
    }
  }

  spans
}
