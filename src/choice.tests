// Pieces 0 to 4 are on tape 1 from position 100, and 5 to 9 on tape 2 from position 200.
fn run(first: Size, count: Size) -> Run {
  Run { file: 0, first, count, tape: first / 5 + 1, start: (first / 5 + 1) * 100 + first % 5 }
}

fn file_of(first_copy: [Run]) -> File {
  piece_count = first_copy.sum(each => each.count)
  File { name: "a", size: piece_count, piece_count, first_copy, second_copy: [] }
}

fn range(first: Size, last: Size?) -> Range { Range { first, last } }

test "ranges that overlap or touch become one run on each tape" {
  choice = Choice.ranges([range(8, none), range(3, 4), range(5, 6), range(8, 8), range(3, 3)])
  expect choice.runs(file_of([run(0, 5), run(5, 5)])) == [run(3, 2), run(5, 2), run(8, 2)]
  expect choice.count(10) == 6
}

test "a whole file is its first copy" {
  file = file_of([run(0, 5), run(5, 5)][..each(0..3)])
  expect Choice.whole_file.runs(file) == file.first_copy
  expect Choice.whole_file.count(file.piece_count) == file.piece_count
}

// This would never finish if it went piece by piece.
test "a range of any length is one run" {
  choice = Choice.ranges([range(1, none)])
  expect choice.runs(file_of([run(0, 1 << 50)])) == [run(1, (1 << 50) - 1)]
  expect choice.count(1 << 50) == (1 << 50) - 1
}

type Number = Int where 0 <= it <= 9
type Ends = (Number, Number?)

test "the runs have each chosen piece once, where it lies" (one: Ends, more: List<Ends>) {
  ranges = ([one] + more).map(((a, b)) => range(min(a, b else a), b.map(n => Size(max(a, n)))))
  var expected = List<Run>(), found = List<Run>()
  for n in 0..10 {
    if ranges.any(each => each.first <= n <= (each.last else 9)) { expected.push(run(n, 1)) }
  }

  choice = Choice.ranges(ranges)
  for part in choice.runs(file_of([run(0, 5), run(5, 5)])) {
    for i in 0..part.count {
      found.push(Run { ..part, first: part.first + i, start: part.start + i, count: 1 })
    }
  }

  expect found == expected
  expect choice.count(10) == expected.size
}
