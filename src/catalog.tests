fn listed(name: Str, size: Size, extents: [(Tape, Position, Length)]) -> ListedFile {
  first_copy = extents.map(((tape, start, pieces)) => Extent { tape, start, pieces })
  ListedFile { name, size, first_copy }
}

fn catalog_of(files: [ListedFile]) -> Catalog { Catalog(Listing { piece_size: 10, files }) }

test "a file's pieces are numbered across its tapes" {
  catalog = catalog_of([listed("a", 10, [(2, 0, 1)]), listed("b", 41, [(2, 5, 2), (1, 0, 3)])])
  expect catalog.find("b") == 1
  expect catalog.find("c") is none
  expect catalog.piece_at(Spot { tape: 2, position: 0 }) == Piece { file: 0, number: 0 }
  expect catalog.piece_at(Spot { tape: 2, position: 6 }) == Piece { file: 1, number: 1 }
  expect catalog.piece_at(Spot { tape: 1, position: 2 }) == Piece { file: 1, number: 4 }

  (tape, position) = each((0, 0), (1, 3), (2, 1), (2, 7), (3, 0))
  expect catalog.piece_at(Spot { tape, position }) is none
}

test "a name is one word, and is used once" {
  expect catalog_of([listed(each("", "a b", "a\n", "é"), 0, [])]) fails :bad_name(_)
  expect catalog_of([listed("a".repeat(201), 0, [])]) fails :bad_name(_)
  expect catalog_of([listed("a", 0, []), listed("a", 0, [])]) fails :repeated_name("a")
}

test "a copy has just the pieces that the file's size takes" {
  expect catalog_of([listed("a", 21, [(1, 0, 2)])]) fails :wrong_length("a", 2, 3)
  expect catalog_of([listed("a", 20, [(1, 0, 3)])]) fails :wrong_length("a", 3, 2)
}

test "two pieces can't lie in one spot" {
  long = listed("long", 30, [(1, 4, 3)])
  expect catalog_of([long, listed("b", 10, [(1, each(4, 5, 6), 1)])]) fails :overlap(_)
  expect catalog_of([long, listed("b", 10, [(1, each(3, 7), 1)])]).files.size == 2
}

test "a piece's fallback is its place in the second copy, and that has none" {
  second_copy = listed("", 0, [(2, 5, 1), (3, 7, 2)]).first_copy
  catalog = catalog_of([ListedFile { ..listed("a", 30, [(1, 0, 3)]), second_copy }])
  piece = Piece { file: 0, number: 2 }
  expect catalog.fallback(piece, Spot { tape: 1, position: 2 })
    == Run { file: 0, first: 2, count: 1, tape: 3, start: 8 }
  expect catalog.fallback(piece, Spot { tape: 3, position: 8 }) is none
}

test "a second copy is checked as the first is" {
  file = listed("a", 10, [(1, 0, 1)])
  expect catalog_of([ListedFile { ..file, second_copy: file.first_copy }]) fails :overlap(_)
  expect catalog_of([ListedFile { ..file, second_copy: [] }]) fails :wrong_length("a", 0, 1)
}
