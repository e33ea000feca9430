// The files in the library, and where on tape their pieces lie.
import json { Json }

pub const max_piece_size = 1 << 20
const max_name_size = 200
const tape_length = 1_000_000_000

pub type Tape = Size
pub type FileId = Size

// A tape is a row of positions, each of which holds one piece.
pub data Spot is Json { tape: Tape, position: Size }

// A file's pieces are numbered from 0.
pub data Piece { file: FileId, number: Size }

// Consecutive pieces of one file that lie next to each other on one tape. Even the last one's
// number is a Size.
pub data Run { file: FileId, first: Size, count: Size, tape: Tape, start: Size }
  where count >= 1 and first + count <= 1 << 56

// `second_copy` is empty if there's only one.
pub data File {
  name: Text,
  size: Size,
  piece_count: Size,
  first_copy: List<Run>,
  second_copy: List<Run>,
}

pub type Catalog {
  pub readonly piece_size: PieceSize,
  pub readonly files: List<File>,
  ids: Map<Text, FileId>,
  // Every run, in order of tape and then position.
  layout: List<Run>,
  // Only the simulated drives look at these. The server finds a bad spot by failing to read it.
  bad_spots: Set<Spot>,
}
  // A copy has each of its file's pieces once, and nothing else.
  claim every id, file in @files {
    is_whole(file.first_copy, id, file.piece_count)
      and (file.second_copy.size == 0 or is_whole(file.second_copy, id, file.piece_count))
  }

  // The two indexes agree with the files.
  claim every id, file in @files { @ids.get(file.name) == id }
  claim every name, id in @ids { id < @files.size and @files[id].name == name }
  claim every run: Run { @layout.has(run) == is_listed(@files, run) }

  // No two runs overlap.
  claim every j in 0..@layout.size {
    every i in 0..j { ends_before(@layout[i], @layout[j]) }
  }

pub spec fn Run.puts(self, piece: Piece, spot: Spot) -> Bool {
  @has(piece) and spot.tape == @tape and spot.position - @start == piece.number - @first
}

pub spec fn Catalog.is_first_copy(self, piece: Piece, spot: Spot) -> Bool {
  piece.file < @files.size and any run in @files[piece.file].first_copy { run.puts(piece, spot) }
}

pub spec fn Catalog.is_second_copy(self, piece: Piece, spot: Spot) -> Bool {
  piece.file < @files.size and any run in @files[piece.file].second_copy { run.puts(piece, spot) }
}

pub spec fn Catalog.is_copy(self, piece: Piece, spot: Spot) -> Bool {
  @is_first_copy(piece, spot) or @is_second_copy(piece, spot)
}

pub proof fn first_copy_has_one_spot(catalog: Catalog, piece: Piece) {
  claim every a: Spot, b: Spot {
    if catalog.is_first_copy(piece, a) and catalog.is_first_copy(piece, b) { a == b }
  }
}

spec fn is_whole(runs: [Run], file: Int, piece_count: Int) -> Bool {
  (every run in runs { run.file == file }) and every piece: Piece {
    runs.count(run => run.has(piece)) == Int(piece.file == file and piece.number < piece_count)
  }
}

spec fn is_listed(files: [File], run: Run) -> Bool {
  run.file < files.size
    and (files[run.file].first_copy.has(run) or files[run.file].second_copy.has(run))
}

spec fn ends_before(run: Run, next: Run) -> Bool {
  run.tape < next.tape or (run.tape == next.tape and run.start + run.count <= next.start)
}

// ## What the operator writes

pub type PieceSize = Int where 1 <= it <= max_piece_size
pub type Position = Int where 0 <= it < tape_length
pub type Length = Int where 1 <= it <= tape_length

pub data Listing is Json {
  piece_size: PieceSize,
  files: List<ListedFile>,
  bad_spots: List<Spot> = [],
}

pub data ListedFile is Json {
  name: Text,
  size: Size,
  first_copy: List<Extent>,
  second_copy: List<Extent>? = none,
}

pub data Extent is Json { tape: Tape, start: Position, pieces: Length }

pub type Mistake =
  | bad_name(name: Text)
  | repeated_name(name: Text)
  | wrong_length(name: Text, pieces: Int, needed: Int)
  | overlap(Spot)

pub Mistake is Shown {
  fn text(self) -> LogLine {
    match self {
      :bad_name(name) => "the name {name} isn't 1 to {max_name_size} visible ASCII characters"
      :repeated_name(name) => "two files are named {name}"
      :wrong_length(name, pieces, needed) =>
        "a copy of {name} has {pieces} pieces, but its size takes {needed}"
      :overlap(spot) => "two pieces lie at position {spot.position} of tape {spot.tape}"
    }
  }
}

// A name has to be one word of the protocol.
pub fn is_name(word: [u8]) -> Bool {
  1 <= word.size <= max_name_size and word.all(byte => byte is '!'..='~')
}

// The runs lie where the extents say, and number the pieces in the extents' order.
spec fn follows(runs: [Run], extents: [Extent]) -> Bool {
  runs.size == extents.size and every i, run in runs {
    (run.tape, run.start, run.count) == (extents[i].tape, extents[i].start, extents[i].pieces)
      and run.first == extents[..i].sum(extent => extent.pieces)
  }
}

spec fn File.is_as_listed(self, listed: ListedFile, piece_size: PieceSize) -> Bool {
  @name == listed.name
    and @size == listed.size
    and @piece_count == listed.size.ceil_div(piece_size)
    and follows(@first_copy, listed.first_copy)
    and follows(@second_copy, listed.second_copy else [])
}

pub fn Catalog.new(listing: Listing) -> Catalog fails Mistake {
  // The catalog says what the operator wrote.
  claim if succeeds {
    result.files.size == listing.files.size and every id, file in result.files {
      file.is_as_listed(listing.files[id], listing.piece_size)
    }
  }

  var files = List<File>(), ids = Map<Text, FileId>(), layout = List<Run>()
  for id, listed in listing.files {
    invariant files.size == id

    invariant every run: Run { layout.has(run) == is_listed(files, run) }

    if not is_name(listed.name) { fail Mistake.bad_name(listed.name) }
    if ids.put(listed.name, id) is not none { fail Mistake.repeated_name(listed.name) }

    piece_count = listed.size.ceil_div(listing.piece_size)
    first_copy = runs_of(listed.first_copy, id, listed.name, piece_count)
    second_copy: List<Run> = match listed.second_copy {
      some(extents) => runs_of(extents, id, listed.name, piece_count)
      none => []
    }

    layout.extend(first_copy)
    layout.extend(second_copy)
    files.push(File { name: listed.name, size: listed.size, piece_count, first_copy, second_copy })
  }

  layout.sort_by(run => (run.tape, run.start))
  for i in 1..layout.size {
    invariant every later in 0..min(i, layout.size) {
      every earlier in 0..later { ends_before(layout[earlier], layout[later]) }
    }

    spot = Spot { tape: layout[i].tape, position: layout[i].start }
    if layout[i - 1].piece_at(spot) is not none { fail Mistake.overlap(spot) }
  }

  Catalog {
    piece_size: listing.piece_size,
    files,
    ids,
    layout,
    bad_spots: Set.of(listing.bad_spots),
  }
}

// Numbers the pieces in one copy of a file.
fn runs_of(extents: [Extent], file: FileId, name: Str, piece_count: Size) -> List<Run> {
  claim if succeeds {
    is_whole(result, file, piece_count) and follows(result, extents)
  }

  var runs = List<Run>(), first = 0
  for extent in extents {
    invariant is_whole(runs, file, first)

    runs.push(Run { file, first, count: extent.pieces, tape: extent.tape, start: extent.start })
    first += extent.pieces
  }

  if first != piece_count { fail Mistake.wrong_length(name, first, piece_count) }
  runs
}

// ## Looking things up

pub fn Run.has(self, piece: Piece) -> Bool {
  piece.file == @file and 0 <= piece.number - @first < @count
}

pub fn Run.piece_at(self, spot: Spot) -> Piece? {
  if spot.tape != @tape or not (0 <= spot.position - @start < @count) { return none }
  Piece { file: @file, number: @first + spot.position - @start }
}

pub fn Catalog.find(self, name: Str) -> FileId? {
  claim every id: FileId {
    (result == id) == (id < @files.size and @files[id].name == name)
  }

  @ids.get(name)
}

pub fn Catalog.piece_at(self, spot: Spot) -> Piece? {
  // **Where pieces lie.** It finds a piece exactly where one of its file's copies puts it.
  claim every piece: Piece { (result == piece) == @is_copy(piece, spot) }

  after = @layout.partition_point(run => (run.tape, run.start) <= (spot.tape, spot.position))
  (try @layout.get(after - 1)).piece_at(spot)
}

pub fn Catalog.is_bad(self, spot: Spot) -> Bool { @bad_spots.has(spot) }

// Returns where else to read a piece that couldn't be read at a spot. First copies are always tried
// first, so there's nowhere left after the second.
pub fn Catalog.fallback(self, piece: Piece, failed: Spot) -> Run? {
  // It gives up only if the piece has no second copy, or that's the one that failed.
  claim if result is none {
    every spot: Spot {
      if @is_second_copy(piece, spot) { spot == failed }
    }
  }

  // Otherwise it gives that piece alone, in the second copy.
  claim if result is some(run) {
    run.count == 1
      and run.has(piece)
      and not run.puts(piece, failed)
      and @is_second_copy(piece, Spot { tape: run.tape, position: run.start })
  }

  run = try @files[piece.file].second_copy.first_where(each => each.has(piece))
  if run.piece_at(failed) == piece { return none }
  Run { ..run, first: piece.number, count: 1, start: run.start + piece.number - run.first }
}
