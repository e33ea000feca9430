// The files in the library, and where on tape their pieces lie.
import json { Json }

pub const max_piece_size = 1 << 20
const max_name_size = 200
const tape_length = 1_000_000_000

pub type Tape = Size
pub type FileId = Size

// A tape is a row of positions, each of which holds one piece.
pub data Spot is Json { tape: Tape, position: Size }

// A file's pieces are numbered from 0.
pub data Piece { file: FileId, number: Size }

// Consecutive pieces of one file that lie next to each other on one tape.
pub data Run { file: FileId, first: Size, count: Size, tape: Tape, start: Size } where count >= 1

// `second_copy` is empty if there's only one.
pub data File {
  name: Text,
  size: Size,
  piece_count: Size,
  first_copy: List<Run>,
  second_copy: List<Run>,
}

pub type Catalog {
  pub readonly piece_size: PieceSize,
  pub readonly files: List<File>,
  ids: Map<Text, FileId>,
  // Every run, in order of tape and then position.
  layout: List<Run>,
  // Only the simulated drives look at these. The server finds a bad spot by failing to read it.
  bad_spots: Set<Spot>,
}

// ## What the operator writes

pub type PieceSize = Int where 1 <= it <= max_piece_size
pub type Position = Int where 0 <= it < tape_length
pub type Length = Int where 1 <= it <= tape_length

pub data Listing is Json {
  piece_size: PieceSize,
  files: List<ListedFile>,
  bad_spots: List<Spot> = [],
}

pub data ListedFile is Json {
  name: Text,
  size: Size,
  first_copy: List<Extent>,
  second_copy: List<Extent>? = none,
}

pub data Extent is Json { tape: Tape, start: Position, pieces: Length }

pub type Mistake =
  | bad_name(name: Text)
  | repeated_name(name: Text)
  | wrong_length(name: Text, pieces: Int, needed: Int)
  | overlap(Spot)

pub Mistake is Shown {
  fn text(self) -> LogLine {
    match self {
      :bad_name(name) => "the name {name} isn't 1 to {max_name_size} visible ASCII characters"
      :repeated_name(name) => "two files are named {name}"
      :wrong_length(name, pieces, needed) =>
        "a copy of {name} has {pieces} pieces, but its size takes {needed}"
      :overlap(spot) => "two pieces lie at position {spot.position} of tape {spot.tape}"
    }
  }
}

// A name has to be one word of the protocol.
pub fn is_name(word: [u8]) -> Bool {
  1 <= word.size <= max_name_size and word.all(byte => byte is '!'..='~')
}

pub fn Catalog.new(listing: Listing) -> Catalog fails Mistake {
  var files = List<File>(), ids = Map<Text, FileId>(), layout = List<Run>()
  for id, listed in listing.files {
    if not is_name(listed.name) { fail Mistake.bad_name(listed.name) }
    if ids.put(listed.name, id) is not none { fail Mistake.repeated_name(listed.name) }

    piece_count = listed.size.ceil_div(listing.piece_size)
    first_copy = runs_of(listed.first_copy, id, listed.name, piece_count)
    second_copy: List<Run> = match listed.second_copy {
      some(extents) => runs_of(extents, id, listed.name, piece_count)
      none => []
    }

    layout.extend(first_copy)
    layout.extend(second_copy)
    files.push(File { name: listed.name, size: listed.size, piece_count, first_copy, second_copy })
  }

  layout.sort_by(run => (run.tape, run.start))
  for i in 1..layout.size {
    spot = Spot { tape: layout[i].tape, position: layout[i].start }
    if layout[i - 1].piece_at(spot) is not none { fail Mistake.overlap(spot) }
  }

  Catalog {
    piece_size: listing.piece_size,
    files,
    ids,
    layout,
    bad_spots: Set.of(listing.bad_spots),
  }
}

// Numbers the pieces in one copy of a file.
fn runs_of(extents: [Extent], file: FileId, name: Str, piece_count: Size) -> List<Run> {
  var runs = List<Run>(), first = 0
  for extent in extents {
    runs.push(Run { file, first, count: extent.pieces, tape: extent.tape, start: extent.start })
    first += extent.pieces
  }

  if first != piece_count { fail Mistake.wrong_length(name, first, piece_count) }
  runs
}

// ## Looking things up

pub fn Run.has(self, piece: Piece) -> Bool {
  piece.file == @file and 0 <= piece.number - @first < @count
}

pub fn Run.piece_at(self, spot: Spot) -> Piece? {
  if spot.tape != @tape or not (0 <= spot.position - @start < @count) { return none }
  Piece { file: @file, number: @first + spot.position - @start }
}

pub fn Catalog.find(self, name: Str) -> FileId? { @ids.get(name) }

pub fn Catalog.piece_at(self, spot: Spot) -> Piece? {
  after = @layout.partition_point(run => (run.tape, run.start) <= (spot.tape, spot.position))
  (try @layout.get(after - 1)).piece_at(spot)
}

pub fn Catalog.is_bad(self, spot: Spot) -> Bool { @bad_spots.has(spot) }

// Returns where else to read a piece that couldn't be read at a spot. First copies are always tried
// first, so there's nowhere left after the second.
pub fn Catalog.fallback(self, piece: Piece, failed: Spot) -> Run? {
  run = try @files[piece.file].second_copy.first_where(each => each.has(piece))
  if run.piece_at(failed) == piece { return none }
  Run { ..run, first: piece.number, count: 1, start: run.start + piece.number - run.first }
}
