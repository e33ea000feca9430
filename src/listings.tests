// Builds catalogs for the other tests.
import ./catalog { Extent, Length, ListedFile, Listing, PieceSize, Position, Spot, Tape }

pub fn extent(tape: Tape, start: Position, pieces: Length) -> Extent {
  Extent { tape, start, pieces }
}

pub fn file_of(
  name: Str,
  size: Size,
  take first_copy: List<Extent>,
  take second_copy: List<Extent>? = none,
) -> ListedFile {
  ListedFile { name, size, first_copy, second_copy }
}

pub fn catalog_of(
  piece_size: PieceSize,
  take files: List<ListedFile>,
  bad: [(Tape, Size)] = [],
) -> Listing {
  Listing { piece_size, files, bad_spots: bad.map(((tape, position)) => Spot { tape, position }) }
}
