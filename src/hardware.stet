// The simulated tape drives, which take real time to mount, wind and read.
import tasks
import ./catalog { Catalog, Piece, Spot, Tape }

pub data Speeds {
  mount: Duration,  // to change tapes, once the old one is rewound
  wind: Duration,   // to pass one position, in either direction
  read: Duration,   // to read one piece
}

pub fn Speeds.time_to_mount(self, head: Size) -> Duration { @wind * head + @mount }

pub fn Speeds.time_to_wind(self, head: Size, position: Size) -> Duration {
  @wind * (position - head).abs()
}

// The server is shutting down.
pub data Stopped {}

pub type TapeDrive { speeds: Speeds, tape: Tape? = none, head: Size = 0 }

pub fn TapeDrive.new(speeds: Speeds) -> TapeDrive { TapeDrive { speeds } }

pub fn TapeDrive.mount(edit self, tape: Tape) {
  spend(@speeds.time_to_mount(@head))
  @tape = tape
  @head = 0
}

// Returns none at a bad spot.
pub fn TapeDrive.read(edit self, catalog: Catalog, position: Size) -> List<u8>? {
  claim if succeeds {
    old @tape is some(tape) and (result is none) == catalog.is_bad(Spot { tape, position })
  }

  spot = Spot { tape: @tape else panic("no tape is mounted"), position }
  spend(@speeds.time_to_wind(@head, position) + @speeds.read)
  @head = position + 1
  if catalog.is_bad(spot) { return none }
  contents_of(catalog, catalog.piece_at(spot) else panic("only pieces are read"))
}

fn spend(time: Duration) {
  if tasks.sleep(time) is not :woke { fail Stopped {} }
}

// A piece holds a line with its file's name and its number, over and over, so that a caller can
// check what it's sent.
fn contents_of(catalog: Catalog, piece: Piece) -> List<u8> {
  file = catalog.files[piece.file]
  size = min(catalog.piece_size, file.size - piece.number * catalog.piece_size)
  line = "{file.name} {piece.number}\n"
  var contents = line.repeat(size.ceil_div(line.size)).into_bytes()
  contents.truncate(size)
  contents
}
