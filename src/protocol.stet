// The lines that callers and the server send each other. README.md describes them.
import ./staging { Contents }

pub table Refusal   | word: Str {
  no_such_file      | "no-such-file"
  already_requested | "already-requested"
  too_many_requests | "too-many-requests"
  not_requested     | "not-requested"
  not_offered       | "not-offered"
}

// What the server tells a caller about a file.
pub type Notice =
  | accepted(name: Text, size: Size, piece_count: Size, piece_size: Size)
  | piece(name: Text, number: Size, contents: Contents)
  | done(name: Text)
  | canceled(name: Text)

// A piece's contents are sent after its line.
pub fn Notice.line(self) -> Text {
  match self {
    :accepted(name, size, piece_count, piece_size) =>
      "ACCEPTED {name} {size} {piece_count} {piece_size}"
    :piece(name, number, contents) => "PIECE {name} {number} {contents.size}"
    :done(name) => "DONE {name}"
    :canceled(name) => "CANCELED {name}"
  }
}
