// The lines that callers and the server send each other. README.md describes them.
import ./catalog
import ./staging { Contents }

pub type Command = list | about_file(name: Text, action: Action)
pub type Action = get | acknowledge(number: Size) | cancel

pub fn parse_command(line: [u8]) -> Command? {
  match (try line.utf8()).words().list() {
    ["LIST"] => :list
    ["GET", name] => about_file(name, :get)
    ["ACK", name, number] => about_file(name, :acknowledge(try parse_number(number)))
    ["CANCEL", name] => about_file(name, :cancel)
    else => none
  }
}

// Replies repeat the name, so it has to be one that a file could have.
fn about_file(name: Str, action: Action) -> Command? {
  if catalog.is_name(name) { :about_file(name, action) } else { none }
}

fn parse_number(word: Str) -> Size? { Size.of(try word.parse_digits(10)) }

pub table Refusal   | word: Str {
  no_such_file      | "no-such-file"
  already_requested | "already-requested"
  too_many_requests | "too-many-requests"
  too_many_ranges   | "too-many-ranges"
  no_such_piece     | "no-such-piece"
  not_requested     | "not-requested"
  not_offered       | "not-offered"
}

// What the server tells a caller about a file.
pub type Notice =
  | accepted(name: Text, size: Size, piece_count: Size, piece_size: Size)
  | estimate(name: Text, seconds: Int)
  | piece(name: Text, number: Size, contents: Contents)
  | lost(name: Text, number: Size)
  | done(name: Text)
  | incomplete(name: Text, lost_count: Size)
  | canceled(name: Text)
  | stalled(name: Text)
  | refused(name: Text, reason: Refusal)

// A piece's contents are sent after its line.
pub fn Notice.line(self) -> Text {
  match self {
    :accepted(name, size, piece_count, piece_size) =>
      "ACCEPTED {name} {size} {piece_count} {piece_size}"
    :estimate(name, seconds) => "WAIT {name} {seconds}"
    :piece(name, number, contents) => "PIECE {name} {number} {contents.size}"
    :lost(name, number) => "LOST {name} {number}"
    :done(name) => "DONE {name}"
    :incomplete(name, lost_count) => "INCOMPLETE {name} {lost_count}"
    :canceled(name) => "CANCELED {name}"
    :stalled(name) => "STALLED {name}"
    :refused(name, reason) => "REFUSED {name} {reason.word}"
  }
}
