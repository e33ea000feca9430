// The lines that callers and the server send each other. README.md describes them.
import ./catalog
import ./choice { Choice, Range }
import ./staging { Contents }

pub type Command = list | about_file(name: Text, action: Action)
pub type Action = get(Choice) | acknowledge(number: Size) | cancel

pub fn parse_command(line: [u8]) -> Command? {
  match (try line.utf8()).words().list() {
    ["LIST"] => :list
    ["GET", name] => about_file(name, :get(:whole_file))
    ["GET", name, ranges] => about_file(name, :get(try parse_ranges(ranges)))
    ["ACK", name, number] => about_file(name, :acknowledge(try parse_number(number)))
    ["CANCEL", name] => about_file(name, :cancel)
    else => none
  }
}

// Replies repeat the name, so it has to be one that a file could have.
fn about_file(name: Str, action: Action) -> Command? {
  if catalog.is_name(name) { :about_file(name, action) } else { none }
}

fn parse_number(word: Str) -> Size? { Size.of(try word.parse_digits(10)) }

fn parse_ranges(word: Str) -> Choice? {
  var ranges = List<Range>()
  for each in word.split(',') { ranges.push(try parse_range(each)) }
  :ranges(ranges)
}

// A number that's too large for a Size is still well formed. It's read as the largest Size, which
// is likewise beyond any file's last piece.
fn parse_range(word: Str) -> Range? {
  (from, after_dash) = word.cut('-')
  first = try from.parse_size_clamped()
  to = after_dash else from
  if to.is_empty() { return Range { first, last: none } }
  last = try to.parse_size_clamped()
  if is_less(to, from) { none } else { Range { first, last } }
}

// Compares two numbers of any size by their digits.
fn is_less(a: Str, b: Str) -> Bool { a.pad_start(b.size, '0') < b.pad_start(a.size, '0') }

pub table Refusal   | word: Str {
  no_such_file      | "no-such-file"
  already_requested | "already-requested"
  too_many_requests | "too-many-requests"
  too_many_ranges   | "too-many-ranges"
  no_such_piece     | "no-such-piece"
  not_requested     | "not-requested"
  not_offered       | "not-offered"
}

// What the server tells a caller about a file.
pub type Notice =
  | accepted(name: Text, size: Size, piece_count: Size, piece_size: Size)
  | estimate(name: Text, seconds: Int)
  | piece(name: Text, number: Size, contents: Contents)
  | lost(name: Text, number: Size)
  | done(name: Text)
  | incomplete(name: Text, lost_count: Size)
  | canceled(name: Text)
  | stalled(name: Text)
  | refused(name: Text, reason: Refusal)

// A piece's contents are sent after its line.
pub fn Notice.line(self) -> Text {
  match self {
    :accepted(name, size, piece_count, piece_size) =>
      "ACCEPTED {name} {size} {piece_count} {piece_size}"
    :estimate(name, seconds) => "WAIT {name} {seconds}"
    :piece(name, number, contents) => "PIECE {name} {number} {contents.size}"
    :lost(name, number) => "LOST {name} {number}"
    :done(name) => "DONE {name}"
    :incomplete(name, lost_count) => "INCOMPLETE {name} {lost_count}"
    :canceled(name) => "CANCELED {name}"
    :stalled(name) => "STALLED {name}"
    :refused(name, reason) => "REFUSED {name} {reason.word}"
  }
}
