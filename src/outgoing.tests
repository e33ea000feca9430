import ./catalog { ListedFile, Listing }

fn new_outgoing() -> Outgoing {
  files = ["a", "b"].map(name => ListedFile { name, size: 0, first_copy: [] })
  Outgoing(Frozen.of(Catalog(Listing { piece_size: 1, files })))
}

const start = MonotonicTime.distant_past()

// Piece n is queued n seconds after the start.
fn parcel_of(name: Str, number: Size, text: Str) -> Parcel {
  Parcel { name, number, contents: Frozen.of(copy text.bytes), queued_at: start + 1s * number }
}

fn Outgoing.write(edit self, at_most: Size) -> Text {
  while @prepare() {}
  bytes = @unwritten().first_items(at_most).utf8_lossy()
  @mark_written(bytes.size)
  bytes
}

fn Outgoing.write_all(edit self, at_a_time: Size = 1 << 20) -> Text {
  var text = ""
  while not @is_empty() { text.add(@write(at_a_time)) }
  text
}

const long = List.filled_by(40_000, i => "{i}").join(" ")

test "messages come out whole and in order, however little is written at a time" {
  var outgoing = new_outgoing()
  outgoing.add_piece(parcel_of("a", 7, long))
  outgoing.add_listing()
  outgoing.add_line("DONE a")
  expect outgoing.write_all(each(7, 65_536, 1 << 20))
    == "PIECE a 7 {long.size}\n{long}FILE a 0 0\nFILE b 0 0\nEND\nDONE a\n"
}

test "a piece can be taken back until it has been begun" {
  var outgoing = new_outgoing()
  outgoing.add_piece(parcel_of("a", 0, long))
  outgoing.add_piece(parcel_of("a", 1, "x"))
  outgoing.add_piece(parcel_of("b", 1, "y"))
  expect outgoing.write(5) == "PIECE"
  expect outgoing.has_piece("a", 1) and not outgoing.has_piece("a", 0)
  outgoing.drop_pieces_of("a")
  expect outgoing.write_all() == " a 0 {long.size}\n{long}PIECE b 1 1\ny"
}

test "a listing or many lines leave no room for a reply, and pieces do" {
  var outgoing = new_outgoing()
  for number in 0..300 { outgoing.add_piece(parcel_of("a", number, "x")) }
  expect outgoing.has_room_for_reply()
  if each(true, false) {
    outgoing.add_listing()
  } else {
    for _ in 0..256 { outgoing.add_line("x") }
  }

  expect not outgoing.has_room_for_reply()
  _ = outgoing.write_all()
  expect outgoing.has_room_for_reply()
}

test "a piece is unsent until its last byte has been written" {
  var outgoing = new_outgoing()
  outgoing.add_piece(parcel_of("a", 1, long))
  outgoing.add_listing()
  outgoing.add_piece(parcel_of("a", 2, "xy"))
  var text = ""
  for (ending, number) in [(" 39999", 1), ("xy", 2)] {
    while not text.ends_with(ending) {
      expect outgoing.first_unsent() == start + 1s * number
      text.add(outgoing.write(1))
    }
  }

  expect outgoing.first_unsent() is none
}
