test "lines come out whole and without their endings, wherever the bytes are split" {
  text = "GET a\r\n\nLIST\nACK\r"
  split = each(0..=text.size)
  var incoming = Incoming(), lines = List<Text>()
  for arrival in [text[..split], text[split..]] {
    incoming.bytes.extend(arrival)
    while incoming.first_line() is some(line) {
      lines.push(line.utf8_lossy())
      incoming.skip_line(line.size)
    }

    incoming.free_skipped_lines()
  }

  expect lines == ["GET a", "", "LIST"]
  expect incoming.unfinished_size() == 3 and not incoming.is_empty()
}
