// The receiving side of a connection, which splits what has arrived into lines.
import server/listener

pub type Incoming {
  // From `start` on, these have yet to be dealt with. That's usually part of a line at most.
  bytes: List<u8> = [],
  start: Size = 0,
  pub readonly last_arrival_at: MonotonicTime = MonotonicTime.distant_past(),
}

pub fn Incoming.new() -> Incoming { Incoming {} }

pub fn Incoming.is_empty(self) -> Bool { @start == @bytes.size }

// Returns the first whole line, without its ending.
pub fn Incoming.first_line(self) -> [u8]? {
  size = try @bytes[@start..].find('\n')
  without_return(@bytes[@start..@start + size])
}

// Once every whole line has been skipped, this is how long the next is so far.
pub fn Incoming.unfinished_size(self) -> Size { without_return(@bytes[@start..]).size }

pub fn Incoming.add_line(edit self, line: [u8]) {
  @bytes.extend(line)
  @bytes.push('\n')
}

// Reads what has arrived, as far as there's room, and returns whether that's the last. It goes past
// the listener, whose reads let other tasks run. On a busy server, more would always have arrived.
pub fn Incoming.read_arrivals(edit self, edit connection: listener.Connection, room: Int) -> Bool {
  size_before = @bytes.size
  @bytes.extend(connection.buffered())
  connection.skip(connection.buffered_size())
  var is_closed = false
  while @bytes.size < room and not is_closed {
    match Net.read_some(connection.socket, edit @bytes, 64 << 10) {
      :ok(count) => if count == 0 { break }
      :closed => is_closed = true
      :broken => fail listener.EndReason.aborted
    }
  }

  if @bytes.size > size_before { @last_arrival_at = Clock.monotonic() }
  is_closed
}

// `size` is that of the line that `first_line` returned.
pub fn Incoming.skip_line(edit self, size: Size) {
  @start += size
  @start += if @bytes[@start] == '\r' { 2 } else { 1 }
}

pub fn Incoming.free_skipped_lines(edit self) {
  @bytes = copy @bytes[@start..]
  @start = 0
}

fn without_return(line: [u8]) -> [u8] { line.strip_suffix("\r") else line }
