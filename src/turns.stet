// The commands that a connection has read, and that wait their turn behind a listing or a lot of
// replies. One that was carried out ahead of its turn leaves its reply here, to keep their order.
import ./catalog { Catalog, FileId }
import ./protocol { Command }

// A caller who sends more than this without reading the replies has to wait, as it would for the
// network. Lines are kept as bytes, so that this is about what they take.
const max_size = 4 << 20

const command_tag: u8 = '>'
const reply_tag: u8 = '<'

pub type Turn = command(Command) | reply(Text)

pub type Turns {
  catalog: Frozen<Catalog>,
  // From `start` on, each line has a tag before it.
  lines: List<u8> = [],
  start: Size = 0,
  commands_by_file: Map<FileId, Int> = Map(),
}

pub fn Turns.new(take catalog: Frozen<Catalog>) -> Turns { Turns { catalog } }

pub fn Turns.is_empty(self) -> Bool { @start == @lines.size }

// In bytes. The last line may take it below 0.
pub fn Turns.room(self) -> Int { max_size - (@lines.size - @start) }

pub fn Turns.has_command_about(self, name: Str) -> Bool {
  if @commands_by_file.is_empty() { return false }
  @catalog.find(name) is some(file) and @commands_by_file.has(file)
}

// `command` is what the line says.
pub fn Turns.add_command(edit self, line: [u8], command: Command) {
  if @file_of(command) is some(file) { @commands_by_file.increment(file) }
  @add(command_tag, line)
}

pub fn Turns.add_reply(edit self, line: Str) { @add(reply_tag, line) }

fn Turns.add(edit self, tag: u8, line: [u8]) {
  @lines.push(tag)
  @lines.extend(line)
  @lines.push('\n')
}

// Removes the first turn and returns it, unless it's a command that isn't ready.
pub fn Turns.take_next(edit self, is_ready: fn(Command) -> Bool) -> Turn? {
  size = try @lines[@start..].find('\n')
  line = @lines[@start + 1..@start + size]
  turn: Turn = if @lines[@start] == reply_tag {
    :reply(line.utf8_lossy())
  } else {
    :command(protocol.parse_command(line) else panic("the line was a command"))
  }

  if turn is :command(command) {
    if not is_ready(command) { return none }
    if @file_of(command) is some(file) {
      @commands_by_file[file] -= 1
      if @commands_by_file[file] == 0 { _ = @commands_by_file.swap_remove(file) }
    }
  }

  @start += size + 1
  if @start > @lines.size / 2 {
    @lines = copy @lines[@start..]
    @start = 0
  }

  turn
}

fn Turns.file_of(self, command: Command) -> FileId? {
  if command is :about_file(name, _) { @catalog.find(name) } else { none }
}
