// What a connection has yet to write. It's turned into bytes a little at a time, so that a listing
// is never held whole, and a large piece is written without a copy.
import ./catalog { Catalog }
import ./protocol { Notice }
import ./staging { Contents }

const buffer_size = 64 << 10
const max_replies = 256

// `queued_at` may be that of an earlier piece that came with it.
pub data Parcel { name: Text, number: Size, contents: Contents, queued_at: MonotonicTime }

type Message = line(Text) | piece(Parcel) | listing

// What's left of the message that has been begun.
type Rest = contents(Contents, from: Size) | files(from: Size)

pub type Outgoing {
  catalog: Frozen<Catalog>,
  messages: Deque<Message> = Deque(),
  line_count: Size = 0,
  has_listing: Bool = false,
  rest: Rest? = none,
  buffer: List<u8> = [],
  written: Size = 0,
  // When the first piece that has been begun, and not all written, was queued.
  begun_queued_at: MonotonicTime? = none,
}

pub fn Outgoing.new(take catalog: Frozen<Catalog>) -> Outgoing { Outgoing { catalog } }

pub fn Outgoing.is_empty(self) -> Bool {
  @buffer.is_empty() and @rest is none and @messages.is_empty()
}

// Commands wait for this. So a piece is never behind more than one listing, and a request that
// follows a long listing gets no piece that would time out behind it.
pub fn Outgoing.has_room_for_reply(self) -> Bool { not @has_listing and @line_count < max_replies }

// Returns when the first piece that hasn't been written in full was queued.
pub fn Outgoing.first_unsent(self) -> MonotonicTime? {
  if @begun_queued_at is some(time) { return time }
  for message in @messages {
    if message is :piece(parcel) { return parcel.queued_at }
  }

  none
}

// ## Queuing

pub fn Outgoing.add_line(edit self, take line: Text) {
  @messages.push_back(:line(line))
  @line_count += 1
}

pub fn Outgoing.add_piece(edit self, take parcel: Parcel) { @messages.push_back(:piece(parcel)) }

pub fn Outgoing.add_listing(edit self) {
  require not @has_listing

  @messages.push_back(:listing)
  @has_listing = true
}

// This method and the next two leave out a piece that has been begun.
pub fn Outgoing.has_piece(self, name: Str, number: Size) -> Bool {
  @messages.any(
    message => message is :piece(parcel) and parcel.number == number and parcel.name == name
  )
}

pub fn Outgoing.drop_pieces_of(edit self, name: Str) {
  @messages.retain(message => not (message is :piece(parcel) and parcel.name == name))
}

pub fn Outgoing.drop_pieces(edit self) { @messages.retain(message => message is not :piece(..)) }

// ## Writing

// Adds a little to the bytes that are to be written. Returns false if there's nothing to add, or
// they have to be written first.
pub fn Outgoing.prepare(edit self) -> Bool {
  if @written > 0 or @buffer.size >= buffer_size { return false }
  match @rest.take() {
    some(:contents(contents, from)) => {
      if contents.size > buffer_size {
        @rest = :contents(contents, from)
        return false
      }

      @buffer.extend(contents.value[from..])
    }
    some(:files(from)) => if @catalog.files.get(from) is some(file) {
      @buffer.extend("FILE {file.name} {file.size} {file.piece_count}\n")
      @rest = :files(from + 1)
    } else {
      @buffer.extend("END\n")
      @has_listing = false
    }
    none => @begin(@messages.pop_front() else return false)
  }

  true
}

fn Outgoing.begin(edit self, take message: Message) {
  match take message {
    :line(line) => {
      @buffer.extend("{line}\n")
      @line_count -= 1
    }
    :piece(parcel) => {
      @buffer.extend("{Notice.piece(parcel.name, parcel.number, parcel.contents).line()}\n")
      @rest = :contents(parcel.contents, 0)
      @begun_queued_at = @begun_queued_at else parcel.queued_at
    }
    :listing => @rest = :files(0)
  }
}

pub fn Outgoing.unwritten(self) -> [u8] {
  if @buffer.is_empty() and @rest is some(:contents(contents, from)) {
    contents.value[from..]
  } else {
    @buffer[@written..]
  }
}

pub fn Outgoing.mark_written(edit self, count: Size) {
  require count <= @unwritten().size

  if @buffer.is_empty() and edit @rest is some(:contents(contents, from)) {
    from += count
    if from == contents.size { @rest = none }
  } else if count < @buffer.size - @written {
    @written += count
  } else {
    @buffer.clear()
    @written = 0
  }

  if @buffer.is_empty() and @rest is not some(:contents(..)) { @begun_queued_at = none }
}
