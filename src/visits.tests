// Callers for main.tests, and the one place that reads the server's messages for them.
import net
import tasks
import server/listener
import server/scenarios

// `contents` is empty unless it's a piece.
pub data Message { at: MonotonicTime, line: Text, contents: Text }

pub fn Message.is_any_of(self, kinds: Str) -> Bool { kinds.words().has(@line.cut(' ').0) }

pub fn next_message(edit connection: listener.Connection) -> Message {
  line = connection.read_line(512).utf8_lossy()
  var message = Message { at: Clock.monotonic(), line, contents: "" }
  if line.words().list() is ["PIECE", _, _, size] {
    message.contents = connection.read_exact(size.to_int() else panic("not a size")).utf8_lossy()
  }

  message
}

// Leaves out estimates, and all of a listing but its END.
pub fn next_line(edit connection: listener.Connection) -> Text {
  loop {
    message = next_message(edit connection)
    if not message.is_any_of("WAIT FILE") { return message.line }
  }
}

// A caller takes the server to have paused once nothing has come for this long.
const pause = 100ms

// A caller acknowledges each piece some time after it arrives, or all that it has whenever the
// server pauses, or none.
pub type Acks = after(Duration) | at_pauses | withheld

// A caller who makes each request when the one before has ended. It hangs up at the first pause
// after its last request, or else once its `stay` is over. `at` and the time of its `extra_line`
// count from the start of the scene.
pub data Visit {
  at: Duration,
  requests: List<Text>,
  acks: Acks = :after(0s),
  extra_line: (Duration, Text)? = none,
  stay: Duration = 24h,
}

pub fn visit(at: Duration, request: Str) -> Visit { Visit { at, requests: [request] } }

// Returns all that the caller hears.
pub fn Visit.play(self, start: MonotonicTime) -> List<Message> {
  _ = tasks.sleep(start + @at - Clock.monotonic())
  socket = net.connect("127.0.0.1", scenarios.port)
  (heard, _) = tasks.all(
    () => @make_requests(socket, start + @at + @stay),
    () => if @extra_line is some((time, line)) {
      _ = tasks.sleep(start + time - Clock.monotonic())
      socket.add("{line}\n".bytes)
    },
  )

  heard
}

fn Visit.make_requests(self, socket: net.Conn, end: MonotonicTime) -> List<Message> {
  var connection = listener.wrap_outgoing(socket.id(), 2h), heard = List<Message>()
  var acks = Deque<(MonotonicTime, Text)>()
  for request in @requests {
    connection.send("GET {request}\n")
    loop {
      while acks.first() is some((due, lines))
          and due < end
          and is_quiet_until(edit connection, due) {
        connection.send(lines)
        acks.pop_front()
      }

      if is_quiet_until(edit connection, end) { return heard }
      message = next_message(edit connection)
      heard.push(message)
      if message.is_any_of("DONE INCOMPLETE CANCELED STALLED") { break }
      ["PIECE", name, number, _] = message.line.words().list() else continue
      ack = "ACK {name} {number}\n"
      match @acks {
        :after(delay) => acks.push_back((message.at + delay, ack))
        :at_pauses => {
          earlier = if acks.pop_back() is some((_, lines)) { lines } else { "" }
          acks.push_back((message.at + pause, earlier + ack))
        }
        :withheld => {}
      }
    }
  }

  while not is_quiet_until(edit connection, min(Clock.monotonic() + pause, end)) {
    heard.push(next_message(edit connection))
  }

  heard
}

fn is_quiet_until(edit connection: listener.Connection, time: MonotonicTime) -> Bool {
  time <= Clock.monotonic()
    or connection.wait_for_input_or(tasks.Notify.new(), time - Clock.monotonic(), () => false)
      is :timed_out
}
