// Tries the built server over real sockets, at its limits. It runs in an empty folder, with the
// program's path in PROGRAM and a free port in PORT.
import exec
import io
import json
import net
import settings
import tasks
import server/listener
import /src/catalog { Extent, ListedFile, Listing }

data File { name: Text, size: Int }

fn main() {
  // As many callers as may connect, each with as many requests as it may have.
  many = List.filled_by(16, i => File { name: "file-{i}", size: 3 * 1024 + i })
  with_server("a crowd", 1024, many, "--drives 4 --mount-time 20ms --wait-limit 1s", port => {
    _ = tasks.map_index(1000, _ => download(port, many))
  })

  // Tapes are changed only when a drive's time is up, or else only for overdue requests.
  for flags in ["--linger 100ms", "--linger 1h --wait-limit 1s"] {
    with_server(
      "a crowd with {flags}",
      1024,
      many,
      "--drives 4 --mount-time 20ms {flags}",
      port => { _ = tasks.map_index(1000, _ => download(port, many)) },
    )
  }

  // Each request has as many ranges as it may, in a file of a million pieces.
  long = many[..4].map(file => File { ..file, size: 1_000_000 * 1024 })
  with_server("a crowd with ranges", 1024, long, "--drives 4 --mount-time 20ms", port => {
    ranges = List.filled_by(16, i => "{2 * i}").join(",")
    chosen = long.map(file => File { ..file, size: 16 * 1024 })
    _ = tasks.map_index(1000, _ => download(port, chosen, ranges: ranges))
  })

  with_server("one caller too many", 1024, [], "", port => {
    var sockets = List<net.Conn>()
    for count in 1..=1001 {
      socket = net.connect("127.0.0.1", port)
      if count <= 1000 { socket.add("LIST\n".bytes) }
      var connection = listener.wrap_outgoing(socket.id(), 30s)
      line = connection.read_line(512).utf8_lossy()
      if line != (if count <= 1000 { "END" } else { "BYE full" }) {
        panic("caller {count} got {line}")
      }

      sockets.push(socket)
    }
  })

  large = [File { name: "large", size: (256 << 20) + 5 }]
  with_server("the largest pieces", 1 << 20, large, "--mount-time 20ms --read-time 0s", port => {
    _ = tasks.map_index(3, _ => download(port, large))
  })

  // The server can't even finish writing to this caller.
  with_server(
    "a caller who never reads",
    1 << 20,
    large + many[..1],
    "--drives 1 --staging 64 --mount-time 20ms --read-time 0s --ack-timeout 5s",
    port => {
      stalled = net.connect("127.0.0.1", port)
      stalled.add("GET large\n".bytes)
      _ = tasks.sleep(200ms)
      download(port, many[..1])
    },
  )

  // The server always has another piece to send to this caller, and has to hear it all the same.
  steady = [File { name: "steady", size: 200 << 20 }]
  with_server(
    "a slow reader",
    1 << 20,
    steady,
    "--drives 1 --staging 256 --mount-time 20ms --read-time 40ms --ack-timeout 5s",
    port => download(port, steady, pause: 50ms),
  )
}

fn with_server<E>(
  title: Str,
  piece_size: Int,
  files: [File],
  flags: Str,
  scene: fn(net.Port) fails E,
) {
  program = Env.get("PROGRAM") else panic("PROGRAM isn't set")
  port = settings.port("PORT") else panic("PORT isn't set")
  io.save("catalog.json", catalog_json(piece_size, files))
  words = "--listen 127.0.0.1:{port} --catalog catalog.json {flags}"
  command = exec.any_program(program, words.words().map(word => Text(word)))
  :started(server) = exec.start(command, exec.Start { output: :pipe, error: :inherit })
    else panic("the server didn't start")
  if Exec.stream(server, :output)?.next() is none { panic("the server didn't start") }

  start = Clock.monotonic()
  scene(port)
  Console.print("{title} took {Clock.monotonic() - start}")
  if exec.stop(server, :term, 10s) is not :exited(0) { panic("the server didn't stop cleanly") }
}

// Each file has its first piece on one tape, and any others on a second.
fn catalog_json(piece_size: Int, files: [File]) -> Text {
  var listed = List<ListedFile>()
  for i, file in files {
    var first_copy: List<Extent> = [Extent { tape: 2 * i, start: 0, pieces: 1 }]
    rest = file.size.ceil_div(piece_size) - 1
    if rest > 0 {
      first_copy.push(Extent { tape: 2 * i + 1, start: 0, pieces: rest })
    }

    listed.push(ListedFile { name: file.name, size: file.size, first_copy })
  }

  json.encode(Listing { piece_size, files: listed })
}

// Panics unless every piece arrives once, with the right bytes. It pauses after each. With
// `ranges`, each file's size is that of its chosen pieces.
fn download(port: net.Port, files: [File], pause: Duration = 0s, ranges: Str = "") {
  socket = net.connect("127.0.0.1", port)
  var connection = listener.wrap_outgoing(socket.id(), 60s)
  connection.send(files.map(file => "GET {file.name} {ranges}".trim_end() + "\n").join(""))

  var seen = Set<(Text, Int)>(), byte_count = 0, done_count = 0
  while done_count < files.size {
    line = connection.read_line(512).utf8_lossy()
    match line.words().list() {
      ["ACCEPTED", ..] | ["WAIT", ..] => {}
      ["DONE", _] => done_count += 1
      ["PIECE", name, number_word, size_word] => {
        number = number_word.to_int() else panic("bad line: {line}")
        contents = connection.read_exact(size_word.to_int() else panic("bad line: {line}"))
        label = "{name} {number}\n"
        expected = label.repeat(contents.size / label.size + 1).first_bytes(contents.size).bytes
        if contents != expected { panic("wrong contents: {line}") }
        if not seen.add((name, number)) { panic("sent twice: {line}") }
        byte_count += contents.size
        connection.send("ACK {name} {number}\n")
        connection.flush()
        _ = tasks.sleep(pause)
      }
      else => panic("unexpected line: {line}")
    }
  }

  if byte_count != files.sum(file => file.size) { panic("{byte_count} bytes arrived") }
}
