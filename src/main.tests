// These tests run the real main on a simulated network and clock.
import json
import net
import tasks
import server/listener
import server/scenarios { checkpoint, close, run_command, send_sigterm, wait, write_bytes }
import ./catalog { Extent, ListedFile, Listing, Tape }
import ./listings { catalog_of, extent, file_of }
import ./visits { Visit, next_line, visit }

// ## Helpers

const usual_catalog = catalog_of(
  piece_size: 16,
  files: [
    file_of("ice", 20, [extent(1, 10, 2)]),
    file_of("sky", 48, [extent(2, 0, 2), extent(1, 0, 1)]),
    file_of("sea", 3200, [extent(3, 0, 200)]),
    file_of("old", 20, [extent(4, 0, 2)], second_copy: [extent(5, 7, 2)]),
  ],
  bad: [(4, 0), (4, 1), (5, 8)],
)

const required_flags = "--listen 127.0.0.1:8090 --catalog catalog.json"

// Unless `flags` say otherwise, a mount takes 5 s and a read 50 ms.
fn with_server(flags: Str = "", listing: Listing = usual_catalog, scenario: fn()) {
  scenarios.run(
    main,
    settings: "{required_flags} {flags}".words().list(),
    files: [("catalog.json", json.encode(listing))],
    scenario,
  )
}

// Expects the server to exit with 2, and to give the reason in its first line.
fn expect_no_start(flags: Str, listing: Listing, reason: Str) {
  scenarios.run(main, autostart: false, files: [("catalog.json", json.encode(listing))], () => {
    result = run_command("{required_flags} {flags}")
    expect result.exit_code == 2
    expect result.stderr.lines()[0].contains(reason)
  })
}

// Sends text on the named connection, which stays open, and returns what arrives within a second.
fn send_with_estimates(connection: Str, text: Str) -> Text {
  write_bytes(connection, text, 1s).bytes().utf8_lossy()
}

// The same, without the WAIT lines, which can come between any two others.
fn send(connection: Str, text: Str) -> Text {
  var kept = ""
  for i, part in send_with_estimates(connection, text).split_text("WAIT ").list() {
    kept.add(if i == 0 { part } else { part.cut('\n').1 else panic("half a line") })
  }

  kept
}

// Waits, and returns what has arrived.
fn receive_after(time: Duration, connection: Str) -> Text {
  wait(time)
  send(connection, "")
}

// For a caller who chooses when to read, and so can keep the server waiting to write.
fn with_caller<E>(flags: Str, listing: Listing, talk: fn(edit listener.Connection) fails E) {
  with_server(flags, listing, () => {
    {
      socket = net.connect("127.0.0.1", scenarios.port)
      var connection = listener.wrap_outgoing(socket.id(), 5m)
      talk(edit connection)
    } catch _ {
      panic("the connection broke")
    }
  })
}

// Returns the messages of those kinds that each caller hears from a new server, with their times to
// the nearest tenth of a second.
fn play_visits(flags: Str, listing: Listing, callers: [Visit], kinds: Str = "PIECE") -> List<Text> {
  var timelines = List<Text>()
  with_server(flags, listing, () => {
    start = Clock.monotonic()
    heard = tasks.map(callers, each => each.play(start)) catch e { panic("{e}") }
    for messages in heard {
      lines = messages
        .filter(message => message.is_any_of(kinds))
        .map(message => "{(message.at - start).float_seconds().to_fixed(1)} {message.line}")
      timelines.push(lines.join(", "))
    }
  })

  timelines
}

// Makes one request now. Returns the messages but for estimates, each piece with its contents.
fn download(request: Str) -> List<Text> {
  caller = Visit { at: 0s, requests: [request], acks: :at_pauses, stay: 200s }
  heard = caller.play(Clock.monotonic()) catch e { panic("{e}") }
  heard
    .filter(message => not message.is_any_of("WAIT"))
    .map(message => "{message.line}\n{message.contents}")
}

// ## Whole files

const ice_pieces = "PIECE ice 0 16\nice 0\nice 0\nice PIECE ice 1 4\nice "

test "a file arrives once its tape is mounted, and is done once it's acknowledged" with scenarios {
  with_server(() => {
    expect send("a", "GET ice\n") == "ACCEPTED ice 20 2 16\n"
    expect receive_after(3s, "a") == ""
    expect receive_after(2s, "a") == ice_pieces
    expect send("a", "ACK ice 1\n") == ""
    expect send("a", "ACK ice 0\n") == "DONE ice\n"
  })
}

test "a bad spot is read from the second copy, or reported if that's bad too" with scenarios {
  with_server(() => {
    since = checkpoint()
    _ = send("a", "GET old\n")
    expect receive_after(11s, "a") == "PIECE old 0 16\nold 0\nold 0\nold LOST old 1\n"
    expect send("a", "ACK old 0\n") == "INCOMPLETE old 1\n"
    expect since.was_logged("bad spot at position 8 of tape 5")
    expect not since.was_logged("bad spot at position 7 of tape 5")
  })
}

test "a caller gets an estimate at once, and updates until its pieces are read" with scenarios {
  with_server("--mount-time 17.5s", () => {
    wait(1s)
    expect send_with_estimates("a", "GET ice\n") == "ACCEPTED ice 20 2 16\nWAIT ice 18\n"
    wait(30s)
    expect send_with_estimates("a", "") == "WAIT ice 14\nWAIT ice 9\nWAIT ice 4\n{ice_pieces}"
  })
}

test "a refusal leaves the connection open" with scenarios {
  with_server(() => {
    expect send("a", "GET fire\nCANCEL ice\n")
      == "REFUSED fire no-such-file\nREFUSED ice not-requested\n"
    _ = send("a", "GET ice\n")
    expect send("a", "GET ice\nACK ice 0\nCANCEL ice\n")
      == "REFUSED ice already-requested\nREFUSED ice not-offered\nCANCELED ice\n"
  })
}

// There's time for one read of each piece, and no more.
test "callers who ask at once share the reads" with scenarios {
  with_server("--read-time 10s", () => {
    heard = simulate(only: [], () => tasks.map_index(3, i => {
      _ = send("caller-{i}", "GET ice\n")
      receive_after(29s, "caller-{i}") + send("caller-{i}", "ACK ice 0\nACK ice 1\n")
    }))

    expect heard.all(text => text == ice_pieces + "DONE ice\n")
  })
}

test "two drives work at once, and each goes on as soon as it has room" with scenarios {
  with_server("--drives 2 --staging 1", () => {
    _ = send("a", "GET ice\n")
    _ = send("b", "GET sea\n")
    expect receive_after(6s, "a") == "PIECE ice 0 16\nice 0\nice 0\nice "
    expect send("b", "") == "PIECE sea 0 16\nsea 0\nsea 0\nsea "
    expect send("b", "ACK sea 0\n") == "PIECE sea 1 16\nsea 1\nsea 1\nsea "
    expect send("a", "ACK ice 0\n") == "PIECE ice 1 4\nice "
  })
}

type SmallFile = ice | sky | old

fn messages_for(file: SmallFile) -> Text {
  match file {
    :ice => "ACCEPTED ice 20 2 16\nDONE ice\n{ice_pieces}"
    :sky => "ACCEPTED sky 48 3 16\nDONE sky\n"
      + [0, 1, 2].map(n => "PIECE sky {n} 16\nsky {n}\nsky {n}\nsky ").join("")
    :old => "ACCEPTED old 20 2 16\nINCOMPLETE old 1\nLOST old 1\nPIECE old 0 16\nold 0\nold 0\nold "
  }
}

type OneToThree = Int where 1 <= it <= 3
type Seconds = Int where 0 <= it <= 15
type Arrivals = List<(Seconds, SmallFile)> where it.size <= 6

test "callers who overlap each get every piece once" (
  arrivals: Arrivals,
  drives: OneToThree,
  slots: OneToThree,
  wait_limit: Seconds,
  linger: Seconds?,
) with scenarios {
  flags = "--drives {drives} --staging {slots} --wait-limit {wait_limit}s --linger {linger else 0}s"
  with_server(flags, () => {
    heard = simulate(only: [], () => tasks.map_index(arrivals.size, i => {
      (delay, file) = arrivals[i]
      wait(1s * delay)
      download(file.name).sorted().join("")
    }))

    expect heard == arrivals.map(((_, file)) => messages_for(file))
  })
}

test "a crowd that shares a bad read hears of the loss once each" with scenarios {
  listing = catalog_of(4, [file_of("a", 12, [extent(1, 0, 3)])], bad: [(1, 1)])
  with_server("", listing, () => {
    heard = simulate(only: [], () => tasks.map_index(25, i => download("a")))
    for messages in heard {
      expect messages.join("")
        == "ACCEPTED a 12 3 4\nPIECE a 0 4\na 0\nLOST a 1\nPIECE a 2 4\na 2\nINCOMPLETE a 1\n"
    }
  })
}

test "a caller who hangs up frees the drive" with scenarios {
  with_server("--drives 1 --staging 2", () => {
    _ = send("a", "GET ice\n")
    wait(6s)
    _ = send("b", "GET sky\n")
    expect receive_after(1s, "b") == ""
    close("a")
    expect receive_after(1s, "b") == "PIECE sky 2 16\nsky 2\nsky 2\nsky "
  })
}

test "a caller who doesn't acknowledge gives up the drive at the timeout" with scenarios {
  with_server("--drives 1 --staging 2", () => {
    _ = send("a", "GET ice\n")
    wait(6s)
    _ = send("b", "GET sky\n")
    expect receive_after(27s, "b") == ""
    expect receive_after(2s, "b") == "PIECE sky 2 16\nsky 2\nsky 2\nsky "
    expect send("a", "ACK ice 0\n") == ice_pieces + "STALLED ice\nREFUSED ice not-requested\n"
  })
}

test "an overdue request takes the drive from a newer one, unless that's overdue too"
    with scenarios {
  // The sweep for the newer request would last until 205 s, and a mount takes 5 s more.
  (gap, quiet_until) = each((10s, 66s), (0s, 210s))
  with_server("--drives 1 --staging 256 --read-time 1s --ack-timeout 1h --wait-limit 1m", () => {
    _ = send("first", "GET sea\n")
    _ = send("older", "GET ice\n")
    wait(gap)
    _ = send("newer", "GET sea\n")
    close("first")
    expect receive_after(quiet_until - gap, "older") == ""
    expect receive_after(3s, "older") == ice_pieces
  })
}

test "a caller may be silent for as long as its tape takes" with scenarios {
  with_server("--mount-time 10m", () => {
    _ = send("a", "GET ice\n")
    expect receive_after(601s, "a") == ice_pieces
  })
}

test "LIST gives each file's size and pieces" with scenarios {
  with_server(() => {
    expect send("a", "LIST\n")
      == "FILE ice 20 2\nFILE sky 48 3\nFILE sea 3200 200\nFILE old 20 2\nEND\n"
  })
}

test "a bad line closes the connection" with scenarios {
  with_server(() => {
    reply = write_bytes(
      "a",
      each(
        "list",
        "",
        "GET",
        "GET é",
        "ACK ice -1",
        "ACK ice 99999999999999999999",
        "x".repeat(600).bytes,
      ) + "\nLIST\n",
      1s,
    )
    expect reply.bytes() == "BYE bad-command\n"
    expect reply.is_closed()
  })
}

test "a line may have 512 bytes, and no more" with scenarios {
  with_server(() => {
    expect send("b", "GET fire".pad_end(512) + "\r") == ""
    expect send("b", "\n") == "REFUSED fire no-such-file\n"
    expect send("b", "GET fire".pad_end(513)) == "BYE bad-command\n"
    expect send("a", "GET fire".pad_end(512) + "\n") == "REFUSED fire no-such-file\n"
    expect send("a", "GET fire".pad_end(513) + "\n") == "BYE bad-command\n"
  })
}

test "a caller with nothing to say is sent away after a minute" with scenarios {
  with_server(() => {
    _ = send("a", "LIST\n")
    wait(60s)
    expect send("a", "") == "BYE idle\n"
  })
}

test "a caller's minute begins when its last request ends" with scenarios {
  with_server("--mount-time 10m", () => {
    _ = send("a", "GET ice\n")
    expect receive_after(680s, "a") == ice_pieces + "STALLED ice\n"
    expect receive_after(10s, "a") == "BYE idle\n"
  })
}

test "half a line doesn't keep a connection open" with scenarios {
  with_server(() => {
    _ = send("a", "GET ic")
    expect receive_after(60s, "a") == "BYE idle\n"
  })
}

test "a shutdown doesn't wait for a caller or a drive" with scenarios {
  with_server(() => {
    _ = send("a", each("LIST\n", "GET ice\n"))
    since = checkpoint()
    send_sigterm()
    expect since.exit_codes() == [0]
    expect checkpoint().at - since.at < 1000
    expect send("a", "") == "BYE shutdown\n"
  })
}

test "the server won't start with a bad catalog" with scenarios {
  var listing = usual_catalog
  listing.files[0].first_copy[0].start = 0
  expect_no_start("", listing, "two pieces lie at position 0 of tape 1")
}

test "the server won't start with an option that's out of range" with scenarios {
  flags = each(
    "--drives 0",
    "--drives 65",
    "--staging 0",
    "--staging 257",
    "--ack-timeout 0s",
    "--ack-timeout 25h",
    "--estimate-every 999ms",
  )
  expect_no_start(flags, usual_catalog, flags.cut(' ').0)
}

// The other tests' catalogs are encoded from the server's own types.
test "a catalog has the fields that README.md gives, and may leave out the optional ones" {
  text =
    `{"piece_size": 4, "files": [{"name": "a", "size": 7, "first_copy": [COPY] MORE}] BAD}`.replace(
      "COPY",
      `{"tape": 1, "start": 5, "pieces": 2}`,
    )
  bare = text
    .replace("MORE", each("", `, "second_copy": null`))
    .replace("BAD", each("", `, "bad_spots": []`))
  expect json.decode<Listing>(bare) == catalog_of(4, [file_of("a", 7, [extent(1, 5, 2)])])

  full = text
    .replace("MORE", `, "second_copy": [{"tape": 3, "start": 0, "pieces": 2}]`)
    .replace("BAD", `, "bad_spots": [{"tape": 1, "position": 6}]`)
  expect json.decode<Listing>(full)
    == catalog_of(4, [file_of("a", 7, [extent(1, 5, 2)], [extent(3, 0, 2)])], bad: [(1, 6)])
}

// ## Chosen pieces

// File a has pieces 0 to 4 on tape 1, and 5 to 9 on tape 2. File e is empty.
fn two_tapes(bad: [(Tape, Size)] = [], second_copy: List<Extent>? = none) -> Listing {
  a = file_of("a", 38, [extent(1, 0, 5), extent(2, 0, 5)], second_copy)
  catalog_of(4, [file_of("e", 0, []), a], bad)
}

const accepted_a = "ACCEPTED a 38 10 4\n"

fn pieces_of_a(numbers: [Int]) -> Text {
  numbers.map(n => if n == 9 { Text("PIECE a 9 2\na ") } else { "PIECE a {n} 4\na {n}\n" }).join("")
}

fn download_of_a(numbers: [Int]) -> Text { "{accepted_a}{pieces_of_a(numbers)}DONE a\n" }

// Each caller asks a second after the one before, and so during the first mount.
fn download_together(lists: [Str]) -> List<Text> {
  simulate(only: [], () => tasks.map_index(lists.size, i => {
    wait(1s * i)
    download("a {lists[i]}".trim_end()).join("")
  }))
}

test "just the chosen pieces are estimated, mounted for and sent" with scenarios {
  with_server("--drives 1", two_tapes(), () => {
    expect send_with_estimates("a", "GET a 8-,6,8\n") == accepted_a + "WAIT a 6\n"
    expect receive_after(5s, "a") == pieces_of_a([6, 8, 9])
    expect send("a", "ACK a 6\nACK a 7\nACK a 8\n") == "REFUSED a not-offered\n"
    expect send("a", "ACK a 9\n") == "DONE a\n"

    // Tape 2 is still in the drive.
    expect send("a", "GET a 05-006\n") == accepted_a + pieces_of_a([5, 6])
  })
}

test "a number beyond the last piece is refused, however large" with scenarios {
  huge = "9".repeat(30)
  with_server("", two_tapes(), () => {
    for ranges in "10 10- 0,9-10 {huge} {huge}- 0-{huge} {huge}-1{huge}".words() {
      expect send("a", "GET a {ranges}\n") == "REFUSED a no-such-piece\n"
    }

    expect send("a", "GET e 0-\n") == "REFUSED e no-such-piece\n"
  })
}

test "a request may have 16 ranges, and the older refusals come first" with scenarios {
  seventeen = "10,".repeat(16) + "10"
  with_server("", two_tapes(), () => {
    expect send("a", "GET typo 0\nGET typo {seventeen}\n")
      == "REFUSED typo no-such-file\n".repeat(2)
    expect send("a", "GET a {seventeen}\n") == "REFUSED a too-many-ranges\n"
    expect send("a", "GET a {"0,".repeat(15)}0\n") == accepted_a
    expect send("a", "GET a 1\nGET a 10\nGET a {seventeen}\n")
      == "REFUSED a already-requested\n".repeat(3)
    expect receive_after(6s, "a") == pieces_of_a([0])
    expect send("a", "ACK a 0\n") == "DONE a\n"
  })
}

test "a malformed or backward range closes the connection" with scenarios {
  huge = "9".repeat(30)
  lists = "3-2|1,,2|1,|-3|1 2|,1|-|1--|1-2-3|+1|1-x|10-9|10-009|1{huge}-{huge}"
  with_server("", two_tapes(), () => {
    for i, ranges in lists.split('|').list() {
      reply = write_bytes("caller-{i}", "GET a {ranges}\nLIST\n", 1s)
      expect reply.bytes() == "BYE bad-command\n"
      expect reply.is_closed()
    }
  })
}

test "requests that overlap each get their own pieces" with scenarios {
  with_server("--drives 1", two_tapes(), () => {
    expect download_together(["5-7", "7-9", ""]) == [
      download_of_a([5, 6, 7]),
      download_of_a([7, 8, 9]),
      download_of_a([5, 6, 7, 8, 9, 0, 1, 2, 3, 4]),
    ]
  })
}

// There's time for two mounts and ten reads, and no more.
test "requests share a read wherever they overlap" with scenarios {
  with_server("--drives 1 --read-time 10s --staging 10 --ack-timeout 1h", two_tapes(), () => {
    start = Clock.monotonic()
    for i, ranges in [" 5-7", " 7-9", ""] { _ = send("caller-{i}", "GET a{ranges}\n") }
    expect receive_after(start + 111s - Clock.monotonic(), "caller-2")
      == pieces_of_a([5, 6, 7, 8, 9, 0, 1, 2, 3, 4])
  })
}

test "a new request is given only the staged pieces that it chose" with scenarios {
  with_server("--drives 1 --read-time 3s", two_tapes(), () => {
    _ = send("first", "GET a 5-9\n")
    expect receive_after(20s, "first") == pieces_of_a([5, 6, 7, 8, 9])
    expect send("second", "GET a 1,6\n") == accepted_a + pieces_of_a([6])
    expect receive_after(8s, "second") == pieces_of_a([1])
    expect send("second", "ACK a 6\nACK a 1\n") == "DONE a\n"
  })
}

test "a lost piece counts only for those who chose it" with scenarios {
  with_server("--drives 1", two_tapes(bad: [(1, 3)]), () => {
    expect download_together(["2-4", "2,4"]) == [
      "{accepted_a}{pieces_of_a([2])}LOST a 3\n{pieces_of_a([4])}INCOMPLETE a 1\n",
      download_of_a([2, 4]),
    ]
  })
}

test "only those who chose a piece wait for its second copy" with scenarios {
  with_server("--drives 1", two_tapes(bad: [(1, 3)], second_copy: [extent(3, 0, 10)]), () => {
    expect send("first", "GET a 2-4\n") == accepted_a
    expect download("a 2,4").join("") == download_of_a([2, 4])
    expect send("first", "ACK a 2\nACK a 4\n") == pieces_of_a([2, 4])
    expect receive_after(5s, "first") == pieces_of_a([3])
    expect send("first", "ACK a 3\n") == "DONE a\n"
  })
}

// ## Lingering

fn three_tapes(bad: [(Tape, Size)] = []) -> Listing {
  files: List<ListedFile> = [
    file_of("a", 40, [extent(1, 0, 10)]),
    file_of("b", 4, [extent(2, 0, 1)]),
    file_of("c", 4, [extent(3, 0, 1)]),
  ]
  catalog_of(4, files, bad)
}

const quick = "--mount-time 1s --read-time 100ms --wind-time 0s"

// A caller who asks for piece 0 of a, and then says nothing until it sends the line.
fn silent_until(time: Duration, line: Str) -> Visit {
  Visit { at: 0s, requests: ["a 0"], acks: :withheld, extra_line: (time, line) }
}

test "a caller's batches follow one another if the drive lingers, and else wait their turn"
    with scenarios {
  (linger, times, other_time) = each(
    ("--linger 2s", "1.1 1.2 1.3 1.4 1.5 1.6 1.7 1.8 1.9 2.0", "5.1"),
    ("--linger 0s", "1.1 1.2 1.3 3.5 3.6 3.7 3.8 3.9 4.0 4.1", "2.4"),
    ("", "1.1 1.2 1.3 3.5 3.6 3.7 3.8 3.9 4.0 4.1", "2.4"),
  )
  batches = Visit { at: 0s, requests: ["a 0-2", "a 3-5", "a 6-9"] }
  expect play_visits("{quick} --drives 1 {linger}", three_tapes(), [batches, visit(0.5s, "b")]) == [
    List.filled_by(10, n => "{times.words().list()[n]} PIECE a {n} 4").join(", "),
    "{other_time} PIECE b 0 4",
  ]
}

test "a drive's time counts from a late acknowledgment or cancellation" with scenarios {
  (command, reply) = each(("ACK a 0", "DONE a"), ("CANCEL a", "CANCELED a"))
  (linger, time) = each(("2s", "7.2"), ("0s", "2.2"))
  visits = [silent_until(4.1s, command), visit(0.5s, "b")]
  flags = "{quick} --drives 1 --linger {linger}"
  expect play_visits(flags, three_tapes(), visits, "PIECE DONE CANCELED")
    == ["1.1 PIECE a 0 4, 4.1 {reply}", "{time} PIECE b 0 4, {time} DONE b"]
}

test "a drive doesn't linger if its caller cancels during the mount" with scenarios {
  visits = [silent_until(0.7s, "CANCEL a"), visit(0.5s, "b")]
  flags = "{quick} --drives 1 --linger 2s"
  expect play_visits(flags, three_tapes(), visits) == ["", "2.1 PIECE b 0 4"]
}

test "a drive doesn't linger if its only read is bad" with scenarios {
  visits = [visit(0s, "a 0"), visit(0.5s, "b")]
  flags = "{quick} --drives 1 --linger 2s"
  expect play_visits(flags, three_tapes(bad: [(1, 0)]), visits, "PIECE LOST")
    == ["1.1 LOST a 0", "2.2 PIECE b 0 4"]
}

// The last caller shows that tape 2 is still mounted.
test "the drive whose time is up first takes the next tape" with scenarios {
  visits = [visit(0s, "a 0"), visit(1.5s, "b"), visit(2.7s, "c"), visit(6s, "b")]
  expect play_visits("{quick} --drives 2 --linger 2s", three_tapes(), visits)
    == ["1.1 PIECE a 0 4", "2.6 PIECE b 0 4", "4.2 PIECE c 0 4", "6.1 PIECE b 0 4"]
}

test "a request takes a lingering drive as soon as it's overdue" with scenarios {
  first = each(visit(0s, "a 0"), silent_until(20s, "ACK a 0"))
  (at, time) = each((0.5s, "11.6"), (3s, "14.1"))
  flags = "{quick} --drives 1 --linger 1h --wait-limit 10s"
  expect play_visits(flags, three_tapes(), [first, visit(at, "b")])
    == ["1.1 PIECE a 0 4", "{time} PIECE b 0 4"]
}

test "a stalled caller keeps the drive for its timeout and the lingering, and no longer"
    with scenarios {
  visits = [silent_until(40s, "ACK a 0"), visit(0.5s, "b")]
  expect play_visits("{quick} --drives 1 --linger 2s", three_tapes(), visits, "PIECE STALLED")
    == ["1.1 PIECE a 0 4, 31.1 STALLED a", "34.2 PIECE b 0 4"]
}

test "a drive can linger for an hour" with scenarios {
  flags = "{quick} --drives 1 --linger 1h --wait-limit 2h"
  expect play_visits(flags, three_tapes(), [visit(0s, "a 0"), visit(0.5s, "b")])
    == ["1.1 PIECE a 0 4", "3602.2 PIECE b 0 4"]
}

test "a shutdown doesn't wait for a lingering drive" with scenarios {
  with_server("--drives 1 --linger 1h", () => {
    _ = download("ice")
    _ = send("b", "GET sea\n")
    since = checkpoint()
    send_sigterm()
    expect since.exit_codes() == [0]
    expect checkpoint().at - since.at < 1000
  })
}

test "the server won't start with a bad time to linger" with scenarios {
  time = each("soon", "-1s", "61m", "3600001ms", "2", "forever")
  expect_no_start("--linger {time}", usual_catalog, "--linger")
}

test "the first estimate allows for lingering" with scenarios {
  (at, estimate, time) =
    each((0.5s, "0.5 WAIT b 4", "4.2"), (1.5s, "1.5 WAIT b 3", "4.2"), (4s, "4.0 WAIT b 2", "5.1"))
  visits = [visit(0s, "a 0"), visit(at, "b")]
  flags = "{quick} --drives 1 --linger 2s --estimate-every 1m"
  expect play_visits(flags, three_tapes(), visits, "WAIT PIECE")[1]
    == "{estimate}, {time} PIECE b 0 4"
}

// ## Overdue requests

test "the oldest request takes a paused drive as soon as it's overdue" with scenarios {
  heard = play_visits(
    "--drives 1 --mount-time 1s --read-time 10ms --wind-time 0s --wait-limit 2s",
    catalog_of(4, [file_of("a", 1600, [extent(1, 0, 400)]), file_of("b", 4, [extent(2, 0, 1)])]),
    [visit(0s, "a 0"), visit(0.1s, "b"), Visit { at: 0.4s, requests: ["a"], acks: :after(0.8s) }],
    "PIECE DONE",
  )
  expect heard[1] == "3.1 PIECE b 0 4, 3.1 DONE b"
  expect List
    .filled_by(400, number => number)
    .all(number => heard[2].count("PIECE a {number} ") == 1)
  expect heard[2].ends_with("DONE a")
}

test "a caller who stalls again and again can't keep a drive from an overdue request"
    with scenarios {
  (a_start, v_start) = each((0, 16_000), (1, 0))
  stalls: List<Visit> = if each(true, false) {
    [0s, 0.6s].map(at => Visit { at, requests: List.filled(10, Text("a")), acks: :withheld })
  } else {
    List.filled_by(20, i => Visit { at: 0.45s * i, requests: ["a"], acks: :withheld, stay: 0.9s })
  }

  heard = play_visits(
    "--ack-timeout 1s --wait-limit 2s --mount-time 100ms --read-time 10ms --wind-time 0s",
    catalog_of(4, [
      file_of("a", 64_000, [extent(1, a_start, 16_000)]),
      file_of("v", 4, [extent(1, v_start, 1)]),
      file_of("w", 4, [extent(2, 0, 1)]),
    ]),
    [visit(0.3s, "v"), visit(2.5s, "w")] + stalls,
  )
  for line in heard[..2] {
    expect line.cut(' ').0.to_float() is some(time) and time < 5.0
  }
}

const one_slow_drive = "--drives 1 --mount-time 1s --read-time 400ms --wind-time 0s --wait-limit 2s"

const one_tape =
  catalog_of(4, [file_of("a", 40, [extent(1, 0, 10)]), file_of("v", 4, [extent(1, 10, 1)])])

fn pieces_of_a_at(first: Int, times: Str) -> Text {
  words = times.words().list()
  List.filled_by(words.size, i => "{words[i]} PIECE a {first + i} 4").join(", ")
}

// The times leave no room for a second mount.
test "a drive passes over newer pieces for an overdue one, as the estimates say" with scenarios {
  visits = [visit(0s, "v"), visit(0.9s, "a")]
  flags = "{one_slow_drive} --estimate-every 1s"
  expect play_visits(flags, one_tape, visits)
    == ["2.6 PIECE v 0 4", pieces_of_a_at(0, "1.4 1.8 2.2 3.0 3.4 3.8 4.2 4.6 5.0 5.4")]
  expect play_visits(flags, one_tape, visits, "WAIT")[0]
    == "0.0 WAIT v 2, 0.9 WAIT v 2, 1.9 WAIT v 1"
}

test "a drive winds back for an overdue piece once no other lies ahead" with scenarios {
  (at, time_of_0, times_from_4) =
    each((2s, "3.8", "2.6 3.0 3.4 4.2 4.6 5.0"), (1.2s, "5.0", "2.6 3.0 3.4 3.8 4.2 4.6"))
  visits = [visit(0s, "a 1-3"), visit(1.1s, "a 0"), visit(at, "a 4-")]
  expect play_visits(one_slow_drive, one_tape, visits) == [
    pieces_of_a_at(1, "1.4 1.8 2.2"),
    pieces_of_a_at(0, time_of_0),
    pieces_of_a_at(4, times_from_4),
  ]
}

test "a newer request shares an overdue one's read, and doesn't inherit its age" with scenarios {
  others = [visit(0.9s, "a"), visit(1.2s, "v")]
  sharing = play_visits(one_slow_drive, one_tape, [visit(0s, "v")] + others)
  expect sharing[0] == "2.6 PIECE v 0 4" and sharing[2] == "2.6 PIECE v 0 4"

  leaver = Visit { at: 0s, requests: ["v"], stay: 1.6s }
  alone = play_visits(one_slow_drive, one_tape, [leaver] + others, "PIECE DONE")
  expect alone[1].ends_with(", 5.0 DONE a")
  expect alone[2] == "5.4 PIECE v 0 4, 5.4 DONE v"
}

test "an overdue request's second copy comes before newer pieces on its tape" with scenarios {
  v = file_of("v", 4, [extent(1, 10, 1)], second_copy: [extent(1, 11, 1)])
  listing = catalog_of(4, [file_of("a", 40, [extent(1, 0, 10)]), v], bad: [(1, 10)])
  heard = play_visits(one_slow_drive, listing, [visit(0s, "v"), visit(0.9s, "a")], "PIECE DONE")
  expect heard[0] == "3.0 PIECE v 0 4, 3.0 DONE v"
  expect heard[1].ends_with(", 5.8 DONE a")
}

// ## Commands that come together

test "acknowledgments that come together are each answered as if alone" with scenarios {
  with_server(one_slow_drive, one_tape, () => {
    _ = send("a", "GET a 0-1\n")
    expect receive_after(2s, "a") == pieces_of_a([0, 1])
    expect send("a", "ACK a 0\nACK a 0\nACK a 1\nACK a 1\nGET a 0\n")
      == "REFUSED a not-offered\nDONE a\nREFUSED a not-requested\nACCEPTED a 40 10 4\n"
    expect receive_after(1s, "a") == pieces_of_a([0])
  })
}

test "a caller can't acknowledge another's piece" with scenarios {
  with_server(one_slow_drive, one_tape, () => {
    _ = send("first", "GET a 0\n")
    _ = send("second", "GET a 1\n")
    expect receive_after(2s, "first") == pieces_of_a([0])
    expect send("second", "") == pieces_of_a([1])
    expect send("second", "ACK a 0\nACK v 0\nACK typo 0\nCANCEL typo\nACK a 1\n")
      == "REFUSED a not-offered\nREFUSED v not-requested\n"
        + "REFUSED typo no-such-file\nREFUSED typo no-such-file\nDONE a\n"
    expect send("first", "ACK a 0\n") == "DONE a\n"
  })
}

test "an empty file's request is never open, but needs room like any other" with scenarios {
  small = List.filled_by(16, i => file_of("f{i}", 4, [extent(2, i, 1)]))
  with_server("--drives 1 --mount-time 1m", catalog_of(4, small + [file_of("e", 0, [])]), () => {
    expect send("a", "GET e\nGET e\nCANCEL e\n")
      == "ACCEPTED e 0 0 4\nDONE e\n".repeat(2) + "REFUSED e not-requested\n"
    for file in small {
      expect send("a", "GET {file.name}\n") == "ACCEPTED {file.name} 4 1 4\n"
    }

    expect send("a", "GET e\n") == "REFUSED e too-many-requests\n"
    expect send("a", "GET f0\n") == "REFUSED f0 already-requested\n"
  })
}

// ## Acknowledging in time

// File a has three pieces, and f0 to f3 are too far along their tape ever to come. The listing is
// more than the network holds, so a caller who doesn't read it keeps the server waiting.
fn long_catalog() -> Listing {
  names = ["f0", "f1", "f2", "f3"].map(name => Text(name))
    + List.filled_by(400, i => "{i}".pad_start(200, 'x'))
  var files: List<ListedFile> = [file_of("a", 12, [extent(1, 0, 3)])]
  for i, name in names {
    files.push(file_of(name, 4, [extent(2, 100_000_000 + i, 1)]))
  }

  catalog_of(4, files)
}

type FarFile = Int where 0 <= it <= 3
type Chatter = list | get_again | typo | bad_ack | get(FarFile) | cancel(FarFile)
type Chatters = List<Chatter> where it.size <= 12

// Returns the line, and the reply that it has if every line is dealt with in its turn.
fn Chatter.exchange(self, edit open: Set<Int>) -> (Text, Text) {
  match self {
    :list => ("LIST", "END")
    :get_again => ("GET a", "REFUSED a already-requested")
    :typo => ("GET typo", "REFUSED typo no-such-file")
    :bad_ack => ("ACK a 9", "REFUSED a not-offered")
    :get(n) => (
      "GET f{n}",
      if open.add(n) { "ACCEPTED f{n} 4 1 4" } else { "REFUSED f{n} already-requested" },
    )
    :cancel(n) => (
      "CANCEL f{n}",
      if open.swap_remove(n) { "CANCELED f{n}" } else { "REFUSED f{n} not-requested" },
    )
  }
}

test "an acknowledgment counts whatever came before it, while the server waits to write" (
  before: Chatters,
  between: Chatters,
  cancels: Bool,
) with scenarios {
  (last, ending) = if cancels { ("CANCEL a", "CANCELED a") } else { ("ACK a 2", "DONE a") }
  var open = Set<Int>(), exchanges = List<(Text, Text)>()
  for chatter in [Chatter.list] + before { exchanges.push(chatter.exchange(edit open)) }
  exchanges.push(("ACK a 1\nACK a 0", ""))
  for chatter in between { exchanges.push(chatter.exchange(edit open)) }

  exchanges.push((last, ending))
  with_caller("", long_catalog(), connection => {
    connection.send("GET a\n")
    while next_line(edit connection) != "PIECE a 2 4" {}
    connection.send(exchanges.map(((line, _)) => "{line}\n").join(""))
    connection.flush()
    wait(45s)
    for (_, reply) in exchanges {
      if reply != "" { expect next_line(edit connection) == reply }
    }
  })
}

test "the commands before a bad line or the end of the input are still answered" with scenarios {
  is_bad = each(true, false)
  with_caller("", long_catalog(), connection => {
    connection.send("LIST\nLIST\nGET f0\n" + if is_bad { "what\nLIST\n" } else { "" })
    connection.flush()
    if not is_bad { Net.shutdown(connection.socket) }
    wait(5s)
    for line in ["END", "END", "ACCEPTED f0 4 1 4"] { expect next_line(edit connection) == line }
    if is_bad { expect next_line(edit connection) == "BYE bad-command" }
    expect next_line(edit connection) fails :closed
  })
}

test "a request that follows a listing gets no piece that would time out behind it" with scenarios {
  with_caller("", long_catalog(), connection => {
    connection.send("LIST\nGET a 0\n")
    connection.flush()
    wait(50s)
    for line in ["END", "ACCEPTED a 12 3 4", "PIECE a 0 4"] {
      expect next_line(edit connection) == line
    }

    connection.send("ACK a 0\n")
    expect next_line(edit connection) == "DONE a"
  })
}

test "a caller who reads nothing for a minute is cut off" with scenarios {
  with_caller("", long_catalog(), connection => {
    connection.send("LIST\n")
    connection.flush()
    wait(61s)
    expect next_line(edit connection) fails :aborted
  })
}

// The network holds less than one of these pieces.
const large_pieces = catalog_of(200_000, [file_of("a", 4_000_000, [extent(1, 0, 20)])])

test "a caller who acknowledges pieces that it hasn't read frees no slots" with scenarios {
  with_caller("--staging 4", large_pieces, connection => {
    connection.send("GET a\n")
    for number in 0..20 {
      connection.flush()
      wait(if number == 0 { 6s } else { 1s })
      connection.send("ACK a {number}\n")
    }

    // Only piece 0 had been begun, so piece 4 was the last to be read.
    var heard = List<Text>()
    while heard.last() != "REFUSED a not-offered" { heard.push(next_line(edit connection)) }
    expect heard.count(line => line.starts_with("PIECE")) == 5
  })
}

// Piece 1 is queued behind piece 0, and piece 2 is read as soon as piece 0 frees its slot.
test "an acknowledgment that waits for its piece doesn't put off those that came with it"
    with scenarios {
  with_caller("--staging 2", large_pieces, connection => {
    connection.send("GET a 0-2\n")
    connection.flush()
    wait(6s)
    connection.send("ACK a 1\nACK a 0\nACK a 2\n")
    connection.flush()
    wait(1s)
    heard = List.filled_by(5, _ => next_line(edit connection))
    expect heard[3..].join(", ") == "PIECE a 2 200000, REFUSED a not-offered"
  })
}

test "a canceled request's unsent pieces are taken back" with scenarios {
  with_caller("", large_pieces, connection => {
    connection.send("GET a\n")
    connection.flush()
    wait(10s)
    connection.send("CANCEL a\n")
    connection.flush()
    wait(1s)
    for line in ["ACCEPTED a 4000000 20 200000", "PIECE a 0 200000", "CANCELED a"] {
      expect next_line(edit connection) == line
    }
  })
}

test "a shutdown lets a piece that has been begun finish" with scenarios {
  with_caller("", large_pieces, connection => {
    connection.send("GET a\n")
    connection.flush()
    wait(10s)
    heard = tasks.all(
      () => {
        _ = tasks.sleep(1s)
        List.filled_by(3, _ => next_line(edit connection))
      },
      () => send_sigterm(),
    ).0
    expect heard == ["ACCEPTED a 4000000 20 200000", "PIECE a 0 200000", "BYE shutdown"]
  })
}

type Millis = Int where 0 <= it <= 3_000
type Holdups = List<(Millis, Millis)> where it.size <= 4

// Acknowledges each piece but one, a moment after it arrives. Returns the line that ends the
// request.
fn download_all_but(skipped: Int?, at: Duration) -> Text {
  _ = tasks.sleep(at)
  socket = net.connect("127.0.0.1", scenarios.port)
  var connection = listener.wrap_outgoing(socket.id(), 5m)
  connection.send("GET a\n")
  loop {
    line = next_line(edit connection)
    match line.words().list() {
      ["ACCEPTED", ..] => {}
      ["PIECE", _, number, _] => if number.to_int() != skipped {
        _ = tasks.sleep(50ms)
        connection.send("ACK a {number}\n")
        connection.flush()
      }
      else => return line
    }
  }
}

test "however the server is held up, it drops just the callers who are late" (
  holdups: Holdups,
  has_large_pieces: Bool,
) with scenarios {
  piece_size = if has_large_pieces { 100_000 } else { 4 }
  listing = catalog_of(piece_size, [file_of("a", 20 * piece_size, [extent(1, 0, 20)])])
  with_server("--ack-timeout 1s --mount-time 0s --read-time 10ms", listing, () => {
    (endings, _) = tasks.all(
      () => tasks.map_index(3, i => download_all_but(if i == 2 { 9 } else { none }, 100ms * i)),
      () => for (gap, length) in holdups {
        _ = tasks.sleep(100us * gap)
        scenarios.main_host().pause(1s + 1ms * length)
        _ = tasks.sleep(1s + 1ms * length)
      },
    ) catch e {
      panic("{e}")
    }

    expect endings == ["DONE a", "DONE a", "STALLED a"]
  })
}

test "a piece's timeout runs while the caller is slow to read what's before it" with scenarios {
  with_caller("", long_catalog(), connection => {
    connection.send("GET a\nLIST\n")
    connection.flush()
    wait(each(36s, 50s))
    for line in ["ACCEPTED a 12 3 4", "END", "STALLED a"] {
      expect next_line(edit connection) == line
    }
  })
}

test "half a line doesn't put off a stall" with scenarios {
  with_server(() => {
    _ = send("a", "GET ice\n")
    expect receive_after(20s, "a") == ice_pieces
    _ = send("a", "ACK ice")
    expect receive_after(15s, "a") == "STALLED ice\n"
  })
}

test "a caller whose lines always come in halves is never taken to be idle" with scenarios {
  with_server("--mount-time 10m", () => {
    _ = send("a", "GET ice\nGET fi")
    for _ in 0..8 {
      wait(20s)
      expect send("a", "re\nGET fi") == "REFUSED fire no-such-file\n"
    }

    expect receive_after(60s, "a") == "BYE idle\n"
  })
}
