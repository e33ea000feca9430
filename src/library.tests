import ./catalog { Extent, ListedFile }
import ./choice { Range }
import ./listings { catalog_of, extent, file_of }

const speeds = Speeds { mount: 100s, wind: 1s, read: 10s }

// Runs a Library by hand. Its time passes only when a test says so.
type Bench {
  library: Library,
  tx: Tx = Tx.for_test(),
  now: MonotonicTime = MonotonicTime.distant_past(),
}

const usual_files: List<ListedFile> = [
  file_of("ice", 3, [extent(1, 10, 3)], second_copy: [extent(4, 20, 3)]),
  file_of("sky", 3, [extent(2, 0, 2), extent(1, 0, 1)]),
  file_of("sea", 1, [extent(3, 0, 1)]),
  file_of("nil", 0, []),
  file_of("big", 100, [extent(5, 0, 50), extent(6, 0, 50)], second_copy: [extent(7, 0, 100)]),
]

// A piece has one byte. Callers 1, 2 and 3 are connected.
fn Bench.new(
  drive_count: Size = 1,
  slots_per_drive: Size = 8,
  bad: [(Size, Size)] = [],
  linger: Duration = 0s,
  files: [ListedFile] = usual_files,
) -> Bench {
  policy = Policy {
    drive_count,
    slots_per_drive,
    ack_timeout: 30s,
    wait_limit: 10m,
    linger,
    estimate_every: 5s,
  }

  var library = Library(Frozen.of(Catalog(catalog_of(1, files, bad))), policy, speeds)
  for _ in 0..3 { _ = library.connect() }
  Bench { library }
}

fn Bench.get(edit self, caller: CallerId, name: Str) {
  @library.get(edit @tx, caller, name, :whole_file, @now)
}

fn Bench.get_range(edit self, caller: CallerId, name: Str, first: Size, last: Size?) {
  @library.get(edit @tx, caller, name, :ranges([Range { first, last }]), @now)
}

fn Bench.acknowledge(edit self, caller: CallerId, name: Str, number: Size) {
  @library.acknowledge(edit @tx, caller, name, number, @now)
}

fn Bench.wait(edit self, time: Duration) {
  @now += time
  for caller in 1..=3 { @library.drop_if_stalled(edit @tx, caller, @now, @now) }
}

// Finishes the drive's job, and returns "mount TAPE" or "TAPE:POSITION".
fn Bench.step(edit self, drive: DriveId = 0) -> Text? {
  match try @library.job_of(drive) {
    :mount(tape) => {
      @library.finish_mount(edit @tx, drive, @now)
      "mount {tape}"
    }
    :read(spot) => {
      contents: Contents? = if @library.catalog.is_bad(spot) {
        none
      } else {
        Frozen.of(copy "x".bytes)
      }

      @library.finish_read(edit @tx, drive, contents, @now)
      "{spot.tape}:{spot.position}"
    }
  }
}

// Runs the drive until it has no job, and returns what it did.
fn Bench.run(edit self, drive: DriveId = 0) -> Text {
  var steps = List<Text>()
  while @step(drive) is some(step) { steps.push(step) }
  steps.join(", ")
}

fn Bench.heard(edit self, caller: CallerId) -> Text {
  @library.take_notices(caller).map(notice => notice.line()).join(", ")
}

test "pieces come in the tapes' order, and a request ends at its last acknowledgment" {
  var bench = Bench()
  bench.get(1, "ice")
  bench.get(2, "sky")
  expect bench.run() == "mount 1, 1:0, 1:10, 1:11, 1:12, mount 2, 2:0, 2:1"
  expect bench.heard(2) == "ACCEPTED sky 3 3 1, PIECE sky 2 1, PIECE sky 0 1, PIECE sky 1 1"

  for number in [1, 2, 0] {
    expect bench.heard(2) == ""
    bench.acknowledge(2, "sky", number)
  }

  expect bench.heard(2) == "DONE sky"
}

test "a piece is read once, for callers who come before, during and after its read" {
  var bench = Bench()
  bench.get(1, "sea")
  expect bench.step() == "mount 3"
  bench.get(2, "sea")
  expect bench.step() == "3:0"
  bench.get(3, "sea")
  expect bench.run() == ""
  expect bench.heard(each(1, 2, 3)) == "ACCEPTED sea 1 1 1, PIECE sea 0 1"
}

test "a drive waits for room, and a latecomer gets what it missed on the next sweep" {
  var bench = Bench(slots_per_drive: 1)
  bench.get(1, "ice")
  expect bench.run() == "mount 1, 1:10"
  bench.acknowledge(1, "ice", 0)
  bench.get(2, "ice")
  for (number, next) in [(1, "1:11"), (2, "1:12")] {
    expect bench.run() == next
    bench.acknowledge(1, "ice", number)
    expect bench.run() == ""
    bench.acknowledge(2, "ice", number)
  }

  expect bench.run() == "1:10"
}

test "a caller who cancels or leaves frees the drive" {
  var bench = Bench(slots_per_drive: 1)
  bench.get(1, "ice")
  bench.get(2, "sea")
  expect bench.run() == "mount 1, 1:10"
  if each(true, false) {
    bench.library.cancel(edit bench.tx, 1, "ice", bench.now)
    expect bench.heard(1) == "ACCEPTED ice 3 3 1, CANCELED ice"
  } else {
    bench.library.disconnect(edit bench.tx, 1, bench.now)
  }

  expect bench.run() == "mount 3, 3:0"
}

test "an empty file is done at once" {
  var bench = Bench()
  bench.get(1, "nil")
  expect bench.heard(1) == "ACCEPTED nil 0 0 1, DONE nil"
  expect bench.run() == ""
}

test "commands that make no sense are refused" {
  var bench = Bench()
  bench.get(1, "ice")
  expect bench.get(1, "fire") fails :no_such_file
  expect bench.get(1, "ice") fails :already_requested
  expect bench.acknowledge(1, "ice", 0) fails :not_offered
  expect bench.acknowledge(2, "ice", 0) fails :not_requested
  expect bench.acknowledge(1, "fire", 0) fails :no_such_file
}

test "a stalled caller loses all its requests, and those who share its reads carry on" {
  var bench = Bench(slots_per_drive: 1)
  bench.get(1, "ice")
  bench.get(1, "sea")
  bench.get(2, "ice")
  expect bench.run() == "mount 1, 1:10"
  bench.acknowledge(2, "ice", 0)
  bench.wait(29s)
  expect bench.run() == ""
  bench.wait(1s)
  expect bench.run() == "1:11"
  expect bench.heard(1) == "ACCEPTED ice 3 3 1, ACCEPTED sea 1 1 1, STALLED ice, STALLED sea"
}

test "a caller is judged alone, and by its own time" {
  var bench = Bench()
  for caller in [1, 2] { bench.get(caller, "sea") }
  _ = bench.run()
  read_at = bench.now
  bench.now += 1h
  bench.library.drop_if_stalled(edit bench.tx, 1, read_at + 30s - 1us, bench.now)
  bench.library.drop_if_stalled(edit bench.tx, 2, read_at + 30s, bench.now)
  bench.acknowledge(1, "sea", 0)
  expect bench.heard(1) == "ACCEPTED sea 1 1 1, PIECE sea 0 1, DONE sea"
  expect bench.heard(2) == "ACCEPTED sea 1 1 1, STALLED sea"
}

test "a stalled caller doesn't hold up a tape that another drive could read" {
  var bench = Bench(drive_count: 2, slots_per_drive: 1)
  bench.get(1, "sea")
  bench.get(2, "big")
  bench.library.cancel(edit bench.tx, 2, "big", bench.now)
  expect (bench.run(0), bench.run(1)) == ("mount 3, 3:0", "mount 5")

  // Both drives are to spare, but caller 1 has drive 0's only slot.
  bench.get(3, "ice")
  expect (bench.run(0), bench.run(1)) == ("", "mount 1, 1:10")
}

test "callers who stall one after another can't keep a slot" {
  var bench = Bench(slots_per_drive: 1)
  bench.get(1, "ice")
  expect bench.run() == "mount 1, 1:10"
  bench.wait(20s)
  bench.get(2, "ice")
  bench.wait(20s)
  bench.get(3, "ice")
  expect bench.heard(3) == "ACCEPTED ice 3 3 1"
  bench.wait(10s)
  expect bench.run() == "1:11"
}

test "a bad spot is read once from the second copy, after the rest of the sweep" {
  var bench = Bench(bad: [(1, 11)])
  bench.get(1, "ice")
  bench.get(2, "ice")
  expect bench.run() == "mount 1, 1:10, 1:11, 1:12, mount 4, 4:21"
  expect bench.heard(each(1, 2))
    == "ACCEPTED ice 3 3 1, PIECE ice 0 1, PIECE ice 2 1, PIECE ice 1 1"
}

// Each read goes through the whole backlog, so its size is what a read costs.
test "a damaged stretch of tape is one entry in the backlog" {
  var bench = Bench(bad: List.filled_by(50, position => (Size(5), Size(position))))
  for caller in 1..=3 { bench.get(caller, "big") }
  while bench.step() != "5:49" {}

  // The requests are left with tape 6, and then the second copy of tape 5.
  expect bench.library.backlog.needs.size == 2
  expect bench.step() == "mount 6"
}

test "a piece that's bad in both copies is lost, and the rest are delivered" {
  var bench = Bench(bad: [(1, 11), (4, 21)])
  bench.get(1, "ice")
  _ = bench.run()
  for number in [0, 2] { bench.acknowledge(1, "ice", number) }
  expect bench.heard(1)
    == "ACCEPTED ice 3 3 1, PIECE ice 0 1, PIECE ice 2 1, LOST ice 1, INCOMPLETE ice 1"
}

test "a bad piece with no second copy is lost" {
  var bench = Bench(bad: [(3, 0)])
  bench.get(1, "sea")
  _ = bench.run()
  expect bench.heard(1) == "ACCEPTED sea 1 1 1, LOST sea 0, INCOMPLETE sea 1"
}

test "a new request gets an estimate, and a round updates everyone's" {
  var bench = Bench()
  bench.get(1, "sea")
  bench.library.send_estimates(edit bench.tx, :new_requests, bench.now)
  expect bench.heard(1) == "ACCEPTED sea 1 1 1, WAIT sea 110"

  bench.wait(20.5s)
  bench.get(2, "ice")
  bench.library.send_estimates(edit bench.tx, :new_requests, bench.now)
  expect bench.heard(1) == ""
  expect bench.heard(2) == "ACCEPTED ice 3 3 1, WAIT ice 231"

  bench.library.send_estimates(edit bench.tx, :everyone, bench.now)
  expect bench.heard(1) == "WAIT sea 90"
}

test "a caller may have 16 requests, and another once one ends" {
  var bench = Bench(files: List.filled_by(17, i => file_of("{i}", 1, [extent(i, 0, 1)])))
  for i in 0..16 { bench.get(1, "{i}") }
  expect bench.get(1, "16") fails :too_many_requests
  expect bench.get_range(1, "16", 9, 9) fails :too_many_requests
  bench.get(2, "16")
  bench.library.cancel(edit bench.tx, 1, "0", bench.now)
  bench.get(1, "16")
}

test "a tape isn't mounted in one drive while another is still rewinding it" {
  var bench = Bench(drive_count: 2)
  bench.get(1, "ice")
  bench.get(1, "sea")
  expect bench.run(0) == "mount 1, 1:10, 1:11, 1:12"
  expect bench.run(1) == "mount 3, 3:0"
  bench.wait(30s)

  // Drive 0 begins to change tape 1 for tape 2, and then tape 1 is wanted again.
  bench.get(2, "sea")
  bench.get(2, "sky")
  expect bench.step(0) == "1:0"
  bench.get(3, "ice")
  expect bench.run(1) == "3:0"
  expect bench.step(0) == "mount 2"
  expect bench.run(1) == "mount 1, 1:10, 1:11, 1:12"
}

test "a request that comes with a stale time is no older than the one before it" {
  var bench = Bench()
  bench.wait(1h)
  bench.get(1, "ice")
  bench.now -= 1m
  bench.get(2, "sea")

  // By the stale time, the newer request would now be overdue, and would take the drive.
  bench.wait(10m + 30s)
  expect bench.run() == "mount 1, 1:10, 1:11, 1:12, mount 3, 3:0"
}

test "an estimate counts the rest of a read, and the rewinding in a mount" {
  var bench = Bench()
  bench.get(1, "ice")
  bench.get(2, "sea")
  (steps, seconds) = each((1, 163), (4, 123))
  for _ in 0..steps { _ = bench.step() }
  bench.library.send_estimates(edit bench.tx, :everyone, bench.now)
  expect bench.heard(2) == "ACCEPTED sea 1 1 1, WAIT sea {seconds}"
}

test "a connection takes all its notices at once" {
  var bench = Bench()
  bench.get(1, "ice")
  _ = bench.run()
  for size in [4, 0] { expect bench.library.take_notices(1).size == size }
}

test "a caller can be disconnected twice" {
  var bench = Bench()
  bench.get(1, "sea")
  bench.get(2, "sea")
  for _ in 0..2 { bench.library.disconnect(edit bench.tx, 1, bench.now) }
  expect bench.run() == "mount 3, 3:0"
  expect bench.heard(2) == "ACCEPTED sea 1 1 1, PIECE sea 0 1"
}

test "only the tapes of chosen pieces are mounted, and only those pieces are read" {
  var bench = Bench(bad: [(6, 9), (6, 11)])
  bench.get_range(1, "big", 60, 62)
  expect bench.run() == "mount 6, 6:10, 6:11, 6:12, mount 7, 7:61"
  expect bench.acknowledge(1, "big", 63) fails :not_offered
  for number in 60..=62 { bench.acknowledge(1, "big", number) }
  expect bench.heard(1)
    == "ACCEPTED big 100 100 1, PIECE big 60 1, PIECE big 62 1, PIECE big 61 1, DONE big"
}

test "ranges share reads with each other and with a whole file" {
  var bench = Bench()
  bench.get_range(1, "sky", 0, 1)
  bench.get_range(2, "sky", 1, none)
  bench.get(3, "sky")
  expect bench.run() == "mount 2, 2:0, 2:1, mount 1, 1:0"
  expect bench.heard(2) == "ACCEPTED sky 3 3 1, PIECE sky 1 1, PIECE sky 2 1"
}

test "a staged piece isn't held for a request that didn't choose it" {
  var bench = Bench(slots_per_drive: 1)
  bench.get(1, "ice")
  expect bench.run() == "mount 1, 1:10"
  bench.get_range(2, "ice", 2, 2)
  expect bench.heard(2) == "ACCEPTED ice 3 3 1"
  bench.acknowledge(1, "ice", 0)
  expect bench.run() == "1:11"
}

test "a caller who stalls on a chosen piece gives up the drive" {
  var bench = Bench(slots_per_drive: 1)
  bench.get_range(1, "ice", 1, none)
  bench.get(2, "sea")
  expect bench.run() == "mount 1, 1:11"
  bench.wait(30s)
  expect bench.run() == "mount 3, 3:0"
  expect bench.heard(1) == "ACCEPTED ice 3 3 1, STALLED ice"
}

test "an overdue request holds up mounts for its chosen pieces, and no others" {
  var bench = Bench()
  bench.get(3, "sea")
  bench.get_range(1, "big", 99, none)
  bench.wait(11m)
  for caller in [2, 3] { bench.get(caller, "ice") }
  expect bench.run() == "mount 3, 3:0, mount 6, 6:49, mount 1, 1:10, 1:11, 1:12"
}

// ## Lingering

// The drive has just staged piece 0 of ice for caller 1, and caller 2 is waiting for tape 3.
fn lingering_bench(linger: Duration = 5s, bad: [(Size, Size)] = []) -> Bench {
  var bench = Bench(bad: bad, linger: linger)
  bench.get_range(1, "ice", 0, 0)
  bench.get(2, "sea")
  expect bench.run() == "mount 1, 1:10"
  bench
}

fn Bench.expect_mount_after(edit self, time: Duration) {
  @wait(time - 1us)
  expect @run() == ""
  @wait(1us)
  expect @run() == "mount 3, 3:0"
}

test "a drive lingers while its piece is staged, and for the whole time after, however it leaves" {
  var bench = lingering_bench()
  bench.wait(20s)
  match each(0..4) {
    0 => bench.acknowledge(1, "ice", 0)
    1 => bench.library.cancel(edit bench.tx, 1, "ice", bench.now)
    2 => bench.library.disconnect(edit bench.tx, 1, bench.now)
    else => bench.wait(10s)  // The caller stalls.
  }

  bench.expect_mount_after(5s)
}

test "anyone's request for the tape needs no mount, and makes the drive linger afresh" {
  var bench = lingering_bench()
  bench.acknowledge(1, "ice", 0)
  expect bench.heard(1) == "ACCEPTED ice 3 3 1, PIECE ice 0 1, DONE ice"
  bench.wait(4s)
  bench.get_range(3, "sky", 2, 2)
  expect bench.run() == "1:0"
  bench.acknowledge(3, "sky", 2)
  bench.expect_mount_after(5s)
}

test "a shared piece keeps the drive until the last caller has acknowledged it" {
  var bench = lingering_bench()
  bench.get_range(3, "ice", 0, 0)
  bench.acknowledge(1, "ice", 0)
  bench.wait(20s)
  bench.acknowledge(3, "ice", 0)
  bench.expect_mount_after(5s)
}

test "a read that stages nothing leaves the drive's time as it was" {
  is_bad = each(true, false)
  var bench = lingering_bench(bad: if is_bad { [(1, 0)] } else { [] })
  bench.acknowledge(1, "ice", 0)
  bench.wait(3s)
  bench.get_range(3, "sky", 2, 2)
  if not is_bad { bench.library.cancel(edit bench.tx, 3, "sky", bench.now) }
  expect bench.run() == "1:0"
  bench.expect_mount_after(2s)
}

test "a caller who stalls again and again keeps the drive only until another is overdue" {
  var bench = lingering_bench(linger: 1h)
  for _ in 0..19 {
    bench.wait(30s)
    bench.get_range(1, "ice", 0, 0)
    expect bench.run() == "1:10"
  }

  bench.expect_mount_after(30s + 1us)
}

test "a piece from an earlier mount of the same tape doesn't make the drive linger" {
  var bench = lingering_bench(linger: 1h)
  bench.wait(10m)
  bench.get_range(1, "ice", 0, 0)
  expect bench.run() == "1:10"
  bench.wait(1s)

  // Tape 3 and then tape 1 are mounted for requests that are canceled. Piece 0 is still staged.
  bench.library.cancel(edit bench.tx, 2, "sea", bench.now)
  bench.get_range(3, "sky", 2, 2)
  expect bench.step() == "mount 3"
  bench.library.cancel(edit bench.tx, 3, "sky", bench.now)
  expect bench.run() == "mount 1"
  if each(true, false) { bench.acknowledge(1, "ice", 0) }
  bench.get(2, "sea")
  expect bench.run() == "mount 3, 3:0"
}

test "three batches and another caller's file take two mounts, or three without lingering" {
  (linger, mounts) = each((5s, 2), (0s, 3))
  var bench = Bench(linger: linger), jobs = ""
  for number in 0..3 {
    bench.get_range(1, "ice", number, number)
    if number == 0 { bench.get(2, "sea") }
    jobs.add(bench.run())
    bench.acknowledge(1, "ice", number)
  }

  bench.wait(linger)
  expect (jobs + bench.run()).count("mount") == mounts
}

// ## Crowds

type Few = Int where 1 <= it <= 4
type Layout = List<(Few, Few)> where 1 <= it.size <= 40

// Each read and each GET goes through the whole backlog, so its size is what they cost. A caller
// who comes in mid-sweep may want other parts of the stretches that are being read or are staged.
test "a crowd's backlog grows with its file or its callers, and not with both" (
  layout: Layout,
  gaps: List<Few>,
  is_together: Bool,
) {
  var first_copy = List<Extent>()
  for i, (tape, pieces) in layout { first_copy.push(extent(tape, 10 * i, pieces)) }
  size = first_copy.sum(each => each.pieces)
  var bench = Bench(slots_per_drive: 1, files: [file_of("a", size, first_copy)])
  for count, gap in gaps {
    bench.get(bench.library.connect(), "a")
    expect bench.library.backlog.needs.size <= layout.size + if is_together { 0 } else { 2 * count }
    if is_together { continue }
    for _ in 0..gap {
      for slot in copy bench.library.staging.slots {
        for hold in slot.holds {
          bench.acknowledge(hold.ticket.caller, "a", slot.piece.number)
        }
      }

      _ = bench.step()
    }
  }
}
