import ./backlog { Backlog }
import ./catalog { Piece, Run, Spot }

const now = MonotonicTime.distant_past() + 24h
const speeds = Speeds { mount: 100s, wind: 1s, read: 10s }

fn need(request: Int, tape: Tape, start: Size, count: Size, age: Duration = 0s) -> Need {
  Need {
    ticket: Ticket { number: request, caller: request, made_at: now - age },
    run: Run { file: 0, first: 0, count, tape, start },
  }
}

// Returns each request's wait in seconds, oldest first. The waiting limit is 1,000 s.
fn waits(needs: [Need], drives: [Drive]) -> List<Int> {
  times = finish_times(needs, drives, speeds, 1_000s, now).into_list()
  times.sorted_by(((ticket, _)) => ticket.number).map(((_, time)) => (time - now).seconds())
}

test "a wait is the mounts, the winding and the reads that come first" {
  needs = [need(1, 7, 5, 2), need(2, 8, 0, 1)]
  expect waits(needs, [Drive {}]) == [125, 242]
  expect waits(needs, [Drive {}, Drive {}]) == [125, 110]
  expect waits([], [Drive {}]) == []
}

test "shared pieces are counted once, and a popular tape comes first" {
  expect waits([need(1, 7, 0, 1), need(2, 8, 0, 4), need(3, 8, 1, 2)], [Drive {}])
    == [254, 140, 130]
}

test "a job in progress counts for the time that it has left" {
  needs = [need(1, 7, 0, 2), need(2, 7, 5, 2)]
  expect waits(needs, [Drive { tape: 7, job: :mount(7), busy_until: now + 30s }]) == [50, 73]

  reading = Drive {
    tape: 7,
    head: 6,
    job: :read(Spot { tape: 7, position: 5 }),
    busy_until: now + 4s,
  }

  expect waits(needs, [reading]) == [41, 14]
}

test "a tape that's being unloaded has to come out first, and another is mounted meanwhile" {
  drives = [Drive { tape: 9, unloading: 7, job: :mount(9), busy_until: now + 500s }, Drive {}]
  expect waits([need(1, 7, 0, 1)], drives) == [610]
  expect waits([need(1, 7, 0, 1), need(2, 8, 0, 1)], drives) == [610, 110]
}

test "an overdue request comes first, and holds up the other drives' mounts" {
  needs = [need(1, 7, 0, 1, age: 1h), need(2, 8, 0, 1), need(3, 8, 0, 1)]
  expect waits(needs, [Drive {}, Drive {}]) == [110, 220, 220]
}

test "a request that will become overdue interrupts a newer one's long sweep" {
  needs = [need(1, 7, 0, 1, age: 500s), need(2, 8, 0, 1_000)]
  expect waits(needs, [Drive { tape: 8 }]) == [610, 10_211]
}

test "a request waits for an overdue one that takes its tape out before its piece is read" {
  needs = [need(1, 7, 0, 1, age: 950s), need(1, 8, 0, 1_500, age: 950s), need(2, 7, 5, 1)]
  expect waits(needs, [Drive {}]) == [15_211, 16_826]
}

test "an overdue request doesn't wait for the rest of a sweep that it has had its piece from" {
  needs = [need(1, 7, 0, 2, age: 888s), need(1, 8, 0, 2, age: 888s), need(2, 7, 50, 134, age: 671s)]
  expect waits(needs, [Drive {}]) == [242, 1_734]
}

// Runs the planner a piece at a time, with no waiting limit. Each tape holds one file.
fn actual_times(take backlog: Backlog, drive_count: Size) -> Map<Ticket, MonotonicTime> {
  var left = backlog, drives = List.filled(drive_count, Drive {}), time = now
  var times = Map<Ticket, MonotonicTime>()
  loop {
    while planner.next_mount(left.needs, drives, [], time, forever) is some(mount) {
      busy_until = time + speeds.time_to_mount(drives[mount.drive].head)
      drives[mount.drive] = Drive { tape: mount.tape, job: :mount(mount.tape), busy_until }
    }

    for edit drive in drives {
      if drive.job is none and planner.next_read(left.needs, drive) is some(spot) {
        busy_until = time + speeds.time_to_wind(drive.head, spot.position) + speeds.read
        drive = Drive { tape: spot.tape, head: spot.position + 1, job: :read(spot), busy_until }
      }
    }

    if left.needs.is_empty() { return times }
    edit next =
      drives.min_by(drive => (drive.job is none, drive.busy_until)) else panic("no drives")
    time = next.busy_until
    if next.job.take() is some(:read(spot)) {
      for ticket in left.take_piece(Piece { file: spot.tape, number: spot.position }) {
        times[ticket] = time
      }
    }
  }
}

type Few = Int where 1 <= it <= 5

test "the forecast is exact while nobody is overdue" (
  wants: List<(Few, Few, Few, Few)>,
  drive_count: Few,
) {
  var backlog = Backlog()
  for (request, tape, start, count) in wants {
    each_need = need(request, tape, start, count)
    backlog.add(each_need.ticket, [Run { ..each_need.run, file: tape, first: start }])
  }

  expect finish_times(backlog.needs, List.filled(drive_count, Drive {}), speeds, forever, now)
    == actual_times(backlog, drive_count)
}
