import random
import ./backlog { Backlog }
import ./catalog { Piece, Run, Spot }

const now = MonotonicTime.distant_past() + 24h
const speeds = Speeds { mount: 100s, wind: 1s, read: 10s }

fn need(request: Int, tape: Tape, start: Size, count: Size, age: Duration = 0s) -> Need {
  Need {
    party: Party(Ticket { number: request, caller: request, made_at: now - age }),
    run: Run { file: 0, first: 0, count, tape, start },
  }
}

// Returns each request's wait in seconds, oldest first. The waiting limit is 1,000 s.
fn waits(needs: [Need], drives: [Drive], linger: Duration = 0s) -> List<Int> {
  times = finish_times(needs, drives, speeds, 1_000s, linger, now).into_list()
  times.sorted_by(((ticket, _)) => ticket.number).map(((_, time)) => (time - now).seconds())
}

test "a wait is the mounts, the winding and the reads that come first" {
  needs = [need(1, 7, 5, 2), need(2, 8, 0, 1)]
  expect waits(needs, [Drive {}]) == [125, 242]
  expect waits(needs, [Drive {}, Drive {}]) == [125, 110]
  expect waits([], [Drive {}]) == []
}

test "shared pieces are counted once, and a popular tape comes first" {
  expect waits([need(1, 7, 0, 1), need(2, 8, 0, 4), need(3, 8, 1, 2)], [Drive {}])
    == [254, 140, 130]
}

test "a job in progress counts for the time that it has left" {
  needs = [need(1, 7, 0, 2), need(2, 7, 5, 2)]
  expect waits(needs, [Drive { tape: 7, job: :mount(7), busy_until: now + 30s }]) == [50, 73]

  reading = Drive {
    tape: 7,
    head: 6,
    job: :read(Spot { tape: 7, position: 5 }),
    busy_until: now + 4s,
  }

  expect waits(needs, [reading]) == [41, 14]
}

test "a tape that's being unloaded has to come out first, and another is mounted meanwhile" {
  drives = [Drive { tape: 9, unloading: 7, job: :mount(9), busy_until: now + 500s }, Drive {}]
  expect waits([need(1, 7, 0, 1)], drives) == [610]
  expect waits([need(1, 7, 0, 1), need(2, 8, 0, 1)], drives) == [610, 110]
}

test "an overdue request comes first, and holds up the other drives' mounts" {
  needs = [need(1, 7, 0, 1, age: 1h), need(2, 8, 0, 1), need(3, 8, 0, 1)]
  expect waits(needs, [Drive {}, Drive {}]) == [110, 220, 220]
}

test "a request that will become overdue interrupts a newer one's long sweep" {
  needs = [need(1, 7, 0, 1, age: 500s), need(2, 8, 0, 1_000)]
  expect waits(needs, [Drive { tape: 8 }]) == [671, 10_313]
}

test "a request waits for an overdue one that takes its tape out before its piece is read" {
  needs = [need(1, 7, 0, 1, age: 950s), need(1, 8, 0, 1_500, age: 950s), need(2, 7, 5, 1)]
  expect waits(needs, [Drive {}]) == [15_211, 16_826]
}

test "an overdue request doesn't wait for the rest of a sweep that it has had its piece from" {
  needs = [need(1, 7, 0, 2, age: 888s), need(1, 8, 0, 2, age: 888s), need(2, 7, 50, 134, age: 671s)]
  expect waits(needs, [Drive {}]) == [242, 1_734]
}

test "an overdue request's piece comes before the rest of a sweep, ahead of the head or behind" {
  (start, expected) = each((500, [599, 1_989]), (0, [121, 1_031]))
  needs = [need(1, 7, start, 1, age: 905s), need(2, 7, 1, 100)]
  expect waits(needs, [Drive { tape: 7, head: 1 }]) == expected
}

test "a wait includes lingering, and staged pieces are taken to be acknowledged now" {
  expect waits([need(1, 7, 5, 2), need(2, 8, 0, 1)], [Drive {}], linger: 30s) == [125, 272]
  expect waits([need(1, 8, 0, 1)], [Drive { tape: 7, linger: :while_staged }], linger: 30s) == [140]
  expect waits([need(1, 8, 0, 1)], [Drive { tape: 7, linger: :until(now + 4s) }], linger: 30s)
    == [114]
}

test "a job in progress leads to lingering only if it stages a piece" {
  job = each(planner.Job.mount(7), :read(Spot { tape: 7, position: 0 }))
  drive = Drive { tape: 7, head: Int(job is :read(_)), job, busy_until: now + 4s }
  expect waits([need(2, 8, 0, 1)], [drive], linger: 30s) == [114 + drive.head]
  expect waits([need(1, 7, 0, 1), need(2, 8, 0, 1)], [drive], linger: 30s)
    == if job is :read(_) { [4, 145] } else { [14, 155] }
}

test "a request waits for a lingering drive only until it's overdue" {
  drive = Drive { tape: 7, linger: :while_staged }
  expect waits([need(1, 8, 0, 1, age: 600s)], [drive], linger: 1h) == [510]
}

// Runs the planner a piece at a time, with each acknowledged at once. Each tape holds one file.
type Trial {
  drives: List<Drive>,
  wait_limit: Duration,
  linger: Duration,
  backlog: Backlog = Backlog(),
  time: MonotonicTime = now,
}

fn Trial.add(edit self, request: Int, tape: Tape, start: Size, count: Size) {
  ticket = Ticket { number: request, caller: request, made_at: @time }
  @backlog.add(ticket, [Run { file: tape, first: start, count, tape, start }])
}

fn Trial.start_jobs(edit self) {
  while planner.next_mount(@backlog.needs, @drives, [], @time, @wait_limit) is some(mount) {
    before = @drives[mount.drive]
    @drives[mount.drive] = Drive {
      tape: mount.tape,
      unloading: before.tape,
      job: :mount(mount.tape),
      busy_until: @time + speeds.time_to_mount(before.head),
    }
  }

  for edit drive in @drives {
    if drive.job is none
        and planner.next_read(@backlog.needs, drive, @time, @wait_limit) is some(spot) {
      busy_until = @time + speeds.time_to_wind(drive.head, spot.position) + speeds.read
      drive = Drive { ..drive, head: spot.position + 1, job: :read(spot), busy_until }
    }
  }
}

// Returns when each request last had a piece read.
fn Trial.run_until(edit self, end: MonotonicTime) -> Map<Ticket, MonotonicTime> {
  var times = Map<Ticket, MonotonicTime>()
  loop {
    @start_jobs()
    if planner.next_alarm(@backlog.needs, @drives, @time, @wait_limit) is some(alarm)
        and alarm <= end
        and @drives.all(drive => drive.job is none or alarm <= drive.busy_until) {
      @time = alarm
      continue
    }

    edit next =
      @drives.min_by(drive => (drive.job is none, drive.busy_until)) else panic("no drives")
    if next.job is none or next.busy_until > end { break }

    @time = next.busy_until
    next.unloading = none
    if next.job.take() is some(:read(spot)) {
      for ticket in @backlog.take_piece(Piece { file: spot.tape, number: spot.position }) {
        times[ticket] = @time
        next.linger = :until(@time + @linger)
      }
    }
  }

  @time = end
  times
}

fn Trial.check_forecast(self) {
  var rest = copy self
  expect finish_times(@backlog.needs, @drives, speeds, @wait_limit, @linger, @time)
    == rest.run_until(MonotonicTime.distant_future())
}

type Few = Int where 1 <= it <= 5

test "the forecast is exact while nobody is overdue" (
  wants: List<(Few, Few, Few, Few)>,
  drive_count: Few,
) {
  linger = each(0s, 30s, 1h)
  var trial = Trial { drives: List.filled(drive_count, Drive {}), wait_limit: forever, linger }
  for (request, tape, start, count) in wants { trial.add(request, tape, start, count) }
  trial.check_forecast()
}

// The times are multiples of a read's, so that jobs often end together, or just at the limit.
test "the forecast is exact at any point, whoever is or becomes overdue" {
  var rng = random.new(each(0..300))
  var trial = Trial {
    drives: List.filled(rng.between(1, 4), Drive {}),
    wait_limit: speeds.read * rng.below(100),
    linger: if each(false, true) { speeds.read * rng.between(1, 60) } else { 0s },
  }

  // With few lengths, requests often want the same run, and so share a need.
  has_few_lengths = each(false, true)
  for request in 0..12 {
    for _ in 0..rng.between(1, 3) {
      count = if has_few_lengths { 20 * rng.between(1, 2) } else { rng.between(1, 40) }
      trial.add(request, rng.below(7), 10 * rng.below(4), count)
    }

    trial.check_forecast()
    _ = trial.run_until(trial.time + speeds.read * rng.below(25))
    if rng.chance(0.2) { trial.backlog.remove(:caller(rng.below(request + 1))) }
    trial.check_forecast()
  }
}
