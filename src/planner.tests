import ./catalog { Run }
import ./party { Party, Ticket }

// Request n is made n minutes after the start.
fn need(request: Int, tape: Tape, start: Size = 0, count: Size = 1) -> Need {
  made_at = MonotonicTime.distant_past() + 1m * request
  Need {
    party: Party(Ticket { number: request, caller: request, made_at }),
    run: Run { file: 0, first: 0, count, tape, start },
  }
}

// The waiting limit is ten minutes.
fn mount_at(time: Duration, needs: [Need], drives: [Drive], full: [DriveId] = []) -> Mount? {
  next_mount(needs, drives, full, MonotonicTime.distant_past() + time, 10m)
}

fn read_at(time: Duration, needs: [Need], drive: Drive) -> Spot? {
  next_read(needs, drive, MonotonicTime.distant_past() + time, 10m)
}

test "a sweep goes forward from the head, and then starts again" {
  needs = [need(1, 7, start: 50), need(2, 7, start: 10, count: 5), need(3, 8, start: 20)]
  (head, position) = each((0, 10), (12, 12), (15, 50), (50, 50), (51, 10))
  expect read_at(9m, needs, Drive { tape: 7, head }) == Spot { tape: 7, position }
  expect read_at(9m, needs, Drive { tape: 9, head }) is none
  expect read_at(9m, needs, Drive {}) is none
}

test "a sweep is for overdue requests' pieces alone, from just after the limit" {
  needs = [
    need(1, 7, start: 50),
    need(2, 7, start: 10),
    need(9, 7, count: 99),
    need(9, 8, count: 9),
  ]
  (time, head, position) = each(
    (11m, 5, 5),
    (11m + 1us, 5, 50),
    (11m + 1us, 51, 50),
    (13m, 5, 10),
    (13m, 51, 10),
    (24h * 36_500, 51, 51),
  )
  expect read_at(time, needs, Drive { tape: 7, head }) == Spot { tape: 7, position }
  expect read_at(time, needs, Drive { tape: 8, head: 3 }) == Spot { tape: 8, position: 3 }
}

test "the tape that most requests want is mounted first" {
  needs = [need(1, 7, start: 0), need(1, 7, start: 5), need(1, 7, start: 9), need(2, 8), need(3, 8)]
  expect mount_at(9m, needs, [Drive {}]) == Mount { drive: 0, tape: 8 }
  expect mount_at(9m, needs, [Drive { tape: 8 }, Drive {}]) == Mount { drive: 1, tape: 7 }
}

test "each request in a party counts, once for each tape" {
  var joiner = party.Joiner(need(3, 8).party.oldest)
  crowd = joiner.join(need(2, 8).party) else panic("they differ")
  shared = [0, 5].map(start => Need { ..need(2, 8, start), party: crowd })
  expect mount_at(9m, [need(1, 7)] + shared, [Drive {}]) == Mount { drive: 0, tape: 8 }
  expect mount_at(9m, [need(1, 7), need(4, 7)] + shared + [need(3, 8, 9)], [Drive {}])
    == Mount { drive: 0, tape: 7 }
}

test "a tie between tapes goes to the oldest request" {
  expect mount_at(9m, [need(2, 7), need(1, 8)], [Drive {}]) == Mount { drive: 0, tape: 8 }
}

test "an empty drive is used before a tape is unloaded" {
  expect mount_at(9m, [need(1, 7)], [Drive { tape: 8 }, Drive {}]) == Mount { drive: 1, tape: 7 }
  expect mount_at(9m, [need(1, 7)], [Drive { tape: 8 }]) == Mount { drive: 0, tape: 7 }
}

test "a full drive gets a tape only if no other is to spare" {
  drives = [Drive { tape: 8 }, Drive { tape: 9 }]
  time = each(9m, 1h)
  expect mount_at(time, [need(1, 7)], drives, full: [0]) == Mount { drive: 1, tape: 7 }
  expect mount_at(time, [need(1, 7)], drives, full: [0, 1]) == Mount { drive: 0, tape: 7 }
}

test "a tape stays while it's wanted, or while its drive is busy" {
  expect mount_at(9m, [need(1, 7), need(2, 8)], [Drive { tape: 8, head: 99 }]) is none
  expect mount_at(9m, [need(1, 7)], [Drive { tape: 8, job: :mount(8) }]) is none
}

test "an overdue request goes ahead of a more popular tape, just after the limit" {
  needs = [need(1, 7), need(2, 8), need(3, 8)]
  expect mount_at(11m, needs, [Drive {}]) == Mount { drive: 0, tape: 8 }
  expect mount_at(11m + each(1us, 1h, 24h * 36_500), needs, [Drive {}])
    == Mount { drive: 0, tape: 7 }
}

test "a free drive stays empty while the overdue request's tape is in another" {
  expect mount_at(each(12m, 1h), [need(1, 7), need(2, 8)], [Drive { tape: 7 }, Drive {}]) is none
}

test "an overdue request takes over a drive that's sweeping for newer ones" {
  needs = [need(1, 7), need(5, 8, start: 0, count: 100)]
  expect mount_at(12m, needs, [Drive { tape: 8, head: 50 }]) == Mount { drive: 0, tape: 7 }
  expect mount_at(12m, needs, [Drive { tape: 8, head: 50 }, Drive { tape: 9 }])
    == Mount { drive: 1, tape: 7 }
}

test "a sweep for another overdue request is finished, but isn't begun again" {
  needs = [need(1, 7), need(2, 8, start: 0, count: 100)]
  expect mount_at(1h, needs, [Drive { tape: 8, head: 99 }]) is none
  expect mount_at(1h, needs, [Drive { tape: 8, head: 100 }]) == Mount { drive: 0, tape: 7 }
}

test "an overdue request's own tape isn't unloaded for another of its tapes" {
  expect mount_at(1h, [need(1, 7), need(1, 8)], [Drive { tape: 8, head: 50 }]) is none
}

const lingering = Drive { tape: 9, linger: :while_staged }

test "a lingering drive is passed over until its time is up" {
  drive = Drive { tape: 9, linger: :until(MonotonicTime.distant_past() + 5m) }
  expect mount_at(5m - 1us, [need(1, 7)], [lingering, drive]) is none
  expect mount_at(5m, [need(1, 7)], [lingering, drive]) == Mount { drive: 1, tape: 7 }
  expect mount_at(5m, [need(1, 7)], [lingering, drive], full: [1]) == Mount { drive: 1, tape: 7 }
}

test "an overdue request takes a free drive, then a lingering one, and then one in mid-sweep" {
  needs = [need(1, 7), need(5, 8)]
  drives = [Drive { tape: 8 }, lingering, Drive { tape: 6 }]
  expect mount_at(12m, needs, drives) == Mount { drive: 2, tape: 7 }
  expect mount_at(12m, needs, drives, full: [2]) == Mount { drive: 1, tape: 7 }
  expect mount_at(12m, needs, drives[..2]) == Mount { drive: 1, tape: 7 }
}

test "the alarm is for the end of a drive's time or the waiting limit, whichever is next" {
  start = MonotonicTime.distant_past()
  drives = [lingering, Drive { tape: 8, linger: :until(start + 5m) }]
  needs = [need(2, 7), need(1, 7)]
  expect next_alarm(needs, drives, start + 4m, 10m) == start + 5m
  expect next_alarm(needs, drives, start + each(5m, 11m), 10m) == start + 11m + 1us
  expect next_alarm(needs, drives, start + 11m + 1us, 10m) is none
  expect next_alarm([], drives, start + 4m, 10m) is none
}

test "a paused drive has an alarm for the waiting limit, and a busy one needs none" {
  start = MonotonicTime.distant_past()
  needs = [need(2, 7), need(1, 8)]
  expect next_alarm(needs, [Drive { tape: 7 }], start + 4m, 10m) == start + 11m + 1us
  expect next_alarm(needs, [Drive { tape: 7, job: :mount(7) }], start + 4m, 10m) is none
}
