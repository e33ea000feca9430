// Decides what the drives do next: which tape to mount, and which spot to read. forecast.stet
// follows the same rules, and its tests fail if the two disagree.
//
// A need is as old as the oldest request in its party, and is overdue if that one is.
import ./backlog { Need, waits_at }
import ./catalog { Piece, Spot, Tape }
import ./party { Party, Ticket }

pub type DriveId = Size
pub type Job = mount(Tape) | read(Spot)

// How long a drive keeps its tape if it has nothing to read.
pub type Linger = while_staged | until(MonotonicTime)

// While a drive has a job, `tape` and `head` say where it will be once that's done, and
// `busy_until` when that should be. During a mount, the old tape is still in it, as `unloading`.
// `mount_number` counts the drive's mounts, to tell this one's staged pieces from earlier ones'.
pub data Drive {
  tape: Tape? = none,
  unloading: Tape? = none,
  head: Size = 0,
  job: Job? = none,
  busy_until: MonotonicTime = MonotonicTime.distant_past(),
  mount_number: Int = 0,
  linger: Linger? = none,
}

pub fn Drive.lingers(self, now: MonotonicTime) -> Bool {
  match @linger else return false {
    :while_staged => true
    :until(end) => now < end
  }
}

pub data Mount { drive: DriveId, tape: Tape }

// The claims' word for overdue. It's kept apart from the code's `is_overdue`, so that one slip
// can't change both.
pub spec fn is_past_limit(need: Need, now: MonotonicTime, wait_limit: Duration) -> Bool {
  now - need.party.oldest.made_at > wait_limit
}

spec fn has_overdue(needs: [Need], now: MonotonicTime, wait_limit: Duration) -> Bool {
  any need in needs { is_past_limit(need, now, wait_limit) }
}

// ## Sweeping a tape

spec fn is_needed(needs: [Need], tape: Tape?, position: Int) -> Bool {
  any need in needs {
    tape == need.run.tape and need.run.start <= position < need.run.start + need.run.count
  }
}

pub proof fn someone_waits_at(needs: [Need], spot: Spot) {
  require is_needed(needs, spot.tape, spot.position)
  claim any ticket: Ticket, piece: Piece { waits_at(needs, ticket, piece, spot) }

  if needs.first_where(
    each => each.run.tape == spot.tape and 0 <= spot.position - each.run.start < each.run.count
  ) is some(need) {
    piece = Piece { file: need.run.file, number: need.run.first + spot.position - need.run.start }
    prove waits_at(needs, need.party.oldest, piece, spot)
  }
}

// Once an overdue request wants a piece of the tape, the sweep is for just such pieces.
spec fn is_due(
  needs: [Need],
  tape: Tape?,
  position: Int,
  now: MonotonicTime,
  wait_limit: Duration,
) -> Bool {
  any need in needs {
    tape == need.run.tape
      and need.run.start <= position < need.run.start + need.run.count
      and (is_past_limit(need, now, wait_limit) or every other in needs {
        tape != other.run.tape or not is_past_limit(other, now, wait_limit)
      })
  }
}

// **Position order.** The spot is due, and the drive passes no such piece to reach it. It winds
// back only when there's none ahead, and then to the first.
pub spec fn is_next_in_sweep(
  needs: [Need],
  drive: Drive,
  spot: Spot,
  now: MonotonicTime,
  wait_limit: Duration,
) -> Bool {
  drive.tape == spot.tape
    and is_due(needs, spot.tape, spot.position, now, wait_limit)
    and every position: Int {
      if is_due(needs, drive.tape, position, now, wait_limit) {
        if position >= drive.head {
          drive.head <= spot.position <= position
        } else {
          spot.position >= drive.head or spot.position <= position
        }
      }
    }
}

// **The waiting limit.** While an overdue request wants a piece of the tape, the read isn't solely
// for requests that aren't overdue.
pub spec fn serves_overdue(
  needs: [Need],
  spot: Spot,
  now: MonotonicTime,
  wait_limit: Duration,
) -> Bool {
  every late in needs {
    if late.run.tape == spot.tape and is_past_limit(late, now, wait_limit) {
      any need in needs {
        need.run.tape == spot.tape
          and need.run.start <= spot.position < need.run.start + need.run.count
          and is_past_limit(need, now, wait_limit)
      }
    }
  }
}

// Returns the next spot in the drive's sweep, or none if nobody wants anything from its tape.
pub fn next_read(needs: [Need], drive: Drive, now: MonotonicTime, wait_limit: Duration) -> Spot? {
  claim if result is some(spot) { is_next_in_sweep(needs, drive, spot, now, wait_limit) }
  claim if result is some(spot) { serves_overdue(needs, spot, now, wait_limit) }
  claim if result is none {
    every need in needs { drive.tape != need.run.tape }
  }

  tape = try drive.tape
  overdue =
    needs.filter(need => need.run.tape == tape and is_overdue(need.party.oldest, now, wait_limit))
  due: [Need] = if overdue.is_empty() { needs } else { overdue }
  position = first_needed(due, tape, drive.head) else first_needed(due, tape, 0)
  Spot { tape, position: try position }
}

fn first_needed(needs: [Need], tape: Tape, from: Size) -> Size? {
  ahead = needs.filter(need => lies_ahead(need, tape, from))
  nearest = try ahead.min_by(need => need.run.start)
  max(nearest.run.start, from)
}

fn lies_ahead(need: Need, tape: Tape?, from: Size) -> Bool {
  tape == need.run.tape and from < need.run.start + need.run.count
}

// ## Changing tapes

// Returns a mount to begin now, or none if every tape should stay where it is. `full` has the idle
// drives that have no room for another piece.
pub fn next_mount(
  needs: [Need],
  drives: [Drive],
  full: [DriveId],
  now: MonotonicTime,
  wait_limit: Duration,
) -> Mount? {
  // A mount is for a tape that's wanted and isn't in a drive, and it interrupts no job.
  claim if result is some(mount) {
    mount.drive < drives.size
      and drives[mount.drive].job is none
      and is_shelved(drives, mount.tape)
      and (any need in needs { need.run.tape == mount.tape })
  }

  // **The waiting limit.** Once a request has passed it, no tape is mounted solely for newer ones.
  claim if result is some(mount) {
    every late in needs {
      if is_past_limit(late, now, wait_limit) {
        any need in needs {
          need.run.tape == mount.tape
            and need.party.oldest.number <= late.party.oldest.number
            and is_past_limit(need, now, wait_limit)
        }
      }
    }
  }

  claim if result is some(mount) {
    may_unload(needs, drives[mount.drive], mount.tape, now, wait_limit)
  }

  claim if result is some(mount) {
    respects_lingering(needs, drives[mount.drive], mount.tape, now, wait_limit)
  }

  // No wanted tape is unloaded while another drive is to spare.
  claim if result is some(mount) and (any drive in drives { is_spare(needs, drive) }) {
    is_spare(needs, drives[mount.drive])
  }

  // A full drive couldn't read the tape, so it gets one only if no drive with room is available.
  claim if result is some(mount) and full.has(mount.drive) {
    every id, drive in drives {
      full.has(id) or not is_available(needs, drive, now, wait_limit)
    }
  }

  claim if result is none { leaves_no_mount(needs, drives, now, wait_limit) }

  if drives.all(drive => drive.job is not none) { return none }

  overdue = needs.filter(need => is_overdue(need.party.oldest, now, wait_limit))
  first = overdue.min_by(need => need.party.oldest.number) else {
    free = idle_drives(drives).filter(id => not drives[id].lingers(now))
    drive = try spare_drive(free, needs, drives, full, now)
    return Mount { drive, tape: try best_tape(needs, needs, drives) }
  }

  // An overdue request can interrupt a sweep, so it doesn't wait for a lingering drive either.
  urgent = overdue.filter(need => need.party.oldest.number == first.party.oldest.number)
  drive = spare_drive(idle_drives(drives), needs, drives, full, now)
    else drive_to_take_over(urgent, overdue, drives)
  Mount { drive: try drive, tape: try best_tape(urgent, needs, drives) }
}

// Tapes aren't changed forever without a read. While the backlog stays the same, a tape is mounted
// in vain only if the first request becomes overdue before it's read, which can happen just once.
pub proof fn no_mount_is_wasted(
  needs: [Need],
  drives: [Drive],
  full: [DriveId],
  now: MonotonicTime,
  later_drives: [Drive],
  later_full: [DriveId],
  later: MonotonicTime,
  wait_limit: Duration,
) {
  require now <= later
  claim if next_mount(needs, drives, full, now, wait_limit) is some(first)
      and next_mount(needs, later_drives, later_full, later, wait_limit) is some(second)
      and later_drives[second.drive].tape == first.tape
      and later_drives[second.drive].head == 0 {
    not has_overdue(needs, now, wait_limit) and has_overdue(needs, later, wait_limit)
  }
}

// A wanted tape is unloaded only for an overdue request that comes before all who want it, and
// never on its way to an overdue request's piece.
pub spec fn may_unload(
  needs: [Need],
  drive: Drive,
  for_tape: Tape,
  now: MonotonicTime,
  wait_limit: Duration,
) -> Bool {
  every displaced in needs {
    if drive.tape == displaced.run.tape {
      not has_overdue_ahead(needs, drive, now, wait_limit) and any late in needs {
        late.run.tape == for_tape
          and is_past_limit(late, now, wait_limit)
          and (late.party.oldest.number < displaced.party.oldest.number
            or not is_past_limit(displaced, now, wait_limit))
      }
    }
  }
}

// **Lingering.** A lingering drive gives up its tape only for one that an overdue request wants.
pub spec fn respects_lingering(
  needs: [Need],
  drive: Drive,
  for_tape: Tape,
  now: MonotonicTime,
  wait_limit: Duration,
) -> Bool {
  not is_lingering(drive, now) or any late in needs {
    late.run.tape == for_tape and is_past_limit(late, now, wait_limit)
  }
}

pub spec fn leaves_no_mount(
  needs: [Need],
  drives: [Drive],
  now: MonotonicTime,
  wait_limit: Duration,
) -> Bool {
  every waiting in needs {
    if is_shelved(drives, waiting.run.tape) {
      every drive in drives { not should_mount(needs, waiting, drive, now, wait_limit) }
    }
  }
}

// Until some request is overdue, only a lingering drive stands unused while a wanted tape is on the
// shelf. After that, the oldest is never kept from a drive that's between jobs, unless that drive
// has another of its tapes, or a piece ahead for an overdue request.
spec fn should_mount(
  needs: [Need],
  waiting: Need,
  drive: Drive,
  now: MonotonicTime,
  wait_limit: Duration,
) -> Bool {
  if not has_overdue(needs, now, wait_limit) {
    return is_spare(needs, drive) and not is_lingering(drive, now)
  }

  is_past_limit(waiting, now, wait_limit)
    and is_oldest(needs, waiting)
    and drive.job is none
    and not (any need in needs { drive.tape == need.run.tape and is_oldest(needs, need) })
    and not has_overdue_ahead(needs, drive, now, wait_limit)
}

spec fn has_overdue_ahead(
  needs: [Need],
  drive: Drive,
  now: MonotonicTime,
  wait_limit: Duration,
) -> Bool {
  any need in needs {
    drive.tape == need.run.tape
      and drive.head < need.run.start + need.run.count
      and is_past_limit(need, now, wait_limit)
  }
}

pub spec fn is_spare(needs: [Need], drive: Drive) -> Bool {
  drive.job is none and every need in needs { drive.tape != need.run.tape }
}

spec fn is_lingering(drive: Drive, now: MonotonicTime) -> Bool {
  drive.linger is some(:while_staged) or (drive.linger is some(:until(end)) and now < end)
}

pub spec fn is_available(
  needs: [Need],
  drive: Drive,
  now: MonotonicTime,
  wait_limit: Duration,
) -> Bool {
  is_spare(needs, drive) and (not is_lingering(drive, now) or has_overdue(needs, now, wait_limit))
}

spec fn is_oldest(needs: [Need], need: Need) -> Bool {
  every other in needs { need.party.oldest.number <= other.party.oldest.number }
}

spec fn is_shelved(drives: [Drive], tape: Tape) -> Bool {
  every drive in drives { not is_inside(tape, drive) }
}

pub spec fn is_inside(tape: Tape, drive: Drive) -> Bool {
  drive.tape == tape or drive.unloading == tape
}

pub fn is_overdue(ticket: Ticket, now: MonotonicTime, wait_limit: Duration) -> Bool {
  now - ticket.made_at > wait_limit
}

pub fn overdue_at(ticket: Ticket, wait_limit: Duration) -> MonotonicTime {
  ticket.made_at + wait_limit + 1us
}

// Prefers a candidate with room, then one that isn't lingering, and then an empty one, since a tape
// that's left mounted may be wanted again.
fn spare_drive(
  candidates: [DriveId],
  needs: [Need],
  drives: [Drive],
  full: [DriveId],
  now: MonotonicTime,
) -> DriveId? {
  candidates
    .sorted_by(id => (full.has(id), drives[id].lingers(now), drives[id].tape is not none))
    .first_where(id => not is_wanted(needs, drives[id].tape))
}

pub fn idle_drives(drives: [Drive]) -> List<DriveId> {
  claim every id: DriveId {
    result.has(id) == (id < drives.size and drives[id].job is none)
  }

  var idle = List<DriveId>()
  for id, drive in drives {
    if drive.job is none { idle.push(id) }
  }

  idle
}

// Finds a drive whose tape can be unloaded for the oldest overdue request. A sweep may go on while
// it's on its way to another overdue request's piece. Otherwise, once everyone was overdue, the
// drives would change tapes for each request in turn and never catch up.
fn drive_to_take_over(urgent: [Need], overdue: [Need], drives: [Drive]) -> DriveId? {
  drives.find_where(
    drive => drive.job is none
      and not is_wanted(urgent, drive.tape)
      and not overdue.any(need => lies_ahead(need, drive.tape, drive.head))
  )
}

fn Drive.holds(self, tape: Tape) -> Bool { @tape == tape or @unloading == tape }

fn is_wanted(needs: [Need], tape: Tape?) -> Bool { needs.any(need => tape == need.run.tape) }

// Of the candidates' tapes that aren't in a drive, returns the one that ranks first.
fn best_tape(candidates: [Need], needs: [Need], drives: [Drive]) -> Tape? {
  shelved = candidates.filter(need => not drives.any(drive => drive.holds(need.run.tape)))
  if shelved.is_empty() { return none }
  demand = requests_by_tape(needs)
  shelved.min_by(need => rank(need, demand))?.run.tape
}

// The tape that the most requests are waiting for comes first. A tie goes to the oldest request.
fn rank(need: Need, demand: Map<Tape, Int>) -> (Int, Int) {
  (-demand[need.run.tape], need.party.oldest.number)
}

fn requests_by_tape(needs: [Need]) -> Map<Tape, Int> {
  var parties = Map<Tape, List<Party>>(), demand = Map<Tape, Int>()
  for need in needs { parties.get_or_insert(need.run.tape, []).push(need.party) }
  for tape, each in parties { demand[tape] = party.count_requests(each) }
  demand
}

// ## The alarm

// A request with a lower number was made no later.
pub spec fn are_in_order(needs: [Need]) -> Bool {
  every a in needs {
    every b in needs {
      if a.party.oldest.number <= b.party.oldest.number {
        a.party.oldest.made_at <= b.party.oldest.made_at
      }
    }
  }
}

// While anyone is waiting, time alone makes no drive available, and no mount due, before the alarm.
pub spec fn is_soon_enough(
  alarm: MonotonicTime?,
  needs: [Need],
  drives: [Drive],
  now: MonotonicTime,
  wait_limit: Duration,
) -> Bool {
  needs.size == 0 or every later: MonotonicTime {
    if now <= later and not (alarm is some(time) and time <= later) {
      (every drive in drives {
        is_available(needs, drive, now, wait_limit)
          or not is_available(needs, drive, later, wait_limit)
      })
        and if leaves_no_mount(needs, drives, now, wait_limit) {
          leaves_no_mount(needs, drives, later, wait_limit)
        }
    }
  }
}

// Returns when time alone may next give up an idle drive to a waiting request: either the drive has
// finished lingering, or the oldest request becomes overdue.
pub fn next_alarm(
  needs: [Need],
  drives: [Drive],
  now: MonotonicTime,
  wait_limit: Duration,
) -> MonotonicTime? {
  claim if are_in_order(needs) { is_soon_enough(result, needs, drives, now, wait_limit) }

  if drives.all(drive => drive.job is not none) { return none }
  first = try needs.min_by(need => need.party.oldest.made_at)

  lingering = drives.filter(drive => drive.job is none and drive.lingers(now))
  first_end = lingering
    .filter_map(drive => if drive.linger is some(:until(end)) { some(end) } else { none })
    .min()
  if is_overdue(first.party.oldest, now, wait_limit) { return first_end }
  limit = overdue_at(first.party.oldest, wait_limit)
  if first_end is some(end) { min(end, limit) } else { limit }
}
