// Estimates when each request's last piece will be read.
//
// It plays the planner's rules forward with many reads to a job, since running the planner itself
// for each piece would take too long. It assumes that no more requests come, no spot is bad and
// every piece is acknowledged at once.
import sorted { SortedMap }
import ./backlog { Need }
import ./catalog { Tape }
import ./hardware { Speeds }
import ./party { Party, Ticket }
import ./planner { Drive, DriveId, Mount }
import ./sweep { Segment, Stretch, Sweep }

// One drive. While it's busy, `head` is where it will be after the job's `read_count` reads. A
// read that nobody is waiting for isn't counted, since it stages nothing.
type Lane {
  tape: Tape?,
  unloading: Tape?,
  head: Size,
  sweep: Sweep,
  busy_until: MonotonicTime?,
  read_count: Size = 0,
  lingers_until: MonotonicTime = MonotonicTime.distant_past(),
}

fn Lane.is_spare(self) -> Bool { @busy_until is none and @sweep.is_finished() }

// When a drive will next be between jobs, and where its head will be.
data Pause { time: MonotonicTime, drive: DriveId, head: Size }

// The planner's order for tapes: the most requests, the oldest request, and then the first need.
type Rank = (Int, Int, Size)

type Forecast {
  needs: [Need],
  speeds: Speeds,
  wait_limit: Duration,
  linger: Duration,
  now: MonotonicTime,
  // Drives that pause at the same time do so in order, and this one has just done so.
  last_paused: DriveId = 0,
  lanes: List<Lane> = [],
  // The tapes that are on the shelf or being unloaded.
  unmounted: Map<Tape, Sweep> = Map(),
  // The wanted tapes that are on the shelf, looked up either way.
  shelf: SortedMap<Rank, Tape> = SortedMap(),
  ranks: Map<Tape, Rank> = Map(),
  // How many unread segments of each tape a request is the oldest to want. For the oldest request
  // that's unfinished, that's all that it has left.
  unread: Map<Ticket, Map<Tape, Int>> = Map(),
  // The last is the oldest that's unfinished.
  queue: List<Ticket> = [],
}

// Returns a time for each request that has needs.
pub fn finish_times(
  needs: [Need],
  drives: [Drive],
  speeds: Speeds,
  wait_limit: Duration,
  linger: Duration,
  now: MonotonicTime,
) -> Map<Ticket, MonotonicTime> {
  var forecast = Forecast { needs, speeds, wait_limit, linger, now }
  forecast.load(drives)
  while forecast.queue.last() is some(oldest) {
    while forecast.next_mount(oldest) is some(mount) { forecast.start_mount(mount) }
    forecast.start_reads()
    forecast.advance(oldest)
  }

  forecast.finish_times()
}

fn Forecast.load(edit self, drives: [Drive]) {
  var wanted = Map<Tape, List<Stretch>>()
  for order, need in @needs {
    (start, end) = (need.run.start, need.run.start + need.run.count)
    wanted.get_or_insert(need.run.tape, [])
      .push(Stretch { ticket: need.party.oldest, start, end, order })
  }

  heads = Map.of(drives, drive => (drive.tape, first_unread(drive)))
  for tape, stretches in wanted {
    sweep = Sweep(stretches, heads.get(tape) else 0)
    for segment in sweep.segments { @unread.get_or_insert(segment.oldest, Map()).increment(tape) }
    @unmounted[tape] = sweep
  }

  @queue = @unread.keys().sorted_by(ticket => -ticket.number)
  for drive in drives {
    var sweep = Sweep.empty()
    if drive.tape is some(tape) { sweep = @unmounted.swap_remove(tape) else Sweep.empty() }
    sweep.mark_overdue(@now, @wait_limit)
    is_read_wanted = drive.job is some(:read(spot)) and sweep.is_wanted(spot.position)
    @lanes.push(Lane {
      tape: drive.tape,
      unloading: drive.unloading,
      head: drive.head,
      sweep,
      busy_until: drive.job.map(_ => max(@now, drive.busy_until)),
      read_count: Int(is_read_wanted),
      lingers_until: match drive.linger {
        some(:while_staged) => @now + @linger
        some(:until(end)) => end
        none => @now
      },
    })
  }

  unloading = Set.of(drives.filter_map(drive => drive.unloading))
  for tape in @unmounted.keys() {
    if not unloading.has(tape) { @shelve(tape) }
  }
}

// The piece that's being read is still in the backlog.
fn first_unread(drive: Drive) -> Size {
  if drive.job is some(:read(spot)) { spot.position } else { drive.head }
}

fn Forecast.shelve(edit self, tape: Tape) {
  stretches = (@unmounted.get(tape) else return).unfinished()
  first = stretches.min_by(each => (each.ticket.number, each.order)) else return
  demand = party.count_requests(stretches.map(each => @needs[each.order].party))
  rank: Rank = (-demand, first.ticket.number, first.order)
  @ranks[tape] = rank
  _ = @shelf.put(rank, tape)
}

fn Forecast.finish_times(self) -> Map<Ticket, MonotonicTime> {
  ends = @lanes.flat_map(lane => lane.sweep.finish_times())
    + @unmounted.map((_, sweep) => sweep.finish_times()).join([])

  // Neighboring needs mostly have the same party, which is then gone through just once.
  var by_party = List<(Party, MonotonicTime)>()
  for (order, end) in ends {
    if edit by_party.last() is some(last) and last.0 == @needs[order].party {
      last.1 = max(last.1, end)
    } else {
      by_party.push((@needs[order].party, end))
    }
  }

  var times = Map<Ticket, MonotonicTime>()
  for (each, end) in by_party {
    for ticket in each.tickets() {
      edit time = times.get_or_insert(ticket, end)
      time = max(time, end)
    }
  }

  times
}

// ## Starting jobs

// As in the planner. If any request is overdue, the oldest is.
fn Forecast.next_mount(self, oldest: Ticket) -> Mount? {
  spare = @lanes.find_where(lane => lane.tape is none)
    else @lanes.find_where(lane => lane.is_spare() and lane.lingers_until <= @now)
  if not planner.is_overdue(oldest, @now, @wait_limit) {
    return Mount { drive: try spare, tape: try @shelf.first()?.value }
  }

  drive = try (spare
    else @lanes.find_where(lane => lane.is_spare())
    else @lanes.find_where(
      lane => lane.busy_until is none and @may_take_over(lane, lane.head, oldest)
    ))
  best = try @unread[oldest].filter_map((tape, _) => @ranks.get(tape)).min()
  Mount { drive, tape: try @shelf.get(best) }
}

fn Forecast.may_take_over(self, lane: Lane, head: Size, oldest: Ticket) -> Bool {
  not lane.sweep.has_overdue_ahead(head)
    and not (lane.tape is some(tape) and @unread[oldest].has(tape))
}

fn Forecast.start_mount(edit self, mount: Mount) {
  rank = @ranks.swap_remove(mount.tape) else panic("the tape is on the shelf")
  _ = @shelf.remove(rank)
  sweep = @unmounted.swap_remove(mount.tape) else panic("the tape is wanted")
  edit lane = @lanes[mount.drive]
  if lane.tape is some(tape) { @unmounted[tape] = replace(edit lane.sweep, Sweep.empty()) }
  lane = Lane {
    tape: mount.tape,
    unloading: lane.tape,
    head: 0,
    sweep,
    busy_until: @now + @speeds.time_to_mount(lane.head),
  }
}

fn Forecast.start_reads(edit self) {
  for edit lane in @lanes {
    if lane.busy_until is not none { continue }
    Segment { start, end, .. } = lane.sweep.next_reads(lane.head) else continue
    lane.read_count = end - start
    lane.busy_until = @now + @speeds.time_to_wind(lane.head, start) + @speeds.read * lane.read_count
    lane.head = end
  }
}

// ## Finishing jobs

// Goes on to the next pause, or to the alarm if that's no later.
fn Forecast.advance(edit self, oldest: Ticket) {
  pause = @next_pause(oldest)
  if @next_alarm(oldest) is some(alarm) and not (pause is some(next) and next.time < alarm) {
    @now = alarm
    @last_paused = 0
  } else {
    @finish_job(pause else panic("a drive is busy or lingering while a request is unfinished"))
  }
}

// As in the planner, but only a lingering drive can be waiting for it here, since none is paused.
fn Forecast.next_alarm(self, oldest: Ticket) -> MonotonicTime? {
  end = try @lanes
    .filter_map(lane => if lane.is_spare() and @now < lane.lingers_until {
      some(lane.lingers_until)
    } else {
      none
    })
    .min()
  overdue_at = planner.overdue_at(oldest, @wait_limit)
  if @now < overdue_at { min(end, overdue_at) } else { end }
}

// A job ends with its last read, unless an overdue request may change what the drive does next. If
// it then turns out not to, the drive just goes on.
fn Forecast.next_pause(self, oldest: Ticket) -> Pause? {
  wants_a_drive = @unread[oldest].any((tape, _) => @ranks.has(tape))
  var next: Pause? = none
  for drive, lane in @lanes {
    end = Pause { time: lane.busy_until else continue, drive, head: lane.head }
    pause = if wants_a_drive
        and @interruption(end, oldest) is some(gap)
        and @may_take_over(lane, gap.head, oldest) {
      gap
    } else if lane.sweep.first_to_be_overdue() is some(ticket) {
      @interruption(end, ticket) else end
    } else {
      end
    }

    if not (next is some(other) and other.time <= pause.time) { next = pause }
  }

  next
}

// Returns the first gap between a job's reads at which a request is overdue.
fn Forecast.interruption(self, end: Pause, ticket: Ticket) -> Pause? {
  gaps = @lanes[end.drive].read_count - 1
  if gaps <= 0 { return none }
  from = max(
    planner.overdue_at(ticket, @wait_limit),
    if end.drive < @last_paused { @now + 1us } else { @now },
  )
  if end.time < from { return none }
  skipped = if @speeds.read == 0s { gaps } else { min((end.time - from) / @speeds.read, gaps) }
  if skipped == 0 { return none }
  Pause { ..end, time: end.time - @speeds.read * skipped, head: end.head - skipped }
}

fn Forecast.finish_job(edit self, pause: Pause) {
  @now = pause.time
  @last_paused = pause.drive
  if @lanes[pause.drive].unloading.take() is some(tape) { @shelve(tape) }

  edit lane = @lanes[pause.drive]
  lane.busy_until = none
  lane.head = pause.head
  if lane.read_count > 0 { lane.lingers_until = @now + @linger }
  if lane.read_count > 0 and lane.sweep.finish_reads(lane.head, @now) is some(ticket) {
    tape = lane.tape else panic("a busy drive has a tape")
    edit tapes = @unread[ticket]
    tapes[tape] -= 1
    if tapes[tape] == 0 { _ = tapes.swap_remove(tape) }
  }

  lane.sweep.mark_overdue(@now, @wait_limit)
  while @queue.last() is some(ticket) and @unread[ticket].is_empty() { _ = @queue.pop() }
}
