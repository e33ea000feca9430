// Estimates when each request's last piece will be read.
//
// It follows the planner's rules a whole tape at a time, since running the planner itself for each
// piece would take too long. It assumes that no more requests come, no spot is bad and every piece
// is acknowledged at once.
import ./backlog { Need, Ticket }
import ./catalog { Tape }
import ./hardware { Speeds }
import ./planner { Drive }

// One drive's future: when it will be free, and where its head will be. Its last sweep is for
// `served`, and can be interrupted from `sweeping_from` on.
data Lane {
  free_at: MonotonicTime,
  head: Size,
  has_tape: Bool = true,
  sweeping_from: MonotonicTime,
  served: List<Ticket> = [],
}

type Forecast {
  speeds: Speeds,
  wait_limit: Duration,
  lanes: List<Lane> = [],
  unswept: Map<Tape, List<Need>>,
  // The tapes with the best last. Those that have been swept are skipped.
  ranking: List<Tape>,
  // When each tape that's being unloaded will be out of its drive.
  shelved_at: Map<Tape, MonotonicTime> = Map(),
  finish: Map<Ticket, MonotonicTime> = Map(),
}

// Returns a time for each request that has needs.
pub fn finish_times(
  needs: [Need],
  drives: [Drive],
  speeds: Speeds,
  wait_limit: Duration,
  now: MonotonicTime,
) -> Map<Ticket, MonotonicTime> {
  ranked = planner.best_first(needs)
  var ranking = ranked.map(need => need.run.tape).reversed()
  ranking.dedup()
  var forecast = Forecast {
    speeds,
    wait_limit,
    unswept: needs.group_by(need => need.run.tape),
    ranking,
  }

  for drive in drives { forecast.add_lane(drive, now) }

  var oldest_from = now
  for own in ranked.sorted_by(need => need.ticket.number).chunks_by(need => need.ticket) {
    ticket = own[0].ticket
    forecast.plan_oldest(own, max(oldest_from, ticket.made_at + wait_limit + 1us))
    oldest_from = max(oldest_from, forecast.finish[ticket])
  }

  forecast.finish
}

fn Forecast.add_lane(edit self, drive: Drive, now: MonotonicTime) {
  // The piece that's being read is still in the backlog, so count it as the sweep's first.
  (free_at, head) = match drive.job {
    none => (now, drive.head)
    some(:mount(_)) => (max(now, drive.busy_until), drive.head)
    some(:read(spot)) => (max(now, drive.busy_until) - @speeds.read, spot.position)
  }

  if drive.unloading is some(tape) { @shelved_at[tape] = free_at }

  var lane = Lane { free_at, head, has_tape: drive.tape is not none, sweeping_from: free_at }
  if drive.tape is some(tape) { @sweep(edit lane, tape) }
  lane.free_at = max(lane.free_at, max(now, drive.busy_until))
  @lanes.push(lane)
}

// Plans the mounts that begin while this request is the oldest. It comes first from `urgent_from`.
fn Forecast.plan_oldest(edit self, own: [Need], urgent_from: MonotonicTime) {
  ticket = own[0].ticket
  for need in own {
    while @unswept.has(need.run.tape) {
      if @next_free_at() < urgent_from {
        @mount(@best_tape() else panic("this request's tape is left"))
      } else if not @try_to_interrupt(need.run.tape, urgent_from) {
        @mount(need.run.tape)
      }
    }
  }

  while @next_free_at() < @finish[ticket] and @next_free_at() < urgent_from {
    @mount(@best_tape() else break)
  }

  // Nothing else is mounted until an overdue request is finished.
  if @finish[ticket] > urgent_from {
    for edit lane in @lanes { lane.free_at = max(lane.free_at, @finish[ticket]) }
  }
}

fn Forecast.next_free_at(self) -> MonotonicTime {
  @lanes.min_by(lane => lane.free_at)?.free_at else panic("there's a drive")
}

fn Forecast.best_tape(edit self) -> Tape? {
  while not @unswept.has(try @ranking.last()) { _ = @ranking.pop() }
  time = @next_free_at()
  @ranking.last_where(tape => @unswept.has(tape) and @earliest_mount(tape, time) == time)
    else @ranking.last()
}

fn Forecast.earliest_mount(self, tape: Tape, from: MonotonicTime) -> MonotonicTime {
  max(from, @shelved_at.get(tape) else from)
}

fn Forecast.mount(edit self, tape: Tape) {
  index = @lanes.find_min_by(lane => (@earliest_mount(tape, lane.free_at), lane.has_tape))
    else panic("there's a drive")
  @lanes[index] = @after_mounting(tape, @lanes[index].free_at, @lanes[index].head)
}

fn Forecast.after_mounting(edit self, tape: Tape, start: MonotonicTime, old_head: Size) -> Lane {
  ready = @earliest_mount(tape, start) + @speeds.time_to_mount(old_head)
  var lane = Lane { free_at: ready, head: 0, sweeping_from: ready }
  @sweep(edit lane, tape)
  lane
}

// Fits a tape into the middle of a sweep that no overdue request is waiting for, if there is one.
// It's rough about winding, since it doesn't know where the head will be.
fn Forecast.try_to_interrupt(edit self, tape: Tape, from: MonotonicTime) -> Bool {
  index =
    @lanes.find_where(lane => @can_interrupt(lane, max(from, lane.sweeping_from))) else return false
  start = max(from, @lanes[index].sweeping_from)
  delayed = @lanes[index].served.filter(ticket => @finish[ticket] > start)
  detour = @after_mounting(tape, start, 0)
  delay = detour.free_at + @speeds.time_to_mount(detour.head) - start
  for ticket in delayed { @finish[ticket] += delay }
  @lanes[index].free_at += delay
  @lanes[index].sweeping_from = detour.free_at
  true
}

fn Forecast.can_interrupt(self, lane: Lane, time: MonotonicTime) -> Bool {
  time < @next_free_at()
    and not lane.served.any(
      ticket => @finish[ticket] > time and planner.is_overdue(ticket, time, @wait_limit)
    )
}

// Reads all that's wanted from the lane's tape: first from the head on, and then what was behind
// it.
fn Forecast.sweep(edit self, edit lane: Lane, tape: Tape) {
  needs = (@unswept.swap_remove(tape) else return).sorted_by(need => need.run.start)
  lane.served = Set.of(needs.map(need => need.ticket)).into_list()
  for (low, high) in [(lane.head, Int.max_value()), (0, lane.head)] {
    var has_read = false
    for need in needs {
      start = max(need.run.start, low)
      end = min(need.run.start + need.run.count, high)
      if start >= end { continue }

      if not has_read or start > lane.head {
        lane.free_at += @speeds.time_to_wind(lane.head, start)
        lane.head = start
        has_read = true
      }

      if end > lane.head {
        lane.free_at += @speeds.read * (end - lane.head)
        lane.head = end
      }

      // The head is past `end` if this need lies inside a longer one.
      read_at = lane.free_at - @speeds.read * (lane.head - end)
      edit finish = @finish.get_or_insert(need.ticket, read_at)
      finish = max(finish, read_at)
    }
  }
}
