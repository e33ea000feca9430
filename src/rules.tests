// Plays random callers against a Library, and checks NOTES.md's rules on what an onlooker would
// see: the jobs that the drives get, and the notices that the callers get. The onlooker keeps its
// own books, piece by piece, and uses none of the server's scheduling code.
import random
import shared_state { Tx }
import ./catalog { Catalog, Extent, ListedFile, Listing, Spot }
import ./choice { Choice, Range }
import ./hardware { Speeds }
import ./library { Library, Policy }
import ./planner { Job }
import ./protocol

const ack_timeout = 30s
const wait_limit = 40s

// Each file's name, and the tape and position of each piece in each copy.
const layout: List<(Text, List<List<(Size, Size)>>)> = [
  ("a", [[(1, 0), (1, 1), (1, 2), (2, 4), (2, 5)], [(3, 0), (3, 1), (3, 2), (3, 3), (3, 4)]]),
  ("b", [[(2, 0), (2, 1), (1, 7)], [(4, 0), (4, 1), (1, 4)]]),
  ("c", [[(3, 6), (3, 7)]]),
  ("d", [[(4, 3), (4, 4), (4, 5)], [(2, 7), (1, 5), (1, 6)]]),
]

type OneToThree = Int where 1 <= it <= 3
type Small = Int where 0 <= it <= 3
type Place = Int where 0 <= it <= 7
data Setup { drives: OneToThree, slots: OneToThree, bad: List<(Small, Place)>, linger_steps: Small }

fn Setup.linger(self) -> Duration { 15s * @linger_steps }

// These are taken modulo the file's number of pieces, and the lower end comes first.
type Ends = List<(Place, Place?)> where 1 <= it.size <= 16

type Step =
  | get(caller: Small, file: Small)
  | get_ranges(caller: Small, file: Small, ends: Ends)
  | cancel(caller: Small, file: Small)
  | reconnect(caller: Small)
  | acknowledge_one(caller: Small)
  | acknowledge_all
  | finish_job(drive: Small)
  | finish_jobs
  | wait(tens_of_seconds: Small)

// `unread` has the copy that each piece is to be read from, and `offered` when each was offered.
// `sources` has the number of the read that each came from.
data Download {
  caller: Int,
  name: Text,
  made_at: MonotonicTime,
  unread: Map<Size, Size>,
  offered: Map<Size, MonotonicTime> = Map(),
  sources: Map<Size, Int> = Map(),
  lost: Size = 0,
}

// A drive keeps its previous tape until the new one is mounted. `reads` are the good ones since.
data SeenDrive {
  tape: Size? = none,
  previous: Size? = none,
  head: Size = 0,
  job: Job? = none,
  reads: List<Int> = [],
  has_staged_piece: Bool = false,
  emptied_at: MonotonicTime? = none,
}

type World {
  library: Library,
  setup: Setup,
  callers: List<Int>,
  drives: List<SeenDrive>,
  downloads: List<Download> = [],  // oldest first
  chosen: List<Size> = [],         // by the latest GET
  read_count: Int = 0,
  tx: Tx = Tx.for_test(),
  now: MonotonicTime = MonotonicTime.distant_past(),
}

fn copies_of(name: Str) -> List<List<Spot>> {
  (_, copies) = layout.first_where(((each, _)) => each == name) else panic("no such file")
  copies.map(spots => spots.map(((tape, position)) => Spot { tape, position }))
}

fn Setup.bad_spots(self) -> List<Spot> {
  @bad.map(((tape, position)) => Spot { tape: tape + 1, position })
}

// Joins neighboring spots, so that the server has runs to split.
fn extents_of(spots: [Spot]) -> List<Extent> {
  var extents = List<Extent>()
  for i, spot in spots {
    if i > 0 and spots[i - 1].tape == spot.tape and spots[i - 1].position + 1 == spot.position {
      extents[extents.size - 1].pieces += 1
    } else {
      extents.push(Extent { tape: spot.tape, start: spot.position, pieces: 1 })
    }
  }

  extents
}

fn World.new(setup: Setup) -> World {
  files = layout.map(((name, _)) => {
    copies = copies_of(name).map(spots => extents_of(spots))
    ListedFile {
      name,
      size: copies_of(name)[0].size,
      first_copy: copies[0],
      second_copy: copies.get(1),
    }
  })

  var library = Library(
    Frozen.of(Catalog(Listing { piece_size: 1, files, bad_spots: setup.bad_spots() })),
    Policy {
      drive_count: setup.drives,
      slots_per_drive: setup.slots,
      ack_timeout,
      wait_limit,
      linger: setup.linger(),
      estimate_every: 5s,
    },
    Speeds { mount: 5s, wind: 1s, read: 1s },
  )
  callers = List.filled_by(4, _ => library.connect())
  World { library, setup, callers, drives: List.filled(setup.drives, SeenDrive {}) }
}

// ## Acting

fn World.apply(edit self, step: Step) {
  match step {
    :get(caller, file) => @get(@callers[caller], layout[file].0, :whole_file)
    :get_ranges(caller, file, ends) =>
      @get(@callers[caller], layout[file].0, ranges_in(layout[file].0, ends))
    :cancel(caller, file) => if @find(@callers[caller], layout[file].0) is not none {
      @library.cancel(edit @tx, @callers[caller], layout[file].0, @now)
      @observe()
    }
    :reconnect(caller) => {
      @library.disconnect(edit @tx, @callers[caller], @now)
      gone = replace(edit @callers[caller], @library.connect())
      @downloads.retain(download => download.caller != gone)
      @observe()
    }
    :acknowledge_one(caller) => _ = @acknowledge_one(caller)
    :acknowledge_all => for caller in 0..4 {
      while @acknowledge_one(caller) {}
    }
    :finish_job(drive) => @finish_job(drive % @drives.size)
    :finish_jobs => for drive in 0..@drives.size { @finish_job(drive) }
    :wait(tens) => {
      @wait_until(@now + 10s * tens)
      for caller in copy @callers {
        @library.drop_if_stalled(edit @tx, caller, @now, @now)
        @observe()
      }

      // Rule 3: whoever has run out of time has been dropped.
      expect not @downloads.any(download => @has_stalled(download))
    }
  }
}

// Until it's time for the alarm, the drives must be right as they are.
fn World.wait_until(edit self, end: MonotonicTime) {
  while @library.alarm is some(alarm) and alarm <= end {
    expect @now < alarm
    @now = alarm - 1us
    @check_idle_drives()
    @now = alarm
    @library.dispatch(edit @tx, @now)
    @observe()
  }

  @now = end
  @check_idle_drives()
}

fn ranges_in(name: Str, ends: Ends) -> Choice {
  count = copies_of(name)[0].size
  :ranges(ends.map(((a, other)) => match other {
    some(b) => Range { first: min(a % count, b % count), last: max(a % count, b % count) }
    none => Range { first: a % count, last: none }
  }))
}

fn World.get(edit self, caller: Int, name: Str, choice: Choice) {
  if @find(caller, name) is not none { return }
  @chosen = List.filled_by(copies_of(name)[0].size, number => Size(number))
  if choice is :ranges(ranges) {
    @chosen.retain(number => ranges.any(range => range.first <= number <= (range.last else number)))
  }

  @library.get(edit @tx, caller, name, choice, @now)
  @observe()
}

fn World.acknowledge_one(edit self, caller: Small) -> Bool {
  index = @downloads.find_where(
    each => each.caller == @callers[caller] and not each.offered.is_empty()
  ) else return false
  number = @downloads[index].offered.key_at(0)
  _ = @downloads[index].offered.swap_remove(number)

  // Rule 5: this would fail if the piece were no longer held.
  @library.acknowledge(edit @tx, @callers[caller], @downloads[index].name, number, @now)
  @observe()
  true
}

fn World.finish_job(edit self, drive: Size) {
  match @drives[drive].job.take() else return {
    :mount(_) => {
      @drives[drive].previous = none
      @library.finish_mount(edit @tx, drive, @now)
    }
    :read(spot) => if @setup.bad_spots().has(spot) {
      for edit download in @downloads {
        if download.piece_at(spot) is some(number) and copies_of(download.name)[0].has(spot) {
          download.unread[number] = 1
        }
      }

      @library.finish_read(edit @tx, drive, none, @now)
    } else {
      @read_count += 1
      @drives[drive].reads.push(@read_count)
      @library.finish_read(edit @tx, drive, Frozen.of(copy "{spot}#{@read_count}".bytes), @now)
      @hear_notices()

      // Rule 2: this read served everyone who was waiting for the piece.
      expect @downloads.all(download => download.piece_at(spot) is none)
    }
  }

  @observe()
}

// ## Watching

fn World.find(self, caller: Int, name: Str) -> Size? {
  @downloads.find_where(download => download.caller == caller and download.name == name)
}

// Finds an unread piece that has a copy at the spot.
fn Download.piece_at(self, spot: Spot) -> Size? {
  @unread.keys().first_where(number => copies_of(@name).any(spots => spots[number] == spot))
}

fn Download.wanted(self) -> List<Spot> {
  @unread.map((number, which) => copies_of(@name)[which][number])
}

fn World.has_stalled(self, download: Download) -> Bool {
  download.offered.any((_, time) => @now - time >= ack_timeout)
}

fn World.observe(edit self) {
  @hear_notices()
  for edit drive in @drives {
    is_staged = @downloads.any(
      download => download.offered.any((number, _) => drive.reads.has(download.sources[number]))
    )
    if drive.has_staged_piece and not is_staged { drive.emptied_at = @now }
    drive.has_staged_piece = is_staged
  }

  for id in 0..@drives.size {
    if @drives[id].job is none and @library.job_of(id) is some(job) { @check_new_job(id, job) }
    expect @library.job_of(id) == @drives[id].job
  }

  @check_idle_drives()

  // Everyone who's waiting has an estimate, and nobody else.
  var copied = copy @library
  copied.send_estimates(edit @tx, :everyone, @now)
  for caller in @callers {
    expect copied.take_notices(caller)
        .count(notice => notice is :estimate(_, seconds) and seconds >= 0)
      == @downloads.count(download => download.caller == caller and not download.unread.is_empty())
  }
}

fn World.hear_notices(edit self) {
  for caller in copy @callers {
    had_stalled = @downloads.any(download => download.caller == caller and @has_stalled(download))
    for notice in @library.take_notices(caller) {
      if notice is :stalled(_) { expect had_stalled }
      @hear(caller, notice)
    }
  }
}

// Rule 1: each piece is offered once or is lost, and a request ends when all are settled. Only
// chosen pieces go on the books, so a notice, a read or a mount for any other fails (rules 1 and
// 8).
fn World.hear(edit self, caller: Int, notice: protocol.Notice) {
  match notice {
    :accepted(name, _, _, _) => {
      unread = Map.of(@chosen, number => (number, Size(0)))
      @downloads.push(Download { caller, name, made_at: @now, unread })
    }
    :piece(name, number, contents) => {
      edit download = @downloads[@find(caller, name) else panic("no request")]
      expect download.unread.swap_remove(number) is not none
      (spot, read_number) = contents.cut('#')
      expect copies_of(name).any(spots => "{spots[number]}" == spot.utf8_lossy())
      download.sources[number] = read_number?.to_int() else panic("no read's number")
      download.offered[number] = @now
    }
    :lost(name, number) => {
      expect copies_of(name).all(spots => @setup.bad_spots().has(spots[number]))
      edit download = @downloads[@find(caller, name) else panic("no request")]
      expect download.unread.swap_remove(number) is not none
      download.lost += 1
    }
    :done(name) => @check_finished(caller, name, 0)
    :incomplete(name, lost) => @check_finished(caller, name, lost)
    :canceled(name) | :stalled(name) =>
      _ = @downloads.remove(@find(caller, name) else panic("no request"))
    :estimate(..) | :refused(..) => panic("not asked for")
  }
}

fn World.check_finished(edit self, caller: Int, name: Str, lost: Size) {
  download = @downloads.remove(@find(caller, name) else panic("no request"))
  expect download.unread.is_empty() and download.offered.is_empty() and download.lost == lost
}

fn World.check_new_job(edit self, id: Size, job: Job) {
  match job {
    :mount(tape) => {
      // Rule 4: the oldest request that the tape serves is no newer than any that's overdue.
      first = @downloads.find_where(download => download.wanted().any(spot => spot.tape == tape))
        else panic("nobody wants tape {tape}")
      expect @downloads[..first].all(
        older => older.unread.is_empty() or @now - older.made_at <= wait_limit
      )

      // Rule 9: only an overdue request takes a lingering drive.
      expect not @is_lingering(@drives[id]) or @now - @downloads[first].made_at > wait_limit
      @drives[id] = SeenDrive { tape, previous: @drives[id].tape, job }
    }
    :read(spot) => {
      // Rule 4: only overdue requests' pieces count, if the tape has any.
      overdue = @overdue_spots().filter(each => each.tape == spot.tape)
      spots = if overdue.is_empty() {
        @downloads.flat_map(download => download.wanted())
      } else {
        overdue
      }

      // Rule 6: the nearest of them ahead, or the first if there's none.
      wanted = spots.filter(each => each.tape == spot.tape).map(each => each.position)
      expect @drives[id].tape == spot.tape
      expect (wanted.filter(position => position >= @drives[id].head).min() else wanted.min())
        == spot.position
      @drives[id] = SeenDrive { ..@drives[id], head: spot.position + 1, job }
    }
  }
}

fn World.is_lingering(self, drive: SeenDrive) -> Bool {
  @setup.linger() > 0s
    and (drive.has_staged_piece
      or (drive.emptied_at is some(time) and @now - time < @setup.linger()))
}

// Rule 9: a drive with nothing to read keeps no tape waiting once its time is up, and never keeps
// the oldest request's waiting once that's overdue. Nor does a paused drive then, unless it has one
// of that request's tapes, or a piece ahead for an overdue request.
fn World.check_idle_drives(self) {
  oldest = @downloads.first_where(download => not download.unread.is_empty()) else return
  is_overdue = @now - oldest.made_at > wait_limit
  wanted = @downloads.flat_map(download => download.wanted())
  due = if is_overdue { oldest.wanted() } else { wanted }
  if due.all(spot => @drives.any(drive => drive.tape == spot.tape or drive.previous == spot.tape)) {
    return
  }

  for drive in @drives {
    if drive.job is not none { continue }
    if wanted.all(spot => drive.tape != spot.tape) {
      expect @is_lingering(drive) and not is_overdue
    } else if is_overdue {
      expect due.any(spot => drive.tape == spot.tape)
        or @overdue_spots().any(spot => drive.tape == spot.tape and spot.position >= drive.head)
    }
  }
}

fn World.overdue_spots(self) -> List<Spot> {
  @downloads
    .filter(download => @now - download.made_at > wait_limit)
    .flat_map(download => download.wanted())
}

// ## Tests

// Afterward, callers either acknowledge everything or fall silent, and every request has to end.
fn play(setup: Setup, steps: [Step], falls_silent: Bool) {
  var world = World(setup)
  for step in steps {
    world.apply(step)
    tapes = world.drives.filter_map(drive => drive.tape)
      + world.drives.filter_map(drive => drive.previous)
    expect Set.of(tapes).size == tapes.size
  }

  for _ in 0..200 {
    if world.downloads.is_empty() { return }
    world.apply(:finish_jobs)
    world.apply(if falls_silent { :wait(3) } else { :acknowledge_all })
    if world.library.alarm is some(alarm) { world.wait_until(alarm) }
  }

  expect world.downloads.is_empty()
}

test "the rules hold whatever callers do" (setup: Setup, steps: List<Step>, falls_silent: Bool) {
  play(setup, steps, falls_silent)
}

fn random_ends(edit rng: random.Rng) -> Ends {
  var ends = List<(Place, Place?)>()
  for _ in 0..rng.between(1, 3) {
    ends.push((rng.below(8), if rng.chance(0.2) { none } else { rng.below(8) }))
  }

  ends
}

// Generated lists are mostly too short for requests to overlap and become overdue.
test "the rules hold in a long, busy run" {
  var rng = random.new(each(0..40))
  has_ranges = each(false, true)
  bad: List<(Small, Place)> =
    List.filled_by(rng.below(12), _ => (Small(rng.below(4)), Place(rng.below(8))))
  setup = Setup {
    drives: rng.between(1, 3),
    slots: rng.between(1, 3),
    bad,
    linger_steps: each(0, 1, 3),
  }

  steps: List<Step> = List.filled_by(300, _ => match rng.below(20) {
    0..=3 if has_ranges => :get_ranges(rng.below(4), rng.below(4), random_ends(edit rng))
    0..=4 => :get(rng.below(4), rng.below(4))
    5 => :cancel(rng.below(4), rng.below(4))
    6 => if rng.chance(0.3) { :reconnect(rng.below(4)) } else { :finish_jobs }
    7..=10 => :acknowledge_one(rng.below(4))
    11 => :acknowledge_all
    12..=17 => :finish_job(rng.below(4))
    else => :wait(rng.below(3))
  })

  play(setup, steps, rng.chance(0.5))
}
