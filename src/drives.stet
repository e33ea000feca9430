// The library's side of the drives: what it does when one finishes a job, and which job it gets
// next.
part of library

// ## Words for Library's claims

spec fn may_try(catalog: Catalog, failures: [Spot], piece: Piece, spot: Spot) -> Bool {
  catalog.is_first_copy(piece, spot)
    or (catalog.is_second_copy(piece, spot)
      and any failed in failures { catalog.is_first_copy(piece, failed) })
}

spec fn read_only_copies(drives: [Drive], catalog: Catalog, failures: [Spot]) -> Bool {
  every drive in drives {
    if drive.job is some(:read(spot)) {
      any piece: Piece { may_try(catalog, failures, piece, spot) }
    }
  }
}

spec fn share_no_tape(drives: [Drive]) -> Bool {
  every i, a in drives {
    every j, b in drives {
      every tape: Tape {
        if planner.is_inside(tape, a) and planner.is_inside(tape, b) { i == j }
      }
    }
  }
}

spec fn can_finish_reads(drives: [Drive], staging: Staging) -> Bool {
  every id, drive in drives {
    if drive.job is some(:read(spot)) { drive.tape == spot.tape and staging.has_room(id) }
  }
}

spec fn are_from_past_mounts(staging: Staging, drives: [Drive]) -> Bool {
  every id, drive in drives {
    every number: Int {
      if is_staged_from(staging.slots, id, number) { number <= drive.mount_number }
    }
  }
}

// ## Finishing jobs

pub fn Library.job_of(self, drive: DriveId) -> Job? { @drives[drive].job }

pub fn Library.finish_mount(edit self, edit tx: Tx, drive: DriveId, now: MonotonicTime) {
  claim @has_dispatched(after_job(old @drives, drive), now)

  // A mount changes nothing but the drives and their alarm.
  claim identical(self, Library { ..old self, drives: @drives, alarm: @alarm })

  @drives[drive].job = none
  @drives[drive].unloading = none
  @dispatch(edit tx, now)
}

spec fn Library.has_tried_every_copy(self, piece: Piece) -> Bool {
  every spot: Spot {
    if @catalog.is_copy(piece, spot) { @failures.has(spot) }
  }
}

spec fn Library.piece_being_read(self, drive: DriveId) -> Piece? {
  if @drives.get(drive)?.job is some(:read(spot)) { @catalog.piece_at(spot) } else { none }
}

// The piece goes to whoever wants it now, who may not be who wanted it when the read began.
// `contents` is none if the spot was bad.
pub fn Library.finish_read(
  edit self,
  edit tx: Tx,
  drive: DriveId,
  contents: Contents?,
  now: MonotonicTime,
) {
  claim @has_dispatched(after_job(old @drives, drive), now)

  // **Sharing.** A good read is queued for every request that was owed its piece, and leaves none
  // waiting for it.
  claim if contents is some(bytes) {
    (old self).piece_being_read(drive) is some(piece) and every ticket: Ticket {
      @callers.pending(ticket, piece) != :owed
        and if (old @callers).pending(ticket, piece) == :owed {
          @callers.pending(ticket, piece) == :offered and @callers.has_queued(ticket, piece, bytes)
        }
    }
  }

  // **Bad spots.** After a bad read, the piece is still owed unless every copy has failed. Then
  // it's reported lost.
  claim (old @drives).get(drive)?.job is some(:read(spot))
    and @failures == old @failures + if contents is none { [spot] } else { [] }
  claim if contents is none {
    (old self).piece_being_read(drive) is some(piece) and every ticket: Ticket {
      if (old @callers).pending(ticket, piece) == :owed
          and @callers.pending(ticket, piece) != :owed {
        @has_tried_every_copy(piece) and @callers.has_reported_lost(ticket, piece)
      }
    }
  }

  // A read changes nothing for other pieces or other requests.
  claim every ticket: Ticket, piece: Piece {
    ((old self).piece_being_read(drive) == piece and (old @callers).pending(ticket, piece) == :owed)
      or @callers.pending(ticket, piece) == (old @callers).pending(ticket, piece)
  }

  // **Lingering.** The read counts for this drive's mount just if it's good and somebody is owed
  // it.
  claim (old self).piece_being_read(drive) is some(piece) and every id: DriveId, number: Int {
    is_staged_from(@staging.slots, id, number)
      == (is_staged_from(old @staging.slots, id, number)
        or (id == drive
          and number == (old @drives)[drive].mount_number
          and contents is not none
          and any ticket: Ticket { (old @callers).pending(ticket, piece) == :owed }))
  }

  // **Once.** However many share the read, each hears of it once, and nobody hears anything else.
  claim (old self).piece_being_read(drive) is some(piece)
    and @callers.has_told_of_read(old @callers, piece, contents)
  claim every caller: CallerId, notice: Notice {
    @callers.outbox(caller).count_of(notice) <= (old @callers).outbox(caller).count_of(notice) + 1
  }

  :read(spot) = @drives[drive].job.take() else panic("the drive was reading")
  piece = @catalog.piece_at(spot) else panic("only pieces are read")
  if contents is some(bytes) {
    @deliver(edit tx, drive, piece, bytes, now)
  } else {
    @fall_back(edit tx, piece, spot)
  }

  @dispatch(edit tx, now)
}

// Stages a piece that has been read, and offers it to the requests that were waiting for it.
fn Library.deliver(
  edit self,
  edit tx: Tx,
  drive: DriveId,
  piece: Piece,
  contents: Contents,
  now: MonotonicTime,
) {
  proved require drive < @drives.size and @drives[drive].job is none, @staging.has_room(drive)

  tickets = @backlog.edit_value(backlog => backlog.take_piece(piece))
  if not tickets.is_empty() {
    prove @callers.pending(tickets[0], piece) == :owed
    @staging.stage(drive, @drives[drive].mount_number, piece, contents, tickets, now)
  }

  @callers.offer_to_all(edit tx, tickets, piece, contents)
}

// Has the piece's requests wait for its second copy, or tells them that it's lost.
fn Library.fall_back(edit self, edit tx: Tx, piece: Piece, failed: Spot) {
  proved require may_try(@catalog, @failures, piece, failed)

  proof catalog.first_copy_has_one_spot(@catalog, piece)
  @failures = proof_only(@failures + [failed])
  if @catalog.fallback(piece, failed) is some(run) {
    @backlog.edit_value(backlog => backlog.redirect(piece, run))
  } else {
    tickets = @backlog.edit_value(backlog => backlog.take_piece(piece))
    @callers.report_lost_to_all(edit tx, tickets, piece)
  }
}

// ## Starting jobs

// Gives a job to every drive that can take one. Call it after anything that the planner looks at
// has changed or a slot has been freed, and at the alarm.
pub fn Library.dispatch(edit self, edit tx: Tx, now: MonotonicTime) {
  claim identical(self, Library { ..old self, drives: @drives, alarm: @alarm })
  claim @has_dispatched(old @drives, now)

  @update_lingering(now)
  @start_mounts(edit tx, now)
  @start_reads(edit tx, now)
  @set_alarm(edit tx, now)
}

// The drives were as in `before`, and have been given just the jobs that they should have.
spec fn Library.has_dispatched(self, before: [Drive], now: MonotonicTime) -> Bool {
  @drives.size == before.size
    and (every id, drive in @drives {
      was = @with_lingering(id, before[id], now)
      drive == was
        or begins_mount(@backlog.needs, was, drive, now, @wait_limit)
        or begins_read(@backlog.needs, was, drive, now, @wait_limit)
    })
    and planner.leaves_no_mount(@backlog.needs, @drives, now, @wait_limit)
    and (every id, drive in @drives {
      not (@staging.has_room(id) and could_read(@backlog.needs, drive))
    })
    and @has_wasted_no_room(before, now)
    and planner.is_soon_enough(@alarm, @backlog.needs, @drives, now, @wait_limit)
}

// **Slow callers.** No tape has been sent to wait in a drive whose slots are full, while a drive
// with room is left available.
spec fn Library.has_wasted_no_room(self, before: [Drive], now: MonotonicTime) -> Bool {
  every id, drive in @drives {
    if drive.job != before.get(id)?.job and not @staging.has_room(id) {
      every other_id, other in @drives {
        not (@staging.has_room(other_id)
          and planner.is_available(@backlog.needs, other, now, @wait_limit))
      }
    }
  }
}

// The drives have been given their jobs, unless nothing that they depend on has changed.
spec fn Library.has_kept_drives_going(self, before: Library, now: MonotonicTime) -> Bool {
  @has_dispatched(before.drives, now)
    or (@drives == before.drives
      and @alarm == before.alarm
      and @staging.has_same_sources(before.staging)
      and @backlog.needs == before.backlog.needs
      and every drive: DriveId { @staging.has_room(drive) == before.staging.has_room(drive) })
}

spec fn after_job(drives: [Drive], id: DriveId) -> [Drive] {
  drive = drives.get(id) else return drives
  drives.with_item_at(id, Drive { ..drive, job: none, unloading: none })
}

// **The waiting limit.** The tape is wanted, and by a request that's no newer than any that's
// overdue, whether by number or by time.
spec fn begins_mount(
  needs: [Need],
  before: Drive,
  drive: Drive,
  now: MonotonicTime,
  wait_limit: Duration,
) -> Bool {
  before.job is none
    and drive.job is some(:mount(tape))
    and drive.tape == tape
    and drive.unloading == before.tape
    and drive.head == 0
    and drive.mount_number == before.mount_number + 1
    and drive.linger is none
    and planner.respects_lingering(needs, before, tape, now, wait_limit)
    and planner.may_unload(needs, before, tape, now, wait_limit)
    and (any need in needs { need.run.tape == tape })
    and every late in needs {
      if planner.is_past_limit(late, now, wait_limit) {
        any need in needs {
          need.run.tape == tape
            and need.party.oldest.number <= late.party.oldest.number
            and need.party.oldest.made_at <= late.party.oldest.made_at
        }
      }
    }
}

spec fn begins_read(
  needs: [Need],
  before: Drive,
  drive: Drive,
  now: MonotonicTime,
  wait_limit: Duration,
) -> Bool {
  before.job is none
    and drive.job is some(:read(spot))
    and drive.tape == before.tape
    and drive.unloading == before.unloading
    and drive.head == spot.position + 1
    and drive.mount_number == before.mount_number
    and drive.linger == before.linger
    and planner.is_next_in_sweep(needs, before, spot, now, wait_limit)
    and planner.serves_overdue(needs, spot, now, wait_limit)
}

spec fn could_read(needs: [Need], drive: Drive) -> Bool {
  drive.job is none and any need in needs { drive.tape == need.run.tape }
}

fn Library.start_mounts(edit self, edit tx: Tx, now: MonotonicTime) {
  claim @drives.size == old @drives.size and every id, drive in @drives {
    drive == (old @drives)[id]
      or begins_mount(@backlog.needs, (old @drives)[id], drive, now, @wait_limit)
  }

  claim planner.leaves_no_mount(@backlog.needs, @drives, now, @wait_limit)
  claim @has_wasted_no_room(old @drives, now)

  proof needs_are_in_order(self)
  full = planner.idle_drives(@drives).filter(id => not @staging.has_room(id))
  while planner.next_mount(@backlog.needs, @drives, full, now, @wait_limit) is some(mount) {
    // A mount makes its drive busy, so a later one can't replace it.
    invariant @drives.size == old @drives.size and every id, drive in @drives {
      drive == (old @drives)[id]
        or begins_mount(@backlog.needs, (old @drives)[id], drive, now, @wait_limit)
    }

    before = @drives[mount.drive]
    @drives[mount.drive] = Drive {
      tape: mount.tape,
      unloading: before.tape,
      head: 0,
      job: :mount(mount.tape),
      busy_until: now + @speeds.time_to_mount(before.head),
      mount_number: before.mount_number + 1,
    }

    tx.wake_all(job_assigned.derive(mount.drive))
  }
}

proof fn needs_are_in_order(library: Library) {
  claim planner.are_in_order(library.backlog.needs)

  prove every need in library.backlog.needs {
    library.callers.pending(need.party.oldest, Piece {
      file: need.run.file,
      number: need.run.first,
    }) == :owed
  }
}

// The claims on the waiting limit name a need's oldest request. They hold for the rest of its party
// too, since none of those is overdue before that one is.
pub proof fn oldest_stands_for_party(library: Library, need: Need, ticket: Ticket) {
  require library.backlog.needs.has(need), need.party.has(ticket)
  claim need.party.has(need.party.oldest)
    and need.party.oldest.number <= ticket.number
    and need.party.oldest.made_at <= ticket.made_at

  piece = Piece { file: need.run.file, number: need.run.first }
  prove library.callers.pending(ticket, piece) == :owed
  prove library.callers.pending(need.party.oldest, piece) == :owed
}

fn Library.start_reads(edit self, edit tx: Tx, now: MonotonicTime) {
  claim @drives.size == old @drives.size and every id, drive in @drives {
    (drive == (old @drives)[id]
        or begins_read(@backlog.needs, (old @drives)[id], drive, now, @wait_limit))
      and not (@staging.has_room(id) and could_read(@backlog.needs, drive))
  }

  for id, edit drive in @drives {
    if drive.job is not none or not @staging.has_room(id) { continue }
    spot = planner.next_read(@backlog.needs, drive, now, @wait_limit) else continue
    proof planner.someone_waits_at(@backlog.needs, spot)
    drive.busy_until = now + @speeds.time_to_wind(drive.head, spot.position) + @speeds.read
    drive.head = spot.position + 1
    drive.job = :read(spot)
    tx.wake_all(job_assigned.derive(id))
  }
}

// ## Lingering

// A drive lingers while a piece from this mount is staged, and for the whole time from the change
// in which the last one leaves.
spec fn Library.with_lingering(self, id: DriveId, drive: Drive, now: MonotonicTime) -> Drive {
  if @linger != 0s and is_staged_from(@staging.slots, id, drive.mount_number) {
    return Drive { ..drive, linger: :while_staged }
  }

  if drive.linger is some(:while_staged) {
    Drive { ..drive, linger: :until(now + @linger) }
  } else {
    drive
  }
}

// A drive's time begins to run out once its last piece has left the staging area.
fn Library.update_lingering(edit self, now: MonotonicTime) {
  claim @drives.size == old @drives.size
    and every id, drive in @drives { drive == @with_lingering(id, (old @drives)[id], now) }

  if @linger == 0s { return }
  for id, edit drive in @drives {
    if @staging.has_piece_from(id, drive.mount_number) {
      drive.linger = :while_staged
    } else if drive.linger is some(:while_staged) {
      drive.linger = :until(now + @linger)
    }
  }
}

// ## The alarm

// Time alone can give a lingering or a paused drive to a waiting request.
fn Library.set_alarm(edit self, edit tx: Tx, now: MonotonicTime) {
  proof needs_are_in_order(self)
  alarm = planner.next_alarm(@backlog.needs, @drives, now, @wait_limit)
  if alarm != @alarm { tx.wake_all(alarm_changed) }
  @alarm = alarm
}
