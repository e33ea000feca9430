// Holds the pieces that have been read until their callers acknowledge them.
//
// Each drive has slots of its own, so a slow caller holds up only the drives that read for it.
import ./catalog { Piece }
import ./party { CallerId, Ticket }
import ./planner { DriveId }

pub type Contents = Frozen<List<u8>>
pub type AckTimeout = Duration where 1ms <= it <= 24h, "has to be from 1ms to 24h"

// A request that has been offered a piece, and has yet to acknowledge it.
pub data Hold { ticket: Ticket, offered_at: MonotonicTime }

// The holds are Frozen so that a change to the shared state copies only those that it edits.
pub data Slot {
  piece: Piece,
  contents: Contents,
  drive: DriveId,
  mount_number: Int,
  read_at: MonotonicTime,
  holds: Frozen<List<Hold>>,
}

pub type Staging {
  pub readonly slots_per_drive: Size,
  pub readonly ack_timeout: AckTimeout,
  pub readonly slots: List<Slot> = [],
}
  // **Room.** No drive has more pieces staged than it has slots for.
  claim every drive: DriveId {
    @slots.count(slot => slot.drive == drive) <= @slots_per_drive
  }

  // A piece that nobody is to acknowledge takes no room.
  claim every slot in @slots { slot.holds.size > 0 }

  // A piece is offered only for a while after its read.
  claim every slot in @slots {
    every hold in slot.holds { hold.offered_at - slot.read_at < @ack_timeout }
  }

  claim every method except [stage, join] { @has_no_new_holds(old self) }

  // A slot keeps its piece's bytes and the time of its read.
  claim every method except [stage] {
    every slot in @slots {
      any before in old @slots { slot == Slot { ..before, holds: slot.holds } }
    }
  }

  // Only a newly read piece takes room.
  claim every method except [stage] {
    every drive: DriveId {
      if (old self).has_room(drive) { @has_room(drive) }
    }
  }

pub fn Staging.new(slots_per_drive: Size, ack_timeout: AckTimeout) -> Staging {
  Staging { slots_per_drive, ack_timeout }
}

pub spec fn is_held(slots: [Slot], ticket: Ticket, piece: Piece) -> Bool {
  any slot in slots { slot.piece == piece and slot.is_held_for(ticket) }
}

pub spec fn is_staged_from(slots: [Slot], drive: DriveId, mount_number: Int) -> Bool {
  any slot in slots { slot.drive == drive and slot.mount_number == mount_number }
}

pub spec fn Staging.has_same_sources(self, before: Staging) -> Bool {
  every drive: DriveId, number: Int {
    is_staged_from(@slots, drive, number) == is_staged_from(before.slots, drive, number)
  }
}

// **Stalls.** A caller has stalled exactly when it has used up the timeout on some piece. `as_of`
// is the caller's own time, which leaves out the server's delay.
pub spec fn Staging.has_stalled(self, caller: CallerId, as_of: MonotonicTime) -> Bool {
  any hold: Hold {
    has_hold(@slots, hold)
      and hold.ticket.caller == caller
      and as_of - hold.offered_at >= @ack_timeout
  }
}

// No hold has been added, or had its time changed.
pub spec fn Staging.has_no_new_holds(self, before: Staging) -> Bool {
  @ack_timeout == before.ack_timeout and every hold: Hold {
    if has_hold(@slots, hold) { has_hold(before.slots, hold) }
  }
}

spec fn has_hold(slots: [Slot], hold: Hold) -> Bool {
  any slot in slots { slot.holds.has(hold) }
}

pub fn Staging.has_room(self, drive: DriveId) -> Bool {
  @slots.count(slot => slot.drive == drive) < @slots_per_drive
}

pub fn Staging.has_piece_from(self, drive: DriveId, mount_number: Int) -> Bool {
  @slots.any(slot => slot.drive == drive and slot.mount_number == mount_number)
}

// Holds a piece that a drive has just read, for the requests that were waiting for it.
pub fn Staging.stage(
  edit self,
  drive: DriveId,
  mount_number: Int,
  piece: Piece,
  take contents: Contents,
  tickets: [Ticket],
  now: MonotonicTime,
) {
  require tickets.size > 0
  proved require @has_room(drive)
  claim every other: DriveId {
    other == drive or @has_room(other) == (old self).has_room(other)
  }

  claim every ticket: Ticket, held: Piece {
    is_held(@slots, ticket, held)
      == (is_held(old @slots, ticket, held) or (tickets.has(ticket) and held == piece))
  }

  claim every hold: Hold {
    if has_hold(@slots, hold) { has_hold(old @slots, hold) or hold.offered_at == now }
  }

  // No piece is pushed out to make room.
  claim @slots[..(old @slots).size] == old @slots
  claim every slot in @slots[(old @slots).size..] {
    slot == Slot {
      piece,
      contents: old contents,
      drive,
      mount_number,
      read_at: now,
      holds: slot.holds,
    }
  }

  holds = Frozen.of(tickets.map(ticket => Hold { ticket, offered_at: now }))
  @slots.push(Slot { piece, contents, drive, mount_number, read_at: now, holds })
}

// Each request that joins a slot gets the whole timeout. So a slot has to stop taking them, or one
// stalled caller after another could keep it full forever.
pub fn Staging.can_join(self, index: Size, now: MonotonicTime) -> Bool {
  now - @slots[index].read_at < @ack_timeout
}

// Holds the piece in a slot for one more request.
pub fn Staging.join(edit self, index: Size, ticket: Ticket, now: MonotonicTime) {
  require @can_join(index, now)
  claim every other: Ticket, piece: Piece {
    is_held(@slots, other, piece)
      == (is_held(old @slots, other, piece)
        or (other == ticket and piece == (old @slots)[index].piece))
  }

  claim every hold: Hold {
    has_hold(@slots, hold)
      == (has_hold(old @slots, hold) or hold == Hold { ticket, offered_at: now })
  }

  @slots[index].holds.edit_value(holds => holds.push(Hold { ticket, offered_at: now }))
}

// Returns false if the piece wasn't being held for the request.
pub fn Staging.acknowledge(edit self, ticket: Ticket, piece: Piece) -> Bool {
  // **Holding.** An acknowledgment ends that hold, and no other.
  claim result == is_held(old @slots, ticket, piece)
  claim every other: Ticket, held: Piece {
    is_held(@slots, other, held)
      == (is_held(old @slots, other, held) and not (other == ticket and held == piece))
  }

  claim if @slots.size >= old @slots.size {
    every drive: DriveId { @has_room(drive) == (old self).has_room(drive) }
  }

  claim if @slots.size >= old @slots.size { @has_same_sources(old self) }
  claim result or @slots.size == old @slots.size

  var was_held = false, has_emptied = false
  for edit slot in @slots {
    if slot.piece == piece and slot.is_held_for(ticket) {
      slot.release(ticket)
      was_held = true
      if slot.holds.is_empty() { has_emptied = true }
    }
  }

  // The holds are right already, and dropping empty slots changes none. This shortens the proof.
  prove every other: Ticket, held: Piece {
    is_held(@slots, other, held)
      == (is_held(old @slots, other, held) and not (other == ticket and held == piece))
  }

  if has_emptied { @slots.retain(slot => slot.holds.size > 0) }
  was_held
}

pub fn Staging.release_request(edit self, ticket: Ticket) {
  // A request that ends gives up its own holds, and no others.
  claim every other: Ticket, piece: Piece {
    is_held(@slots, other, piece) == (is_held(old @slots, other, piece) and other != ticket)
  }

  for edit slot in @slots { slot.release(ticket) }
  @slots.retain(slot => slot.holds.size > 0)
}

pub fn Staging.has_timed_out(self, caller: CallerId, as_of: MonotonicTime) -> Bool {
  claim result == @has_stalled(caller, as_of)

  for slot in @slots {
    for hold in slot.holds {
      if hold.ticket.caller == caller and as_of - hold.offered_at >= @ack_timeout { return true }
    }
  }

  false
}

// Returns when the caller was offered the oldest of the pieces that it has yet to acknowledge.
pub fn Staging.oldest_offer(self, caller: CallerId) -> MonotonicTime? {
  claim if result is some(time) {
    any hold: Hold {
      has_hold(@slots, hold) and hold.ticket.caller == caller and hold.offered_at == time
    }
  }

  claim every hold: Hold {
    if has_hold(@slots, hold) and hold.ticket.caller == caller {
      result is some(time) and time <= hold.offered_at
    }
  }

  @slots
    .flat_map(slot => slot.holds.filter(hold => hold.ticket.caller == caller))
    .min_by(hold => hold.offered_at)?.offered_at
}

// Returns when the caller was offered the piece, if it has yet to acknowledge it.
pub fn Staging.offered_at(self, caller: CallerId, piece: Piece) -> MonotonicTime? {
  claim (result is not none)
    == any ticket: Ticket { ticket.caller == caller and is_held(@slots, ticket, piece) }

  for slot in @slots {
    if slot.piece == piece
        and slot.holds.first_where(hold => hold.ticket.caller == caller) is some(hold) {
      return hold.offered_at
    }
  }

  none
}

// However callers come and go, they can't keep a slot for twice the timeout without stalling.
pub proof fn no_slot_is_kept(staging: Staging, time: MonotonicTime) {
  require every caller: CallerId { not staging.has_stalled(caller, time) }
  claim every slot in staging.slots { time - slot.read_at < staging.ack_timeout * 2 }

  prove every slot in staging.slots {
    has_hold(staging.slots, slot.holds[0])
      and not staging.has_stalled(slot.holds[0].ticket.caller, time)
  }
}

fn Slot.is_held_for(self, ticket: Ticket) -> Bool { @holds.any(hold => hold.ticket == ticket) }

fn Slot.release(edit self, ticket: Ticket) {
  claim every other: Ticket {
    @is_held_for(other) == (old @is_held_for(other) and other != ticket)
  }

  claim every hold in @holds { (old @holds).has(hold) }

  if @is_held_for(ticket) {
    @holds.edit_value(holds => holds.retain(hold => hold.ticket != ticket))
  }
}
