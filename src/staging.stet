// Holds the pieces that have been read until their callers acknowledge them.
//
// Each drive has slots of its own, so a slow caller holds up only the drives that read for it.
import ./backlog { Ticket }
import ./catalog { Piece }
import ./planner { DriveId }

pub type Contents = Frozen<List<u8>>

// A request that has been offered a piece, and has yet to acknowledge it.
pub data Hold { ticket: Ticket }

pub data Slot { piece: Piece, contents: Contents, drive: DriveId, holds: List<Hold> }

pub type Staging { pub readonly slots_per_drive: Size, pub readonly slots: List<Slot> = [] }
  // **Room.** No drive has more pieces staged than it has slots for.
  claim every drive: DriveId {
    @slots.count(slot => slot.drive == drive) <= @slots_per_drive
  }

  // A piece that nobody is to acknowledge takes no room.
  claim every slot in @slots { slot.holds.size > 0 }

pub fn Staging.new(slots_per_drive: Size) -> Staging { Staging { slots_per_drive } }

spec fn is_held(slots: [Slot], ticket: Ticket, piece: Piece) -> Bool {
  any slot in slots { slot.piece == piece and slot.is_held_for(ticket) }
}

pub fn Staging.has_room(self, drive: DriveId) -> Bool {
  @slots.count(slot => slot.drive == drive) < @slots_per_drive
}

// Holds a piece that a drive has just read, for the requests that were waiting for it.
pub fn Staging.stage(
  edit self,
  drive: DriveId,
  piece: Piece,
  take contents: Contents,
  tickets: [Ticket],
) {
  require @has_room(drive), tickets.size > 0
  claim every ticket in tickets { is_held(@slots, ticket, piece) }

  @slots.push(Slot { piece, contents, drive, holds: tickets.map(ticket => Hold { ticket }) })
}

// Holds the piece in a slot for one more request.
pub fn Staging.join(edit self, index: Size, ticket: Ticket) {
  @slots[index].holds.push(Hold { ticket })
}

// Returns false if the piece wasn't being held for the request.
pub fn Staging.acknowledge(edit self, ticket: Ticket, piece: Piece) -> Bool {
  // **Holding.** An acknowledgment ends that hold, and no other.
  claim result == is_held(old @slots, ticket, piece)
  claim every other: Ticket, held: Piece {
    is_held(@slots, other, held)
      == (is_held(old @slots, other, held) and not (other == ticket and held == piece))
  }

  was_held = @slots.any(slot => slot.piece == piece and slot.is_held_for(ticket))
  for edit slot in @slots {
    if slot.piece == piece { slot.release(ticket) }
  }

  @slots.retain(slot => slot.holds.size > 0)
  was_held
}

pub fn Staging.release_request(edit self, ticket: Ticket) {
  // A request that ends gives up its own holds, and no others.
  claim every other: Ticket, piece: Piece {
    is_held(@slots, other, piece) == (is_held(old @slots, other, piece) and other != ticket)
  }

  for edit slot in @slots { slot.release(ticket) }
  @slots.retain(slot => slot.holds.size > 0)
}

fn Slot.is_held_for(self, ticket: Ticket) -> Bool { @holds.any(hold => hold.ticket == ticket) }

fn Slot.release(edit self, ticket: Ticket) {
  claim every other: Ticket {
    @is_held_for(other) == (old @is_held_for(other) and other != ticket)
  }

  @holds.retain(hold => hold.ticket != ticket)
}
