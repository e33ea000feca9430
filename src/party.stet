// The requests that are waiting for the same pieces.

pub type CallerId = Int

// Stands for one request. An older request has a lower number.
pub data Ticket { number: Int, caller: CallerId, made_at: MonotonicTime }

// The tickets are Frozen so that the stretches of a file can share one list.
pub type Party { pub readonly oldest: Ticket, pub readonly tickets: Frozen<List<Ticket>> }
  claim @tickets.has(@oldest) and every ticket in @tickets { @oldest.number <= ticket.number }
  claim every ticket: Ticket { @tickets.count_of(ticket) <= 1 }

pub fn Party.new(ticket: Ticket) -> Party {
  claim every each: Ticket { result.has(each) == (each == ticket) }

  Party { oldest: ticket, tickets: Frozen.of([ticket]) }
}

pub fn Party.has(self, ticket: Ticket) -> Bool { @tickets.has(ticket) }

spec fn Party.is_joined(self, before: Party, ticket: Ticket) -> Bool {
  not before.has(ticket)
    and every each: Ticket { @has(each) == (before.has(each) or each == ticket) }
}

// Adds a request to one party after another. It remembers the last, before and after, so that
// stretches that shared a list of tickets share the longer one too.
pub type Joiner { pub readonly ticket: Ticket, last: (Party, Party)? = none }
  claim if @last is some((before, after)) { after.is_joined(before, @ticket) }

pub fn Joiner.new(ticket: Ticket) -> Joiner { Joiner { ticket } }

// Returns none if the request is in the party already.
pub fn Joiner.join(edit self, party: Party) -> Party? {
  claim @ticket == old @ticket
  claim if result is some(larger) { larger.is_joined(party, @ticket) }

  if @last is some((before, after)) and before == party { return after }
  if party.has(@ticket) { return none }
  oldest = if @ticket.number < party.oldest.number { @ticket } else { party.oldest }
  larger = Party { oldest, tickets: Frozen.of(party.tickets.value + [@ticket]) }
  @last = (party, larger)
  larger
}

// Who is leaving the backlog.
pub type Leaver = request(Ticket) | caller(CallerId)

pub fn Leaver.has(self, ticket: Ticket) -> Bool {
  match self {
    :request(own) => ticket == own
    :caller(caller) => ticket.caller == caller
  }
}

// `rest` has just the others, and is none if there are none.
pub spec fn Leaver.leaves(self, party: Party, rest: Party?) -> Bool {
  every each: Ticket {
    (rest is some(others) and others.has(each)) == (party.has(each) and not @has(each))
  }
}

pub fn Party.without(self, leaver: Leaver) -> Party? {
  claim leaver.leaves(self, result)

  if not @tickets.any(ticket => leaver.has(ticket)) { return self }
  tickets = @tickets.filter(ticket => not leaver.has(ticket))
  Party { oldest: try tickets.min_by(ticket => ticket.number), tickets: Frozen.of(tickets) }
}

// How many requests are in any of the parties. Those of one file's stretches are mostly the same.
pub fn count_requests(take parties: List<Party>) -> Size {
  parties.dedup()
  var numbers = Set<Int>()
  for party in parties {
    for ticket in party.tickets { numbers.add(ticket.number) }
  }

  numbers.size
}
