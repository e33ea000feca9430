// The requests that are waiting for the same pieces.

pub type CallerId = Int

// Stands for one request. An older request has a lower number.
pub data Ticket { number: Int, caller: CallerId, made_at: MonotonicTime }

// `rest` is Frozen so that the stretches of a file can share one list. A request that's alone has
// none, which makes the backlog much quicker to copy.
pub type Party { pub readonly oldest: Ticket, rest: Frozen<List<Ticket>>? = none }
  claim every ticket in others_in(@rest) { @oldest.number <= ticket.number and ticket != @oldest }
  claim every ticket: Ticket { others_in(@rest).count_of(ticket) <= 1 }

fn others_in(rest: Frozen<List<Ticket>>?) -> [Ticket] {
  if rest is some(tickets) { tickets.value } else { [] }
}

pub fn Party.new(ticket: Ticket) -> Party {
  claim every each: Ticket { result.has(each) == (each == ticket) }

  Party { oldest: ticket }
}

pub fn Party.has(self, ticket: Ticket) -> Bool { ticket == @oldest or others_in(@rest).has(ticket) }

pub fn Party.tickets(self) -> List<Ticket> {
  claim every ticket: Ticket { result.count_of(ticket) == Int(@has(ticket)) }

  [@oldest] + others_in(@rest)
}

// Returns none if there are no tickets.
fn party_of(tickets: [Ticket]) -> Party? {
  proved require every ticket: Ticket { tickets.count_of(ticket) <= 1 }
  claim every ticket: Ticket {
    (result is some(party) and party.has(ticket)) == tickets.has(ticket)
  }

  oldest = try tickets.min_by(ticket => ticket.number)
  others = tickets.filter(ticket => ticket != oldest)
  Party { oldest, rest: if others.is_empty() { none } else { Frozen.of(others) } }
}

spec fn Party.is_joined(self, before: Party, ticket: Ticket) -> Bool {
  not before.has(ticket)
    and every each: Ticket { @has(each) == (before.has(each) or each == ticket) }
}

// Adds a request to one party after another. It remembers the last, before and after, so that
// stretches that shared a list of tickets share the longer one too.
pub type Joiner { pub readonly ticket: Ticket, last: (Party, Party)? = none }
  claim if @last is some((before, after)) { after.is_joined(before, @ticket) }

pub fn Joiner.new(ticket: Ticket) -> Joiner { Joiner { ticket } }

// Returns none if the request is in the party already.
pub fn Joiner.join(edit self, party: Party) -> Party? {
  claim @ticket == old @ticket
  claim if result is some(larger) { larger.is_joined(party, @ticket) }

  if @last is some((before, after)) and before == party { return after }
  if party.has(@ticket) { return none }
  larger = try party_of(party.tickets() + [@ticket])
  @last = (party, larger)
  larger
}

// Who is leaving the backlog.
pub type Leaver = request(Ticket) | caller(CallerId)

pub fn Leaver.has(self, ticket: Ticket) -> Bool {
  match self {
    :request(own) => ticket == own
    :caller(caller) => ticket.caller == caller
  }
}

// `rest` has just the others, and is none if there are none.
pub spec fn Leaver.leaves(self, party: Party, rest: Party?) -> Bool {
  every each: Ticket {
    (rest is some(others) and others.has(each)) == (party.has(each) and not @has(each))
  }
}

pub fn Party.without(self, leaver: Leaver) -> Party? {
  claim leaver.leaves(self, result)

  if not leaver.has(@oldest) and not others_in(@rest).any(ticket => leaver.has(ticket)) {
    return self
  }

  party_of(@tickets().filter(ticket => not leaver.has(ticket)))
}

// How many requests are in any of the parties. Those of one file's stretches are mostly the same.
pub fn count_requests(take parties: List<Party>) -> Size {
  parties.dedup()
  var numbers = Set<Int>()
  for party in parties {
    for ticket in party.tickets() { numbers.add(ticket.number) }
  }

  numbers.size
}
