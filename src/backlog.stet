// Requests that wait their turn, either in one service's queue, or held on one route (holds.stet).
// The highest rank is served first, and equal ranks in order of arrival, so under overload it's the
// lowest ranks whose delays grow.
import shared_state { KeyQueue, Table, Visitor }
import ./ids { ShopperId }
import ./rank { Rank }

// A request's place in line. A shopper has one request at a time, so its id names the request.
// It gets a new ticket each time that it's queued or held, so `waiting_since` covers just that
// wait.
pub data Ticket { shopper: ShopperId, rank: Rank, waiting_since: MonotonicTime }

// A KeyQueue doesn't claim that its size counts its keys, so `members` shows it.
type Line {
  queue: KeyQueue<Ticket> = KeyQueue(),
  members: ProofOnly<SpecSet<Ticket>> = proof_only(SpecSet<Ticket>()),
}
  claim @queue.size() == @members.size()
  claim every ticket: Ticket { @queue.has(ticket) == @members.has(ticket) }

fn Line.visit(edit self, edit visitor: Visitor) { @queue.visit(edit visitor) }

fn Line.add(edit self, ticket: Ticket) {
  @queue.push_back(ticket)
  @members = proof_only(@members.with_key(ticket))
}

fn Line.remove(edit self, ticket: Ticket) {
  @queue.remove(ticket)
  @members = proof_only(@members.without(ticket))
}

// A KeyQueue doesn't claim that it has its first key, so that's checked on every call.
fn Line.first(self) -> Ticket {
  claim @members.has(result)

  ticket = @queue.first() else panic("an empty line is removed")
  if not @queue.has(ticket) { panic("a queue has its first key") }
  ticket
}

// There's a line for each rank that has a ticket, and none is empty.
pub type Backlog { lines: Table<Rank, Line> = Table() }
  claim every rank: Rank {
    every ticket: Ticket {
      if @lines.get(rank) is some(line) and line.members.has(ticket) { ticket.rank == rank }
    }
  }

pub spec fn Backlog.has(self, ticket: Ticket) -> Bool {
  opaque

  @lines.get(ticket.rank) is some(line) and line.members.has(ticket)
}

pub fn Backlog.new() -> Backlog {
  claim every ticket: Ticket { not result.has(ticket) }

  Backlog {}
}

pub fn Backlog.visit_tables(edit self, edit visitor: Visitor) {
  claim every ticket: Ticket { @has(ticket) == (old self).has(ticket) }

  @lines.visit_with_rows(edit visitor, Line.visit)
}

pub fn Backlog.is_empty(self) -> Bool {
  claim if result {
    every ticket: Ticket { not @has(ticket) }
  }

  not @lines.any((_, _) => true)  // A Table doesn't claim that its size counts its rows.
}

pub fn Backlog.add(edit self, ticket: Ticket) {
  claim every other: Ticket { @has(other) == ((old self).has(other) or other == ticket) }

  @lines.get_or_insert(ticket.rank, Line {}).add(ticket)
}

pub fn Backlog.remove(edit self, ticket: Ticket) {
  claim every other: Ticket { @has(other) == ((old self).has(other) and other != ticket) }

  edit line = @lines.at_to_edit(ticket.rank)
  line.remove(ticket)
  if line.queue.is_empty() { @lines.remove(ticket.rank) }
}

pub fn Backlog.next(self) -> Ticket? {
  claim if result is some(next) { @has(next) }

  // Nobody is left waiting while a lower rank is served, or while nobody is.
  claim every ticket: Ticket {
    if @has(ticket) { result is some(next) and next.rank >= ticket.rank }
  }

  @lines.at(try @ranks().max()).first()
}

// Returns the ranks that have a ticket, in no particular order.
pub fn Backlog.ranks(self) -> List<Rank> {
  claim every ticket: Ticket {
    if @has(ticket) { result.has(ticket.rank) }
  }

  ranks = @lines.keys()
  prove every rank: Rank {
    if @lines.has(rank) { ranks.has(rank) }
  }

  ranks
}

pub fn Backlog.first_of(self, rank: Rank) -> Ticket? {
  claim if result is some(first) { @has(first) and first.rank == rank }
  claim every ticket: Ticket {
    if @has(ticket) and ticket.rank == rank { result is not none }
  }

  @lines.get(rank)?.first()
}

// Returns every ticket, in no particular order.
pub fn Backlog.tickets(self) -> List<Ticket> {
  @ranks().flat_map(rank => @lines.at(rank).queue.keys())
}
