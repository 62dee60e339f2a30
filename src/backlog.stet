// The requests that are waiting for one service's workers. The highest rank is served first, and
// equal ranks in order of arrival, so under overload it's the lowest ranks whose delays grow.
import shared_state { KeyQueue, Table, Visitor }
import ./ids { ShopperId }
import ./rank { Rank }

// A request's place in line. A shopper has one request at a time, so its id names the request.
pub data Ticket { shopper: ShopperId, rank: Rank, queued_at: MonotonicTime }

// There's a line for each rank that has a ticket, and none is empty.
pub type Backlog { lines: Table<Rank, KeyQueue<Ticket>> = Table() }

pub fn Backlog.new() -> Backlog { Backlog {} }

pub fn Backlog.visit_tables(edit self, edit visitor: Visitor) {
  @lines.visit_with_rows(edit visitor, (edit line, edit inner) => line.visit(edit inner))
}

pub fn Backlog.add(edit self, ticket: Ticket) {
  @lines.get_or_insert(ticket.rank, KeyQueue()).push_back(ticket)
}

pub fn Backlog.remove(edit self, ticket: Ticket) {
  edit line = @lines.at_to_edit(ticket.rank)
  line.remove(ticket)
  if line.is_empty() { @lines.remove(ticket.rank) }
}

pub fn Backlog.take_next(edit self) -> Ticket? {
  ticket = @first_of(try @lines.keys().max())
  @remove(ticket)
  ticket
}

fn Backlog.first_of(self, rank: Rank) -> Ticket {
  @lines.at(rank).first() else panic("an empty line is removed")
}

// Returns every ticket, in no particular order.
pub fn Backlog.tickets(self) -> List<Ticket> {
  @lines.keys().flat_map(rank => @lines.at(rank).keys())
}
