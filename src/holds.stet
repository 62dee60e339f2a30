// The requests that are held, by the services that their visits still need. Of those with one
// route, the highest rank is the first to be clear, so finding a clear one never goes through a
// crowd.
import shared_state { Table, Visitor }
import ./backlog { Backlog, Ticket }

// No backlog is empty. A ticket's `queued_at` is when its hold began.
pub type Holds { routes: Table<List<Text>, Backlog> = Table() }

pub fn Holds.new() -> Holds { Holds {} }

pub fn Holds.visit_tables(edit self, edit visitor: Visitor) {
  @routes.visit_with_rows(edit visitor, Backlog.visit_tables)
}

pub fn Holds.is_empty(self) -> Bool { @routes.is_empty() }

pub fn Holds.add(edit self, route: [Text], ticket: Ticket) {
  @routes.get_or_insert(route, Backlog()).add(ticket)
}

pub fn Holds.remove(edit self, route: [Text], ticket: Ticket) {
  edit backlog = @routes.at_to_edit(route)
  backlog.remove(ticket)
  if backlog.is_empty() { @routes.remove(route) }
}

// Returns the first in line for each route that starts with this service.
pub fn Holds.firsts_for(self, service: Str) -> List<Ticket> {
  @routes
    .keys_where((route, _) => route[0] == service)
    .filter_map(route => @routes.at(route).next())
}
