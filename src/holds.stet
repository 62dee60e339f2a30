// The requests that are held, by the services that their visits still need. Of those with one
// route, the highest rank is the first to be clear, so finding a clear one never goes through a
// crowd.
import shared_state { Table, Visitor }
import ./backlog { Backlog, Ticket }

// No backlog is empty.
pub type Holds { routes: Table<List<Text>, Backlog> = Table() }

pub spec fn Holds.has(self, route: [Text], ticket: Ticket) -> Bool {
  opaque

  @routes.get(route) is some(backlog) and backlog.has(ticket)
}

pub fn Holds.new() -> Holds {
  claim every route: List<Text> {
    every ticket: Ticket { not result.has(route, ticket) }
  }

  Holds {}
}

pub fn Holds.visit_tables(edit self, edit visitor: Visitor) {
  claim every route: List<Text> {
    every ticket: Ticket { @has(route, ticket) == (old self).has(route, ticket) }
  }

  @routes.visit_with_rows(edit visitor, Backlog.visit_tables)
}

pub fn Holds.is_empty(self) -> Bool {
  claim every route: [Text] {
    every ticket: Ticket { not (result and @has(route, ticket)) }
  }

  not @routes.any((_, _) => true)  // A Table doesn't claim that its size counts its rows.
}

pub fn Holds.add(edit self, route: [Text], ticket: Ticket) {
  claim every key: List<Text> {
    every other: Ticket {
      @has(key, other) == ((old self).has(key, other) or (key == route and other == ticket))
    }
  }

  @routes.get_or_insert(route, Backlog()).add(ticket)
}

pub fn Holds.remove(edit self, route: [Text], ticket: Ticket) {
  claim every key: List<Text> {
    every other: Ticket {
      @has(key, other) == ((old self).has(key, other) and not (key == route and other == ticket))
    }
  }

  edit backlog = @routes.at_to_edit(route)
  backlog.remove(ticket)
  if backlog.is_empty() { @routes.remove(route) }
}

// Returns the first in line for each route that starts with this service.
pub fn Holds.firsts_for(self, service: Str) -> List<Ticket> {
  @routes
    .keys_where((route, _) => route[0] == service)
    .filter_map(route => @routes.at(route).next())
}
