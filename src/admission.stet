// The one decision on whether a visit may go on. It's made as the visit begins, as it asks for each
// step, and when a queued request's turn comes. It also says whether a held request is clear, what
// becomes of it when its time runs out, and which service the report shows as blocking it.
import shared_state { Table }
import ./protocol { Refusal }
import ./rank { Rank }
import ./service { Service }

pub spec fn is_clear(services: Table<Text, Service>, route: [Text], rank: Rank) -> Bool {
  every name in route {
    services.get(name) is some(service) and service.worker_count > 0 and rank >= service.gate.cutoff
  }
}

// Returns the refusal of the first service on the route that wouldn't take a request of this rank.
pub fn first_refusal(services: Table<Text, Service>, route: [Text], rank: Rank) -> Refusal? {
  claim (result is none) == is_clear(services, route, rank)
  claim if result is some(refusal) and refusal.reason is :overloaded {
    services.get(refusal.service) is some(service) and rank < service.gate.cutoff
  }

  for name in route {
    service = services.at(name)
    if service.worker_count == 0 { return Refusal { reason: :no_workers, service: name } }
    if not service.gate.admits(rank) { return Refusal { reason: :overloaded, service: name } }
  }

  none
}

// Whoever a service admits outranks whoever it refuses for overload, whatever their routes.
pub proof fn nobody_is_passed_over(
  services: Table<Text, Service>,
  refused_route: [Text],
  refused_rank: Rank,
  admitted_route: [Text],
  admitted_rank: Rank,
) {
  claim if first_refusal(services, refused_route, refused_rank) returns decision {
    if decision is some(refusal) and refusal.reason is :overloaded {
      if admitted_route.has(refusal.service) and is_clear(services, admitted_route, admitted_rank) {
        admitted_rank > refused_rank
      }
    }
  }
}
