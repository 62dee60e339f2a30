// The state that all connections share. Nothing here waits or reads a clock, and each change runs
// on a draft, so one that panics leaves the state as it was.
import shared_state { SharedState, Table, Visitor }
import ./ids { ShopperId }
import ./journey { Journey }
import ./protocol { Reply }
import ./rank { Group }
import ./shopper { Shopper }
import ./visit { Visit }

pub shared port Shared = SharedState<Relay>

pub type Relay {
  journeys: Table<Text, Frozen<Journey>> = Table(),
  shoppers: Table<ShopperId, Shopper> = Table(),
  last_id: Int = 0,
}

pub fn Relay.new(journeys: [Journey]) -> Relay {
  var relay = Relay {}
  for journey in journeys { relay.journeys.put(journey.name, Frozen.of(journey)) }

  relay
}

pub fn Relay.visit_tables(edit self, edit visitor: Visitor) {
  @journeys.visit(edit visitor)
  @shoppers.visit(edit visitor)
}

pub fn Relay.add_shopper(edit self, name: Str) -> ShopperId {
  @last_id += 1
  @shoppers.put(ShopperId(@last_id), Shopper(ShopperId(@last_id), name))
  ShopperId(@last_id)
}

pub fn Relay.remove_shopper(edit self, id: ShopperId) { @shoppers.remove(id) }

pub fn Relay.begin(edit self, id: ShopperId, journey_name: Str, group: Group) -> Reply {
  if @shoppers.at(id).visit is not none { return :mistake(:visit_in_progress) }
  journey = @journeys.get(journey_name) else return :mistake(:unknown_journey)
  visit = Visit(journey, group)
  @shoppers.at_to_edit(id).begin(visit)
  :begun(visit.rank)
}
