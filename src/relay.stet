// The state that all connections share. Nothing here waits or reads a clock, and each change runs
// on a draft, so one that panics leaves the state as it was.
part relay_claims
part relay_commands
part relay_endings
part relay_holds
part relay_places
part relay_queues
part relay_ticks
part relay_workers

import shared_state { KeyQueue, SharedState, Table, Tx, Visitor }
import tasks
import ./admission
import ./backlog { Ticket }
import ./gate { Cutoff, Tuning }
import ./holds { Holds }
import ./ids { ShopperId, WorkerId }
import ./journey { Journey }
import ./protocol { Mistake, Order, Outcome, Reason, Refusal, Reply, ShopperCommand }
import ./rank { Group, Rank, importance_of, max_rank }
import ./report { Ending, Tally, Work }
import ./service { Service }
import ./shopper { Shopper }
import ./visit { Visit }

pub shared port Shared = SharedState<Relay>

// A connection's task waits on one of these, derived from its id.
pub const reply_added = tasks.Notify.new()
pub const order_added = tasks.Notify.new()
pub const place_taken = tasks.Notify.new()

pub type Relay {
  tuning: Tuning,
  job_timeout: Duration,
  max_shoppers: Size,
  max_hold: Duration,
  stops_at: MonotonicTime? = none,  // This is set once a shutdown has begun.
  journeys: Table<Text, Frozen<Journey>> = Table(),
  tallies: Table<Text, Tally> = Table(),  // by journey
  services: Table<Text, Service> = Table(),
  shoppers: Table<ShopperId, Shopper> = Table(),
  holds: Holds = Holds(),
  offered: KeyQueue<ShopperId> = KeyQueue(),  // the shoppers whose places a new one may take
  workers: Table<WorkerId, Worker> = Table(),
  last_id: Int = 0,
}
  // Rule 1: a visit that goes on has the rank that it had.
  claim every pub method {
    if (old self).is_consistent() {
      every each: ShopperId { @keeps_rank(old self, each) }
    }
  }

  // Rule 2: no request is left in a queue below that service's cutoff.
  claim every pub method {
    if (old self).queues_respect_cutoffs() { @queues_respect_cutoffs() }
  }

  // Rules 2 and 4: none is given to a worker while that service, or a later one, would refuse it.
  claim every pub method {
    if (old self).is_consistent() and (old self).queues_respect_cutoffs() {
      @new_jobs_are_clear(old self)
    }
  }

  // Rule 3: each waiting request is in one queue, one hold or one worker's job, and nothing else is
  // there.
  claim every pub method {
    if (old self).is_consistent() { @is_consistent() }
  }

  // Rules 3 and 5: no request is dropped, goes to a second worker, or gets a second reply. The
  // methods that are left out claim the same for every shopper but their own, or the one who makes
  // room.
  claim every pub method except [submit, take_reply, add_shopper, remove_shopper] {
    if (old self).is_consistent() {
      every each: ShopperId { @is_on_course(old self, each) }
    }
  }

  // Rule 13: only a worker's outcome gives a shopper something to retry, and nothing alters that.
  claim every pub method except [finish_job] {
    if (old self).is_consistent() {
      every each: ShopperId {
        @failed_visit_of(each) is none or @keeps_failed_visit(old self, each)
      }
    }
  }

  // Rule 8: shoppers never have more than their places, whose number is fixed.
  claim @shoppers.size() <= @max_shoppers
  claim every pub method { @max_shoppers == old @max_shoppers }

  // Rule 9: only signing in takes a place.
  claim every pub method except [add_shopper] { @shoppers.size() <= (old @shoppers).size() }

pub fn Relay.new(
  journeys: [Journey],
  tuning: Tuning,
  job_timeout: Duration,
  max_shoppers: Size,
  max_hold: Duration = 0s,
) -> Relay {
  claim result.is_consistent() and result.queues_respect_cutoffs()
  claim result.max_shoppers == max_shoppers and result.shoppers.size() == 0

  var relay = Relay { tuning, job_timeout, max_shoppers, max_hold }
  for journey in journeys {
    relay.journeys.put(journey.name, Frozen.of(journey))
    relay.tallies.put(journey.name, Tally())
    for name in journey.steps { relay.services.put(name, Service {}) }
  }

  relay
}

pub fn Relay.visit_tables(edit self, edit visitor: Visitor) {
  @journeys.visit(edit visitor)
  @tallies.visit(edit visitor)
  @services.visit_with_rows(edit visitor, Service.visit_tables)
  @shoppers.visit(edit visitor)
  @holds.visit_tables(edit visitor)
  @offered.visit(edit visitor)
  @workers.visit(edit visitor)
  prove every id: ShopperId { identical(@shoppers.get(id), (old @shoppers).get(id)) }
  prove every id: WorkerId { identical(@workers.get(id), (old @workers).get(id)) }
  prove every name: Text { @services.has(name) == (old @services).has(name) }
  prove every name: Text {
    if @services.get(name) is some(now) and (old @services).get(name) is some(was) {
      every ticket: Ticket { now.backlog.has(ticket) == was.backlog.has(ticket) }
    }
  }

  prove every name: Text {
    if @services.get(name) is some(now) and (old @services).get(name) is some(was) {
      every id: WorkerId { now.ready.has(id) == was.ready.has(id) }
    }
  }
}

pub fn Relay.report(self, now: MonotonicTime) -> Text {
  var held = Map<Text, Int>(), blocking = Map<Text, Int>()
  for id in @held_shoppers() {
    visit = @shoppers.at(id).current_visit()
    held.increment(visit.journey.name)
    if admission.first_refusal(@services, visit.route(), visit.rank) is some(refusal) {
      blocking.increment(refusal.service)
    }
  }

  journeys =
    @tallies.keys().sorted().map(name => @tallies.at(name).line(name, held.get(name) else 0))
  services = @services.keys()
    .sorted()
    .map(name => @services.at(name).line(name, blocking.get(name) else 0, now))
  "{journeys.join("")}{services.join("")}end\n"
}

fn Relay.next_id(edit self) -> Int {
  @last_id += 1
  @last_id
}
