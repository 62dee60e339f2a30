// The terms in which the claims on Relay are written.
part of relay

// The shopper is waiting for this service, and holds this ticket.
spec fn Relay.is_queued(self, id: ShopperId, service: Text, ticket: Ticket) -> Bool {
  @shoppers.get(id) is some(shopper)
    and shopper.stage is :queued(held, _)
    and held == ticket
    and shopper.visit is some(visit)
    and visit.next_service() == service
}

// The shopper is waiting for this worker.
spec fn Relay.is_running(self, id: ShopperId, worker: WorkerId) -> Bool {
  @shoppers.get(id) is some(shopper) and shopper.stage is :running(given) and given == worker
}

spec fn Relay.rank_of(self, id: ShopperId) -> Rank? { @shoppers.get(id)?.visit?.rank }

spec fn Relay.keeps_rank(self, before: Relay, id: ShopperId) -> Bool {
  before.rank_of(id) is none or @rank_of(id) is none or @rank_of(id) == before.rank_of(id)
}

// The shopper is at the same stage as before, at the same step.
spec fn Relay.waits_as_in(self, before: Relay, id: ShopperId) -> Bool {
  was = before.shoppers.get(id) else return not @shoppers.has(id)
  @shoppers.get(id) is some(now)
    and now.id == was.id
    and now.stage == was.stage
    and now.visit?.next_service() == was.visit?.next_service()
    and @steps_left(id) == before.steps_left(id)
    and @rank_of(id) == before.rank_of(id)
}

// The shopper is still here at its rank, and its request has stayed put or moved toward its reply.
spec fn Relay.is_on_course(self, before: Relay, id: ShopperId) -> Bool {
  was = before.shoppers.get(id) else return true
  @shoppers.get(id) is some(now)
    and now.stage.follows(was.stage)
    and (now.visit is none or @rank_of(id) == before.rank_of(id))
}

spec fn Relay.steps_left(self, id: ShopperId) -> Int {
  shopper = @shoppers.get(id) else return 0
  if shopper.visit is some(visit) { visit.route().size } else { 0 }
}

// The shopper, who had this many steps to go, hears the outcome, and its visit moves on or ends.
spec fn Relay.is_told(self, id: ShopperId, outcome: Outcome, steps: Int) -> Bool {
  @shoppers.get(id) is some(shopper) and match outcome {
    :done(text) if steps == 1 =>
      shopper.stage == :replied(:finished(text)) and shopper.visit is none
    :done(text) => shopper.stage == :replied(:answer(text)) and @steps_left(id) == steps - 1
    :failed(text) => shopper.stage == :replied(:failed(text)) and shopper.visit is none
  }
}

spec fn Relay.has_ticket(self, name: Text, ticket: Ticket) -> Bool {
  @services.get(name) is some(service) and service.backlog.has(ticket)
}

spec fn Relay.has_lost_ticket(self, before: Relay, name: Text, ticket: Ticket) -> Bool {
  before.has_ticket(name, ticket) and not @has_ticket(name, ticket)
}

spec fn Relay.has_job(self, id: WorkerId, shopper: ShopperId) -> Bool {
  @workers.get(id) is some(worker) and worker.job is some(job) and job.shopper == shopper
}

// A shopper has one stage, so these two put each waiting request in exactly one place.
spec fn Relay.queues_match_shoppers(self) -> Bool {
  every name: Text {
    every ticket: Ticket {
      @has_ticket(name, ticket) == @is_queued(ticket.shopper, name, ticket)
    }
  }
}

spec fn Relay.jobs_match_shoppers(self) -> Bool {
  every worker: WorkerId {
    every shopper: ShopperId { @has_job(worker, shopper) == @is_running(shopper, worker) }
  }
}

spec fn Relay.ready_workers_are_free(self) -> Bool {
  every name: Text {
    every id: WorkerId {
      if @services.get(name) is some(service) and service.ready.has(id) {
        @workers.get(id) is some(worker) and worker.service == name and worker.job is none
      }
    }
  }
}

spec fn Relay.ids_are_issued(self) -> Bool {
  (every id: ShopperId {
    if @shoppers.get(id) is some(shopper) { shopper.id == id and Int(id) <= @last_id }
  })
    and (every id: WorkerId {
      if @workers.has(id) { Int(id) <= @last_id }
    })
}

spec fn Relay.cutoff_of(self, name: Text) -> Int { @services.get(name)?.gate.cutoff else 0 }

pub spec fn Relay.queues_respect_cutoffs(self) -> Bool {
  every name: Text {
    every ticket: Ticket {
      if @has_ticket(name, ticket) { ticket.rank >= @cutoff_of(name) }
    }
  }
}

// No service that the shopper's visit still needs would refuse it.
spec fn Relay.is_clear(self, id: ShopperId) -> Bool {
  @shoppers.get(id) is some(shopper)
    and shopper.visit is some(visit)
    and admission.is_clear(@services, visit.route(), visit.rank)
}

spec fn Relay.new_jobs_are_clear(self, before: Relay) -> Bool {
  every worker: WorkerId {
    every shopper: ShopperId {
      if @has_job(worker, shopper) and not before.has_job(worker, shopper) {
        @shoppers.get(shopper) is some(asker)
          and asker.visit is some(visit)
          and @workers.get(worker) is some(given)
          and visit.rank >= @cutoff_of(given.service)
          and @is_clear(shopper)
      }
    }
  }
}

spec fn Relay.has_no_new_job(self, before: Relay) -> Bool {
  every worker: WorkerId {
    every shopper: ShopperId {
      if @has_job(worker, shopper) { before.has_job(worker, shopper) }
    }
  }
}

// Requests may have been refused, but none has been queued or started, and no cutoff has moved.
spec fn Relay.has_only_shed(self, before: Relay) -> Bool {
  (every id: ShopperId { @is_on_course(before, id) })
    and @has_no_new_job(before)
    and every name: Text {
      @cutoff_of(name) == before.cutoff_of(name) and every ticket: Ticket {
        if @has_ticket(name, ticket) { before.has_ticket(name, ticket) }
      }
    }
}

// This isn't a plain claim on Relay, since helpers are called partway through a change. A new relay
// is consistent, and every pub method keeps it so. The same goes for `queues_respect_cutoffs`.
pub spec fn Relay.is_consistent(self) -> Bool {
  @queues_match_shoppers()
    and @jobs_match_shoppers()
    and @ready_workers_are_free()
    and @ids_are_issued()
}
