// The terms in which the claims on Relay are written.
part of relay

// The shopper is waiting for this service, and holds this ticket.
spec fn Relay.is_queued(self, id: ShopperId, service: Text, ticket: Ticket) -> Bool {
  @shoppers.get(id) is some(shopper)
    and shopper.stage is :queued(held, _)
    and held == ticket
    and shopper.visit is some(visit)
    and visit.next_service() == service
}

spec fn Relay.is_held(self, id: ShopperId) -> Bool {
  @shoppers.get(id) is some(shopper) and shopper.stage is :held(_, _)
}

// The shopper is held with this ticket, and still needs these services.
spec fn Relay.is_held_for(self, id: ShopperId, route: [Text], ticket: Ticket) -> Bool {
  @shoppers.get(id) is some(shopper)
    and shopper.stage is :held(hold, _)
    and hold.ticket == ticket
    and shopper.visit is some(visit)
    and visit.route() == route
}

spec fn Relay.is_held_too_long(self, id: ShopperId, now: MonotonicTime) -> Bool {
  @shoppers.get(id) is some(shopper)
    and shopper.stage is :held(hold, _)
    and shopper.visit is some(visit)
    and visit.held_for + (now - hold.ticket.waiting_since) >= visit.max_hold
}

spec fn Relay.has_started(self, id: ShopperId) -> Bool {
  @shoppers.get(id) is some(shopper) and shopper.stage is :running(_)
}

// The shopper is waiting for this worker.
spec fn Relay.is_running(self, id: ShopperId, worker: WorkerId) -> Bool {
  @shoppers.get(id) is some(shopper) and shopper.stage is :running(given) and given == worker
}

spec fn Relay.rank_of(self, id: ShopperId) -> Rank? { @shoppers.get(id)?.visit?.rank }

spec fn Relay.keeps_rank(self, before: Relay, id: ShopperId) -> Bool {
  before.rank_of(id) is none or @rank_of(id) is none or @rank_of(id) == before.rank_of(id)
}

// The shopper is at the same stage as before, at the same step.
spec fn Relay.waits_as_in(self, before: Relay, id: ShopperId) -> Bool {
  was = before.shoppers.get(id) else return not @shoppers.has(id)
  @shoppers.get(id) is some(now)
    and now.id == was.id
    and now.stage == was.stage
    and identical(now.failed_visit, was.failed_visit)
    and (was.visit is none or @stands_as_in(before, id))
    and now.may_be_held() == was.may_be_held()
    and now.visit?.next_service() == was.visit?.next_service()
    and @steps_left(id) == before.steps_left(id)
    and @rank_of(id) == before.rank_of(id)
}

spec fn Relay.stands_as_in(self, before: Relay, id: ShopperId) -> Bool {
  before.shoppers.get(id)?.visit is some(was)
    and @shoppers.get(id)?.visit is some(now)
    and now.stands_as(was)
}

spec fn Relay.failed_visit_of(self, id: ShopperId) -> Visit? { @shoppers.get(id)?.failed_visit }

// The shopper may retry just what it could before.
spec fn Relay.keeps_failed_visit(self, before: Relay, id: ShopperId) -> Bool {
  identical(@failed_visit_of(id), before.failed_visit_of(id))
}

spec fn Relay.keeps_failed_visits(self, before: Relay) -> Bool {
  every id: ShopperId { @keeps_failed_visit(before, id) }
}

// The shopper may retry exactly if its worker said no, and then from where its visit stood.
spec fn Relay.may_retry_after(self, before: Relay, id: ShopperId, outcome: Outcome) -> Bool {
  match @failed_visit_of(id) {
    some(kept) =>
      outcome is :failed(_) and before.shoppers.get(id)?.visit is some(was) and kept.stands_as(was)
    none => outcome is :done(_)
  }
}

// The shopper has been told `begun` and has its failed visit back, or else it has been told why
// not.
spec fn Relay.has_retried(self, before: Relay, id: ShopperId) -> Bool {
  was = before.shoppers.get(id) else return false
  now = @shoppers.get(id) else return false
  now.failed_visit is none and match was.failed_visit {
    some(failed) => now.stage == :replied(:begun(failed.rank))
      and now.visit is some(visit)
      and visit.stands_as(failed)
      and visit.work == failed.work
    none => identical(now.visit, was.visit)
      and now.stage
        == :replied(:mistake(if was.visit is none { :no_visit } else { :visit_in_progress }))
  }
}

// The shopper is still here at its rank, and its request has stayed put or moved toward its reply.
spec fn Relay.is_on_course(self, before: Relay, id: ShopperId) -> Bool {
  was = before.shoppers.get(id) else return true
  @shoppers.get(id) is some(now)
    and now.follows(was)
    and (now.visit is none or @rank_of(id) == before.rank_of(id))
}

spec fn Relay.steps_left(self, id: ShopperId) -> Int {
  shopper = @shoppers.get(id) else return 0
  if shopper.visit is some(visit) { visit.route().size } else { 0 }
}

// The shopper, who had this many steps to go, hears the outcome, and its visit moves on or ends.
spec fn Relay.is_told(self, id: ShopperId, outcome: Outcome, steps: Int) -> Bool {
  @shoppers.get(id) is some(shopper) and match outcome {
    :done(text) if steps == 1 =>
      shopper.stage == :replied(:finished(text)) and shopper.visit is none
    :done(text) => shopper.stage == :replied(:answer(text)) and @steps_left(id) == steps - 1
    :failed(text) => shopper.stage == :replied(:failed(text)) and shopper.visit is none
  }
}

spec fn Relay.has_ticket(self, name: Text, ticket: Ticket) -> Bool {
  @services.get(name) is some(service) and service.backlog.has(ticket)
}

spec fn Relay.has_lost_ticket(self, before: Relay, name: Text, ticket: Ticket) -> Bool {
  before.has_ticket(name, ticket) and not @has_ticket(name, ticket)
}

spec fn Relay.is_ready(self, name: Text, id: WorkerId) -> Bool {
  @services.get(name) is some(service) and service.ready.has(id)
}

spec fn Relay.has_ready_workers_of(self, before: Relay) -> Bool {
  every name: Text {
    every id: WorkerId { @is_ready(name, id) == before.is_ready(name, id) }
  }
}

spec fn Relay.has_job(self, id: WorkerId, shopper: ShopperId) -> Bool {
  @workers.get(id) is some(worker) and worker.job is some(job) and job.shopper == shopper
}

// A shopper has one stage, so these three put each waiting request in exactly one place.
spec fn Relay.queues_match_shoppers(self) -> Bool {
  every name: Text {
    every ticket: Ticket {
      @has_ticket(name, ticket) == @is_queued(ticket.shopper, name, ticket)
    }
  }
}

spec fn Relay.holds_match_shoppers(self) -> Bool {
  every route: List<Text> {
    every ticket: Ticket {
      @holds.has(route, ticket) == @is_held_for(ticket.shopper, route, ticket)
    }
  }
}

spec fn Relay.jobs_match_shoppers(self) -> Bool {
  every worker: WorkerId {
    every shopper: ShopperId { @has_job(worker, shopper) == @is_running(shopper, worker) }
  }
}

spec fn Relay.ready_workers_are_free(self) -> Bool {
  every name: Text {
    every id: WorkerId {
      if @is_ready(name, id) {
        @workers.get(id) is some(worker) and worker.service == name and worker.job is none
      }
    }
  }
}

spec fn Relay.ids_are_issued(self) -> Bool {
  (every id: ShopperId {
    if @shoppers.get(id) is some(shopper) { shopper.id == id and Int(id) <= @last_id }
  })
    and (every id: WorkerId {
      if @workers.has(id) { Int(id) <= @last_id }
    })
}

spec fn Relay.cutoff_of(self, name: Text) -> Int { @services.get(name)?.gate.cutoff else 0 }

pub spec fn Relay.queues_respect_cutoffs(self) -> Bool {
  every name: Text {
    every ticket: Ticket {
      if @has_ticket(name, ticket) { ticket.rank >= @cutoff_of(name) }
    }
  }
}

// No service that the shopper's visit still needs would refuse it.
spec fn Relay.is_clear(self, id: ShopperId) -> Bool {
  @shoppers.get(id) is some(shopper)
    and shopper.visit is some(visit)
    and admission.is_clear(@services, visit.route(), visit.rank)
}

spec fn Relay.new_jobs_are_clear(self, before: Relay) -> Bool {
  every worker: WorkerId {
    every shopper: ShopperId {
      if @has_job(worker, shopper) and not before.has_job(worker, shopper) {
        @shoppers.get(shopper) is some(asker)
          and asker.visit is some(visit)
          and @workers.get(worker) is some(given)
          and visit.rank >= @cutoff_of(given.service)
          and @is_clear(shopper)
      }
    }
  }
}

spec fn Relay.has_no_new_job(self, before: Relay) -> Bool {
  every worker: WorkerId {
    every shopper: ShopperId {
      if @has_job(worker, shopper) { before.has_job(worker, shopper) }
    }
  }
}

// Requests may have been held or refused, but none has been queued or started, and no cutoff has
// moved.
spec fn Relay.has_only_held_or_refused(self, before: Relay) -> Bool {
  (every id: ShopperId { @is_on_course(before, id) })
    and @keeps_failed_visits(before)
    and @has_no_new_job(before)
    and every name: Text {
      @cutoff_of(name) == before.cutoff_of(name) and every ticket: Ticket {
        if @has_ticket(name, ticket) { before.has_ticket(name, ticket) }
      }
    }
}

spec fn Relay.has_workers(self, name: Text) -> Bool {
  @services.get(name) is some(service) and service.worker_count > 0
}

// Each service has the workers that it had, and admits the same ranks.
spec fn Relay.serves_as_in(self, before: Relay) -> Bool {
  (every name: Text {
    @cutoff_of(name) == before.cutoff_of(name) and @has_workers(name) == before.has_workers(name)
  }) and every id: WorkerId { @workers.get(id)?.service == before.workers.get(id)?.service }
}

// Nothing has happened to any shopper but this one, or to whom the services admit.
spec fn Relay.has_only_moved(self, before: Relay, id: ShopperId) -> Bool {
  @serves_as_in(before) and every other: ShopperId {
    other == id or identical(@shoppers.get(other), before.shoppers.get(other))
  }
}

// What Relay claims of every method's queues and jobs, said of part of a change.
spec fn Relay.keeps_rules(self, before: Relay) -> Bool {
  if before.queues_respect_cutoffs() and not @queues_respect_cutoffs() { return false }
  if not before.is_consistent() { return true }
  @is_consistent()
    and (every id: ShopperId { @is_on_course(before, id) })
    and (not before.queues_respect_cutoffs() or @new_jobs_are_clear(before))
}

// Holds may have ended, by the rules, and nothing has happened to anyone who wasn't held.
spec fn Relay.has_only_ended_holds(self, before: Relay) -> Bool {
  @serves_as_in(before)
    and (every id: ShopperId {
      if @is_held(id) or not before.is_held(id) {
        identical(@shoppers.get(id), before.shoppers.get(id))
      }
    })
    and (every id: ShopperId { @is_on_course(before, id) })
    and @keeps_failed_visits(before)
    and @keeps_rules(before)
}

// This isn't a plain claim on Relay, since helpers are called partway through a change. A new relay
// is consistent, and every pub method keeps it so. The same goes for `queues_respect_cutoffs`.
pub spec fn Relay.is_consistent(self) -> Bool {
  @queues_match_shoppers()
    and @holds_match_shoppers()
    and @jobs_match_shoppers()
    and @ready_workers_are_free()
    and @ids_are_issued()
}

// Ending holds disturbs no job that was started earlier in the same change.
proof fn holds_end_safely(first: Relay, second: Relay, third: Relay) {
  require second.keeps_rules(first), third.has_only_ended_holds(second)
  claim third.keeps_rules(first)
}
