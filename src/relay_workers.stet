// What the relay does for workers. A worker has one job at a time.
part of relay

// `shopper` is none once nobody is waiting for the answer.
type Job { shopper: ShopperId?, journey: Text, started_at: MonotonicTime }

// A busy worker owes the relay its next line. An absent one has owed it too long, or is leaving.
type Presence = ready | busy(since: MonotonicTime) | absent

type Worker { service: Text, presence: Presence = :absent, job: Job? = none, unsent: Order? = none }

fn Worker.forget_shopper(edit self) {
  edit job = @job else panic("a running request's worker has a job")
  job.shopper = none
}

// Returns none if no journey needs this service.
pub fn Relay.add_worker(edit self, edit tx: Tx, service: Str, now: MonotonicTime) -> WorkerId? {
  if not @services.has(service) { return none }
  id = WorkerId(@next_id())
  @workers.put(id, Worker { service })
  @set_presence(id, :busy(now))
  @resume_everywhere(edit tx, now)
  id
}

// A service counts only the workers that aren't absent.
fn Relay.set_presence(edit self, id: WorkerId, presence: Presence) {
  claim every shopper: ShopperId { @waits_as_in(old self, shopper) }
  claim every other: WorkerId {
    identical(@workers.get(other)?.job, (old @workers).get(other)?.job)
  }

  claim @has_only_held_or_refused(old self)
  claim if (old self).is_consistent() { @is_consistent() }

  edit worker = @workers.at_to_edit(id)
  edit service = @services.at_to_edit(worker.service)
  if worker.presence is not :absent { service.worker_count -= 1 }
  if presence is not :absent { service.worker_count += 1 }
  worker.presence = presence
}

fn Relay.mark_absent(edit self, edit tx: Tx, id: WorkerId, now: MonotonicTime) {
  claim @has_only_held_or_refused(old self)
  claim if (old self).is_consistent() { @is_consistent() }

  @set_presence(id, :absent)
  service = copy @workers.at(id).service
  if @services.at(service).worker_count == 0 {
    @hold_or_refuse_all(edit tx, service, :no_workers, now)
  }
}

pub fn Relay.remove_worker(edit self, edit tx: Tx, id: WorkerId, now: MonotonicTime) {
  if not @workers.has(id) { return }  // A cleanup may run twice.
  @mark_absent(edit tx, id, now)
  worker = copy @workers.at(id)
  if worker.job is some(job) {
    @count_time(job, now)

    // The job may have been done, so giving it to another worker could charge a card twice.
    if job.shopper is some(shopper) {
      @refuse_waiting(edit tx, shopper, @refusal_by_next_service(shopper, :worker_lost))
    }
  }

  prove if (old self).is_consistent() { @is_consistent() }
  prove every shopper: ShopperId {
    if (old self).is_consistent() { not @has_job(id, shopper) }
  }

  prove @workers.get(id) is some(left) and left.service == worker.service
  spec before = self
  @workers.remove(id)

  @services.at_to_edit(worker.service).ready.remove(id)
  prove every name: Text {
    every other: WorkerId {
      if @services.get(name) is some(after) and after.ready.has(other) {
        before.services.get(name) is some(was)
          and was.ready.has(other)
          and (other != id or name != worker.service)
      }
    }
  }

  prove every other: WorkerId {
    other == id or identical(@workers.get(other), before.workers.get(other))
  }

  prove if (old self).is_consistent() { @is_consistent() }
  prove @has_only_held_or_refused(old self)
}

pub fn Relay.mark_ready(edit self, edit tx: Tx, id: WorkerId, now: MonotonicTime) {
  require @workers.at(id).job is none

  was_absent = @workers.at(id).presence is :absent
  service = copy @workers.at(id).service
  @join_ready(id)
  @dispatch(edit tx, service, now)
  spec before = self
  if was_absent { @resume_everywhere(edit tx, now) } else { @resume(edit tx, service, now) }
  proof holds_end_safely(old self, before, self)
}

fn Relay.join_ready(edit self, id: WorkerId) {
  proved require @workers.get(id) is some(worker) and worker.job is none
  claim @has_only_held_or_refused(old self)
  claim if (old self).is_consistent() { @is_consistent() }

  @set_presence(id, :ready)
  service = copy @workers.at(id).service
  spec before = self
  @services.at_to_edit(service).ready.push_back(id)
  prove every name: Text {
    every other: WorkerId {
      if @is_ready(name, other) {
        before.is_ready(name, other) or (name == service and other == id)
      }
    }
  }
}

pub fn Relay.has_order(self, id: WorkerId) -> Bool { @workers.at(id).unsent is not none }

pub fn Relay.take_order(edit self, id: WorkerId) -> Order? { @workers.at_to_edit(id).unsent.take() }

pub fn Relay.finish_job(
  edit self,
  edit tx: Tx,
  id: WorkerId,
  outcome: Outcome,
  now: MonotonicTime,
) {
  // The outcome goes to the shopper who was waiting for this worker, and to nobody else. If the
  // worker had hung, its coming back may start requests that were held.
  claim if (old self).is_consistent() {
    every shopper: ShopperId {
      if (old self).is_running(shopper, id) {
        @is_told(shopper, outcome, (old self).steps_left(shopper))
          and @may_retry_after(old self, shopper, outcome)
      } else {
        @waits_as_in(old self, shopper) or ((old self).is_held(shopper) and @has_started(shopper))
      }
    }
  }

  // Rule 13: it gives nobody else anything to retry.
  claim if (old self).is_consistent() {
    every shopper: ShopperId {
      (old self).is_running(shopper, id) or @keeps_failed_visit(old self, shopper)
    }
  }

  was_absent = @workers.at(id).presence is :absent
  @end_job(edit tx, id, outcome, now)
  if not was_absent { return }
  spec before = self
  @resume_everywhere(edit tx, now)
  proof holds_end_safely(old self, before, self)
}

fn Relay.end_job(edit self, edit tx: Tx, id: WorkerId, outcome: Outcome, now: MonotonicTime) {
  claim if (old self).is_consistent() {
    every shopper: ShopperId {
      if (old self).is_running(shopper, id) {
        @is_told(shopper, outcome, (old self).steps_left(shopper))
          and @may_retry_after(old self, shopper, outcome)
      } else {
        @waits_as_in(old self, shopper)
      }
    }
  }

  claim @has_no_new_job(old self)
  claim if (old self).queues_respect_cutoffs() { @queues_respect_cutoffs() }
  claim if (old self).is_consistent() {
    @is_consistent() and every each: ShopperId { @is_on_course(old self, each) }
  }

  @set_presence(id, :busy(now))
  job = @workers.at_to_edit(id).job.take() else panic("only a worker with a job finishes one")
  @count_time(job, now)
  if job.shopper is some(shopper) { @answer(edit tx, shopper, outcome, now) }
  prove if (old self).is_consistent() { @holds_match_shoppers() }
  prove if (old self).is_consistent() { @jobs_match_shoppers() }
}

fn Relay.count_time(edit self, job: Job, now: MonotonicTime) {
  claim every id: ShopperId { @waits_as_in(old self, id) }
  claim if (old self).holds_match_shoppers() { @holds_match_shoppers() }
  claim if (old self).is_consistent() { @is_consistent() }

  work = Work.of_time(now - job.started_at)
  match job.shopper {
    some(shopper) => @shoppers.at_to_edit(shopper).add_work(work)
    none => @tallies.at_to_edit(job.journey).waste(work)
  }
}

// Call this after adding a request or a ready worker to a service. It leaves the worker ready if a
// held request goes first.
fn Relay.dispatch(edit self, edit tx: Tx, service: Str, now: MonotonicTime) {
  claim @keeps_failed_visits(old self)
  claim every each: ShopperId { @is_on_course(old self, each) }
  claim if (old self).is_consistent() and (old self).queues_respect_cutoffs() {
    @new_jobs_are_clear(old self)
  }

  claim if (old self).queues_respect_cutoffs() { @queues_respect_cutoffs() }
  claim if (old self).is_consistent() { @is_consistent() }

  // A later service may have shut a visit out while its request was queued.
  while @services.at(service).next_pair() is some((id, ticket)) and @next_held(service) is none {
    invariant @has_only_held_or_refused(old self)

    refusal = @refusal_of(ticket.shopper) else return @start_job(edit tx, service, id, ticket, now)
    @hold_or_refuse_queued(edit tx, ticket.shopper, refusal, now)
  }
}

fn Relay.start_job(
  edit self,
  edit tx: Tx,
  service: Str,
  id: WorkerId,
  ticket: Ticket,
  now: MonotonicTime,
) {
  proved require @services.get(service) is some(row)
    and row.ready.has(id)
    and row.backlog.has(ticket)
  proved require @is_clear(ticket.shopper)
  claim @has_only_moved(old self, ticket.shopper) and @has_started(ticket.shopper)
  claim @keeps_failed_visits(old self)
  claim every each: ShopperId { @is_on_course(old self, each) }
  claim if (old self).is_consistent() and (old self).queues_respect_cutoffs() {
    @new_jobs_are_clear(old self)
  }

  claim if (old self).queues_respect_cutoffs() { @queues_respect_cutoffs() }
  claim if (old self).is_consistent() { @is_consistent() }

  @services.at_to_edit(service).backlog.remove(ticket)
  @services.at_to_edit(service).ready.remove(id)
  prove every name: Text {
    every other: WorkerId {
      if @is_ready(name, other) {
        (old self).is_ready(name, other) and (name != service or other != id)
      }
    }
  }

  edit shopper = @shoppers.at_to_edit(ticket.shopper)
  shopper.add_work(Work { jobs: 1 })

  edit worker = @workers.at_to_edit(id)
  worker.presence = :busy(now)  // It was ready, so it's already counted.
  worker.job = Job {
    shopper: ticket.shopper,
    journey: shopper.current_visit().journey.name,
    started_at: now,
  }

  worker.unsent = shopper.start(id)
  prove every other: WorkerId {
    other == id or identical(@workers.get(other), (old @workers).get(other))
  }

  tx.wake_all(order_added.derive(Int(id)))
}
