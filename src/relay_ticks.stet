// What the relay does as time passes.
part of relay

pub const tick_interval = 25ms

// How long the jobs in progress have to finish, once a shutdown has begun.
pub const shutdown_grace = 2s

// Call this every `tick_interval`.
pub fn Relay.tick(edit self, edit tx: Tx, now: MonotonicTime) {
  // Rule 11: no request stays held once its visit's time has run out.
  claim if (old self).is_consistent() {
    every id: ShopperId { not @is_held_too_long(id, now) }
  }

  @check_delays(edit tx, now)
  spec checked = self
  @resume_everywhere(edit tx, now)
  proof holds_end_safely(old self, checked, self)  // The rules hold after each of the three parts.
  spec resumed = self
  @expire_holds(edit tx, now)
  proof holds_end_safely(old self, resumed, self)
}

// Moves the cutoffs, and gives up on jobs and workers that are too slow.
fn Relay.check_delays(edit self, edit tx: Tx, now: MonotonicTime) {
  claim @keeps_rules(old self) and @keeps_failed_visits(old self)

  for name in @services.keys() { @adjust_cutoff(edit tx, name, now) }

  for id in @workers.keys() {
    job = @workers.at(id).job else continue
    if job.shopper is some(shopper) and now >= @deadline_of(job) {
      @refuse_waiting(edit tx, shopper, @refusal_by_next_service(shopper, :timed_out))
    }
  }

  // Visits that counted on a hung worker would be let in, only to be cut short.
  patience = max(@job_timeout, @tuning.max_delay)
  for id in @workers.keys() {
    invariant @has_no_new_job(old self) and @keeps_failed_visits(old self)
    invariant every each: ShopperId { @is_on_course(old self, each) }

    if @workers.at(id).presence is :busy(since) and now - since >= patience {
      @mark_absent(edit tx, id, now)
    }
  }
}

fn Relay.adjust_cutoff(edit self, edit tx: Tx, name: Str, now: MonotonicTime) {
  // Rule 2: whoever is refused or held is below the new cutoff, and whoever stays isn't.
  claim if (old self).is_consistent() {
    every ticket: Ticket {
      if @has_lost_ticket(old self, name, ticket) { ticket.rank < @cutoff_of(name) }
    }
  }

  claim every each: ShopperId { @is_on_course(old self, each) }
  claim @has_no_new_job(old self) and @keeps_failed_visits(old self)
  claim if (old self).queues_respect_cutoffs() { @queues_respect_cutoffs() }
  claim if (old self).is_consistent() { @is_consistent() }

  @services.at_to_edit(name).adjust_cutoff(now, @tuning)
  prove every other: Text {
    every ticket: Ticket {
      @has_ticket(other, ticket) == (old self).has_ticket(other, ticket)
    }
  }

  prove if (old self).is_consistent() { @is_consistent() }
  @hold_or_refuse_below(edit tx, name, @services.at(name).gate.cutoff, :overloaded, now)
}

fn Relay.deadline_of(self, job: Job) -> MonotonicTime {
  min(job.started_at + @job_timeout, @stops_at else MonotonicTime.distant_future())
}

// Refuses every request that no worker has yet, now and from here on.
pub fn Relay.shut_down(edit self, edit tx: Tx, now: MonotonicTime) {
  if @stops_at is not none { return }
  @stops_at = now + shutdown_grace
  for name in @services.keys() {
    invariant @has_only_held_or_refused(old self)
    invariant if (old self).is_consistent() { @is_consistent() }

    @hold_or_refuse_all(edit tx, name, :shutting_down, now)
  }

  for id in @held_shoppers() {
    invariant @has_only_held_or_refused(old self)

    @refuse_waiting(edit tx, id, @refusal_by_next_service(id, :shutting_down))
  }
}
