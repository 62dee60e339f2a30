// How a request joins a service's queue, and how it's taken out if it can't stay.
part of relay

fn Relay.admit(edit self, edit tx: Tx, id: ShopperId, payload: Str, now: MonotonicTime) {
  proved require @is_clear(id)
  claim @keeps_rank(old self, id) and @keeps_failed_visits(old self)
  claim @shoppers.get(id) is some(shopper) and shopper.stage is not :idle
  claim every other: ShopperId { other == id or @is_on_course(old self, other) }
  claim if (old self).is_consistent() and (old self).queues_respect_cutoffs() {
    @new_jobs_are_clear(old self)
  }

  claim if (old self).queues_respect_cutoffs() { @queues_respect_cutoffs() }
  claim if (old self).is_consistent() { @is_consistent() }

  service = @shoppers.at(id).current_visit().next_service()
  @note_arrival(id, now)
  prove if (old self).is_consistent() { @is_consistent() }
  _ = @enqueue(id, payload, now)
  prove if (old self).queues_respect_cutoffs() { @queues_respect_cutoffs() }
  @dispatch(edit tx, service, now)
}

fn Relay.note_arrival(edit self, id: ShopperId, now: MonotonicTime) {
  claim @serves_as_in(old self) and @has_ready_workers_of(old self)
  claim every name: Text {
    every ticket: Ticket {
      @has_ticket(name, ticket) == (old self).has_ticket(name, ticket)
    }
  }

  visit = @shoppers.at(id).current_visit()
  @services.at_to_edit(visit.next_service()).gate.note_arrival(visit.lead(now))
}

// This is the only way into a service's queue.
fn Relay.enqueue(edit self, id: ShopperId, payload: Str, now: MonotonicTime) -> Ticket {
  proved require @is_clear(id)
  claim @has_only_moved(old self, id) and @has_ready_workers_of(old self) and @is_clear(id)
  claim (old @shoppers).get(id) is some(was)
    and was.visit is some(visit)
    and result.shopper == was.id
    and @has_ticket(visit.next_service(), result)
    and @shoppers.get(id) is some(shopper)
    and shopper.stage is :queued(ticket, queued)
    and ticket == result
    and queued == payload
    and identical(shopper.visit, was.visit)
  claim if (old self).queues_respect_cutoffs() { @queues_respect_cutoffs() }
  claim if (old self).is_consistent() { @is_consistent() }

  ticket = @shoppers.at_to_edit(id).queue(payload, now)
  @services.at_to_edit(@shoppers.at(id).current_visit().next_service()).backlog.add(ticket)
  ticket
}

// Takes a request out of its queue, and holds it if it may, or else refuses it.
fn Relay.hold_or_refuse_queued(
  edit self,
  edit tx: Tx,
  id: ShopperId,
  refusal: Refusal,
  now: MonotonicTime,
) {
  claim every name: Text {
    every ticket: Ticket {
      if @has_lost_ticket(old self, name, ticket) { ticket.shopper == (old @shoppers).at(id).id }
    }
  }

  claim @has_only_held_or_refused(old self)
  claim if (old self).is_consistent() { @is_consistent() }

  if not @may_hold(id, refusal.reason) { return @refuse_waiting(edit tx, id, refusal) }
  (ticket, payload) = @shoppers.at_to_edit(id).leave_queue()
  @services.at_to_edit(@shoppers.at(id).current_visit().next_service()).backlog.remove(ticket)
  prove if (old self).is_consistent() { @is_consistent() }  // This shortens the search.
  @hold(id, payload, now, is_arrival_counted: true)
}

fn Relay.hold_or_refuse_all(
  edit self,
  edit tx: Tx,
  service: Str,
  reason: Reason,
  now: MonotonicTime,
) {
  @hold_or_refuse_below(edit tx, service, max_rank + 1, reason, now)
}

// Takes each request whose rank is below `cutoff` out of the service's queue.
fn Relay.hold_or_refuse_below(
  edit self,
  edit tx: Tx,
  service: Str,
  cutoff: Cutoff,
  reason: Reason,
  now: MonotonicTime,
) {
  claim if (old self).is_consistent() {
    every ticket: Ticket {
      if @has_lost_ticket(old self, service, ticket) { ticket.rank < cutoff }
    }
  }

  claim every ticket: Ticket {
    if @has_ticket(service, ticket) { ticket.rank >= cutoff }
  }

  claim @has_only_held_or_refused(old self)
  claim if (old self).is_consistent() { @is_consistent() }

  ranks = @services.at(service).backlog.ranks()
  for at, rank in ranks {
    invariant every ticket: Ticket {
      if @has_ticket(service, ticket) { ticket.rank >= cutoff or ranks[at..].has(ticket.rank) }
    }

    invariant @has_only_held_or_refused(old self)
    invariant if (old self).is_consistent() { @is_consistent() }

    if rank < cutoff { @hold_or_refuse_rank(edit tx, service, rank, reason, now) }
  }
}

fn Relay.hold_or_refuse_rank(
  edit self,
  edit tx: Tx,
  service: Str,
  rank: Rank,
  reason: Reason,
  now: MonotonicTime,
) {
  claim if (old self).is_consistent() {
    every ticket: Ticket {
      if @has_lost_ticket(old self, service, ticket) { ticket.rank == rank }
    }
  }

  claim every ticket: Ticket {
    if @has_ticket(service, ticket) { ticket.rank != rank }
  }

  claim @has_only_held_or_refused(old self)
  claim if (old self).is_consistent() { @is_consistent() }

  while @services.at(service).backlog.first_of(rank) is some(ticket) {
    invariant if (old self).is_consistent() {
      every lost: Ticket {
        if @has_lost_ticket(old self, service, lost) { lost.rank == rank }
      }
    }

    invariant @has_only_held_or_refused(old self)
    invariant if (old self).is_consistent() { @is_consistent() }

    @hold_or_refuse_queued(edit tx, ticket.shopper, Refusal { reason, service }, now)
  }
}
