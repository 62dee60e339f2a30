// How the relay holds a request that it would otherwise refuse, and how that hold ends.
part of relay

fn Relay.may_hold(self, id: ShopperId, reason: Reason) -> Bool {
  reason is :overloaded | :no_workers and @shoppers.at(id).current_visit().may_be_held()
}

fn Relay.hold(
  edit self,
  id: ShopperId,
  payload: Str,
  now: MonotonicTime,
  is_arrival_counted: Bool,
) {
  claim @has_only_moved(old self, id) and @keeps_rank(old self, id)
  claim @shoppers.get(id) is some(shopper) and shopper.stage is :held(_, held) and held == payload
  claim @shoppers.get(id)?.id == (old @shoppers).get(id)?.id
  claim if (old self).is_consistent() { @is_consistent() }

  number = @next_id()
  ticket = @shoppers.at_to_edit(id).hold(payload, now, number, is_arrival_counted)
  @holds.add(@shoppers.at(id).current_visit().route(), ticket)
}

// Returns the request's payload. The caller has to start, queue or refuse it.
fn Relay.end_hold(edit self, id: ShopperId, now: MonotonicTime) -> Text {
  claim if (old self).is_consistent() { @is_consistent() }

  @holds.remove(@shoppers.at(id).current_visit().route(), @shoppers.at(id).current_hold().ticket)
  @shoppers.at_to_edit(id).end_hold(now)
}

// Returns the held request that this service's next ready worker should take, if it should take
// one.
fn Relay.next_held(self, service: Str) -> Ticket? {
  claim if result is some(next) { @is_clear(next.shopper) }

  clear = @holds.firsts_for(service).filter(ticket => @refusal_of(ticket.shopper) is none)
  best =
    try clear.min_by(ticket => (-ticket.rank, @shoppers.at(ticket.shopper).current_hold().number))
  queued = @services.at(service).backlog.next() else return best
  if importance_of(best.rank) > importance_of(queued.rank) { best } else { none }
}

// Call this when a service has gained its first worker, or its cutoff may have fallen. That can
// clear requests that are held for any service.
fn Relay.resume_everywhere(edit self, edit tx: Tx, now: MonotonicTime) {
  claim @has_only_ended_holds(old self)
  claim every id: ShopperId {
    if (old self).is_held(id) { @is_held(id) or @has_started(id) }
  }

  if @holds.is_empty() { return }
  for service in @services.keys() {
    invariant @has_only_ended_holds(old self)

    spec before = self
    @resume(edit tx, service, now)
    proof holds_end_safely(old self, before, self)
  }
}

// Gives clear held requests to the service's spare workers.
fn Relay.resume(edit self, edit tx: Tx, service: Str, now: MonotonicTime) {
  claim @has_only_ended_holds(old self)
  claim every id: ShopperId {
    if (old self).is_held(id) { @is_held(id) or @has_started(id) }
  }

  while @services.at(service).first_ready() is some(worker) and @next_held(service) is some(held) {
    invariant @has_only_ended_holds(old self)

    spec before = self
    @start_held(edit tx, service, worker, held.shopper, now)
    proof holds_end_safely(old self, before, self)
  }
}

// The request passes through the queue, ahead of what's there, so that every job starts one way.
fn Relay.start_held(
  edit self,
  edit tx: Tx,
  service: Str,
  worker: WorkerId,
  id: ShopperId,
  now: MonotonicTime,
) {
  require @shoppers.at(id).id == id and @shoppers.at(id).current_visit().next_service() == service
  proved require @services.get(service) is some(row) and row.ready.has(worker)
  proved require @is_clear(id)
  claim @has_only_ended_holds(old self)
  claim @has_only_moved(old self, id) and @has_started(id)

  ticket = @requeue(id, now, @shoppers.at(id).current_hold().is_arrival_counted)
  @start_job(edit tx, service, worker, ticket, now)
}

// Moves a held request to its queue.
fn Relay.requeue(edit self, id: ShopperId, now: MonotonicTime, is_arrival_counted: Bool) -> Ticket {
  proved require @is_clear(id)
  claim @has_only_moved(old self, id) and @is_clear(id)
  claim (old @shoppers).get(id) is some(was)
    and was.stage is :held(_, asked)
    and was.visit is some(visit)
    and result.shopper == was.id
    and @has_ticket(visit.next_service(), result)
    and @shoppers.get(id) is some(shopper)
    and shopper.stage == :queued(result, asked)
    and @rank_of(id) == visit.rank
    and not (shopper.may_be_held() and (old self).is_held_too_long(id, now))

  claim @has_ready_workers_of(old self)
  claim if (old self).queues_respect_cutoffs() { @queues_respect_cutoffs() }
  claim if (old self).is_consistent() { @is_consistent() }

  payload = @end_hold(id, now)
  if not is_arrival_counted { @note_arrival(id, now) }
  @enqueue(id, payload, now)
}

// Returns them in no particular order.
fn Relay.held_shoppers(self) -> List<ShopperId> {
  if @holds.is_empty() { return [] }
  @shoppers.keys_where((_, shopper) => shopper.stage is :held(_, _))
}

// Treats each request whose visit has used up its hold as if it had just been asked. Call this
// after `resume_everywhere`, which leaves no worker ready for the requests that it queues.
fn Relay.expire_holds(edit self, edit tx: Tx, now: MonotonicTime) {
  claim @has_only_ended_holds(old self)
  claim if (old self).is_consistent() {
    every id: ShopperId { not @is_held_too_long(id, now) }
  }

  overdue = @overdue_shoppers(now)
  for at, id in overdue {
    invariant @has_only_ended_holds(old self)
    invariant if (old self).is_consistent() {
      every other: ShopperId {
        if @is_held_too_long(other, now) { overdue[at..].has(other) }
      }
    }

    spec before = self
    @expire_hold(edit tx, id, now)
    proof holds_end_safely(old self, before, self)
  }
}

// Returns them in the order in which their holds began.
fn Relay.overdue_shoppers(self, now: MonotonicTime) -> List<ShopperId> {
  claim if @is_consistent() {
    every id: ShopperId {
      if @is_held_too_long(id, now) { result.has(id) }
    }
  }

  prove every id: ShopperId {
    if @is_consistent()
        and @shoppers.get(id) is some(shopper)
        and shopper.stage is :held(hold, _)
        and shopper.visit is some(visit) {
      @holds.has(visit.route(), hold.ticket)
    }
  }

  if @holds.is_empty() { return [] }
  overdue = @shoppers.keys_where((_, shopper) => shopper.is_held_too_long(now))
  prove every id: ShopperId {
    if @is_held_too_long(id, now) { overdue.has(id) }
  }

  overdue.sorted_by(id => @shoppers.at(id).current_hold().number)
}

fn Relay.expire_hold(edit self, edit tx: Tx, id: ShopperId, now: MonotonicTime) {
  require @shoppers.at(id).is_held_too_long(now)
  claim @has_only_ended_holds(old self) and not @is_held(id)

  match @refusal_of(id) {
    some(refusal) => @refuse_waiting(edit tx, id, refusal)
    none => _ = @requeue(id, now, is_arrival_counted: false)  // It arrives afresh.
  }
}
