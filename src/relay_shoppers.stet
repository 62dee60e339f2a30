// What the relay does for shoppers.
part of relay

// Returns none if the shoppers' places are all taken, and none is on offer.
pub fn Relay.add_shopper(edit self, edit tx: Tx, name: Str) -> ShopperId? {
  // Rule 9: a free place is never refused, and a new shopper takes just one, of its own.
  claim if (old @shoppers).size() < @max_shoppers { result is not none }
  claim if (old self).is_consistent() {
    @shoppers.size() == min((old @shoppers).size() + 1, @max_shoppers)
  }

  claim if (old self).is_consistent() and result is some(id) {
    @has_shopper(id) and not (old self).has_shopper(id)
  }

  // Rules 3 and 10: at most one goes, only to make room, and with no visit or reply to lose.
  claim if (old self).is_consistent() {
    every each: ShopperId {
      if (old self).has_shopper(each)
          and not identical(@shoppers.get(each), (old @shoppers).get(each)) {
        (old self).is_between_visits(each)
          and (old @offered).first() == each
          and (old @shoppers).size() == @max_shoppers
          and result is not none
      }
    }
  }

  if @shoppers.size() >= @max_shoppers {
    silent = try @offered.first()
    if not @is_between_visits(silent) { panic("a shopper withdraws its offer before it acts") }
    @remove_shopper(edit tx, silent)
    tx.wake_all(place_taken.derive(Int(silent)))
  }

  id = ShopperId(@next_id())
  @shoppers.put(id, Shopper(id, name))
  id
}

pub fn Relay.remove_shopper(edit self, edit tx: Tx, id: ShopperId) {
  claim every other: ShopperId { other == id or @is_on_course(old self, other) }

  // Rule 9: its place is free again, whatever it was doing.
  claim @shoppers.size() == (old @shoppers).size() - if (old self).has_shopper(id) { 1 } else { 0 }

  if not @shoppers.has(id) { return }  // A cleanup may run twice.
  @give_up(edit tx, id)
  if @shoppers.at(id).visit is some(visit) {
    @tallies.at_to_edit(visit.journey.name).end_visit(:abandoned, visit.work, visit.was_held)
  }

  @offered.remove(id)
  @shoppers.remove(id)
}

pub fn Relay.has_shopper(self, id: ShopperId) -> Bool { @shoppers.has(id) }

fn Relay.is_between_visits(self, id: ShopperId) -> Bool {
  @shoppers.get(id) is some(shopper) and shopper.visit is none and shopper.stage is :idle
}

pub fn Relay.keeps_place_until(self, id: ShopperId) -> MonotonicTime {
  @shoppers.at(id).keeps_place_until()
}

// Lets a new shopper take this one's place, until `withdraw_offer`.
pub fn Relay.offer_place(edit self, id: ShopperId, now: MonotonicTime) {
  require @is_between_visits(id) and now >= @keeps_place_until(id)

  @offered.push_back(id)
}

pub fn Relay.is_on_offer(self, id: ShopperId) -> Bool { @offered.has(id) }

pub fn Relay.withdraw_offer(edit self, id: ShopperId) { @offered.remove(id) }

// Starts a command. The caller has to take its reply before it submits another.
pub fn Relay.submit(
  edit self,
  edit tx: Tx,
  id: ShopperId,
  command: ShopperCommand,
  group: Group,
  now: MonotonicTime,
) {
  require @shoppers.at(id).stage is :idle and not @is_on_offer(id)
  claim @shoppers.get(id) is some(shopper) and shopper.stage is not :idle
  claim every other: ShopperId { other == id or @is_on_course(old self, other) }

  // Rules 1, 11 and 12: a retry goes on at the step that failed, with the same rank and time to be
  // held.
  claim if command is :retry { @has_retried(old self, id) and @has_no_new_job(old self) }

  match command {
    :begin(journey) => @begin(id, journey, group, now)
    :ask(service, payload) => @ask(edit tx, id, service, payload, now)
    :retry => @retry(id, now)
  }
}

pub fn Relay.has_visit(self, id: ShopperId) -> Bool { @shoppers.at(id).visit is not none }

pub fn Relay.has_reply(self, id: ShopperId) -> Bool { @shoppers.at(id).stage is :replied(_) }

pub fn Relay.take_reply(edit self, id: ShopperId) -> Reply? {
  // A reply is taken once, and a request that has none yet is left as it is.
  claim match result {
    some(reply) =>
      (old @shoppers).at(id).stage == :replied(reply) and @shoppers.at(id).stage is :idle
    none => not (old self).has_reply(id) and @shoppers.at(id).stage == (old @shoppers).at(id).stage
  }

  claim every other: ShopperId { other == id or @is_on_course(old self, other) }

  @shoppers.at_to_edit(id).take_reply()
}

// The shopper has stopped waiting, so refuse the request that has no reply yet, and any that
// follow.
pub fn Relay.give_up(edit self, edit tx: Tx, id: ShopperId) {
  @shoppers.at_to_edit(id).leave()
  if @shoppers.at(id).stage is :queued(_, _) | :held(_, _) | :running(_) {
    @refuse(edit tx, id, :left)
  }
}

fn Relay.begin(edit self, id: ShopperId, journey_name: Str, group: Group, now: MonotonicTime) {
  proved require @shoppers.get(id) is some(shopper) and shopper.stage is :idle
  claim @has_reply(id) and @keeps_rank(old self, id) and @has_no_new_job(old self)
  claim every other: ShopperId { other == id or @is_on_course(old self, other) }
  claim if (old self).queues_respect_cutoffs() { @queues_respect_cutoffs() }
  claim if (old self).is_consistent() { @is_consistent() }

  if @shoppers.at(id).visit is not none { return @correct(id, :visit_in_progress) }
  journey = @journeys.get(journey_name) else return @correct(id, :unknown_journey)
  visit = Visit(journey, group, now, @max_hold)
  @shoppers.at_to_edit(id).begin(visit)
  @tallies.at_to_edit(journey_name).begin_visit()
  match @refusal_of(id) {
    some(refusal) => @turn_away(id, refusal)
    none => @shoppers.at_to_edit(id).reply(:begun(visit.rank))
  }
}

// Nothing is refused here. The request that follows is checked like any other.
fn Relay.retry(edit self, id: ShopperId, now: MonotonicTime) {
  proved require @shoppers.get(id) is some(shopper) and shopper.stage is :idle
  claim @has_retried(old self, id) and @has_only_moved(old self, id)
  claim if (old self).queues_respect_cutoffs() { @queues_respect_cutoffs() }
  claim if (old self).is_consistent() { @is_consistent() }

  if @shoppers.at(id).visit is not none { return @correct(id, :visit_in_progress) }
  visit = copy @shoppers.at(id).failed_visit else return @correct(id, :no_visit)
  @shoppers.at_to_edit(id).retry(now)
  @tallies.at_to_edit(visit.journey.name).reopen_visit(visit.work)
  @shoppers.at_to_edit(id).reply(:begun(visit.rank))
}

fn Relay.ask(
  edit self,
  edit tx: Tx,
  id: ShopperId,
  service: Str,
  payload: Str,
  now: MonotonicTime,
) {
  visit = copy @shoppers.at(id).visit else return @correct(id, :no_visit)
  if service != visit.next_service() { return @correct(id, :wrong_service) }
  match @refusal_of(id) {
    some(refusal) if @may_hold(id, refusal.reason) => @hold(id, payload, now, was_queued: false)
    some(refusal) => @turn_away(id, refusal)
    none => @admit(edit tx, id, payload, now)
  }
}

// Returns why this shopper's visit can't go on, if it can't.
fn Relay.refusal_of(self, id: ShopperId) -> Refusal? {
  claim if result is none { @is_clear(id) }

  visit = @shoppers.at(id).current_visit()
  if @shoppers.at(id).has_left {
    return Refusal { reason: :left, service: visit.next_service() }
  }

  if @stops_at is not none {
    return Refusal { reason: :shutting_down, service: visit.next_service() }
  }

  admission.first_refusal(@services, visit.route(), visit.rank)
}

fn Relay.admit(edit self, edit tx: Tx, id: ShopperId, payload: Str, now: MonotonicTime) {
  proved require @is_clear(id)
  claim @keeps_rank(old self, id) and @keeps_failed_visits(old self)
  claim @shoppers.get(id) is some(shopper) and shopper.stage is not :idle
  claim every other: ShopperId { other == id or @is_on_course(old self, other) }
  claim if (old self).is_consistent() and (old self).queues_respect_cutoffs() {
    @new_jobs_are_clear(old self)
  }

  claim if (old self).queues_respect_cutoffs() { @queues_respect_cutoffs() }
  claim if (old self).is_consistent() { @is_consistent() }

  service = @shoppers.at(id).current_visit().next_service()
  @note_arrival(id, now)
  prove if (old self).is_consistent() { @is_consistent() }
  _ = @enqueue(id, payload, now)
  prove if (old self).queues_respect_cutoffs() { @queues_respect_cutoffs() }
  @dispatch(edit tx, service, now)
}

fn Relay.note_arrival(edit self, id: ShopperId, now: MonotonicTime) {
  claim @serves_as_in(old self) and @has_ready_workers_of(old self)
  claim every name: Text {
    every ticket: Ticket {
      @has_ticket(name, ticket) == (old self).has_ticket(name, ticket)
    }
  }

  visit = @shoppers.at(id).current_visit()
  @services.at_to_edit(visit.next_service()).gate.note_arrival(visit.lead(now))
}

// This is the only way into a service's queue.
fn Relay.enqueue(edit self, id: ShopperId, payload: Str, now: MonotonicTime) -> Ticket {
  proved require @is_clear(id)
  claim @has_only_moved(old self, id) and @has_ready_workers_of(old self) and @is_clear(id)
  claim (old @shoppers).get(id) is some(was)
    and was.visit is some(visit)
    and result.shopper == was.id
    and @has_ticket(visit.next_service(), result)
    and @shoppers.get(id) is some(shopper)
    and shopper.stage is :queued(ticket, queued)
    and ticket == result
    and queued == payload
    and identical(shopper.visit, was.visit)
  claim if (old self).queues_respect_cutoffs() { @queues_respect_cutoffs() }
  claim if (old self).is_consistent() { @is_consistent() }

  ticket = @shoppers.at_to_edit(id).queue(payload, now)
  @services.at_to_edit(@shoppers.at(id).current_visit().next_service()).backlog.add(ticket)
  ticket
}

fn Relay.correct(edit self, id: ShopperId, mistake: Mistake) {
  @shoppers.at_to_edit(id).reply(:mistake(mistake))
}

// Passes on what a worker made of the shopper's request.
fn Relay.answer(edit self, edit tx: Tx, id: ShopperId, outcome: Outcome, now: MonotonicTime) {
  claim @is_told(id, outcome, (old self).steps_left(id)) and @keeps_rank(old self, id)
  claim @may_retry_after(old self, id, outcome)
  claim @shoppers.get(id)?.id == (old @shoppers).get(id)?.id
  claim every other: ShopperId {
    other == id or identical(@shoppers.get(other), (old @shoppers).get(other))
  }

  is_last = @shoppers.at(id).current_visit().is_at_last_step()
  match outcome {
    :done(payload) if is_last => @end_visit(id, :finished, :finished(payload))
    :done(payload) => @shoppers.at_to_edit(id).advance(:answer(payload))
    :failed(payload) => {
      @shoppers.at_to_edit(id).pause_visit(now)
      @end_visit(id, :failed, :failed(payload))
    }
  }

  tx.wake_all(reply_added.derive(Int(id)))
}

// Refuses a request in the name of the service that it's waiting for.
fn Relay.refuse(edit self, edit tx: Tx, id: ShopperId, reason: Reason) {
  service = @shoppers.at(id).current_visit().next_service()
  @withdraw(edit tx, id, Refusal { reason, service })
}

// Refuses a request that's waiting. It's first taken from its queue, its hold or its worker, so
// that it can't be answered later.
fn Relay.withdraw(edit self, edit tx: Tx, id: ShopperId, refusal: Refusal) {
  claim every name: Text {
    every ticket: Ticket {
      if @has_lost_ticket(old self, name, ticket) { ticket.shopper == (old @shoppers).at(id).id }
    }
  }

  claim @has_only_shed(old self) and @has_only_moved(old self, id) and @has_reply(id)
  claim if (old self).is_consistent() { @is_consistent() }

  service = @shoppers.at(id).current_visit().next_service()
  match @shoppers.at(id).stage {
    :queued(ticket, _) => @services.at_to_edit(service).backlog.remove(ticket)
    :held(hold, _) => @holds.remove(@shoppers.at(id).current_visit().route(), hold.ticket)
    :running(worker) => @workers.at_to_edit(worker).forget_shopper()
    :idle | :replied(_) => panic("only a request in progress is refused")
  }

  @turn_away(id, refusal)
  tx.wake_all(reply_added.derive(Int(id)))
}

// Takes a request out of its queue, and holds it if it may, or else refuses it.
fn Relay.shed(edit self, edit tx: Tx, id: ShopperId, refusal: Refusal, now: MonotonicTime) {
  claim every name: Text {
    every ticket: Ticket {
      if @has_lost_ticket(old self, name, ticket) { ticket.shopper == (old @shoppers).at(id).id }
    }
  }

  claim @has_only_shed(old self)
  claim if (old self).is_consistent() { @is_consistent() }

  if not @may_hold(id, refusal.reason) { return @withdraw(edit tx, id, refusal) }
  (ticket, payload) = @shoppers.at_to_edit(id).leave_queue()
  @services.at_to_edit(@shoppers.at(id).current_visit().next_service()).backlog.remove(ticket)
  prove if (old self).is_consistent() { @is_consistent() }  // This shortens the search.
  @hold(id, payload, now, was_queued: true)
}

fn Relay.shed_backlog(edit self, edit tx: Tx, service: Str, reason: Reason, now: MonotonicTime) {
  @shed_below(edit tx, service, max_rank + 1, reason, now)
}

// Sheds each request in the service's queue whose rank is below `cutoff`.
fn Relay.shed_below(
  edit self,
  edit tx: Tx,
  service: Str,
  cutoff: Cutoff,
  reason: Reason,
  now: MonotonicTime,
) {
  claim if (old self).is_consistent() {
    every ticket: Ticket {
      if @has_lost_ticket(old self, service, ticket) { ticket.rank < cutoff }
    }
  }

  claim every ticket: Ticket {
    if @has_ticket(service, ticket) { ticket.rank >= cutoff }
  }

  claim @has_only_shed(old self)
  claim if (old self).is_consistent() { @is_consistent() }

  ranks = @services.at(service).backlog.ranks()
  for at, rank in ranks {
    invariant every ticket: Ticket {
      if @has_ticket(service, ticket) { ticket.rank >= cutoff or ranks[at..].has(ticket.rank) }
    }

    invariant @has_only_shed(old self)
    invariant if (old self).is_consistent() { @is_consistent() }

    if rank < cutoff { @shed_rank(edit tx, service, rank, reason, now) }
  }
}

fn Relay.shed_rank(
  edit self,
  edit tx: Tx,
  service: Str,
  rank: Rank,
  reason: Reason,
  now: MonotonicTime,
) {
  claim if (old self).is_consistent() {
    every ticket: Ticket {
      if @has_lost_ticket(old self, service, ticket) { ticket.rank == rank }
    }
  }

  claim every ticket: Ticket {
    if @has_ticket(service, ticket) { ticket.rank != rank }
  }

  claim @has_only_shed(old self)
  claim if (old self).is_consistent() { @is_consistent() }

  while @services.at(service).backlog.first_of(rank) is some(ticket) {
    invariant if (old self).is_consistent() {
      every lost: Ticket {
        if @has_lost_ticket(old self, service, lost) { lost.rank == rank }
      }
    }

    invariant @has_only_shed(old self)
    invariant if (old self).is_consistent() { @is_consistent() }

    @shed(edit tx, ticket.shopper, Refusal { reason, service }, now)
  }
}

fn Relay.turn_away(edit self, id: ShopperId, refusal: Refusal) {
  rank = @shoppers.at(id).current_visit().rank
  if refusal.reason is :overloaded {
    @services.at_to_edit(refusal.service).gate.note_refusal(rank)
  }

  @end_visit(id, if refusal.reason is :left { :abandoned } else { :refused }, :refused(refusal))
}

fn Relay.end_visit(edit self, id: ShopperId, ending: Ending, take reply: Reply) {
  // Rule 7: a visit counts as finished exactly if that's what its shopper is told.
  proved require (ending is :finished) == (reply is :finished(_))

  visit = @shoppers.at_to_edit(id).end_visit(reply)
  @tallies.at_to_edit(visit.journey.name).end_visit(ending, visit.work, visit.was_held)
}
