// What the relay does with a shopper's commands, and when the shopper gives up on one.
part of relay

// Starts a command. The caller has to take its reply before it submits another.
pub fn Relay.submit(
  edit self,
  edit tx: Tx,
  id: ShopperId,
  command: ShopperCommand,
  group: Group,
  now: MonotonicTime,
) {
  require @shoppers.at(id).stage is :idle and not @is_on_offer(id)
  claim @shoppers.get(id) is some(shopper) and shopper.stage is not :idle
  claim every other: ShopperId { other == id or @is_on_course(old self, other) }

  // Rules 1, 11 and 12: a retry goes on at the step that failed, with the same rank and time to be
  // held.
  claim if command is :retry { @has_retried(old self, id) and @has_no_new_job(old self) }

  match command {
    :begin(journey) => @begin(id, journey, group, now)
    :ask(service, payload) => @ask(edit tx, id, service, payload, now)
    :retry => @retry(id, now)
  }
}

pub fn Relay.has_visit(self, id: ShopperId) -> Bool { @shoppers.at(id).visit is not none }

pub fn Relay.has_reply(self, id: ShopperId) -> Bool { @shoppers.at(id).stage is :replied(_) }

pub fn Relay.take_reply(edit self, id: ShopperId) -> Reply? {
  // A reply is taken once, and a request that has none yet is left as it is.
  claim match result {
    some(reply) =>
      (old @shoppers).at(id).stage == :replied(reply) and @shoppers.at(id).stage is :idle
    none => not (old self).has_reply(id) and @shoppers.at(id).stage == (old @shoppers).at(id).stage
  }

  claim every other: ShopperId { other == id or @is_on_course(old self, other) }

  @shoppers.at_to_edit(id).take_reply()
}

// The shopper has stopped waiting, so refuse the request that has no reply yet, and any that
// follow.
pub fn Relay.give_up(edit self, edit tx: Tx, id: ShopperId) {
  @shoppers.at_to_edit(id).leave()
  if @shoppers.at(id).stage is :queued(_, _) | :held(_, _) | :running(_) {
    @refuse_waiting(edit tx, id, @refusal_by_next_service(id, :left))
  }
}

fn Relay.begin(edit self, id: ShopperId, journey_name: Str, group: Group, now: MonotonicTime) {
  proved require @shoppers.get(id) is some(shopper) and shopper.stage is :idle
  claim @has_reply(id) and @keeps_rank(old self, id) and @has_no_new_job(old self)
  claim every other: ShopperId { other == id or @is_on_course(old self, other) }
  claim if (old self).queues_respect_cutoffs() { @queues_respect_cutoffs() }
  claim if (old self).is_consistent() { @is_consistent() }

  if @shoppers.at(id).visit is not none { return @correct(id, :visit_in_progress) }
  journey = @journeys.get(journey_name) else return @correct(id, :unknown_journey)
  visit = Visit(journey, group, now, @max_hold)
  @shoppers.at_to_edit(id).begin(visit)
  @tallies.at_to_edit(journey_name).begin_visit()
  match @refusal_of(id) {
    some(refusal) => @end_with_refusal(id, refusal)
    none => @shoppers.at_to_edit(id).reply(:begun(visit.rank))
  }
}

// Nothing is refused here. The request that follows is checked like any other.
fn Relay.retry(edit self, id: ShopperId, now: MonotonicTime) {
  proved require @shoppers.get(id) is some(shopper) and shopper.stage is :idle
  claim @has_retried(old self, id) and @has_only_moved(old self, id)
  claim if (old self).queues_respect_cutoffs() { @queues_respect_cutoffs() }
  claim if (old self).is_consistent() { @is_consistent() }

  if @shoppers.at(id).visit is not none { return @correct(id, :visit_in_progress) }
  visit = copy @shoppers.at(id).failed_visit else return @correct(id, :no_visit)
  @shoppers.at_to_edit(id).retry(now)
  @tallies.at_to_edit(visit.journey.name).reopen_visit(visit.work)
  @shoppers.at_to_edit(id).reply(:begun(visit.rank))
}

fn Relay.ask(
  edit self,
  edit tx: Tx,
  id: ShopperId,
  service: Str,
  payload: Str,
  now: MonotonicTime,
) {
  visit = copy @shoppers.at(id).visit else return @correct(id, :no_visit)
  if service != visit.next_service() { return @correct(id, :wrong_service) }
  match @refusal_of(id) {
    some(refusal) if @may_hold(id, refusal.reason) =>
      @hold(id, payload, now, is_arrival_counted: false)
    some(refusal) => @end_with_refusal(id, refusal)
    none => @admit(edit tx, id, payload, now)
  }
}

// Returns why this shopper's visit can't go on, if it can't.
fn Relay.refusal_of(self, id: ShopperId) -> Refusal? {
  claim if result is none { @is_clear(id) }

  if @shoppers.at(id).has_left { return @refusal_by_next_service(id, :left) }
  if @stops_at is not none { return @refusal_by_next_service(id, :shutting_down) }
  visit = @shoppers.at(id).current_visit()
  admission.first_refusal(@services, visit.route(), visit.rank)
}

fn Relay.correct(edit self, id: ShopperId, mistake: Mistake) {
  @shoppers.at_to_edit(id).reply(:mistake(mistake))
}
