// How the relay holds a request that it would otherwise refuse, and how that hold ends.
part of relay

fn Relay.may_hold(self, id: ShopperId, reason: Reason) -> Bool {
  reason is :overloaded | :no_workers and @shoppers.at(id).current_visit().may_be_held()
}

fn Relay.hold(edit self, id: ShopperId, payload: Str, now: MonotonicTime, was_queued: Bool) {
  hold = Hold { ticket: @shoppers.at(id).new_ticket(now), number: @next_id(), was_queued }
  @shoppers.at_to_edit(id).hold(hold, payload)
  @holds.add(@shoppers.at(id).current_visit().route(), hold.ticket)
}

// Returns the request's payload. The caller has to start, queue or refuse it.
fn Relay.end_hold(edit self, id: ShopperId, now: MonotonicTime) -> Text {
  @holds.remove(@shoppers.at(id).current_visit().route(), @shoppers.at(id).current_hold().ticket)
  @shoppers.at_to_edit(id).end_hold(now)
}

// Returns the held request that this service's next ready worker should take, if it should take
// one.
fn Relay.next_held(self, service: Str) -> Ticket? {
  clear = @holds.firsts_for(service).filter(ticket => @refusal_of(ticket.shopper) is none)
  best =
    try clear.min_by(ticket => (-ticket.rank, @shoppers.at(ticket.shopper).current_hold().number))
  queued = @services.at(service).backlog.next() else return best
  if importance_of(best.rank) > importance_of(queued.rank) { best } else { none }
}

// Call this when a service has gained its first worker, or its cutoff may have fallen. That can
// clear requests that are held for any service.
fn Relay.resume_everywhere(edit self, edit tx: Tx, now: MonotonicTime) {
  if @holds.is_empty() { return }
  for service in @services.keys() { @resume(edit tx, service, now) }
}

// Gives clear held requests to the service's spare workers.
fn Relay.resume(edit self, edit tx: Tx, service: Str, now: MonotonicTime) {
  while @services.at(service).first_ready() is some(worker) and @next_held(service) is some(held) {
    was_queued = @shoppers.at(held.shopper).current_hold().was_queued
    payload = @end_hold(held.shopper, now)
    if not was_queued { @note_arrival(held.shopper, now) }
    ticket = @enqueue(held.shopper, payload, now)
    @start_job(edit tx, service, worker, ticket, now)
  }
}

// Returns them in no particular order.
fn Relay.held_shoppers(self) -> List<ShopperId> {
  if @holds.is_empty() { return [] }
  @shoppers.keys_where((_, shopper) => shopper.stage is :held(_, _))
}

// Treats each request whose visit has used up its hold as if it had just been asked.
fn Relay.expire_holds(edit self, edit tx: Tx, now: MonotonicTime) {
  if @holds.is_empty() { return }
  overdue = @shoppers.keys_where((_, shopper) => shopper.is_held_too_long(now))
  for id in overdue.sorted_by(id => @shoppers.at(id).current_hold().number) {
    match @refusal_of(id) {
      some(refusal) => @withdraw(edit tx, id, refusal)
      none => {
        payload = @end_hold(id, now)
        @admit(edit tx, id, payload, now)
      }
    }
  }
}
