// How the relay holds a request that it would otherwise refuse, and how that hold ends.
part of relay

fn Relay.may_hold(self, id: ShopperId, reason: Reason) -> Bool {
  reason is :overloaded | :no_workers and @shoppers.at(id).current_visit().may_be_held()
}

fn Relay.hold(edit self, id: ShopperId, payload: Str, now: MonotonicTime) {
  hold = Hold { ticket: @shoppers.at(id).new_ticket(now), number: @next_id() }
  @shoppers.at_to_edit(id).hold(hold, payload)
  @holds.add(@shoppers.at(id).current_visit().route(), hold.ticket)
}

// Returns the request's payload. The caller has to start, queue or refuse it.
fn Relay.end_hold(edit self, id: ShopperId, now: MonotonicTime) -> Text {
  @holds.remove(@shoppers.at(id).current_visit().route(), @shoppers.at(id).current_hold().ticket)
  @shoppers.at_to_edit(id).end_hold(now)
}

// Returns them in no particular order.
fn Relay.held_shoppers(self) -> List<ShopperId> {
  if @holds.is_empty() { return [] }
  @shoppers.keys_where((_, shopper) => shopper.stage is :held(_, _))
}

// Treats each request whose visit has used up its hold as if it had just been asked.
fn Relay.expire_holds(edit self, edit tx: Tx, now: MonotonicTime) {
  if @holds.is_empty() { return }
  overdue = @shoppers.keys_where((_, shopper) => shopper.is_held_too_long(now))
  for id in overdue.sorted_by(id => @shoppers.at(id).current_hold().number) {
    match @refusal_of(id) {
      some(refusal) => @withdraw(edit tx, id, refusal)
      none => {
        payload = @end_hold(id, now)
        @admit(edit tx, id, payload, now)
      }
    }
  }
}
