// How a request ends, with its worker's outcome or a refusal, and how that may end its visit.
part of relay

// Passes on what a worker made of the shopper's request.
fn Relay.answer(edit self, edit tx: Tx, id: ShopperId, outcome: Outcome, now: MonotonicTime) {
  claim @is_told(id, outcome, (old self).steps_left(id)) and @keeps_rank(old self, id)
  claim @may_retry_after(old self, id, outcome)
  claim @shoppers.get(id)?.id == (old @shoppers).get(id)?.id
  claim every other: ShopperId {
    other == id or identical(@shoppers.get(other), (old @shoppers).get(other))
  }

  is_last = @shoppers.at(id).current_visit().is_at_last_step()
  match outcome {
    :done(payload) if is_last => @end_visit(id, :finished, :finished(payload))
    :done(payload) => @shoppers.at_to_edit(id).advance(:answer(payload))
    :failed(payload) => {
      @shoppers.at_to_edit(id).note_failure(now)
      @end_visit(id, :failed, :failed(payload))
    }
  }

  tx.wake_all(reply_added.derive(Int(id)))
}

fn Relay.refusal_by_next_service(self, id: ShopperId, reason: Reason) -> Refusal {
  Refusal { reason, service: @shoppers.at(id).current_visit().next_service() }
}

// Refuses a request that's waiting. It's first taken from its queue, its hold or its worker, so
// that it can't be answered later.
fn Relay.refuse_waiting(edit self, edit tx: Tx, id: ShopperId, refusal: Refusal) {
  claim every name: Text {
    every ticket: Ticket {
      if @has_lost_ticket(old self, name, ticket) { ticket.shopper == (old @shoppers).at(id).id }
    }
  }

  claim @has_only_held_or_refused(old self) and @has_only_moved(old self, id) and @has_reply(id)
  claim if (old self).is_consistent() { @is_consistent() }

  service = @shoppers.at(id).current_visit().next_service()
  match @shoppers.at(id).stage {
    :queued(ticket, _) => @services.at_to_edit(service).backlog.remove(ticket)
    :held(hold, _) => @holds.remove(@shoppers.at(id).current_visit().route(), hold.ticket)
    :running(worker) => @workers.at_to_edit(worker).forget_shopper()
    :idle | :replied(_) => panic("only a request in progress is refused")
  }

  @end_with_refusal(id, refusal)
  tx.wake_all(reply_added.derive(Int(id)))
}

// Ends the visit of a shopper whose request isn't waiting anywhere. The report counts it as
// `abandoned` if the shopper left, and otherwise as `turned_away` or `cut_short`.
fn Relay.end_with_refusal(edit self, id: ShopperId, refusal: Refusal) {
  rank = @shoppers.at(id).current_visit().rank
  if refusal.reason is :overloaded {
    @services.at_to_edit(refusal.service).gate.note_refusal(rank)
  }

  @end_visit(id, if refusal.reason is :left { :abandoned } else { :refused }, :refused(refusal))
}

fn Relay.end_visit(edit self, id: ShopperId, ending: Ending, take reply: Reply) {
  // Rule 7: a visit counts as finished exactly if that's what its shopper is told.
  proved require (ending is :finished) == (reply is :finished(_))

  visit = @shoppers.at_to_edit(id).end_visit(reply)
  @tallies.at_to_edit(visit.journey.name).end_visit(ending, visit.work, visit.was_held)
}
