// One shopper's connection: its visit, and the one command that it has in progress. The `require`
// lines keep a request from being started twice, and a reply from replacing another.
import ./backlog { Ticket }
import ./ids { ShopperId, WorkerId }
import ./protocol { Order, Reply }
import ./report { Work }
import ./visit { Visit }

// How long a shopper keeps its place after a failure, as someone looks for another card.
const retry_grace = 2m

pub data Hold {
  ticket: Ticket,
  number: Int,  // This gives the order in which holds began, since many may begin in one instant.
  is_arrival_counted: Bool,  // Its service has counted it already if it was held from the queue.
}

pub type Stage =
  | idle
  | queued(Ticket, payload: Text)
  | held(Hold, payload: Text)
  | running(WorkerId)
  | replied(Reply)

pub type Shopper {
  pub readonly id: ShopperId,
  name: Text,
  pub readonly visit: Visit? = none,
  pub readonly failed_visit: Visit? = none,  // the last visit, for as long as it may be retried
  pub readonly stage: Stage = :idle,
  pub readonly has_left: Bool = false,  // It may still have commands to be read, and hear replies.
}
  // A request waits in line at its visit's rank.
  claim if @stage is :queued(ticket, _) { @visit is some(visit) and ticket.rank == visit.rank }
  claim if @stage is :queued(ticket, _) { ticket.shopper == @id }

  // Only a visit that's under way, and has time left, is held. It's held at its rank too.
  claim if @stage is :held(hold, _) {
    @visit is some(visit)
      and visit.work.jobs > 0
      and visit.held_for < visit.max_hold
      and hold.ticket.rank == visit.rank
      and hold.ticket.shopper == @id
  }

  // A new visit ends the chance to retry the one before.
  claim @visit is none or @failed_visit is none

  // Nothing changes the rank of a visit that goes on.
  claim every method {
    if (old self).visit is some(was) and @visit is some(now) { now.rank == was.rank }
  }

  // Nothing gives a visit more time to be held.
  claim every method {
    if (old self).visit is some(was) and @visit is some(now) {
      now.max_hold == was.max_hold and now.held_for >= was.held_for
    }
  }

pub spec fn Shopper.may_be_held(self) -> Bool { @visit is some(visit) and visit.may_be_held() }

// A request goes from a queue or a hold to one worker, and from any of those to one reply. It goes
// from a hold back to a queue only once its visit can't be held again.
pub spec fn Shopper.follows(self, before: Shopper) -> Bool {
  match (before.stage, @stage) {
    (:queued(_, _) | :held(_, _), :running(_) | :replied(_)) => true
    (:running(_), :replied(_)) => true
    (:queued(_, was), :held(_, now)) => before.may_be_held() and now == was
    (:queued(_, was) | :held(_, was), :queued(_, now))
      if before.may_be_held() and not @may_be_held() => now == was
    (:queued(_, _), _) => @stage == before.stage and @may_be_held() == before.may_be_held()
    else => @stage == before.stage
  }
}

pub fn Shopper.new(id: ShopperId, name: Str) -> Shopper { Shopper { id, name } }

pub fn Shopper.current_visit(self) -> Visit { @visit else panic("the shopper has a visit") }

// Until this time, which may have passed, the shopper makes room for nobody.
pub fn Shopper.keeps_place_until(self) -> MonotonicTime {
  if @visit is not none { return MonotonicTime.distant_future() }
  failed_at = @failed_visit?.failed_at else return MonotonicTime.distant_past()
  failed_at + retry_grace
}

pub fn Shopper.begin(edit self, take visit: Visit) {
  require @visit is none

  @visit = visit
  @failed_visit = none
}

// Takes up the visit that failed, at the step that failed.
pub fn Shopper.retry(edit self, now: MonotonicTime) {
  require @visit is none

  var visit = @failed_visit.take() else panic("the shopper's last visit failed")
  visit.retry(now)
  @visit = visit
}

fn Shopper.new_ticket(self, now: MonotonicTime) -> Ticket {
  Ticket { shopper: @id, rank: @current_visit().rank, waiting_since: now }
}

pub fn Shopper.queue(edit self, payload: Str, now: MonotonicTime) -> Ticket {
  require @stage is :idle

  ticket = @new_ticket(now)
  @stage = :queued(ticket, payload)
  ticket
}

// Returns the request's ticket and its payload.
pub fn Shopper.leave_queue(edit self) -> (Ticket, Text) {
  :queued(ticket, payload) = replace(edit @stage, :idle) else panic("the shopper is queued")
  (ticket, payload)
}

pub fn Shopper.hold(
  edit self,
  payload: Str,
  now: MonotonicTime,
  number: Int,
  is_arrival_counted: Bool,
) -> Ticket {
  require @stage is :idle and @current_visit().may_be_held()

  ticket = @new_ticket(now)
  @stage = :held(Hold { ticket, number, is_arrival_counted }, payload)
  ticket
}

pub fn Shopper.current_hold(self) -> Hold {
  :held(hold, _) = @stage else panic("the shopper is held")
  hold
}

pub fn Shopper.is_held_too_long(self, now: MonotonicTime) -> Bool {
  @stage is :held(hold, _)
    and @visit is some(visit)
    and visit.held_for + (now - hold.ticket.waiting_since) >= visit.max_hold
}

// Counts the hold against the visit's time, and returns the request's payload.
pub fn Shopper.end_hold(edit self, now: MonotonicTime) -> Text {
  claim (old @stage) is :held(hold, _)
    and (old @visit) is some(was)
    and @visit is some(visit)
    and visit.held_for == was.held_for + (now - hold.ticket.waiting_since)

  :held(hold, payload) = replace(edit @stage, :idle) else panic("the shopper is held")
  edit visit = @visit else panic("the shopper has a visit")
  visit.count_hold(now - hold.ticket.waiting_since)
  payload
}

// Gives the queued request to a worker, and returns what to tell that worker.
pub fn Shopper.start(edit self, worker: WorkerId) -> Order {
  claim @visit is some(visit) and result.rank == visit.rank

  :queued(ticket, payload) =
    replace(edit @stage, :running(worker)) else panic("only a queued request is started")
  Order { shopper: @name, rank: ticket.rank, payload }
}

pub fn Shopper.leave(edit self) { @has_left = true }

pub fn Shopper.add_work(edit self, work: Work) {
  edit visit = @visit else panic("the shopper has a visit")
  visit.work.add(work)
}

pub fn Shopper.reply(edit self, take reply: Reply) {
  require @stage is not :replied(_)

  @stage = :replied(reply)
}

// Replies to a step other than the last, and moves on to the next.
pub fn Shopper.advance(edit self, take reply: Reply) {
  @reply(reply)
  edit visit = @visit else panic("the shopper has a visit")
  visit.advance()
}

pub fn Shopper.note_failure(edit self, now: MonotonicTime) {
  edit visit = @visit else panic("the shopper has a visit")
  visit.note_failure(now)
}

// Gives the visit its last reply, and returns it. One that failed is kept, for a retry.
pub fn Shopper.end_visit(edit self, take reply: Reply) -> Visit {
  @reply(reply)
  visit = @visit.take() else panic("the shopper has a visit")
  if @stage is :replied(:failed(_)) { @failed_visit = visit }
  visit
}

pub fn Shopper.take_reply(edit self) -> Reply? {
  :replied(reply) = copy @stage else return none
  @stage = :idle
  reply
}
