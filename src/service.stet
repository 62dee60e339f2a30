// One service: its workers, and the requests that are waiting for them.
import shared_state { KeyQueue, Visitor }
import ./backlog { Backlog, Ticket }
import ./ids { WorkerId }

pub data Service {
  worker_count: Size = 0,
  ready: KeyQueue<WorkerId> = KeyQueue(),  // the workers that have asked for a job
  backlog: Backlog = Backlog(),
}

pub fn Service.visit_tables(edit self, edit visitor: Visitor) {
  @ready.visit(edit visitor)
  @backlog.visit_tables(edit visitor)
}

// Pairs the first ready worker with the next request, if there are both.
pub fn Service.take_pair(edit self) -> (WorkerId, Ticket)? {
  worker = try @ready.first()
  ticket = try @backlog.take_next()
  @ready.remove(worker)
  (worker, ticket)
}
