// One service: its cutoff, its workers, and the requests that are waiting for them.
import shared_state { KeyQueue, Visitor }
import ./backlog { Backlog, Ticket }
import ./gate { Gate, Sample, Tuning }
import ./ids { WorkerId }

pub data Service {
  gate: Gate = Gate(),
  worker_count: Size = 0,                  // without those that have hung
  ready: KeyQueue<WorkerId> = KeyQueue(),  // the workers that have asked for a job
  backlog: Backlog = Backlog(),
}

pub fn Service.visit_tables(edit self, edit visitor: Visitor) {
  claim every worker: WorkerId { @ready.has(worker) == (old @ready).has(worker) }
  claim every ticket: Ticket { @backlog.has(ticket) == (old @backlog).has(ticket) }

  @ready.visit(edit visitor)
  @backlog.visit_tables(edit visitor)
}

pub fn Service.first_ready(self) -> WorkerId? {
  claim if result is some(worker) { @ready.has(worker) }

  worker = try @ready.first()
  if not @ready.has(worker) { panic("a queue has its first key") }  // KeyQueue doesn't claim it.
  worker
}

// Pairs the first ready worker with the next request, if there are both.
pub fn Service.next_pair(self) -> (WorkerId, Ticket)? {
  claim if result is some((worker, ticket)) { @ready.has(worker) and @backlog.has(ticket) }

  (try @first_ready(), try @backlog.next())
}

pub fn Service.sample(self) -> Sample {
  Sample { waiting: @backlog.tickets(), workers: @worker_count, idle_workers: @ready.size() }
}

// The caller has to hold or refuse the queued requests that are now below the cutoff.
pub fn Service.adjust_cutoff(edit self, now: MonotonicTime, tuning: Tuning) {
  @gate.adjust(@sample(), now, tuning)
}

pub fn Service.line(self, name: Str, blocking: Size, now: MonotonicTime) -> Text {
  sample = @sample()
  "service {name} cutoff={@gate.cutoff} workers={sample.workers} idle={sample.idle_workers}"
    + " waiting={sample.waiting.size} delay_ms={sample.longest_delay(now).ms()} blocking={blocking}\n"
}
