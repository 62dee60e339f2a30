// Counts how the visits of one journey ended, and what became of the work that was done for them.

// Jobs that were given to workers, and how long the workers had them.
pub data Work { jobs: Size = 0, micros: Size = 0 }

pub fn Work.of_time(time: Duration) -> Work { Work { micros: time.micros() } }

pub fn Work.add(edit self, other: Work) {
  @jobs += other.jobs
  @micros += other.micros
}

fn Work.subtract(edit self, other: Work) {
  @jobs -= other.jobs
  @micros -= other.micros
}

pub type Ending = finished | failed | refused | abandoned

pub type Tally {
  pub readonly visits: Size = 0,
  pub readonly open: Size = 0,
  pub readonly finished: Size = 0,
  pub readonly turned_away: Size = 0,  // refused before any worker was troubled
  pub readonly cut_short: Size = 0,    // refused partway, which is what the relay is there to avoid
  pub readonly failed: Size = 0,
  pub readonly abandoned: Size = 0,
  pub readonly saved: Size = 0,  // finished, after being held
  pub readonly useful: Work = Work {},
  pub readonly wasted: Work = Work {},
}
  claim @visits == @open + @finished + @turned_away + @cut_short + @failed + @abandoned
  claim @saved <= @finished

pub fn Tally.new() -> Tally { Tally {} }

pub fn Tally.begin_visit(edit self) {
  @visits += 1
  @open += 1
}

pub fn Tally.end_visit(edit self, ending: Ending, work: Work, was_held: Bool) {
  claim @finished == old @finished + if ending is :finished { 1 } else { 0 }
  claim @saved == old @saved + if ending is :finished and was_held { 1 } else { 0 }

  // A visit's work is counted once, and as useful only if the visit finished.
  claim @useful.jobs + @wasted.jobs == old @useful.jobs + old @wasted.jobs + work.jobs
  claim @useful.micros + @wasted.micros == old @useful.micros + old @wasted.micros + work.micros
  claim if ending is :finished { @wasted == old @wasted } else { @useful == old @useful }

  @open -= 1
  match ending {
    :finished => @finished += 1
    :refused if work.jobs == 0 => @turned_away += 1
    :refused => @cut_short += 1
    :failed => @failed += 1
    :abandoned => @abandoned += 1
  }

  if ending is :finished and was_held { @saved += 1 }
  if ending is :finished { @useful.add(work) } else { @wasted.add(work) }
}

// Takes back the ending of a visit that failed with this work, so that it isn't counted twice.
pub fn Tally.reopen_visit(edit self, work: Work) {
  @failed -= 1
  @open += 1
  @wasted.subtract(work)
}

// Counts time that a worker spent on a job whose visit has already ended.
pub fn Tally.waste(edit self, work: Work) { @wasted.add(work) }

pub fn Tally.line(self, journey: Str, held: Size) -> Text {
  "journey {journey} visits={@visits} open={@open} finished={@finished}"
    + " turned_away={@turned_away} cut_short={@cut_short} failed={@failed} abandoned={@abandoned}"
    + " useful_jobs={@useful.jobs} useful_ms={@useful.micros / 1000}"
    + " wasted_jobs={@wasted.jobs} wasted_ms={@wasted.micros / 1000} held={held} saved={@saved}\n"
}
