// One service's cutoff, and how its queue delays move it.
//
// The backlog serves high ranks first, so a request that has waited too long marks the rank at
// which the workers ran out. The cutoff rises just past it, at once. It falls by a step for each
// calm window. The step is small while the workers are busy, because shoppers who are let in by
// mistake get partway through their visits before the cutoff comes back.
import ./backlog { Ticket }
import ./rank { Period, Rank, max_rank }

// The lowest rank that's admitted.
pub type Cutoff = Int where 0 <= it <= max_rank + 1

pub data Tuning { max_delay: Period, window: Period }

// A service at one moment.
pub data Sample { waiting: List<Ticket>, workers: Size, idle_workers: Size }

// What has been seen since the cutoff was last reviewed. Workers are summed over the samples.
type Window {
  opened_at: MonotonicTime,
  longest_delay: Duration = 0s,
  best_refused: Rank? = none,
  workers: Size = 0,
  idle_workers: Size = 0,
  arrivals: Size = 0,
  total_lead: Duration = 0s,
}

pub type Gate { pub readonly cutoff: Cutoff, window: Window }
  claim if @window.best_refused is some(rank) { rank < @cutoff }

pub fn Gate.new() -> Gate {
  Gate { cutoff: 0, window: Window { opened_at: MonotonicTime.distant_past() } }
}

pub fn Gate.admits(self, rank: Rank) -> Bool { rank >= @cutoff }

pub fn Gate.note_refusal(edit self, rank: Rank) {
  require not @admits(rank)

  @window.best_refused = max(rank, @window.best_refused else rank)
}

// `lead` is how long an admitted request's visit took to get here.
pub fn Gate.note_arrival(edit self, lead: Duration) {
  @window.arrivals += 1
  @window.total_lead += lead
}

pub fn Gate.adjust(edit self, sample: Sample, now: MonotonicTime, tuning: Tuning) {
  // No request that has waited too long is left waiting.
  claim every ticket in sample.waiting {
    if now - ticket.waiting_since > tuning.max_delay { ticket.rank < @cutoff }
  }

  // Nobody is newly shut out unless a request of at least their rank has waited too long.
  claim @cutoff <= old @cutoff or any ticket in sample.waiting {
    now - ticket.waiting_since > tuning.max_delay and ticket.rank + 1 == @cutoff
  }

  overdue = sample.waiting.filter(ticket => now - ticket.waiting_since > tuning.max_delay)
  if overdue.max_by(ticket => ticket.rank) is some(best) {
    @cutoff = max(@cutoff, best.rank + 1)
    @window = Window { opened_at: now }
    return
  }

  @window.add(sample, now)
  if now - @window.opened_at < max(tuning.window, @window.time_to_settle()) { return }
  if @window.longest_delay <= tuning.max_delay / 2 { @cutoff = @window.relaxed_cutoff() }
  @window = Window { opened_at: now }
}

pub fn Sample.longest_delay(self, now: MonotonicTime) -> Duration {
  @waiting.map(ticket => now - ticket.waiting_since).max() else 0s
}

fn Window.add(edit self, sample: Sample, now: MonotonicTime) {
  @longest_delay = max(@longest_delay, sample.longest_delay(now))
  @workers += sample.workers
  @idle_workers += sample.idle_workers
}

fn Window.idle_percent(self) -> Int {
  if @workers == 0 { 0 } else { 100 * @idle_workers / @workers }
}

// The shoppers that one step lets in take a while to get here. Unless there's plenty of room, the
// next step waits for them, or the cutoff would fall far too low before any delay showed it.
fn Window.time_to_settle(self) -> Duration {
  if @arrivals == 0 or @idle_percent() >= 50 { 0s } else { @total_lead / @arrivals }
}

// Counting down from the best rank that was refused skips the ranks that nobody has.
fn Window.relaxed_cutoff(self) -> Cutoff {
  best = @best_refused else return 0
  max(best + 1 - groups_to_readmit(@idle_percent()), 0)
}

table groups_to_readmit(idle_percent: Int) -> Int {
  0..=24  => 1
  25..=49 => 4
  50..=89 => 16
  else    => 128
}
