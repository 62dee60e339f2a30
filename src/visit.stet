// One shopper's way through one journey.
import ./journey { Journey }
import ./rank { Group, Rank, rank_of }
import ./report { Work }

pub type Visit {
  pub readonly journey: Frozen<Journey>,
  pub readonly rank: Rank,
  began_at: MonotonicTime,
  pub readonly max_hold: Duration,
  pub readonly held_for: Duration = 0s,           // in the holds that have ended
  pub readonly was_held: Bool = false,            // A hold may end in the instant that it begins.
  pub readonly failed_at: MonotonicTime? = none,  // until the visit is retried
  paused_for: Duration = 0s,                      // from each failure to its retry
  pub work: Work = Work {},
  steps_done: Size = 0,
} where steps_done < journey.steps.size

pub fn Visit.new(
  take journey: Frozen<Journey>,
  group: Group,
  now: MonotonicTime,
  max_hold: Duration,
) -> Visit {
  claim result.rank == rank_of(journey.importance, group)
  claim result.route() == journey.steps

  Visit { rank: rank_of(journey.importance, group), journey, began_at: now, max_hold }
}

pub fn Visit.next_service(self) -> Text {
  claim result == @route()[0]

  @journey.steps[@steps_done]
}

// The services that the visit still needs, starting with the next.
pub fn Visit.route(self) -> [Text] { @journey.steps[@steps_done..] }

// It's the same visit at the same step, whatever time has passed and whatever work has been done.
pub spec fn Visit.stands_as(self, other: Visit) -> Bool {
  identical(@journey, other.journey)
    and @steps_done == other.steps_done
    and @rank == other.rank
    and @max_hold == other.max_hold
    and @held_for == other.held_for
}

pub fn Visit.is_at_last_step(self) -> Bool { @steps_done + 1 == @journey.steps.size }

pub fn Visit.advance(edit self) {
  require not @is_at_last_step()
  claim @route() == (old self).route()[1..]

  @steps_done += 1
}

// How long the visit has taken to get this far, without its holds and pauses.
pub fn Visit.lead(self, now: MonotonicTime) -> Duration {
  now - @began_at - @held_for - @paused_for
}

pub fn Visit.note_failure(edit self, now: MonotonicTime) { @failed_at = now }

pub fn Visit.retry(edit self, now: MonotonicTime) {
  since = @failed_at.take() else panic("only a visit that failed is retried")
  @paused_for += now - since
}

pub fn Visit.is_under_way(self) -> Bool { @work.jobs > 0 }

pub fn Visit.may_be_held(self) -> Bool { @is_under_way() and @held_for < @max_hold }

pub fn Visit.count_hold(edit self, time: Duration) {
  require time >= 0s

  @held_for += time
  @was_held = true
}
