// One shopper's way through one journey.
import ./journey { Journey }
import ./rank { Group, Rank, rank_of }

pub type Visit { pub readonly journey: Frozen<Journey>, pub readonly rank: Rank }

pub fn Visit.new(take journey: Frozen<Journey>, group: Group) -> Visit {
  Visit { rank: rank_of(journey.importance, group), journey }
}
