// Who comes first. A rank orders requests by business importance, and then by the shopper's group.
import siphash

const group_count = 128

// How far every group moves at each rotation. It's odd, so a shopper passes through all the groups,
// and near 128 divided by the golden ratio, so a low group is soon followed by a high one.
const stride = 79

// The key is fixed so that every relay, and every run of one, puts a shopper in the same group.
const hash_key: [u8; 16] = [0; 16]

pub const max_rank = 10 * group_count - 1

pub type Importance = Int where 0 <= it <= 9
pub type Group = Int where 0 <= it < group_count
pub type Rank = Int where 0 <= it <= max_rank
pub type Period = Duration where it >= 1ms

pub fn rank_of(importance: Importance, group: Group) -> Rank { importance * group_count + group }

pub fn importance_of(rank: Rank) -> Importance {
  claim every importance: Importance {
    every group: Group {
      if rank == rank_of(importance, group) { result == importance }
    }
  }

  rank / group_count
}

pub proof fn importance_comes_first(a: Importance, b: Importance, a_group: Group, b_group: Group) {
  claim (rank_of(a, a_group) < rank_of(b, b_group)) == (a < b or (a == b and a_group < b_group))
}

pub fn group_at(shopper: Str, now: Moment, rotate_every: Period) -> Group {
  home = Int(siphash.siphash(hash_key, shopper) % group_count)
  rotated(home, (now - Moment.epoch()) / rotate_every)
}

pub fn rotated(home: Group, rotations: Int) -> Group {
  (home + rotations.floor_mod(group_count) * stride) % group_count
}

// Nobody spends three periods in a row in the lower half of the groups.
pub proof fn nobody_stays_low(home: Group, first: u32) {
  claim rotated(home, first) >= 64
    or rotated(home, Int(first) + 1) >= 64
    or rotated(home, Int(first) + 2) >= 64
}
