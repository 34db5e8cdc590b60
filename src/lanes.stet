// A set of lanes, as a row of bits that fills a few vector registers. Each hotel in a shard has a
// lane.

import masks

pub const word_count = 16
pub const lane_count = 64 * word_count

pub type Lane = Int where 0 <= it < lane_count
pub data Lanes { words: [u64; word_count] }

pub inline fn Lanes.empty() -> Lanes { Lanes { words: [0; word_count] } }

pub fn Lanes.only(lane: Lane) -> Lanes {
  var lanes = Lanes.empty()
  lanes.add(lane)
  lanes
}

pub fn Lanes.has(self, lane: Lane) -> Bool { (@words[lane / 64] >> (lane % 64)) & 1 == 1 }

pub fn Lanes.add(edit self, lane: Lane) { @words[lane / 64] |= u64(1) << (lane % 64) }

pub inline fn Lanes.is_empty(self) -> Bool {
  var seen: u64 = 0
  for word in @words { seen |= word }
  seen == 0
}

pub inline fn Lanes.count(self) -> Int {
  var count = 0
  for word in @words { count += word.count_ones() }
  count
}

pub inline fn Lanes.union(self, other: Lanes) -> Lanes {
  var words = @words
  for k in 0..word_count { words[k] |= other.words[k] }
  Lanes { words }
}

pub inline fn Lanes.within(self, other: Lanes) -> Lanes {
  var words = @words
  for k in 0..word_count { words[k] &= other.words[k] }
  Lanes { words }
}

pub inline fn Lanes.without(self, other: Lanes) -> Lanes {
  var words = @words
  for k in 0..word_count { words[k] &= ~other.words[k] }
  Lanes { words }
}

// Visits the lanes in the set, lowest first.
pub inline fn Lanes.each(self, visit: fn(Lane)) {
  for k in 0..word_count {
    var left = @words[k]
    while left != 0 {
      decreases left

      visit(64 * k + masks.first_set_bit(left))
      left = masks.clear_first_set_bit(left)
    }
  }
}
