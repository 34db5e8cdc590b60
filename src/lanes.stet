// A set of lanes, as a row of bits that fills a few vector registers. Each hotel in a shard has a
// lane.

import masks

pub const word_count = 16
pub const lane_count = 64 * word_count

pub type Lane = Int where 0 <= it < lane_count
pub data Lanes { words: [u64; word_count] }

pub inline fn Lanes.empty() -> Lanes { Lanes { words: [0; word_count] } }

pub fn Lanes.only(lane: Lane) -> Lanes {
  var lanes = Lanes.empty()
  lanes.add(lane)
  lanes
}

pub inline fn Lanes.has(self, lane: Lane) -> Bool { (@words[lane / 64] >> (lane % 64)) & 1 == 1 }

pub inline fn Lanes.add(edit self, lane: Lane) { @words[lane / 64] |= u64(1) << (lane % 64) }

pub inline fn Lanes.is_empty(self) -> Bool {
  var seen: u64 = 0
  for word in @words { seen |= word }
  seen == 0
}

pub inline fn Lanes.count(self) -> Int {
  var count = 0
  for word in @words { count += word.count_ones() }
  count
}

pub inline fn Lanes.union(self, other: Lanes) -> Lanes {
  var words = @words
  for k in 0..word_count { words[k] |= other.words[k] }
  Lanes { words }
}

pub inline fn Lanes.within(self, other: Lanes) -> Lanes {
  var words = @words
  for k in 0..word_count { words[k] &= other.words[k] }
  Lanes { words }
}

pub inline fn Lanes.without(self, other: Lanes) -> Lanes {
  var words = @words
  for k in 0..word_count { words[k] &= ~other.words[k] }
  Lanes { words }
}

// Visits the lanes in the set, lowest first.
pub inline fn Lanes.each(self, visit: fn(Lane)) {
  for k in 0..word_count {
    var left = @words[k]
    while left != 0 {
      decreases left

      visit(64 * k + masks.first_set_bit(left))
      left = masks.clear_first_set_bit(left)
    }
  }
}

// Some lanes in order, for loops that have no branch for each word.
pub type LaneList { lanes: List<Lane> = [], size: Size = 0 }

pub fn LaneList.new() -> LaneList { LaneList {} }

pub inline fn LaneList.all(self) -> [Lane] { @lanes[..@size] }

pub inline fn LaneList.set(edit self, members: Lanes) {
  @size = members.count()
  @lanes.grow_to(@size + step, 0)
  var start: Size = 0
  for k, word in members.words {
    // A step may go past the word's last lane. The next word then overwrites what it wrote.
    var left = word, at = start
    loop {
      for edit lane in @lanes[at..at + step] {
        lane = 64 * k + masks.first_set_bit(left) % 64
        left = masks.clear_first_set_bit(left)
      }

      if left == 0 { break }
      at += step
    }

    start += word.count_ones()
  }
}

const step = 4

pub inline fn LaneList.retain(edit self, is_kept: fn(Lane) -> Bool) {
  edit lanes = @lanes[..@size]
  var size: Size = 0
  for at in 0..lanes.size {
    lane = lanes[at]
    lanes[size] = lane
    size += Int(is_kept(lane))
  }

  @size = size
}
