// A set of lanes, as a row of bits that fills a few vector registers. Each hotel in a shard has a
// lane.

part proofs/lanes

import masks

pub const word_count = 16
pub const lane_count = 64 * word_count

pub type Lane = Int where 0 <= it < lane_count
pub data Lanes { words: [u64; word_count] }

pub inline fn Lanes.empty() -> Lanes {
  claim every lane: Lane { not result.has(lane) }

  Lanes { words: [0; word_count] }
}

pub fn Lanes.only(lane: Lane) -> Lanes {
  claim every other: Lane { result.has(other) == (other == lane) }

  var lanes = Lanes.empty()
  lanes.add(lane)
  lanes
}

pub inline fn Lanes.has(self, lane: Lane) -> Bool { (@words[lane / 64] >> (lane % 64)) & 1 == 1 }

pub inline fn Lanes.add(edit self, lane: Lane) {
  claim every other: Lane { @has(other) == (other == lane or (old self).has(other)) }

  @words[lane / 64] |= u64(1) << (lane % 64)
}

pub inline fn Lanes.is_empty(self) -> Bool {
  claim if result {
    every lane: Lane { not @has(lane) }
  }

  var seen: u64 = 0
  for word in @words { seen |= word }
  seen == 0
}

pub spec fn count_lanes(is_counted: fn(Lane) -> Bool) -> Int {
  range_list(0, lane_count).count(lane => 0 <= lane < lane_count and is_counted(lane))
}

// The number of the set's lanes that are lower than `end`.
pub spec fn Lanes.below(self, end: Int) -> Int {
  claim 0 <= result <= max(end, 0)

  if end <= 0 { 0 } else { @below(end - 1) + Int(end <= lane_count and @has(end - 1)) }
}

pub inline fn Lanes.count(self) -> Int {
  claim result == @below(lane_count) == count_lanes(lane => @has(lane))

  var count = 0
  for k, word in @words {
    proof counts_word(self, k)
    count += word.count_ones()
  }

  count
}

pub inline fn Lanes.union(self, other: Lanes) -> Lanes {
  claim every lane: Lane { result.has(lane) == (@has(lane) or other.has(lane)) }

  var words = @words
  for k in 0..word_count { words[k] |= other.words[k] }
  Lanes { words }
}

pub inline fn Lanes.within(self, other: Lanes) -> Lanes {
  claim every lane: Lane { result.has(lane) == (@has(lane) and other.has(lane)) }

  var words = @words
  for k in 0..word_count { words[k] &= other.words[k] }
  Lanes { words }
}

pub inline fn Lanes.without(self, other: Lanes) -> Lanes {
  claim every lane: Lane { result.has(lane) == (@has(lane) and not other.has(lane)) }

  var words = @words
  for k in 0..word_count { words[k] &= ~other.words[k] }
  Lanes { words }
}

// Visits the lanes in the set, lowest first.
pub inline fn Lanes.each(self, visit: fn(Lane)) {
  for k in 0..word_count { each_lane(k, @words[k], visit) }
}

// Visits the lanes in one word of a set.
pub inline fn each_lane(word: Size, lanes: u64, visit: fn(Lane)) {
  var left = lanes
  while left != 0 {
    decreases left

    visit(64 * word + masks.first_set_bit(left))
    left = masks.clear_first_set_bit(left)
  }
}

// Some lanes in order, for loops that have no branch for each word.
pub type LaneList { lanes: List<Lane> = [], size: Size = 0 }
  claim @size <= @lanes.size

pub fn LaneList.new() -> LaneList { LaneList {} }

pub inline fn LaneList.all(self) -> [Lane] { @lanes[..@size] }

pub inline fn LaneList.set(edit self, members: Lanes) {
  claim @all().size == members.count() and is_rising(@all())
  claim every lane: Lane { @all().has(lane) == members.has(lane) }

  @size = members.count()
  @lanes.grow_to(@size + step, 0)
  var start: Size = 0
  for k, word in members.words {
    invariant start == members.below(64 * k) and starts_with(@lanes, members, start)

    // A step may go past the word's last lane. The next word then overwrites what it wrote.
    var left = word, at = start
    spec var from = 0
    loop {
      invariant is_rest(left, word, from)
        and starts_with(@lanes, members, members.below(64 * k + from))

      // A lane's position in the list is the number of lower lanes in the set.
      invariant at == members.below(64 * k + from)

      edit lanes = @lanes[..at + step]
      for to in at..at + step {
        spec done = members.below(64 * k + from)

        invariant is_rest(left, word, from) and starts_with(lanes, members, done)
        invariant if left == 0 { to >= done } else { to == done }

        proof skips_to_first(members, k, left, from)
        lanes[to] = 64 * k + masks.first_set_bit(left) % 64
        spec from = min(masks.first_set_bit(left) + 1, 64)
        left = masks.clear_first_set_bit(left)
      }

      proof skips_to_first(members, k, left, from)
      if left == 0 { break }
      at += step
    }

    proof counts_word(members, k)
    start += word.count_ones()
  }

  proof lists_all(@lanes[..@size], members)
}

const step = 4

pub spec fn is_rising(lanes: [Lane]) -> Bool {
  every j in 0..lanes.size {
    every i in 0..j { lanes[i] < lanes[j] }
  }
}

pub inline fn LaneList.retain(edit self, is_kept: fn(Lane) -> Bool) {
  claim @all() == (old self).all().filter(is_kept)

  spec before = @all()
  edit lanes = @lanes[..@size]
  var size: Size = 0
  for at in 0..lanes.size {
    invariant size <= at
      and lanes[..size] == before[..at].filter(is_kept)
      and lanes[at..] == before[at..]

    lane = lanes[at]
    lanes[size] = lane
    size += Int(is_kept(lane))
  }

  @size = size
}
