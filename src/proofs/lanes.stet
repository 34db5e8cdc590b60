// Ties a lane's position in a list to the number of lower lanes in its set.

part of lanes

// Says that a list starts with the `count` lowest lanes of a set.
spec fn starts_with(lanes: [Lane], members: Lanes, count: Int) -> Bool {
  count <= lanes.size
    and every at in 0..count { members.has(lanes[at]) and members.below(lanes[at]) == at }
}

// Says that `left` has a word's bits from a position on.
spec fn is_rest(left: u64, word: u64, from: Int) -> Bool {
  0 <= from <= 64
    and every bit in 0..64 { has_bit(left, bit) == (bit >= from and has_bit(word, bit)) }
}

proof fn counts_word(members: Lanes, k: Int) {
  require 0 <= k < word_count
  claim members.below(64 * k + 64) == members.below(64 * k) + members.words[k].count_ones()

  prove every bits in 0..=64 {
    members.below(64 * k + bits) == members.below(64 * k) + count_ones(members.words[k], bits)
  }
}

proof fn skips_to_first(members: Lanes, k: Int, left: u64, from: Int) {
  require 0 <= k < word_count, is_rest(left, members.words[k], from)
  claim members.below(64 * k + masks.first_set_bit(left)) == members.below(64 * k + from)
  claim left == 0 or members.has(64 * k + masks.first_set_bit(left))
}

proof fn counts_rise(members: Lanes) {
  claim every end in 0..=lane_count {
    every lane in 0..end {
      members.below(lane) + Int(members.has(lane)) <= members.below(end)
    }
  }
}

proof fn lists_all(lanes: [Lane], members: Lanes) {
  require lanes.size == members.below(lane_count), starts_with(lanes, members, lanes.size)
  claim is_rising(lanes)
  claim every lane: Lane { lanes.has(lane) == members.has(lane) }

  counts_rise(members)
  prove every lane: Lane {
    if members.has(lane) { lanes[members.below(lane)] == lane }
  }
}

proof fn counts_members(members: Lanes) {
  claim members.below(lane_count) == count_lanes(lane => members.has(lane))

  prove every end in 0..=lane_count {
    members.below(end)
      == range_list(0, end).count(lane => 0 <= lane < lane_count and members.has(lane))
  }
}

pub proof fn counts_one_word(members: Lanes, word: Int) {
  require 0 <= word < word_count, every k in 0..word_count { k == word or members.words[k] == 0 }
  claim count_lanes(lane => members.has(lane)) == members.words[word].count_ones()

  counts_members(members)
  prove every k in 0..word_count {
    members.below(64 * k + 64) == members.below(64 * k) + members.words[k].count_ones()
  } by {
    counts_word(members, k)
  }

  prove every k in 0..=word_count {
    members.below(64 * k) == if k > word { members.words[word].count_ones() } else { 0 }
  }
}

pub proof fn counts_one_lane(lane: Lane, is_counted: fn(Lane) -> Bool) {
  claim if is_counted(lane) { count_lanes(is_counted) > 0 }

  prove range_list(0, lane_count)[lane] == lane
}
