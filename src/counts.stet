// Adds up, for each filter, the hotels that choosing it would return.

import masks
import ./catalog { Filter }
import ./demands { Demands }

// The hotels that have been counted so far: those that qualify, and those for each filter. For a
// filter that would widen the search, that's only the hotels that it would add.
pub data Tally { total: Int = 0, by_filter: List<Int> }

// Counts are searched this many at a time, so a tally has a few spare ones at its end.
const stride = 64

pub spec fn tally_size(filter_count: Int) -> Int { (filter_count + stride - 1) / stride * stride }

pub fn Tally.new(filter_count: Size) -> Tally {
  Tally { by_filter: List.filled(filter_count.round_up(stride), 0) }
}

// Counts a hotel that was split, given the filters that any of its parts counted for.
pub fn Tally.add_joined(edit self, qualifies: Bool, filters: [Filter], demands: Demands) {
  claim @total == old @total + Int(qualifies)
  claim if filters.all_distinct(filter => filter) {
    are_added(old @by_filter, @by_filter, qualifies, filters, demands)
  }

  if qualifies { @total += 1 }
  for filter in filters {
    // A part with no qualifying offer couldn't know that the hotel was already in the total.
    widens = demands.terms.any(term => term.is_widened_by(filter))
    if not (qualifies and widens) { @by_filter[filter] += 1 }
  }
}

spec fn are_added(
  before: [Int],
  after: [Int],
  qualifies: Bool,
  filters: [Filter],
  demands: Demands,
) -> Bool {
  after.size == before.size and every filter: Filter {
    if filter < after.size {
      after[filter]
        == before[filter]
          + Int(filters.has(filter) and not (qualifies and demands.would_widen(filter)))
    }
  }
}

// A tally without its zeros. Most of a thread's counts are zero, and another core is slow to read
// them.
pub type Subtotal { pub readonly total: Int, by_filter: List<(Filter, Int)> }

pub spec fn Subtotal.lists(self, filter: Int) -> Bool { has_entry(filter, @by_filter) }

spec fn has_entry(filter: Int, entries: [(Filter, Int)]) -> Bool {
  any entry in entries { entry.0 == filter }
}

pub spec fn Subtotal.count(self, filter: Int) -> Int { sum_for(filter, @by_filter) }

spec fn sum_for(filter: Int, entries: [(Filter, Int)]) -> Int {
  entries.sum(entry => if entry.0 == filter { entry.1 } else { 0 })
}

pub simd fn Tally.subtotal(self) -> Subtotal {
  require @by_filter.size % stride == 0
  claim result.total == @total
    and every filter, count in @by_filter { result.count(filter) == count }
  claim every filter: Filter {
    result.lists(filter) == ((@by_filter.get(filter) else 0) != 0)
  }

  var found = List<(Filter, Int)>()
  for number in 0..@by_filter.size / stride {
    invariant every entry in found { (@by_filter.get(entry.0) else 0) != 0 }
    invariant every filter, count in @by_filter {
      sum_for(filter, found) == if filter < number * stride { count } else { 0 }
    }

    counts = @by_filter.chunk(number, stride)
    var left = masks.bitmask_x64(k => counts[k] != 0)
    while left != 0 {
      spec next = masks.first_set_bit(left)

      invariant every k in next..stride { has_bit(left, k) == (counts[k] != 0) }
      invariant every filter, count in @by_filter {
        sum_for(filter, found) == if filter < number * stride + next { count } else { 0 }
      }

      k = masks.first_set_bit(left)
      found.push((Filter(number * stride + k), counts[k]))
      left = masks.clear_first_set_bit(left)
    }
  }

  Subtotal { total: @total, by_filter: found }
}

pub fn Subtotal.filters(self) -> List<Filter> {
  claim every filter: Filter { result.has(filter) == @lists(filter) }

  @by_filter.map(((filter, _)) => filter)
}

// Adds the counts of other hotels.
pub fn Tally.merge(edit self, other: Subtotal) {
  claim @total == old @total + other.total and @by_filter.size == old @by_filter.size
  claim every filter, count in @by_filter {
    count == (old @by_filter)[filter] + other.count(filter)
  }

  @total += other.total
  for (filter, count) in other.by_filter { @by_filter[filter] += count }
}

// Returns each filter's count.
pub fn Tally.counts(take self, demands: Demands) -> List<Int> {
  claim result.size == old @by_filter.size and every filter: Filter {
    if filter < result.size {
      result[filter] == (old @by_filter)[filter] + demands.kept_by(filter, old @total)
    }
  }

  var counts = take @by_filter
  for term in demands.terms {
    if not term.widens() { continue }
    for edit count in counts[term.group.start..term.group.end] { count += @total }
  }

  counts
}
