// Adds up, for each filter, the hotels that choosing it would return.

import masks
import ./catalog { Filter }
import ./demands { Demands }

// The hotels that have been counted so far: those that qualify, and those for each filter. For a
// filter that would widen the search, that's only the hotels that it would add.
pub data Tally { total: Int = 0, by_filter: List<Int> }

// Counts are searched this many at a time, so a tally has a few spare ones at its end.
const stride = 64

pub fn Tally.new(filter_count: Size) -> Tally {
  Tally { by_filter: List.filled(filter_count.round_up(stride), 0) }
}

// Counts a hotel that was split, given the filters that any of its parts counted for.
pub fn Tally.add_joined(edit self, qualifies: Bool, filters: [Filter], demands: Demands) {
  if qualifies { @total += 1 }
  for filter in filters {
    // A part with no qualifying offer couldn't know that the hotel was already in the total.
    widens =
      demands.terms.any(term => term.widens() and term.group.start <= filter < term.group.end)
    if not (qualifies and widens) { @by_filter[filter] += 1 }
  }
}

// A tally without its zeros. Most of a thread's counts are zero, and another core is slow to read
// them.
pub type Subtotal { total: Int, by_filter: List<(Filter, Int)> }

pub simd fn Tally.subtotal(self) -> Subtotal {
  var found = List<(Filter, Int)>()
  for number in 0..@by_filter.size / stride {
    counts = @by_filter.chunk(number, stride)
    var left = masks.bitmask_x64(k => counts[k] != 0)
    while left != 0 {
      k = masks.first_set_bit(left)
      found.push((Filter(number * stride + k), counts[k]))
      left = masks.clear_first_set_bit(left)
    }
  }

  Subtotal { total: @total, by_filter: found }
}

pub fn Subtotal.filters(self) -> List<Filter> { @by_filter.map(((filter, _)) => filter) }

// Adds the counts of other hotels.
pub fn Tally.merge(edit self, other: Subtotal) {
  @total += other.total
  for (filter, count) in other.by_filter { @by_filter[filter] += count }
}

// Returns each filter's count.
pub fn Tally.counts(take self, demands: Demands) -> List<Int> {
  var counts = take @by_filter
  for term in demands.terms {
    if not term.widens() { continue }
    for edit count in counts[term.group.start..term.group.end] { count += @total }
  }

  counts
}
