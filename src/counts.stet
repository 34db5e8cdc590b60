// Adds up, for each filter, the hotels that choosing it would return.

import ./catalog { Filter }
import ./demands { Demands }

// The hotels that have been counted so far: those that qualify, and those for each filter. For a
// filter that would widen the search, that's only the hotels that it would add.
pub data Tally { total: Int = 0, by_filter: List<Int> }

pub fn Tally.new(filter_count: Size) -> Tally { Tally { by_filter: List.filled(filter_count, 0) } }

// Counts a hotel that was split, given the filters that any of its parts counted for.
pub fn Tally.add_joined(edit self, qualifies: Bool, filters: [Filter], demands: Demands) {
  if qualifies { @total += 1 }
  for filter in filters {
    // A part with no qualifying offer couldn't know that the hotel was already in the total.
    widens =
      demands.terms.any(term => term.widens() and term.group.start <= filter < term.group.end)
    if not (qualifies and widens) { @by_filter[filter] += 1 }
  }
}

// Adds a tally of other hotels.
pub fn Tally.merge(edit self, other: Tally) {
  @total += other.total
  for filter, count in other.by_filter { @by_filter[filter] += count }
}

// Returns each filter's count.
pub fn Tally.counts(take self, demands: Demands) -> List<Int> {
  var counts = take @by_filter
  for term in demands.terms {
    if not term.widens() { continue }
    for edit count in counts[term.group.start..term.group.end] { count += @total }
  }

  counts
}
