// Counts, for each filter, the hotels that choosing it would return.

import ./catalog { Choices, Filter }
import ./lanes { Lanes }
import ./marks { Marks }
import ./shard { Shard }

// Says how each filter is counted, given what has been chosen so far.
pub type Rules { by_filter: List<Rule> }

// A filter is counted among the offers in one of the Marks' selections. If choosing it would widen
// the search, then the scan counts only the hotels that it would add.
data Rule { selection: u32 = 0, widens: Bool = false }

pub fn Rules.new(filter_count: Size, choices: Choices) -> Rules {
  var by_filter = List.filled(filter_count, Rule {})
  for number, condition in choices.conditions {
    rule = Rule { selection: u32(1 + number), widens: condition.widens() }
    by_filter[condition.group.start..condition.group.end].fill(rule)
  }

  Rules { by_filter }
}

// Visits the filters in a shard, each with the lanes that count for it.
pub inline fn Rules.each_filter(self, shard: Shard, marks: Marks, visit: fn(Filter, Lanes)) {
  for filter, hotels in shard.hotel_filters {
    selection = marks.selections[@by_filter[filter].selection]
    visit(filter, hotels.within(selection.hotels))
  }

  for filter, column in shard.offer_filters {
    selection = marks.selections[@by_filter[filter].selection]
    if not selection.hotels.is_empty() { visit(filter, hotels_in_both(column, selection.rows)) }
  }
}

// This is the scan's innermost loop.
inline fn hotels_in_both(a: [Lanes], b: [Lanes]) -> Lanes {
  require a.size == b.size

  var hotels = Lanes.empty()
  for row in 0..a.size { hotels = hotels.union(a[row].within(b[row])) }
  hotels
}

// The hotels that have been counted so far: those that qualify, and those for each filter.
pub data Tally { total: Int = 0, by_filter: List<Int> }

pub fn Tally.new(rules: Rules) -> Tally {
  Tally { by_filter: List.filled(rules.by_filter.size, 0) }
}

// Counts a hotel that was split, given the filters that any of its parts counted for.
pub fn Tally.add_joined(edit self, qualifies: Bool, filters: [Filter], rules: Rules) {
  if qualifies { @total += 1 }
  for filter in filters {
    // A part with no qualifying offer couldn't know that the hotel was already in the total.
    if not (qualifies and rules.by_filter[filter].widens) { @by_filter[filter] += 1 }
  }
}

// Adds a tally of other hotels.
pub fn Tally.merge(edit self, other: Tally) {
  @total += other.total
  for filter, count in other.by_filter { @by_filter[filter] += count }
}

// Returns each filter's count.
pub fn Tally.counts(self, rules: Rules) -> List<Int> {
  List.filled_by(@by_filter.size, filter => {
    @by_filter[filter] + if rules.by_filter[filter].widens { @total } else { 0 }
  })
}
