// Counts, for each filter, the hotels that choosing it would return.

import ./catalog { Choices, Filter }
import ./lanes { Lanes }
import ./marks { Marks }
import ./shard { Shard }

// Says how each filter is counted, given what has been chosen so far.
pub type Rules { by_filter: List<Rule> }

// A filter is counted among the offers in one of the Marks' selections. If choosing it would widen
// the search, then the scan counts only the hotels that it would add.
data Rule { selection: u32 = 0, widens: Bool = false }

pub fn Rules.new(filter_count: Size, choices: Choices) -> Rules {
  var by_filter = List.filled(filter_count, Rule {})
  for number, condition in choices.conditions {
    rule = Rule { selection: u32(1 + number), widens: condition.widens() }
    by_filter[condition.group.start..condition.group.end].fill(rule)
  }

  Rules { by_filter }
}

// The hotels that have been counted so far.
pub type Tally { pub readonly total: Int = 0, by_filter: List<Int> }

pub fn Tally.new(rules: Rules) -> Tally {
  Tally { by_filter: List.filled(rules.by_filter.size, 0) }
}

pub simd fn Tally.add_shard(edit self, shard: Shard, marks: Marks, rules: Rules) {
  @total += marks.qualifying().hotels.count()
  for filter, hotels in shard.hotel_filters {
    selection = marks.selections[rules.by_filter[filter].selection]
    @add_hotels(filter, hotels.within(selection.hotels))
  }

  for filter, column in shard.offer_filters {
    selection = marks.selections[rules.by_filter[filter].selection]
    if not selection.hotels.is_empty() {
      @add_hotels(filter, hotels_in_both(column, selection.rows))
    }
  }
}

inline fn Tally.add_hotels(edit self, filter: Filter, hotels: Lanes) {
  @by_filter[filter] += hotels.count()
}

// This is the scan's innermost loop.
inline fn hotels_in_both(a: [Lanes], b: [Lanes]) -> Lanes {
  require a.size == b.size

  var hotels = Lanes.empty()
  for row in 0..a.size { hotels = hotels.union(a[row].within(b[row])) }
  hotels
}

// Adds a tally of other hotels.
pub fn Tally.merge(edit self, other: Tally) {
  @total += other.total
  for filter, count in other.by_filter { @by_filter[filter] += count }
}

// Returns each filter's count.
pub fn Tally.counts(self, rules: Rules) -> List<Int> {
  List.filled_by(@by_filter.size, filter => {
    @by_filter[filter] + if rules.by_filter[filter].widens { @total } else { 0 }
  })
}
