// Puts together the hotels whose offers are split among lanes, and so perhaps among shards.
//
// A thread can't count or rank such a hotel. Another thread may count it too, or have a cheaper
// offer that ranks it elsewhere. So each reports what it saw, and the merge decides.

import ./catalog { Filter }
import ./ranking { Address }

// What a scan saw in one lane of a split hotel.
pub data Part {
  hotel: Int,
  cheapest: Address? = none,   // This is none if no offer in the lane qualifies.
  filters: List<Filter> = [],  // The filters that the lane would have been counted for.
}

// Visits each hotel once, with its cheapest qualifying offer and its filters, each of them once.
pub fn each_whole(take parts: List<read Part>, filter_count: Size, visit: fn(Address?, [Filter])) {
  parts.sort_by_int(part => part.hotel)
  var is_listed = List.filled(filter_count, false), filters = List<Filter>()
  for same_hotel in parts.chunks_by(part => part.hotel) {
    var cheapest: Address? = none
    for part in same_hotel {
      if part.cheapest is some(address) and address <= (cheapest else address) {
        cheapest = address
      }

      for filter in part.filters {
        if not is_listed[filter] { filters.push(filter) }
        is_listed[filter] = true
      }
    }

    visit(cheapest, filters)
    for filter in filters { is_listed[filter] = false }
    filters.clear()
  }
}
