// Puts together the hotels whose offers are split among lanes, and so perhaps among shards.
//
// A thread can't count or rank such a hotel. Another thread may count it too, or have a cheaper
// offer that ranks it elsewhere. So each reports what it saw, and the merge decides.

import ./catalog { Filter }
import ./ranking { Address }

// What a scan saw in one lane of a split hotel, or in all of them once they're joined.
pub data Part {
  hotel: Int,
  cheapest: Address? = none,   // This is none if no offer in the lane qualifies.
  filters: List<Filter> = [],  // The filters that the lane would have been counted for.
}

// Returns one part for each hotel, with its cheapest qualifying offer and its filters, each of them
// once.
pub fn join(take parts: List<read Part>, filter_count: Size) -> List<Part> {
  claim result.strictly_sorted((a, b) => a.hotel < b.hotel)
  claim every whole in result { whole.sums_up(parts) }
  claim every part in parts {
    any whole in result { whole.hotel == part.hotel }
  }

  parts.sort_by_int(part => part.hotel)
  var wholes = List<Part>(), is_listed = List.filled(filter_count, false), at: Size = 0
  while at < parts.size {
    invariant every done in wholes {
      done.sums_up(parts) and (at == parts.size or done.hotel < parts[at].hotel)
    }

    invariant every k in 0..at {
      any done in wholes { done.hotel == parts[k].hotel }
    }

    var whole = Part { hotel: parts[at].hotel }
    while at < parts.size and parts[at].hotel == whole.hotel {
      invariant whole.sums_up(parts[..at]) and are_flagged(whole.filters, is_listed)

      whole.add(parts[at], edit is_listed)
      at += 1
    }

    clear_flags(whole.filters, edit is_listed)
    wholes.push(whole)
  }

  wholes
}

// Says that this has the earliest offer among its hotel's parts, and each of their filters once.
pub spec fn Part.sums_up(self, parts: [read Part]) -> Bool {
  (@cheapest is none or any part in parts { part.hotel == @hotel and part.cheapest == @cheapest })
    and (every part in parts {
      if part.hotel == @hotel and part.cheapest is some(other) {
        @cheapest is some(address) and address <= other
      }
    })
    and @filters.all_distinct(filter => filter)
    and every filter: Filter {
      @filters.has(filter)
        == any part in parts { part.hotel == @hotel and part.filters.has(filter) }
    }
}

// `is_listed` has a flag for each filter, which is set if this part has it.
inline fn Part.add(edit self, other: Part, edit is_listed: [Bool]) {
  proved require are_flagged(@filters, is_listed), @filters.all_distinct(filter => filter)
  claim are_flagged(@filters, is_listed) and @filters.all_distinct(filter => filter)
  claim every filter: Filter {
    @filters.has(filter) == ((old @filters).has(filter) or other.filters.has(filter))
  }

  claim @cheapest == earlier_of(old @cheapest, other.cheapest)

  @cheapest = earlier_of(@cheapest, other.cheapest)
  for filter in other.filters {
    if not is_listed[filter] { @filters.push(filter) }
    is_listed[filter] = true
  }
}

inline fn earlier_of(a: Address?, b: Address?) -> Address? {
  if b is some(address) and address <= (a else address) { b } else { a }
}

inline fn clear_flags(filters: [Filter], edit is_listed: [Bool]) {
  claim if are_flagged(filters, old is_listed) {
    every flag in is_listed { not flag }
  }

  for filter in filters { is_listed[filter] = false }
}

spec fn are_flagged(filters: [Filter], is_listed: [Bool]) -> Bool {
  every k, flag in is_listed {
    flag == any filter in filters { filter == k }
  }
}
