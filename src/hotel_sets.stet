// Records which of a shard's hotels have each filter.

import ./catalog { Filter }
import ./lanes { Lanes, word_count }

// Both kinds of filter are kept in the catalog's order.
pub type HotelSets {
  widespread: List<Filter> = [],
  widespread_hotels: List<Lanes> = [],

  // The filters whose hotels are in only a few words of a Lanes, as a city's are.
  patches: List<Patch> = [],
}

data Patch { filter: Filter, word: u32 where it < word_count, hotels: u64 }

pub fn HotelSets.new() -> HotelSets { HotelSets {} }

// Filters have to be added in order.
pub fn HotelSets.add(edit self, filter: Filter, hotels: Lanes) {
  if hotels.words.count(word => word != 0) > word_count / 4 {
    @widespread.push(filter)
    @widespread_hotels.push(hotels)
    return
  }

  for word, bits in hotels.words {
    if bits != 0 {
      @patches.push(Patch { filter, word: u32(word), hotels: bits })
    }
  }
}

pub inline fn HotelSets.is_empty(self) -> Bool { @widespread.is_empty() and @patches.is_empty() }

// Returns the hotels that have at least one of the filters.
pub inline fn HotelSets.with_any(self, filters: [Filter]) -> Lanes {
  var hotels = Lanes.empty()
  for filter in filters {
    at = @widespread.partition_point(other => other < filter)
    if @widespread.get(at) == filter { hotels = hotels.union(@widespread_hotels[at]) }
    for patch in @patches[@patches.partition_point(other => other.filter < filter)..] {
      if patch.filter != filter { break }
      hotels.words[patch.word] |= patch.hotels
    }
  }

  hotels
}

// Counts each filter's hotels. A filter may be visited more than once, and its counts then add up.
pub inline fn HotelSets.count(self, among: Lanes, visit: fn(Filter, Int)) {
  if among.is_empty() { return }
  for at, filter in @widespread { visit(filter, @widespread_hotels[at].within(among).count()) }
  for patch in @patches {
    visit(patch.filter, (patch.hotels & among.words[patch.word]).count_ones())
  }
}
