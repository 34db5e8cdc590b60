// Records which of a shard's hotels have each filter.

part proofs/hotel_sets

import ./catalog { Filter, Span }
import ./lanes { Lane, Lanes, count_lanes, counts_one_word, each_lane, word_count }

// Both kinds of filter are kept in the catalog's order.
pub type HotelSets {
  widespread: List<Filter> = [],
  widespread_hotels: List<Lanes> = [],

  // The filters whose hotels are in only a few words of a Lanes, as a city's are.
  patches: List<Patch> = [],
  end: Size = 0,  // Every filter so far is below this.
}
  claim @widespread_hotels.size == @widespread.size
  claim @widespread.strictly_sorted((a, b) => a < b)
    and every filter in @widespread { filter < @end }
  claim @patches.strictly_sorted(
    (a, b) => a.filter < b.filter or (a.filter == b.filter and a.word < b.word)
  )
  claim every patch in @patches { patch.filter < @end and not @widespread.has(patch.filter) }

data Patch { filter: Filter, word: u32 where it < word_count, hotels: u64 }

spec fn Patch.has(self, filter: Int, lane: Lane) -> Bool {
  @filter == filter and has_bit(@hotels, lane - 64 * @word)
}

pub spec fn HotelSets.has(self, filter: Int, lane: Lane) -> Bool {
  @has_among(@widespread.size, @patches.size, filter, lane)
}

// Looks at just the first few sets of each kind.
spec fn HotelSets.has_among(self, widespread: Int, patches: Int, filter: Int, lane: Lane) -> Bool {
  (any at in 0..min(widespread, @widespread.size) {
    @widespread[at] == filter and @widespread_hotels[at].has(lane)
  }) or any at in 0..min(patches, @patches.size) { @patches[at].has(filter, lane) }
}

pub fn HotelSets.new() -> HotelSets { HotelSets {} }

// Filters have to be added in order.
pub fn HotelSets.add(edit self, filter: Filter, hotels: Lanes) {
  require filter >= @end
  claim every other: Filter {
    every lane: Lane {
      @has(other, lane)
        == if other == filter { hotels.has(lane) } else { (old self).has(other, lane) }
    }
  }

  @end = Int(filter) + 1
  if hotels.words.count(word => word != 0) > word_count / 4 {
    @widespread.push(filter)
    @widespread_hotels.push(hotels)
  } else {
    @patches.append(patches_of(filter, hotels))
  }
}

fn patches_of(filter: Filter, hotels: Lanes) -> List<Patch> {
  claim result.strictly_sorted((a, b) => a.word < b.word)
  claim every patch in result {
    patch.filter == filter and patch.hotels == hotels.words[patch.word]
  }

  claim every lane: Lane {
    if hotels.has(lane) {
      any patch in result { patch.has(filter, lane) }
    }
  }

  var patches = List<Patch>()
  for word, bits in hotels.words {
    invariant every patch in patches {
      patch.word < word and patch.filter == filter and patch.hotels == hotels.words[patch.word]
    }

    invariant every lane in 0..64 * word {
      if hotels.has(lane) {
        any patch in patches { patch.has(filter, lane) }
      }
    }

    if bits != 0 {
      patches.push(Patch { filter, word: u32(word), hotels: bits })
    }
  }

  patches
}

pub inline fn HotelSets.is_empty(self) -> Bool { @widespread.is_empty() and @patches.is_empty() }

// Returns the filters that any hotel has, some of them more than once.
pub fn HotelSets.filters(self) -> List<Filter> {
  claim every filter: Filter {
    every lane: Lane {
      if @has(filter, lane) { result.has(filter) }
    }
  }

  @widespread + @patches.map(patch => patch.filter)
}

// Says that no filter here is outside a span. They're in order, so it reads only the ends.
pub fn HotelSets.is_within(self, span: Span) -> Bool {
  claim every filter: Filter {
    every lane: Lane {
      if result and @has(filter, lane) { span.has(filter) }
    }
  }

  @widespread.first_items(1).all(filter => span.start <= filter)
    and @patches.first_items(1).all(patch => span.start <= patch.filter)
    and @end <= span.end
}

// Visits each of some hotels, once with each filter that it has.
pub inline fn HotelSets.each_filter(self, among: Lanes, visit: fn(Lane, Filter)) {
  for at, filter in @widespread {
    hotels = @widespread_hotels[at].within(among)
    if not hotels.is_empty() { hotels.each(lane => visit(lane, filter)) }
  }

  for patch in @patches {
    each_lane(patch.word, patch.hotels & among.words[patch.word], lane => visit(lane, patch.filter))
  }
}

// Returns the hotels that have at least one of the filters.
pub inline fn HotelSets.with_any(self, filters: [Filter]) -> Lanes {
  claim every lane: Lane {
    result.has(lane) == any filter in filters { @has(filter, lane) }
  }

  var hotels = Lanes.empty()
  for filter in filters { @add_hotels_with(filter, edit hotels) }

  hotels
}

inline fn HotelSets.add_hotels_with(self, filter: Filter, edit hotels: Lanes) {
  claim every lane: Lane {
    hotels.has(lane) == ((old hotels).has(lane) or @has(filter, lane))
  }

  found = @widespread.partition_point(other => other < filter)
  if @widespread.get(found) == filter { hotels = hotels.union(@widespread_hotels[found]) }
  for at in @patches.partition_point(other => other.filter < filter)..@patches.size {
    invariant every lane: Lane {
      hotels.has(lane) == ((old hotels).has(lane) or @has_among(@widespread.size, at, filter, lane))
    }

    patch = @patches[at]
    if patch.filter != filter { break }
    hotels.words[patch.word] |= patch.hotels
  }
}

pub spec fn HotelSets.count_with(self, filter: Int, among: Lanes) -> Int {
  count_lanes(lane => among.has(lane) and @has(filter, lane))
}

// Adds to each filter's count the number of some hotels that have it.
pub inline fn HotelSets.count(self, among: Lanes, edit counts: [Int]) {
  claim every filter, count in counts { count == (old counts)[filter] + @count_with(filter, among) }

  if among.is_empty() { return }
  for at, filter in @widespread {
    invariant every other, count in counts {
      count == (old counts)[other] + @count_among(at, 0, other, among)
    }

    proof counts_widespread(self, at, among)
    counts[filter] += @widespread_hotels[at].within(among).count()
  }

  for at, patch in @patches {
    invariant every other, count in counts {
      count == (old counts)[other] + @count_among(@widespread.size, at, other, among)
    }

    proof counts_patch(self, at, among)
    counts[patch.filter] += (patch.hotels & among.words[patch.word]).count_ones()
  }
}
