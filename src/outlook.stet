// Works out what a shard's sets of hotels say about a search, before any offer is read.

import ./bands { Windows }
import ./demands { Demands, Term }
import ./lanes { Lanes }
import ./shard { OfferFilters, Shard }
import ./summary { Layer, all_offers }

// A term is settled by the hotel if the shard's offers have no say in it. Any other is a Test.
pub type Outlook {
  pub readonly eligible: Lanes = Lanes.empty(),  // The hotels that fail no settled term.
  pub readonly near: Lanes = Lanes.empty(),  // Those, and the ones that fail only one condition.
  pub readonly tests: List<Test> = [],
  pub readonly tests_prices: Bool = false,  // Some of the shard's prices are outside the range.
  pub readonly windows: Windows = Windows.new(),  // These are found only if so.
  pivot: Pivot? = none,
  passed_by_hotel: List<Lanes>,  // For each term, the hotels that pass it by their own filters.
}

pub data Test {
  term: Size,  // Its position in the Demands.

  // The hotels that pass it among the pivot's offers, or among all offers if no pivot is chosen.
  with_pivot: Lanes = Lanes.empty(),

  // Those that pass it once the pivot is waived. That's only asked if some hotel is eligible.
  without_pivot: Lanes = Lanes.empty(),
}

// A test whose one filter has a layer in the summaries.
data Pivot { term: Size, layer: Layer }

pub fn Outlook.new(demands: Demands) -> Outlook {
  Outlook { passed_by_hotel: List.filled(demands.terms.size, Lanes.empty()) }
}

// Looks at some of a shard's hotels. It returns false, and stops, if none can count for anything.
pub simd fn Outlook.survey(edit self, shard: Shard, demands: Demands, among: Lanes) -> Bool {
  var eligible = among, near = among
  @tests.clear()
  for number, term in demands.terms {
    passed = shard.sections[term.group.number].on_hotels.with_any(term.accepted)
    @passed_by_hotel[number] = passed
    if not is_settled_by_hotel(shard, term) {
      @tests.push(Test { term: number })
      continue
    }

    near = near.within(passed)
    if term.is_condition() { near = near.union(eligible) }
    eligible = eligible.within(passed)
    if near.is_empty() { return false }
  }

  (@eligible, @near) = (eligible, near)
  @read_summaries(shard, demands)
  @tests_prices = not shard.prices.are_all_in(demands.prices)
  if @tests_prices {
    @windows.find(shard.bands, demands.prices, @bound(none).hotels.union(eligible))
    (@eligible, @near) = (eligible.within(@windows.possible), near.within(@windows.possible))
  }

  true
}

inline fn Outlook.read_summaries(edit self, shard: Shard, demands: Demands) {
  @pivot = none
  for test in @tests {
    term = demands.terms[test.term]
    shard.sections[term.group.number].each_on_offers(term.accepted, (filters, slot) => {
      if filters.first_layer is some(first) {
        @pivot = Pivot { term: test.term, layer: first + slot }
      }
    })
  }

  for at in 0..@tests.size {
    term = @tests[at].term
    @tests[at].with_pivot = @passing_in(@layer(), term, shard, demands)
    if not @eligible.is_empty() {
      @tests[at].without_pivot = @passing_in(all_offers, term, shard, demands)
    }
  }
}

// Offers have a say in a condition if they have any of its group's filters, which could relax it.
inline fn is_settled_by_hotel(shard: Shard, term: Term) -> Bool {
  shard.sections[term.group.number].on_offers.all(filters => {
    not term.is_condition() and filters.column.slot_of(term.accepted[0]) is none
  })
}

// Returns the start and the end of each near hotel's offers that may be in the range of prices.
pub inline fn Outlook.offers_in(self, shard: Shard) -> ([u32], [u32]) {
  if @tests_prices {
    (@windows.starts[..], @windows.ends[..])
  } else {
    (shard.starts[..], shard.starts[1..])
  }
}

pub inline fn Outlook.hotels_that_pass(self, term: Size) -> read Lanes { @passed_by_hotel[term] }

pub inline fn Outlook.is_tested(self, term: Size) -> Bool { @tests.any(test => test.term == term) }

// The hotels that may have some kind of offer, and those of them that surely do.
pub data Bound { hotels: Lanes, sure: Lanes = Lanes.empty() }

// Bounds the hotels with an offer in the range of prices that passes the tests, apart from a term
// that's waived. Two tests besides the pivot can't give an exact bound, since different offers may
// pass each.
pub inline fn Outlook.bound(self, waived: Size?) -> Bound {
  var hotels = @near
  for test in @tests {
    if test.term == waived { continue }
    hotels = hotels.within(if @is_pivot(waived) { test.without_pivot } else { test.with_pivot })
  }

  if @has_few_tests(1, waived) { return Bound { hotels, sure: hotels } }
  if @tests.any(test => test.term != waived) { return Bound { hotels } }
  Bound { hotels, sure: hotels.within(@windows.sure) }
}

// Says whether the summaries can count the filters of a group, given the term that they'd relax.
pub inline fn Outlook.can_count(self, waived: Size?) -> Bool {
  @has_few_tests(if @is_pivot(waived) { 1 } else { 0 }, waived)
}

// Visits each of a column's slots with the hotels that have an offer that counts for it, if their
// own filters allow. It's only right for a group that the summaries can count.
pub inline fn Outlook.each_summarized(
  self,
  filters: OfferFilters,
  waived: Size?,
  shard: Shard,
  demands: Demands,
  visit: fn(Size, Lanes),
) {
  if not @is_pivot(waived) {
    for slot, hotels in filters.summary.layer(@layer()) { visit(slot, hotels) }
    return
  }

  // Each of these filters would be the pivot if it were chosen.
  first = filters.first_layer else panic("a pivot's whole group has layers")
  for slot, with_filter in filters.summary.layer(all_offers) {
    var hotels = with_filter
    for test in @tests {
      if test.term != waived {
        hotels = hotels.within(@passing_in(first + slot, test.term, shard, demands))
      }
    }

    visit(slot, hotels)
  }
}

// Returns the hotels that pass a term themselves, or have an offer in a layer that does.
inline fn Outlook.passing_in(
  self,
  layer: Layer,
  number: Size,
  shard: Shard,
  demands: Demands,
) -> Lanes {
  term = demands.terms[number]
  var hotels = @passed_by_hotel[number]
  shard.sections[term.group.number].each_on_offers(term.accepted, (filters, slot) => {
    hotels = hotels.union(filters.summary.layer(layer)[slot])
  })

  hotels
}

inline fn Outlook.layer(self) -> Layer { @pivot?.layer else all_offers }

inline fn Outlook.is_pivot(self, term: Size?) -> Bool {
  @pivot is some(pivot) and pivot.term == term
}

// Says whether prices don't matter, and there are at most so many tests, apart from the pivot and a
// term that's waived.
inline fn Outlook.has_few_tests(self, most: Size, waived: Size?) -> Bool {
  not @tests_prices
    and @tests.count(test => test.term != waived and not @is_pivot(test.term)) <= most
}
