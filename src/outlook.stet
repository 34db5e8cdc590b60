// Works out what a shard's sets of hotels say about a search, before any offer is read.

part proofs/outlook

import ./bands { Windows, windows_are_right }
import ./catalog { Filter }
import ./demands { Demands, Term }
import ./lanes { Lane, Lanes }
import ./promises/rules { is_in_range, matches, passes, qualifies, would_match }
import ./shard { Shard, has_layer_for_all, has_layer_for_pivot, is_only_in_its_column }
import ./summary { Layer, all_offers }

// A term is settled by the hotel if the shard's offers have no say in it. Any other is a Test.
pub type Outlook {
  pub readonly among: ProofOnly<Lanes> = proof_only(Lanes.empty()),  // The hotels that it covers.
  pub readonly eligible: Lanes = Lanes.empty(),  // The hotels that fail no settled term.
  pub readonly near: Lanes = Lanes.empty(),  // Those, and the ones that fail only one condition.
  pub readonly tests: List<Test> = [],
  pub readonly tests_prices: Bool = false,  // Some of the shard's prices are outside the range.
  pub readonly windows: Windows = Windows.new(),  // These are found only if so.
  pivot: PivotTest? = none,
  passed_by_hotel: List<Lanes>,  // For each term, the hotels that pass it by their own filters.
}

pub data Test {
  term: Size,  // Its position in the Demands.

  // The hotels that pass it among the pivot's offers, or among all offers if no pivot is chosen.
  with_pivot: Lanes = Lanes.empty(),

  // Those that pass it once the pivot is waived. That's only asked if some hotel is eligible.
  without_pivot: Lanes = Lanes.empty(),
}

// A test whose one filter has a layer in the summaries.
data PivotTest { term: Size, filter: Filter, layer: Layer }

pub fn Outlook.new(demands: Demands) -> Outlook {
  Outlook { passed_by_hotel: List.filled(demands.terms.size, Lanes.empty()) }
}

// Looks at some of a shard's hotels. It returns false, and stops, if none can count for anything.
pub simd fn Outlook.survey(edit self, shard: Shard, demands: Demands, among: Lanes) -> Bool {
  proved require shard.is_sound(),
    every lane: Lane {
      if among.has(lane) { lane < shard.hotels.size }
    }

  claim if result {
    @is_of(shard, demands) and @among == among
  } else {
    are_out(among, shard, demands)
  }

  proof only_near_hotels_count(among, shard, demands)
  if not @read_hotels(shard, demands, among) { return false }
  @choose_pivot(shard, demands)
  @read_summaries(shard, demands)
  @read_bands(shard, demands)
  true
}

// Applies the settled terms, and lists the others. It returns false as soon as no hotel is near.
inline fn Outlook.read_hotels(edit self, shard: Shard, demands: Demands, among: Lanes) -> Bool {
  spec all = demands.terms.size
  claim if result {
    @among == among
      and @knows_terms(shard, demands, all)
      and are_left(@eligible, @near, shard, demands, all, among)
  } else {
    every lane: Lane { not (among.has(lane) and is_near(shard, demands, all, lane)) }
  }

  var eligible = among, near = among
  @tests.clear()
  for number, term in demands.terms {
    invariant are_left(eligible, near, shard, demands, number, among)

    passed = shard.sections[term.group.number].on_hotels.with_any(term.accepted)
    @passed_by_hotel[number] = passed
    if not is_settled_by_hotel(shard, term) {
      @tests.push(Test { term: number })
      continue
    }

    near = near.within(passed)
    if term.is_condition() { near = near.union(eligible) }
    eligible = eligible.within(passed)
    if near.is_empty() { return false }
  }

  (@among, @eligible, @near) = (proof_only(among), eligible, near)
  true
}

// Offers have a say in a condition if they have any of its group's filters, which could relax it.
inline fn is_settled_by_hotel(shard: Shard, term: Term) -> Bool {
  claim result == is_settled(shard, term)

  section = shard.sections[term.group.number]
  if term.is_condition() { return section.on_offers.is_empty() }
  term.accepted.all(filter => section.column_of(filter) is none)
}

inline fn Outlook.choose_pivot(edit self, shard: Shard, demands: Demands) {
  proved require shard.is_sound()
  claim @knows_pivot(shard, demands)

  proof has_layer_for_all(shard)
  @pivot = none
  for test in @tests {
    term = demands.terms[test.term]
    [filter] = term.accepted else continue
    section = shard.sections[term.group.number]
    at = section.column_of(filter) else continue
    slot = filter - section.on_offers[at].column.first
    proof has_layer_for_pivot(shard, term.group.number, at, slot)
    if section.on_offers[at].first_layer is some(first) {
      @pivot = PivotTest { term: test.term, filter, layer: first + slot }
    }
  }
}

inline fn Outlook.read_summaries(edit self, shard: Shard, demands: Demands) {
  proved require @knows_terms(shard, demands, demands.terms.size), @knows_pivot(shard, demands)
  claim @knows_summaries(shard, demands)

  for at in 0..@tests.size {
    invariant every done in 0..at { @knows_test(@tests[done], shard, demands) }

    term = @tests[at].term
    @tests[at].with_pivot = @passing_in(@layer(), proof_only(@scope(demands)), term, shard, demands)
    if not @eligible.is_empty() {
      @tests[at].without_pivot = @passing_in(all_offers, proof_only(none), term, shard, demands)
    }
  }
}

inline fn Outlook.read_bands(edit self, shard: Shard, demands: Demands) {
  proved require shard.is_sound(),
    every lane: Lane {
      if @among.has(lane) { lane < shard.hotels.size }
    }

  proved require @knows_summaries(shard, demands),
    are_left(@eligible, @near, shard, demands, demands.terms.size, @among)
  claim @is_of(shard, demands)

  proof summaries_rule_out_no_offer(self, shard, demands, none)
  @tests_prices = not shard.prices.are_all_in(demands.prices)
  if not @tests_prices { return }

  wanted = @hopeful(none).union(@eligible)
  @windows.find(shard.bands, demands.prices, wanted)
  prove every lane: Lane {
    if wanted.has(lane) {
      @windows.are_right(lane, demands.prices, shard.prices, shard.starts)
    }
  } by {
    windows_are_right(@windows, shard.bands, lane, demands.prices, shard.prices, shard.starts)
  }

  (@eligible, @near) = (@eligible.within(@windows.possible), @near.within(@windows.possible))
}

// Returns the start and the end of each near hotel's offers that may be in the range of prices.
pub inline fn Outlook.offers_in(self, shard: Shard) -> ([u32], [u32]) {
  if @tests_prices {
    (@windows.starts[..], @windows.ends[..])
  } else {
    (shard.starts[..], shard.starts[1..])
  }
}

pub inline fn Outlook.hotels_that_pass(self, term: Size) -> read Lanes { @passed_by_hotel[term] }

pub inline fn Outlook.is_tested(self, term: Size) -> Bool { @tests.any(test => test.term == term) }

// The hotels that may have some kind of offer, and those of them that surely do.
pub data Bound { hotels: Lanes, sure: Lanes = Lanes.empty() }

// Bounds the hotels with an offer in the range of prices that passes the tests, apart from a term
// that's waived. Two tests besides the pivot can't give an exact bound, since different offers may
// pass each.
pub inline fn Outlook.bound(self, waived: Size?) -> Bound {
  hotels = @hopeful(waived)
  if @has_few_tests(1, waived) { return Bound { hotels, sure: hotels } }
  if @tests.any(test => test.term != waived) { return Bound { hotels } }
  Bound { hotels, sure: hotels.within(@windows.sure) }
}

// Returns the near hotels that the summaries don't rule out.
inline fn Outlook.hopeful(self, waived: Size?) -> Lanes {
  claim every lane: Lane { result.has(lane) == @is_hopeful(lane, waived) }

  var hotels = @near
  for test in @tests {
    if test.term == waived { continue }
    hotels = hotels.within(if @is_pivot(waived) { test.without_pivot } else { test.with_pivot })
  }

  hotels
}

// Says whether the summaries can count the filters of a group, given the term that they'd relax.
pub inline fn Outlook.can_count(self, waived: Size?) -> Bool {
  @has_few_tests(if @is_pivot(waived) { 1 } else { 0 }, waived)
}

// Returns the hotels with an offer that counts for a slot of one of a group's columns, if their own
// filters allow.
pub inline fn Outlook.summarized(
  self,
  shard: Shard,
  demands: Demands,
  group: Size,
  at: Size,
  slot: Size,
  waived: Size?,
) -> Lanes {
  proved require @is_of(shard, demands), @can_count(waived)
  claim every lane: Lane {
    if @eligible.has(lane) {
      result.has(lane) == any offer: Size {
        @passes_tests(shard, demands, lane, offer, waived)
          and shard.sections[group].on_offers[at].column.has(slot, offer)
      }
    }
  }

  filters = shard.sections[group].on_offers[at]
  if slot >= filters.column.size { panic("the column has no such slot") }
  if not @is_pivot(waived) {
    proof layer_is_exact(self, shard, demands, group, at, slot, waived)
    return filters.summary.layer(@layer())[slot]
  }

  // This filter would be the pivot if it were chosen.
  first = filters.first_layer else panic("a pivot's whole group has layers")
  spec scope: (Int, Int)? = (group, filters.column.first + slot)
  proof has_layer_for_pivot(shard, group, at, slot)
  proof is_only_in_its_column(shard, group, at, slot)
  var hotels = filters.summary.layer(all_offers)[slot]
  prove every lane: Lane {
    if @eligible.has(lane) {
      lane < shard.hotels.size and @knows_prices(shard, demands, lane)
    }
  }

  prove every lane: Lane {
    if lane < shard.hotels.size {
      hotels.has(lane) == any offer: Size {
        shard.is_in(none, lane, offer) and filters.column.has(slot, offer)
      }
    }
  }

  for done, test in @tests {
    invariant every lane: Lane {
      if @eligible.has(lane) {
        hotels.has(lane) == any offer: Size {
          shard.is_in(scope, lane, offer) and every k in 0..done {
            @tests[k].term == waived or passes(shard, demands.terms[@tests[k].term], lane, offer)
          }
        }
      }
    }

    if test.term != waived {
      prove every k in 0..done { @tests[k].term == waived }
      hotels =
        hotels.within(@passing_in(first + slot, proof_only(scope), test.term, shard, demands))
    }
  }

  hotels
}

// Returns the hotels that pass a term themselves, or have an offer in a layer that does.
inline fn Outlook.passing_in(
  self,
  layer: Layer,
  scope: ProofOnly<(Int, Int)?>,
  number: Size,
  shard: Shard,
  demands: Demands,
) -> Lanes {
  proved require shard.has_layer(layer, scope), @knows_hotels(shard, demands, number)
  claim every lane: Lane {
    if lane < shard.hotels.size {
      result.has(lane) == passes_in(shard, scope, demands.terms[number], lane)
    }
  }

  term = demands.terms[number]
  section = shard.sections[term.group.number]
  var hotels = @passed_by_hotel[number]
  for at, filter in term.accepted {
    invariant every lane: Lane {
      if lane < shard.hotels.size {
        hotels.has(lane)
          == (hotel_passes(shard, term, lane) or any done in term.accepted[..at] {
            is_offered(shard, scope, term.group.number, done, lane)
          })
      }
    }

    filters = section.on_offers[section.column_of(filter) else continue]
    hotels = hotels.union(filters.summary.layer(layer)[filter - filters.column.first])
  }

  hotels
}

inline fn Outlook.layer(self) -> Layer { @pivot?.layer else all_offers }

inline fn Outlook.is_pivot(self, term: Size?) -> Bool {
  @pivot is some(pivot) and pivot.term == term
}

// Says whether prices don't matter, and there are at most so many tests, apart from the pivot and a
// term that's waived.
inline fn Outlook.has_few_tests(self, most: Size, waived: Size?) -> Bool {
  not @tests_prices
    and @tests.count(test => test.term != waived and not @is_pivot(test.term)) <= most
}
