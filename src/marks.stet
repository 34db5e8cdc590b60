// Notes which of the visitor's choices each offer of some hotels fails.
//
// An offer that fails none is a result. One that fails a single condition would be a result if the
// next choice relaxed that condition, so the counts need it. No one choice can rescue any other.

part proofs/marks

import ./demands { Demands }
import ./lanes { Lane, LaneList, Lanes, is_rising, lane_count }
import ./outlook { Outlook, hotel_passes }
import ./pieces { Pieces, Place, all_if, are_seated, cohort_size, block_size, ends_are_offers }
import ./prices { is_among }
import ./promises/rules
import ./shard { Shard }

// Tests a shard's offers against the terms that their hotels don't settle.
pub type Tester {
  pub readonly shard: read Shard,
  pub readonly demands: read Demands,
  pub readonly outlook: read Outlook,
}
  claim @outlook.is_of(@shard, @demands)

pub inline fn Tester.new(shard: Shard, demands: Demands, outlook: Outlook) -> Tester {
  proved require outlook.is_of(shard, demands)

  Tester { shard, demands, outlook }
}

inline fn Tester.prefetch(self, number: Size, places: [Place]) {
  term = @demands.terms[number]
  section = @shard.sections[term.group.number]
  for filter in term.accepted {
    section.on_offers[section.column_of(filter) else continue].column.prefetch(places)
  }
}

// Sets `passed` to the offers in each place's block that pass a term.
simd fn Tester.test(self, number: Size, places: [Place], edit passed: List<u64>) {
  claim @are_passing(passed, number, places)

  passed.clear()
  passed.grow_to(places.size, 0)
  term = @demands.terms[number]
  section = @shard.sections[term.group.number]
  if not section.on_hotels.is_empty() {
    hotels = @outlook.hotels_that_pass(number)
    for at, place in places { passed[at] = all_if(hotels.has(place.lane())) }
  }

  for done, filter in term.accepted {
    invariant every at, place in places {
      every bit in 0..block_size {
        has_bit(passed[at], bit)
          == (hotel_passes(@shard, term, place.lane()) or any found in term.accepted[..done] {
            @shard.offer_has(term.group.number, found, block_size * place.block() + bit)
          })
      }
    }

    column = section.on_offers[section.column_of(filter) else continue].column
    column.find_offers(filter - column.first, places, edit passed)
  }
}

// A thread uses one of these for shard after shard, so that it allocates only at the start.
pub type Marks {
  pieces: Pieces = Pieces.new(),                   // The offers that fail nothing but conditions.
  pub readonly qualifying: Pieces = Pieces.new(),  // Those that fail nothing.
  pub readonly relaxed: Pieces = Pieces.new(),     // Those that `relax` last chose.
  waiting: LaneList = LaneList.new(),
  doubtful: List<u32> = [],  // The positions of the pieces whose prices have to be read.

  // These have an item for each of `pieces`, with offers in its block.
  passed: List<List<u64>>,   // For each term, those that pass it.
  flawless: List<u64> = [],  // Those that fail no condition.
  near: List<u64> = [],      // Those that fail one at most.
}

pub fn Marks.new(demands: Demands) -> Marks {
  Marks { passed: List.filled(demands.terms.size, List<u64>()) }
}

// Marks the offers of a cohort of hotels.
pub simd fn Marks.note(edit self, tester: Tester, cohort: [Lane]) {
  proved require cohort.size <= cohort_size,
    is_rising(cohort),
    every lane in cohort { tester.can_read(lane) }
  claim tester.are_open(@qualifying, cohort, none)
    and @qualifying.is_tidy()
    and @are_for(tester, cohort)

  (starts, ends) = tester.outlook.offers_in(tester.shard)
  proof windows_have_the_range(tester, starts, ends)
  @pieces.cut(cohort, lane => (starts[lane], ends[lane]))
  @drop_failures(tester, :required)
  for test in tester.outlook.tests {
    if tester.demands.terms[test.term].is_condition() {
      tester.prefetch(test.term, @pieces.places())
    }
  }

  @drop_by_price(tester, :all)
  @test_conditions(tester)

  flawless = @flawless[..@pieces.size]
  proof flawless_are_open(self, tester, cohort)
  @qualifying.select(@pieces, at => flawless[at])
}

inline fn Marks.test_conditions(edit self, tester: Tester) {
  claim @know_conditions(tester, tester.outlook.tests.size)

  @flawless.clear()
  @flawless.extend(@pieces.offers())
  @near.clear()
  @near.extend(@flawless)
  for done, test in tester.outlook.tests {
    // Of the conditions so far, a flawless offer has failed none, and a near one at most one.
    invariant @know_conditions(tester, done)

    proof counts_failure(tester, done)
    if not tester.demands.terms[test.term].is_condition() { continue }
    tester.test(test.term, @pieces.places(), edit @passed[test.term])
    add_condition(@passed[test.term], edit @flawless, edit @near)
  }
}

inline fn add_condition(passed: [u64], edit flawless: [u64], edit near: [u64]) {
  require flawless.size == passed.size, near.size == passed.size

  for at in 0..passed.size {
    near[at] = flawless[at] | (near[at] & passed[at])
    flawless[at] &= passed[at]
  }
}

// Chooses the marked offers that fail nothing, apart from a tested condition that's waived.
pub inline fn Marks.relax(
  edit self,
  waived: Size,
  _tester: Tester,
  _cohort: ProofOnly<List<Lane>>,
) {
  proved require @are_for(_tester, _cohort), _tester.is_tested_condition(waived)
  claim _tester.are_open(@relaxed, _cohort, waived)

  proof relaxed_are_open(self, _tester, _cohort, waived)
  (flawless, near) = (@flawless[..@pieces.size], @near[..@pieces.size])
  passed = @passed[waived][..@pieces.size]
  @relaxed.select(@pieces, at => flawless[at] | (near[at] & ~passed[at]))
}

// For each lane, the number of an offer.
pub type OfferByLane = [u32; lane_count]

// Finds the hotels with an offer that fails nothing, apart from a term that's waived. It takes each
// hotel's first block, and then ever more blocks of those that are still waiting. If all of a
// piece's offers are needed, it notes each hotel's first in `cheapest`.
pub inline fn Marks.find_first(
  edit self,
  tester: Tester,
  hotels: Lanes,
  waived: Size?,
  needed: Needed,
  edit cheapest: OfferByLane,
) -> Lanes {
  proved require every lane: Lane {
    if hotels.has(lane) { tester.can_read(lane) }
  }

  claim every lane: Lane {
    result.has(lane) == (hotels.has(lane) and tester.has_open(lane, waived))
  }

  claim tester.has_noted(result, waived, needed, old cheapest, cheapest)

  var found = Lanes.empty(), blocks_done: u32 = 1
  if hotels.is_empty() { return found }

  (starts, ends) = tester.outlook.offers_in(tester.shard)
  proof windows_have_the_range(tester, starts, ends)
  @waiting.set(hotels)
  @pieces.cut_first(@waiting.all(), lane => (starts[lane], ends[lane]))
  while @pieces.size > 0 {
    invariant tester.has_noted(found, waived, needed, old cheapest, cheapest)
    invariant every lane: Lane {
      if found.has(lane) { hotels.has(lane) and tester.has_open(lane, waived) }
    }

    invariant every lane in @waiting.all() { hotels.has(lane) and not found.has(lane) }

    // The pieces go up to the end of the blocks that are done, and no open offer comes before them.
    invariant every lane: Lane {
      every offer: Size {
        if @pieces.has(lane, offer) {
          @waiting.all().has(lane)
            and tester.shard.owns(lane, offer)
            and offer / block_size < starts[lane] / block_size + blocks_done
        }
      }
    }

    invariant every lane: Lane {
      every offer: Size {
        if hotels.has(lane)
            and not found.has(lane)
            and tester.is_open(lane, offer, waived)
            and not @pieces.has(lane, offer) {
          @waiting.all().has(lane)
            and offer / block_size >= starts[lane] / block_size + blocks_done
            and @pieces.size > 0
        }
      }
    }

    @find_in_pieces(tester, waived, needed, edit found, edit cheapest)
    @cut_next(found, starts, ends, blocks_done)
    blocks_done *= 4
  }

  found
}

// Adds the hotels with an open offer among the pieces to those that have been found.
inline fn Marks.find_in_pieces(
  edit self,
  tester: Tester,
  waived: Size?,
  needed: Needed,
  edit found: Lanes,
  edit cheapest: OfferByLane,
) {
  spec given = old @pieces
  proved require tester.can_sift(@pieces)
  claim every lane: Lane {
    found.has(lane) == ((old found).has(lane) or tester.has_open_in(given, lane, waived))
  }

  claim every lane: Lane {
    if needed is :all and tester.has_open_in(given, lane, waived) {
      given.has(lane, cheapest[lane])
        and tester.is_open(lane, cheapest[lane], waived)
        and every offer: Size {
          if given.has(lane, offer) and tester.is_open(lane, offer, waived) {
            cheapest[lane] <= offer
          }
        }
    } else {
      cheapest[lane] == (old cheapest)[lane]
    }
  }

  @drop_failures(tester, :all_but(waived))
  @drop_by_price(tester, needed)
  prove every lane: Lane {
    @pieces.has_lane(lane) == tester.has_open_in(given, lane, waived)
  }

  @pieces.add_lanes_to(edit found)
  if needed is :all { @pieces.note_first(edit cheapest) }
}

// Cuts the next blocks of the hotels that are still waiting.
inline fn Marks.cut_next(edit self, found: Lanes, starts: [u32], ends: [u32], blocks_done: u32) {
  proved require is_rising(@waiting.all()), blocks_done >= 1
  proved require every lane in @waiting.all() { lane < starts.size and lane < ends.size }
  claim is_rising(@waiting.all())
    and @pieces.is_tidy()
    and (@waiting.all().size == 0 or @pieces.size > 0)
  claim every lane: Lane {
    @waiting.all().has(lane)
      == ((old @waiting).all().has(lane)
        and not found.has(lane)
        and (starts[lane] / block_size + blocks_done) * block_size < ends[lane])
  }

  claim every lane: Lane {
    every offer: Size {
      @pieces.has(lane, offer)
        == (@waiting.all().has(lane)
          and offer < ends[lane]
          and blocks_done <= offer / block_size - starts[lane] / block_size < 4 * blocks_done)
    }
  }

  @waiting.retain(
    lane => (not found.has(lane)) & (after_blocks(starts[lane], blocks_done) < ends[lane])
  )
  @pieces.cut(@waiting.all(), lane => {
    (
      after_blocks(starts[lane], blocks_done),
      min(ends[lane], after_blocks(starts[lane], 4 * blocks_done)),
    )
  })
}

// Returns the end of some blocks, of which the first has the offer at `start`.
inline fn after_blocks(start: u32, blocks: u32) -> u32 {
  (start / block_size + blocks) * block_size
}

// Some of a search's terms.
type Terms = required | all_but(Size?)

// Drops the offers that fail the test of one of some terms.
inline fn Marks.drop_failures(edit self, tester: Tester, terms: Terms) {
  proved require @pieces.is_tidy()
  claim tester.are_sifted(old @pieces, @pieces, terms, tester.outlook.tests.size)

  for done, test in tester.outlook.tests {
    invariant tester.are_sifted(old @pieces, @pieces, terms, done)

    applies = match terms {
      :required => not tester.demands.terms[test.term].is_condition()
      :all_but(waived) => test.term != waived
    }

    if not applies { continue }
    tester.prefetch(test.term, @pieces.places())
    tester.test(test.term, @pieces.places(), edit @passed[test.term])
    passed = @passed[test.term][..@pieces.size]
    @pieces.narrow(at => passed[at])
  }
}

// Says whether all of a piece's offers have to pass, or it's enough that any of them does.
pub type Needed = all | any

// Drops the offers that are outside the range of prices. Prices take the most memory, so they're
// read only for the pieces that the bands leave in doubt.
inline fn Marks.drop_by_price(edit self, tester: Tester, needed: Needed) {
  spec given = old @pieces
  proved require tester.can_sift(@pieces)
  claim @pieces.is_tidy() and every place in @pieces.places() { given.places().has(place) }
  claim every lane: Lane {
    every offer: Size {
      if given.has(lane, offer) and tester.is_in_range(lane, offer) { @pieces.has(lane, offer) }
    }
  }

  claim every lane: Lane {
    every offer: Size {
      if @pieces.has(lane, offer) {
        any other: Size {
          (other == offer or needed is :any)
            and given.has(lane, other)
            and tester.is_in_range(lane, other)
        }
      }
    }
  }

  if not tester.outlook.tests_prices { return }
  (places, offers) = (@pieces.places(), @pieces.offers())
  @doubtful.grow_to(places.size, 0)
  edit doubtful = @doubtful[..places.size]
  var count: Size = 0
  for at, place in places {
    invariant count <= at and every done in 0..at {
      is_among(done, doubtful[..count]) or tester.is_vouched_for(@pieces, done, needed)
    }

    proof sure_pieces_are_in_range(tester, @pieces, at, needed)
    doubtful[count] = u32(at)
    count += Int(not tester.is_sure_of(place, offers[at], needed))
  }

  tester.shard.prices.keep_in(tester.demands.prices, doubtful[..count], edit @pieces)
}

// Says whether the bands show that enough of a piece's offers are in the range of prices.
inline fn Tester.is_sure_of(self, place: Place, offers: u64, needed: Needed) -> Bool {
  first = @outlook.windows.is_sure(place.lane(), place.first_of(offers))
  last = @outlook.windows.is_sure(place.lane(), place.last_of(offers))
  if needed is :all { first & last } else { first | last }
}
