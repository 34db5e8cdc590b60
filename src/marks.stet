// Notes which of the visitor's choices each offer of some hotels fails.
//
// An offer that fails none is a result. One that fails a single condition would be a result if the
// next choice relaxed that condition, so the counts need it. No one choice can rescue any other.

import ./demands { Demands }
import ./lanes { Lane, LaneList, Lanes }
import ./outlook { Outlook }
import ./pieces { Pieces, Place, all_if, block_size }
import ./shard { Shard }

// Tests a shard's offers against the terms that their hotels don't settle.
pub type Tester {
  pub readonly shard: read Shard,
  pub readonly demands: read Demands,
  pub readonly outlook: read Outlook,
}
  claim @outlook.is_of(@shard, @demands)

pub inline fn Tester.new(shard: Shard, demands: Demands, outlook: Outlook) -> Tester {
  proved require outlook.is_of(shard, demands)

  Tester { shard, demands, outlook }
}

inline fn Tester.prefetch(self, number: Size, places: [Place]) {
  term = @demands.terms[number]
  section = @shard.sections[term.group.number]
  for filter in term.accepted {
    section.on_offers[section.column_of(filter) else continue].column.prefetch(places)
  }
}

// Sets `passed` to the offers in each place's block that pass a term.
simd fn Tester.test(self, number: Size, places: [Place], edit passed: List<u64>) {
  passed.clear()
  passed.grow_to(places.size, 0)
  term = @demands.terms[number]
  section = @shard.sections[term.group.number]
  if not section.on_hotels.is_empty() {
    hotels = @outlook.hotels_that_pass(number)
    for at, place in places { passed[at] = all_if(hotels.has(place.lane())) }
  }

  for filter in term.accepted {
    column = section.on_offers[section.column_of(filter) else continue].column
    column.find_offers(filter - column.first, places, edit passed)
  }
}

// A thread uses one of these for shard after shard, so that it allocates only at the start.
pub type Marks {
  pieces: Pieces = Pieces.new(),                   // The offers that fail nothing but conditions.
  pub readonly qualifying: Pieces = Pieces.new(),  // Those that fail nothing.
  pub readonly relaxed: Pieces = Pieces.new(),     // Those that `relax` last chose.
  waiting: LaneList = LaneList.new(),
  doubtful: List<u32> = [],  // The positions of the pieces whose prices have to be read.

  // These have an item for each of `pieces`, with offers in its block.
  passed: List<List<u64>>,   // For each term, those that pass it.
  flawless: List<u64> = [],  // Those that fail no condition.
  near: List<u64> = [],      // Those that fail one at most.
}

pub fn Marks.new(demands: Demands) -> Marks {
  Marks { passed: List.filled(demands.terms.size, List<u64>()) }
}

// Marks the offers of a batch of hotels.
pub simd fn Marks.note(edit self, tester: Tester, batch: [Lane]) {
  (starts, ends) = tester.outlook.offers_in(tester.shard)
  @pieces.cut(batch, lane => (starts[lane], ends[lane]))
  @drop_failures(tester, term => not tester.demands.terms[term].is_condition())
  for test in tester.outlook.tests {
    if tester.demands.terms[test.term].is_condition() {
      tester.prefetch(test.term, @pieces.places())
    }
  }

  @drop_by_price(tester, :all)

  @flawless.clear()
  @flawless.extend(@pieces.offers())
  @near.clear()
  @near.extend(@flawless)
  for test in tester.outlook.tests {
    if not tester.demands.terms[test.term].is_condition() { continue }
    tester.test(test.term, @pieces.places(), edit @passed[test.term])
    add_condition(@passed[test.term], edit @flawless, edit @near)
  }

  flawless = @flawless[..@pieces.size]
  @qualifying.select(@pieces, at => flawless[at])
}

inline fn add_condition(passed: [u64], edit flawless: [u64], edit near: [u64]) {
  require flawless.size == passed.size, near.size == passed.size

  for at in 0..passed.size {
    near[at] = flawless[at] | (near[at] & passed[at])
    flawless[at] &= passed[at]
  }
}

// Chooses the marked offers that fail nothing, apart from a tested condition that's waived.
pub inline fn Marks.relax(edit self, waived: Size) {
  (flawless, near) = (@flawless[..@pieces.size], @near[..@pieces.size])
  passed = @passed[waived][..@pieces.size]
  @relaxed.select(@pieces, at => flawless[at] | (near[at] & ~passed[at]))
}

// Finds the hotels with an offer that fails nothing, apart from a term that's waived. It takes each
// hotel's first block, and then ever more blocks of those that are still waiting. It visits the
// pieces that it finds in each round.
pub inline fn Marks.find_first(
  edit self,
  tester: Tester,
  hotels: Lanes,
  waived: Size?,
  needed: Needed,
  visit: fn(Pieces),
) -> Lanes {
  var found = Lanes.empty(), blocks_done: u32 = 1
  if hotels.is_empty() { return found }

  (starts, ends) = tester.outlook.offers_in(tester.shard)
  @waiting.set(hotels)
  @pieces.cut_first(@waiting.all(), lane => (starts[lane], ends[lane]))
  while @pieces.size > 0 {
    @drop_failures(tester, term => term != waived)
    @drop_by_price(tester, needed)
    for place in @pieces.places() { found.add(place.lane()) }
    visit(@pieces)

    @waiting.retain(
      lane => (not found.has(lane)) & (after_blocks(starts[lane], blocks_done) < ends[lane])
    )
    @pieces.cut(@waiting.all(), lane => {
      (
        after_blocks(starts[lane], blocks_done),
        min(ends[lane], after_blocks(starts[lane], 4 * blocks_done)),
      )
    })

    blocks_done *= 4
  }

  found
}

// Returns the end of some blocks, of which the first has the offer at `start`.
inline fn after_blocks(start: u32, blocks: u32) -> u32 {
  (start / block_size + blocks) * block_size
}

// Drops the offers that fail a term that applies.
inline fn Marks.drop_failures(edit self, tester: Tester, applies: fn(Size) -> Bool) {
  for test in tester.outlook.tests {
    if not applies(test.term) { continue }
    tester.prefetch(test.term, @pieces.places())
    tester.test(test.term, @pieces.places(), edit @passed[test.term])
    passed = @passed[test.term][..@pieces.size]
    @pieces.narrow(at => passed[at])
  }
}

// Says whether all of a piece's offers have to pass, or it's enough that any of them does.
pub type Needed = all | any

// Drops the offers that are outside the range of prices. Prices take the most memory, so they're
// read only for the pieces that the bands leave in doubt.
inline fn Marks.drop_by_price(edit self, tester: Tester, needed: Needed) {
  if not tester.outlook.tests_prices { return }
  windows = tester.outlook.windows
  (places, offers) = (@pieces.places(), @pieces.offers())
  @doubtful.grow_to(places.size, 0)
  edit doubtful = @doubtful[..places.size]
  var count: Size = 0
  for at, place in places {
    first = windows.is_sure(place.lane(), place.first_of(offers[at]))
    last = windows.is_sure(place.lane(), place.last_of(offers[at]))
    doubtful[count] = u32(at)
    count += Int(not if needed is :all { first & last } else { first | last })
  }

  tester.shard.prices.keep_in(tester.demands.prices, doubtful[..count], edit @pieces)
}
