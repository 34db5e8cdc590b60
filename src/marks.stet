// Notes which of the visitor's choices each offer of some hotels fails.
//
// An offer that fails none is a result. One that fails a single condition would be a result if the
// next choice relaxed that condition, so the counts need it. No one choice can rescue any other.

import cpu/simd512
import ./bands { Window }
import ./demands { Demands }
import ./lanes { Lane, Lanes }
import ./outlook { Outlook }
import ./pieces { Piece, Pieces, all_if, block_size }
import ./shard { Shard }

// Tests a shard's offers against the terms that their hotels don't settle.
pub data Tester { shard: read Shard, demands: read Demands, outlook: read Outlook }

// Returns the start and end of a lane's offers, without most of those outside the range of prices.
inline fn Tester.offers_of(self, lane: Lane, window: Window?) -> (u32, u32) {
  if window is some(bands) {
    bands.at_most(lane)
  } else {
    (@shard.starts[lane], @shard.starts[lane + 1])
  }
}

inline fn Tester.window(self) -> Window? { @shard.bands.outer(try @outlook.bands, @shard.starts) }

// Sets `passed` to the offers in each piece's block that pass a term.
inline fn Tester.test(self, number: Size, pieces: [Piece], edit passed: List<u64>) {
  passed.clear()
  passed.grow_to(pieces.size, 0)
  hotels = @outlook.hotels_that_pass(number)
  if not hotels.is_empty() {
    for at, piece in pieces { passed[at] = all_if(hotels.has(piece.lane)) }
  }

  term = @demands.terms[number]
  @shard.sections[term.group.number].each_on_offers(term.accepted, (filters, slot) => {
    filters.column.find_offers(slot, pieces, edit passed)
  })
}

// A thread uses one of these for shard after shard, so that it allocates only at the start.
pub type Marks {
  pieces: Pieces = Pieces.new(),  // The offers that fail nothing but conditions.
  pub readonly selected: Pieces = Pieces.new(),
  doubtful: List<u32> = [],  // The positions of the pieces whose prices have to be read.

  // These have an item for each of `pieces`.
  passed: List<List<u64>>,  // For each condition, the offers that pass it.
  flawless: List<u64> = [],
  near: List<u64> = [],  // The offers that fail one condition at most.
}

pub fn Marks.new(demands: Demands) -> Marks {
  Marks { passed: List.filled(demands.terms.size, List<u64>()) }
}

// Marks the offers of a batch of hotels.
pub simd fn Marks.note(edit self, tester: Tester, batch: [Lane]) {
  simd512.enable()
  window = tester.window()
  @pieces.clear()
  for seat, lane in batch {
    (start, end) = tester.offers_of(lane, window)
    @pieces.add(lane, seat, start, end)
  }

  @drop_failures(tester, term => not tester.demands.terms[term].is_condition())
  @drop_by_price(tester, :all)

  pieces = @pieces.all()
  @flawless.clear()
  for piece in pieces { @flawless.push(piece.offers) }
  @near.clear()
  @near.extend(@flawless)
  for test in tester.outlook.tests {
    if not tester.demands.terms[test.term].is_condition() { continue }
    tester.test(test.term, pieces, edit @passed[test.term])
    add_condition(@passed[test.term], edit @flawless, edit @near)
  }
}

inline fn add_condition(passed: [u64], edit flawless: [u64], edit near: [u64]) {
  require flawless.size == passed.size, near.size == passed.size

  for at in 0..passed.size {
    near[at] = flawless[at] | (near[at] & passed[at])
    flawless[at] &= passed[at]
  }
}

// Selects the marked offers that fail nothing, apart from a tested condition that's waived.
pub inline fn Marks.select(edit self, waived: Size?) {
  (flawless, near) = (@flawless[..], @near[..])
  if waived is some(term) {
    passed = @passed[term][..]
    @selected.select(@pieces.all(), at => flawless[at] | (near[at] & ~passed[at]))
  } else {
    @selected.select(@pieces.all(), at => flawless[at])
  }
}

// Finds the hotels with an offer that fails nothing, apart from a term that's waived. It doesn't
// mark all of their offers, but stops soon after each one's first, and visits the pieces that have
// those.
pub inline fn Marks.find_first(
  edit self,
  tester: Tester,
  hotels: Lanes,
  waived: Size?,
  needed: Needed,
  visit: fn([Piece]),
) -> Lanes {
  window = tester.window()
  var found = Lanes.empty(), waiting = hotels, blocks_done: u32 = 0
  while not waiting.is_empty() {
    blocks_next = max(1, 4 * blocks_done)
    var longer = Lanes.empty()
    @pieces.clear()
    waiting.each(lane => {
      (start, end) = tester.offers_of(lane, window)
      first = start / block_size
      stop = (first + blocks_next) * block_size
      @pieces.add(lane, 0, max(start, (first + blocks_done) * block_size), min(end, stop))
      longer.words[lane / 64] |= u64(stop < end) << (lane % 64)
    })

    @drop_failures(tester, term => term != waived)
    @drop_by_price(tester, needed)
    for piece in @pieces.all() { found.add(piece.lane) }
    visit(@pieces.all())
    (waiting, blocks_done) = (longer.without(found), blocks_next)
  }

  found
}

// Drops the offers that fail a term that applies.
inline fn Marks.drop_failures(edit self, tester: Tester, applies: fn(Size) -> Bool) {
  for test in tester.outlook.tests {
    if not applies(test.term) { continue }
    tester.test(test.term, @pieces.all(), edit @passed[test.term])
    passed = @passed[test.term][..]
    @pieces.narrow((at, piece) => piece.offers & passed[at])
  }
}

// Says whether a piece has to keep all its offers that pass, or just any of them.
pub type Needed = all | any

// Drops the offers that are outside the range of prices. Prices take the most memory, so they're
// read only for the pieces that the bands leave in doubt.
inline fn Marks.drop_by_price(edit self, tester: Tester, needed: Needed) {
  window = tester.shard.bands.inner(tester.outlook.bands else return, tester.shard.starts)
  edit pieces = @pieces.all()
  @doubtful.grow_to(pieces.size, 0)
  edit doubtful = @doubtful[..pieces.size]
  var count: Size = 0
  for at, edit piece in pieces {
    (start, end) = window.at_least(piece.lane)
    sure = piece.offers_between(start, end)
    if needed is :any { piece.offers = sure | (piece.offers & all_if(sure == 0)) }
    doubtful[count] = u32(at)
    count += Int(sure != piece.offers)
  }

  tester.shard.prices.keep_in(tester.demands.prices, doubtful[..count], edit pieces)
  @pieces.narrow((_, piece) => piece.offers)
}
