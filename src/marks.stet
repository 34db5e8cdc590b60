// Notes which of the visitor's choices each offer of some hotels fails.
//
// An offer that fails none is a result. One that fails a single condition would be a result if the
// next choice relaxed that condition, so the counts need it. No one choice can rescue any other.

import cpu/simd512
import ./demands { Demands }
import ./lanes { Lane, Lanes }
import ./outlook { Outlook }
import ./pieces { Piece, Pieces, block_size }
import ./shard { Shard }

// Tests a shard's offers against the terms that their hotels don't settle.
pub data Tester { shard: read Shard, demands: read Demands, outlook: read Outlook }

// Sets `passed` to the offers in each piece's block that pass a term.
inline fn Tester.test(self, number: Size, pieces: [Piece], edit passed: List<u64>) {
  passed.clear()
  passed.grow_to(pieces.size, 0)
  hotels = @outlook.hotels_that_pass(number)
  if not hotels.is_empty() {
    for at, piece in pieces {
      passed[at] = if hotels.has(piece.lane) { u64.max_value() } else { 0 }
    }
  }

  term = @demands.terms[number]
  @shard.sections[term.group.number].each_on_offers(term.accepted, (filters, slot) => {
    filters.column.find_offers(slot, pieces, edit passed)
  })
}

// A thread uses one of these for shard after shard, so that it allocates only at the start.
pub type Marks {
  pieces: Pieces = Pieces.new(),  // The offers that fail nothing but conditions.
  pub readonly selected: Pieces = Pieces.new(),

  // These have an item for each of `pieces`.
  passed: List<List<u64>>,  // For each condition, the offers that pass it.
  flawless: List<u64> = [],
  near: List<u64> = [],  // The offers that fail one condition at most.
}

pub fn Marks.new(demands: Demands) -> Marks {
  Marks { passed: List.filled(demands.terms.size, List<u64>()) }
}

// Marks the offers of a batch of hotels.
pub simd fn Marks.note(edit self, tester: Tester, batch: [Lane]) {
  simd512.enable()
  starts = tester.shard.starts
  @pieces.clear()
  for seat, lane in batch { @pieces.add(lane, seat, starts[lane], starts[lane + 1]) }
  @drop_failures(tester, term => not tester.demands.terms[term].is_condition())

  pieces = @pieces.all()
  @flawless.clear()
  for piece in pieces { @flawless.push(piece.offers) }
  @near.clear()
  @near.extend(@flawless)
  for test in tester.outlook.tests {
    if not tester.demands.terms[test.term].is_condition() { continue }
    tester.test(test.term, pieces, edit @passed[test.term])
    add_condition(@passed[test.term], edit @flawless, edit @near)
  }
}

inline fn add_condition(passed: [u64], edit flawless: [u64], edit near: [u64]) {
  require flawless.size == passed.size, near.size == passed.size

  for at in 0..passed.size {
    near[at] = flawless[at] | (near[at] & passed[at])
    flawless[at] &= passed[at]
  }
}

// Selects the marked offers that fail nothing, apart from a tested condition that's waived.
pub inline fn Marks.select(edit self, waived: Size?) {
  (flawless, near) = (@flawless[..], @near[..])
  if waived is some(term) {
    passed = @passed[term][..]
    @selected.select(@pieces.all(), at => flawless[at] | (near[at] & ~passed[at]))
  } else {
    @selected.select(@pieces.all(), at => flawless[at])
  }
}

// Finds the hotels with an offer that fails nothing, apart from a term that's waived. It doesn't
// mark all of their offers, but stops soon after each one's first, and visits the pieces that have
// those.
pub inline fn Marks.find_first(
  edit self,
  tester: Tester,
  hotels: Lanes,
  waived: Size?,
  visit: fn([Piece]),
) -> Lanes {
  starts = tester.shard.starts
  var found = Lanes.empty(), waiting = hotels, blocks_done: u32 = 0
  while not waiting.is_empty() {
    blocks_next = max(1, 4 * blocks_done)
    var longer = Lanes.empty()
    @pieces.clear()
    waiting.each(lane => {
      (start, end) = (starts[lane], starts[lane + 1])
      first = start / block_size
      stop = (first + blocks_next) * block_size
      @pieces.add(lane, 0, max(start, (first + blocks_done) * block_size), min(end, stop))
      longer.words[lane / 64] |= u64(stop < end) << (lane % 64)
    })

    @drop_failures(tester, term => term != waived)
    for piece in @pieces.all() { found.add(piece.lane) }
    visit(@pieces.all())
    (waiting, blocks_done) = (longer.without(found), blocks_next)
  }

  found
}

// Drops the offers that are outside the range of prices, or fail a term that applies.
inline fn Marks.drop_failures(edit self, tester: Tester, applies: fn(Size) -> Bool) {
  for test in tester.outlook.tests {
    if not applies(test.term) { continue }
    tester.test(test.term, @pieces.all(), edit @passed[test.term])
    passed = @passed[test.term][..]
    @pieces.narrow((at, piece) => piece.offers & passed[at])
  }

  // Prices take the most memory, so they're read last, for the fewest pieces.
  tester.shard.prices.keep_in(tester.demands.prices, edit @pieces)
}
