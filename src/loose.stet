// Holds one hotel's offers while they're sorted and packed.

part proofs/loose

import sorted/numbers
import ./catalog { Filter }
import ./prices { Price }

pub data LooseOffers { offers: List<LooseOffer> = [], longhand: List<Filter> = [] }

// An offer's filters are the shorthand in `codes`, and a range of its hotel's `longhand`.
pub data LooseOffer {
  id: Int,
  price: Price,
  codes: u64 = 0,
  longhand_start: Size = 0,
  longhand_end: Size = 0,
}

pub inline fn LooseOffer.filters_in(self, longhand: [Filter]) -> [Filter] {
  longhand[@longhand_start..@longhand_end]
}

// Keeps its memory from one hotel to the next. Lists of every size would each leave some behind in
// the thread's allocator.
pub type Sorter {
  narrow_keys: List<u32> = [],
  wide_keys: List<Int> = [],
  spare: List<LooseOffer> = [],
}

pub fn Sorter.new() -> Sorter { Sorter {} }

// Says that the cheapest comes first, and that those at the same price are in order of id.
pub spec fn are_sorted(offers: [LooseOffer]) -> Bool {
  offers.sorted((a, b) => a.price < b.price or (a.price == b.price and a.id < b.id))
}

spec fn are_by_price(offers: [LooseOffer]) -> Bool { offers.sorted((a, b) => a.price < b.price) }

pub fn Sorter.sort(edit self, edit offers: List<LooseOffer>) {
  claim are_sorted(offers) and is_permutation(offers, old offers)

  @sort_by_price(edit offers)
  var first = 0
  for end in 1..offers.size + 1 {
    invariant is_permutation(offers, old offers) and are_by_price(offers)
    invariant 0 <= first < end
      and are_sorted(offers[..first])
      and (end <= offers.size or first == offers.size)
    invariant if 0 < first < offers.size { offers[first - 1].price < offers[first].price }

    if end < offers.size and offers[end].price == offers[first].price { continue }
    if end - first > 1 { sort_ties(edit offers[first..end]) }
    first = end
  }
}

inline fn sort_ties(edit ties: [LooseOffer]) {
  proved require every tie in ties { tie.price == ties[0].price }
  claim are_sorted(ties) and is_permutation(ties, old ties)
  claim every at, tie in ties { tie.price == (old ties)[at].price }

  ties.sort_by(offer => offer.id)
}

// Plain numbers sort several times faster than records, so each key has a price and a position.
fn Sorter.sort_by_price(edit self, edit offers: List<LooseOffer>) {
  claim are_by_price(offers) and is_permutation(offers, old offers)

  shift = u64(offers.size).bit_width()
  var all_prices = 0
  for offer in offers { all_prices |= offer.price }
  width = u64(all_prices).bit_width() + shift
  if width > 63 { return offers.sort_by_int(offer => offer.price) }

  @spare.clear()
  if width <= 32 {
    @narrow_keys.clear()
    for at in 0..offers.size { @narrow_keys.push(u32(key_at(offers, at, shift))) }
    spec unsorted = @narrow_keys
    numbers.sort_u32s(edit @narrow_keys)
    for key in @narrow_keys { @spare.push(offers[position_in(key, shift)]) }
    proof sorts_by_keys(
      offers,
      shift,
      unsorted.map(key => Int(key)),
      @narrow_keys.map(key => Int(key)),
      @spare,
    )
  } else {
    @wide_keys.clear()
    for at in 0..offers.size { @wide_keys.push(key_at(offers, at, shift)) }
    spec unsorted = @wide_keys
    numbers.sort_ints(edit @wide_keys)
    for key in @wide_keys { @spare.push(offers[position_in(key, shift)]) }
    proof sorts_by_keys(offers, shift, unsorted, @wide_keys, @spare)
  }

  swap(edit offers, edit @spare)
}

// The number of a key's low bits that hold its position.
type PositionBits = Int where 0 <= it < 63

inline fn key_at(offers: [LooseOffer], at: Size, shift: PositionBits) -> Int {
  claim if at < 1 << shift { is_key(result, offers, at, shift) }

  (offers[at].price << shift) | at
}

inline fn position_in(key: Int, shift: PositionBits) -> Int { key & ((1 << shift) - 1) }
