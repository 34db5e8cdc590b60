// Holds one hotel's offers while they're sorted and packed.

import sorted/numbers
import ./catalog { Filter }
import ./prices { Price }

pub data LooseOffers { offers: List<LooseOffer> = [], longhand: List<Filter> = [] }

// An offer's filters are the shorthand in `codes`, and a range of its hotel's `longhand`.
pub data LooseOffer {
  id: Int,
  price: Price,
  codes: u64 = 0,
  longhand_start: Size = 0,
  longhand_end: Size = 0,
}

pub inline fn LooseOffer.filters_in(self, longhand: [Filter]) -> [Filter] {
  longhand[@longhand_start..@longhand_end]
}

// Keeps its memory from one hotel to the next. Lists of every size would each leave some behind in
// the thread's allocator.
pub type Sorter {
  narrow_keys: List<u32> = [],
  wide_keys: List<Int> = [],
  spare: List<LooseOffer> = [],
}

pub fn Sorter.new() -> Sorter { Sorter {} }

// Puts the cheapest first, and those at the same price in the order of their ids.
pub fn Sorter.sort(edit self, edit offers: List<LooseOffer>) {
  @sort_by_price(edit offers)
  var first = 0
  for end in 1..=offers.size {
    if end < offers.size and offers[end].price == offers[first].price { continue }
    if end - first > 1 { offers[first..end].sort_by(offer => offer.id) }
    first = end
  }
}

// Plain numbers sort several times faster than records, so each key has a price and a position.
fn Sorter.sort_by_price(edit self, edit offers: List<LooseOffer>) {
  shift = u64(offers.size).bit_width()
  var all_prices = 0
  for offer in offers { all_prices |= offer.price }
  width = u64(all_prices).bit_width() + shift
  if width > 63 { return offers.sort_by_int(offer => offer.price) }

  @spare.clear()
  if width <= 32 {
    @narrow_keys.clear()
    for at, offer in offers { @narrow_keys.push(u32((offer.price << shift) | at)) }
    numbers.sort_u32s(edit @narrow_keys)
    for key in @narrow_keys { @spare.push(offers[Int(key) & ((1 << shift) - 1)]) }
  } else {
    @wide_keys.clear()
    for at, offer in offers { @wide_keys.push((offer.price << shift) | at) }
    numbers.sort_ints(edit @wide_keys)
    for key in @wide_keys { @spare.push(offers[key & ((1 << shift) - 1)]) }
  }

  swap(edit offers, edit @spare)
}
