// Holds one hotel's offers while they're sorted and packed.

import sorted/numbers
import ./catalog { Filter }
import ./prices { Price }

pub data LooseOffers { offers: List<LooseOffer> = [], longhand: List<Filter> = [] }

// An offer's filters are the shorthand in `codes`, and a range of its hotel's `longhand`.
pub data LooseOffer {
  id: Int,
  price: Price,
  codes: u64 = 0,
  longhand_start: Size = 0,
  longhand_end: Size = 0,
}

pub inline fn LooseOffer.filters_in(self, longhand: [Filter]) -> [Filter] {
  longhand[@longhand_start..@longhand_end]
}

// Puts the cheapest first, and those at the same price in the order of their ids.
pub fn LooseOffers.sort(edit self) {
  // Plain numbers sort several times faster than records, so each gets a price and a position.
  shift = u64(@offers.size).bit_width()
  var all_prices = 0
  for offer in @offers { all_prices |= offer.price }
  width = u64(all_prices).bit_width() + shift
  if width <= 32 {
    var keys = List.filled_by(@offers.size, at => u32((@offers[at].price << shift) | at))
    numbers.sort_u32s(edit keys)
    @offers = keys.map(key => @offers[Int(key) & ((1 << shift) - 1)])
  } else if width <= 63 {
    var keys = List.filled_by(@offers.size, at => (@offers[at].price << shift) | at)
    numbers.sort_ints(edit keys)
    @offers = keys.map(key => @offers[key & ((1 << shift) - 1)])
  } else {
    @offers.sort_by_int(offer => offer.price)
  }

  var first = 0
  for end in 1..=@offers.size {
    if end < @offers.size and @offers[end].price == @offers[first].price { continue }
    if end - first > 1 { @offers[first..end].sort_by(offer => offer.id) }
    first = end
  }
}
