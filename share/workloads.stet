// Makes up the filters and the batches that the measuring programs in src/ have in common.
//
// A batch takes a site's `starts`. The hotels' ids count up from 0, and each hotel's offers have
// the ids from its start up to the next one's, so there's one more start than there are hotels.

import hotelsearch { Change, PriceRange }
import random { Rng }

pub type Percent = Int where 0 <= it <= 100

pub fn numbered(name: Str, count: Size) -> List<Text> { List.filled_by(count, n => "{name} {n}") }

// Reprices 1,000 offers at 100 scattered hotels.
pub fn ordinary_batch(edit rng: Rng, starts: [Int], prices: PriceRange) -> List<Change> {
  hotels = List.filled_by(100, _ => rng.below(starts.size - 1))
  hotels.repeat(10).map(hotel => {
    id = rng.between(starts[hotel], starts[hotel + 1] - 1)
    Change.reprice_offer(hotel, id, rng.between(prices.min, prices.max))
  })
}

// Reprices the first offer at a share of the hotels, which are evenly spread, to 500.
pub fn large_batch(starts: [Int], percent: Percent) -> List<Change> {
  List
    .filled_by((starts.size - 1) * percent / 100, k => k * 100 / percent)
    .map(hotel => Change.reprice_offer(hotel, starts[hotel], 500))
}
