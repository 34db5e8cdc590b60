// Defines the order of results. No two hotels ever tie, so it can't depend on who found them first.

import ./lanes { Lane, lane_count }
import ./prices { Price }
import ./shard { Hotel, Shard }
import ./sponsors { Sponsors, unsponsored }

// An order by price uses the price that each hotel shows, which is its cheapest qualifying offer's.
pub type Order = best_score | lowest_price | highest_price

// A hotel, with its cheapest offer that passes every chosen filter. `offer` is that offer's id.
pub data Hit { hotel: Hotel, offer: Int, price: Price }

// Where a hotel is in the order. A lower billing, which is its position among the sponsors, comes
// first, then a lower key, and then a lower hotel id. Scores can take every key, so no key could
// stand for a billing.
pub data Rank { billing: Int = unsponsored, key: Int, hotel: Int }

pub inline fn Rank.is_before(self, other: Rank) -> Bool {
  if @billing != other.billing { return @billing < other.billing }
  @key < other.key or (@key == other.key and @hotel < other.hotel)
}

pub spec fn Rank.is_billed_by(self, sponsors: Sponsors) -> Bool {
  @billing == sponsors.billing_of(@hotel)
}

// Returns the key of a hotel that shows this offer. It reads only what the order needs.
pub inline fn key_of(shard: Shard, lane: Lane, offer: Size, order: Order) -> Int {
  match order {
    :best_score => -1 - shard.scores[lane]  // Plain negation would overflow on the lowest Int.
    :lowest_price => shard.price(lane, offer)
    :highest_price => -shard.price(lane, offer)
  }
}

// Where an offer is in the index. Of one hotel's offers, a cheaper one has an earlier address.
pub data Address { shard: Size, offer: u32, lane: u16 where it < lane_count }

pub Address is Ordered

// A hotel that may get onto the page, and the offer that it would show.
pub data Candidate { rank: Rank, hotel: Hotel, address: Address }

// Says that the best comes first, and that no rank is there twice.
pub spec fn is_ranked(candidates: [Candidate]) -> Bool {
  every j in 0..candidates.size {
    every i in 0..j { candidates[i].rank.is_before(candidates[j].rank) }
  }
}
