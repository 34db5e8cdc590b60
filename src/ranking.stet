// Defines the order of results. No two hotels ever tie, so it can't depend on who found them first.

import ./prices { Price }
import ./shard { Hotel }

// An order by price uses the price that each hotel shows, which is its cheapest qualifying offer's.
pub type Order = best_score | lowest_price | highest_price

// A hotel, with its cheapest offer that passes every chosen filter. `offer` is that offer's id.
pub data Hit { hotel: Hotel, offer: Int, price: Price }

// A place in the order. A lower key comes first, and then a lower hotel id.
pub data Rank { key: Int, hotel: Int }

pub inline fn Rank.is_before(self, other: Rank) -> Bool {
  @key < other.key or (@key == other.key and @hotel < other.hotel)
}

pub inline fn rank_of(hotel: Hotel, price: Price, order: Order) -> Rank {
  key = match order {
    :best_score => -1 - hotel.score  // Plain negation would overflow on the lowest Int.
    :lowest_price => price
    :highest_price => -price
  }

  Rank { key, hotel: hotel.id }
}

// A hit that may get onto the page.
pub data Candidate { rank: Rank, hit: Hit }
