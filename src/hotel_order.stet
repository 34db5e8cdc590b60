// Checks what a search relies on to show a hotel once, at its lowest price, though it's in several
// lanes.

import ./lanes { Lane, Lanes }
import ./prices { Price }
import ./shard { Shard }
import ./stock { is_retired }

// A hotel is in two lanes only if both are marked as split, and the earlier has the cheaper offers.
// Retired lanes don't count.
pub spec fn are_hotels_in_order(shards: [Frozen<Shard>], retired: [Lanes]) -> Bool {
  opaque

  every number, shard in shards {
    every lane: Lane {
      is_retired(retired, number, lane)
        or follows_earlier_lanes(shards, retired, number, shard, lane)
    }
  }
}

spec fn follows_earlier_lanes(
  shards: [Frozen<Shard>],
  retired: [Lanes],
  number: Int,
  shard: Shard,
  lane: Lane,
) -> Bool {
  every k, earlier in shards {
    every other: Lane {
      if k < number or (k == number and other < lane) {
        is_retired(retired, k, other) or may_follow(earlier, other, shard, lane)
      }
    }
  }
}

pub spec fn may_follow(earlier: Shard, other: Lane, shard: Shard, lane: Lane) -> Bool {
  if earlier.hotels.get(other) is some(hotel) and shard.hotels.get(lane)?.id == hotel.id {
    earlier.split.has(other)
      and shard.split.has(lane)
      and highest_price(earlier, other) <= (shard.lowest_prices.get(lane) else 0)
  }
}

spec fn highest_price(shard: Shard, lane: Lane) -> Int {
  shard.prices.at(Int(shard.starts.get(lane + 1) else 0) - 1)
}

pub fn check_hotels(shards: [Frozen<Shard>], retired: [Lanes]) -> Bool {
  proved require every shard in shards { shard.has_sound_lanes() }
  claim if result { are_hotels_in_order(shards, retired) }

  // For each hotel so far, the lowest price that a further lane may have. It's none if no more may
  // come.
  var floors = Map<Int, Price?>()
  floors.reserve(shards.sum(shard => shard.hotels.size))
  for number, shard in shards {
    invariant every k in 0..number {
      every done: Lane { is_checked(shards, retired, k, done, floors) }
    }

    for lane, hotel in shard.hotels {
      invariant every k in 0..=number {
        every done: Lane {
          if k < number or done < lane { is_checked(shards, retired, k, done, floors) }
        }
      }

      if retired[number].has(lane) { continue }
      is_split = shard.split.has(lane)
      floor: Price? = if is_split { shard.prices.get(shard.starts[lane + 1] - 1) } else { none }
      if floors.put(hotel.id, floor) is some(earlier) {
        if not (is_split and earlier is some(price) and price <= shard.lowest_prices[lane]) {
          return false
        }
      }
    }
  }

  true
}

spec fn is_checked(
  shards: [Frozen<Shard>],
  retired: [Lanes],
  number: Int,
  lane: Lane,
  floors: Map<Int, Price?>,
) -> Bool {
  if shards.get(number) is some(shard)
      and shard.hotels.get(lane) is some(hotel)
      and not is_retired(retired, number, lane) {
    follows_earlier_lanes(shards, retired, number, shard, lane)
      and floors.get(hotel.id) is some(floor)
      and if floor is some(price) {
        shard.split.has(lane) and highest_price(shard, lane) <= price
      }
  }
}
