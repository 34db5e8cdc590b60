// Holds an index's shards while a new version of it is made.
//
// A shard never changes, so versions share it. When a hotel changes, the new version retires its
// lanes, which its searches then pass over, and has the hotel again in a new shard.

import ./lanes { Lane, Lanes }
import ./shard { Shard }

pub type Stock {
  pub readonly shards: List<Frozen<Shard>>,
  pub readonly retired: List<Lanes>,  // For each shard.
}
  claim @retired.size == @shards.size and every shard in @shards { shard.is_sound() }

// One lane of one shard.
pub data Berth { shard: Size, lane: Lane }

pub spec fn is_retired(retired: [Lanes], shard: Int, lane: Lane) -> Bool {
  retired.get(shard) is some(lanes) and lanes.has(lane)
}

pub fn Stock.new(take shards: List<Frozen<Shard>>, take retired: List<Lanes>) -> Stock {
  proved require retired.size == shards.size, every shard in shards { shard.is_sound() }

  Stock { shards, retired }
}

// Takes the shards of an index that's being built afresh.
pub fn Stock.of(take shards: List<Shard>) -> Stock {
  proved require every shard in shards { shard.is_sound() }

  var stock = Stock { shards: [], retired: [] }
  stock.append(shards)
  stock
}

pub fn Stock.append(edit self, take shards: List<Shard>) {
  proved require every shard in shards { shard.is_sound() }

  for shard in take shards {
    @shards.push(Frozen.of(shard))
    @retired.push(Lanes.empty())
  }
}

// Retires the lanes of some hotels, and returns those of each one, cheapest first.
pub fn Stock.retire(edit self, ids: Set<Int>) -> Map<Int, List<Berth>> {
  var found = Map<Int, List<Berth>>()
  for number, shard in @shards {
    for lane, hotel in shard.hotels {
      if not ids.has(hotel.id) or @retired[number].has(lane) { continue }
      @retired[number].add(lane)
      found.get_or_insert(hotel.id, []).push(Berth { shard: number, lane })
    }
  }

  found
}
