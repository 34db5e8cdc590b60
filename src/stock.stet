// Holds an index's shards while a new version of it is made.
//
// A shard never changes, so versions share it. When a hotel changes, the new version retires its
// lanes, which its searches then pass over, and has the hotel again in a new shard.

import ./catalog { Catalog }
import ./lanes { Lane, Lanes }
import ./packing { Layout }
import ./repacking { repack }
import ./shard { Shard }

pub type Stock {
  pub readonly shards: List<Frozen<Shard>>,
  pub readonly retired: List<Lanes>,  // For each shard.

  // How many of the first shards were packed together, and so have each city's hotels side by side.
  pub readonly settled: Size = 0,
}
  claim @retired.size == @shards.size and every shard in @shards { shard.is_sound() }

// One lane of one shard.
pub data Berth { shard: Size, lane: Lane }

pub spec fn is_retired(retired: [Lanes], shard: Int, lane: Lane) -> Bool {
  retired.get(shard) is some(lanes) and lanes.has(lane)
}

pub fn Stock.new(
  take shards: List<Frozen<Shard>>,
  take retired: List<Lanes>,
  settled: Size,
) -> Stock {
  proved require retired.size == shards.size, every shard in shards { shard.is_sound() }

  Stock { shards, retired, settled }
}

// Takes the shards of an index that's being built afresh.
pub fn Stock.of(take shards: List<Shard>) -> Stock {
  proved require every shard in shards { shard.is_sound() }

  var stock = Stock { shards: [], retired: [], settled: shards.size }
  stock.append(shards)
  stock
}

pub fn Stock.append(edit self, take shards: List<Shard>) {
  proved require every shard in shards { shard.is_sound() }

  for shard in take shards {
    @shards.push(Frozen.of(shard))
    @retired.push(Lanes.empty())
  }
}

// Retires the lanes of some hotels, and returns those of each one, cheapest first.
pub fn Stock.retire(edit self, ids: Set<Int>) -> Map<Int, List<Berth>> {
  var found = Map<Int, List<Berth>>()
  for number, shard in @shards {
    for lane, hotel in shard.hotels {
      if not ids.has(hotel.id) or @retired[number].has(lane) { continue }
      @retired[number].add(lane)
      found.get_or_insert(hotel.id, []).push(Berth { shard: number, lane })
    }
  }

  found
}

// Repacks as much as it takes to keep searches fast and memory low. That's usually a small shard or
// two, and now and then all of them.
pub fn Stock.tidy(edit self, catalog: Catalog, layout: Layout) {
  first = if @is_cluttered() { 0 } else { @first_to_merge(layout) else return }
  var berths = List<Berth>()
  for shard in first..@shards.size {
    @current_in(shard).each(lane => berths.push(Berth { shard, lane }))
  }

  packed = repack(@shards, berths, catalog, layout)
  @shards.truncate(first)
  @retired.truncate(first)
  @append(packed)
  if first == 0 { @settled = @shards.size }
}

// A lane that's retired, or away from its city's, costs searches time. A retired offer costs
// memory.
fn Stock.is_cluttered(self) -> Bool {
  var current = Bulk {}, retired = Bulk {}, strays = 0
  for number, shard in @shards {
    bulk = bulk_of(shard, @current_in(number))
    current.add(bulk)
    retired.add(bulk_of(shard, @retired[number]))
    if number >= @settled { strays += bulk.lanes }
  }

  retired.lanes + strays > current.lanes / 8 or retired.offers > current.offers / 4
}

// Returns the first of the last few shards, if they're small and worth merging. One is left alone
// until the later ones add up to half its size, so no offer is copied more than a few times.
fn Stock.first_to_merge(self, layout: Layout) -> Size? {
  var first: Size = @shards.size, offers = 0
  while first > @settled {
    bulk = bulk_of(@shards[first - 1], @current_in(first - 1))
    is_half_full = layout.is_full(2 * bulk.lanes, 2 * bulk.offers)
    if is_half_full or (offers > 0 and bulk.offers > 2 * offers) { break }
    offers += bulk.offers
    first -= 1
  }

  if first + 1 < @shards.size { first } else { none }
}

fn Stock.current_in(self, number: Size) -> Lanes {
  @shards[number].whole.union(@shards[number].split).without(@retired[number])
}

data Bulk { lanes: Size = 0, offers: Size = 0 }

fn Bulk.add(edit self, other: Bulk) {
  @lanes += other.lanes
  @offers += other.offers
}

fn bulk_of(shard: Shard, lanes: Lanes) -> Bulk {
  var bulk = Bulk {}
  lanes.each(lane => bulk.add(Bulk { lanes: 1, offers: shard.offer_count(lane) }))
  bulk
}
