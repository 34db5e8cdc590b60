// Copies the current lanes of some shards into new, full ones.

import parallel
import ./catalog { Catalog }
import ./loose { LooseOffers, Sorter }
import ./packing { Layout }
import ./shard { Shard, ShardWriter, Strip }
import ./shorthand { Shorthand }
import ./stock { Berth }

// What's to go in one new shard.
data Load { berths: List<Berth> = [], offer_count: Size = 0 }

// Puts a city's hotels together again. The sort is stable, so a split hotel's lanes stay in order.
pub fn repack(
  shards: [Frozen<Shard>],
  berths: [Berth],
  catalog: Catalog,
  layout: Layout,
) -> List<Shard> {
  claim every shard in result { shard.is_sound() }

  var homes = parallel.map(berths, berth => {
    (catalog.home_among(shards[berth.shard].hotel_filters(berth.lane)) else 0, berth)
  })

  homes.sort_by_int(((home, _)) => home)
  var loads = List<Load>()
  for (_, berth) in homes {
    if loads.last()?.is_full(layout) else true { loads.push(Load {}) }
    edit load = loads[loads.size - 1]
    load.berths.push(berth)
    load.offer_count += shards[berth.shard].offer_count(berth.lane)
  }

  shorthand = Shorthand.new(catalog)
  parallel.map(loads, load => load.write(shards, catalog, shorthand))
}

fn Load.is_full(self, layout: Layout) -> Bool { layout.is_full(@berths.size, @offer_count) }

fn Load.write(self, shards: [Frozen<Shard>], catalog: Catalog, shorthand: Shorthand) -> Shard {
  claim result.is_sound()

  var writer = ShardWriter.new(catalog, shorthand, @offer_count)
  var loose = LooseOffers {}, sorter = Sorter.new()
  for berth in @berths {
    (shard, lane) = (shards[berth.shard], berth.lane)
    loose.offers.clear()
    loose.longhand.clear()
    shard.unpack(lane, edit loose)
    sorter.sort(edit loose.offers)
    hotel_filters = shard.hotel_filters(lane)
    writer.add(Strip {
      hotel: shard.hotels[lane],
      hotel_filters,
      offers: loose.offers,
      longhand: loose.longhand,
      is_split: shard.split.has(lane),
    })
  }

  writer.finish()
}
