// Copies the current lanes of some shards into new, full ones.

import parallel
import ./catalog { Catalog }
import ./district { district_count }
import ./loose { LooseOffers, Sorter }
import ./packing { Layout }
import ./shard { Shard, ShardWriter, Strip }
import ./shorthand { Shorthand }
import ./stock { Berth, hotel_filters_in }

// What's to go in one new shard.
pub data Load { berths: List<Berth> = [], offer_count: Size = 0 }

// Puts some lanes in the order that a fresh index would have them, and shares the first of them
// among `most` loads. It takes all of a hotel's lanes or none, even if that needs more loads.
pub fn plan_loads(
  shards: [Frozen<Shard>],
  take berths: List<Berth>,
  most: Int,
  layout: Layout,
) -> List<Load> {
  // The sorts are stable, so a split hotel's lanes stay together and in order.
  berths.sort_by_int(berth => shards[berth.shard].homes[berth.lane])
  berths.sort_by_int(berth => shards[berth.shard].homes[berth.lane] % district_count)

  var loads = List<Load>(), latest: Int? = none
  for berth in berths {
    (shard, lane) = (shards[berth.shard], berth.lane)
    if loads.last()?.is_full(layout) else true {
      if loads.size >= most and latest != shard.hotels[lane].id { break }
      loads.push(Load {})
    }

    edit load = loads[loads.size - 1]
    load.berths.push(berth)
    load.offer_count += shard.offer_count(lane)
    latest = shard.hotels[lane].id
  }

  loads
}

pub fn repack(
  shards: [Frozen<Shard>],
  loads: [Load],
  catalog: Catalog,
  shorthand: Shorthand,
) -> List<Shard> {
  claim every shard in result { shard.is_sound() }

  parallel.map(loads, load => load.write(shards, catalog, shorthand))
}

fn Load.is_full(self, layout: Layout) -> Bool { layout.is_full(@berths.size, @offer_count) }

fn Load.write(self, shards: [Frozen<Shard>], catalog: Catalog, shorthand: Shorthand) -> Shard {
  claim result.is_sound()

  var writer = ShardWriter.new(catalog, shorthand, @offer_count)
  var loose = LooseOffers {}, sorter = Sorter.new()
  by_berth = hotel_filters_in(shards, @berths)
  for berth in @berths {
    (shard, lane) = (shards[berth.shard], berth.lane)
    hotel_filters = by_berth.get(berth) else panic("each berth was read")
    loose.offers.clear()
    loose.longhand.clear()
    shard.unpack(lane, hotel_filters, shorthand, edit loose)
    sorter.sort(edit loose.offers)
    writer.add(Strip {
      hotel: shard.hotels[lane],
      home: shard.homes[lane],
      hotel_filters,
      offers: loose.offers,
      longhand: loose.longhand,
      is_split: shard.split.has(lane),
    })
  }

  writer.finish()
}
