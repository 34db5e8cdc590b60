// Copies the current lanes of some shards into new, full ones.

import parallel
import ./catalog { Catalog }
import ./district { district_of }
import ./layout { Layout, Planner, ShardPlan }
import ./loose { LooseOffers, Sorter }
import ./shard { Shard, ShardWriter, Strip }
import ./shorthand { Shorthand }
import ./stock { Berth, hotel_filters_in }

// Puts some lanes in the order that a fresh index would have them, and shares the first of them
// among `most` new shards. It takes all of a hotel's lanes or none, even if that needs more.
pub fn plan_repack(
  shards: [Frozen<Shard>],
  take berths: List<Berth>,
  most: Int,
  layout: Layout,
) -> List<ShardPlan<Berth>> {
  // The sorts are stable, so a split hotel's lanes stay together and in order.
  berths.sort_by_int(berth => shards[berth.shard].homes[berth.lane])
  berths.sort_by_int(berth => district_of(shards[berth.shard].homes[berth.lane]))

  var planner = Planner<Berth> { layout }, latest: Int? = none
  for berth in berths {
    (shard, lane) = (shards[berth.shard], berth.lane)
    has_enough = planner.plans.size >= most and planner.needs_new_shard()
    if has_enough and latest != shard.hotels[lane].id { break }
    planner.add(berth, shard.offer_count(lane))
    latest = shard.hotels[lane].id
  }

  take planner.plans
}

pub fn repack(
  shards: [Frozen<Shard>],
  plans: [ShardPlan<Berth>],
  catalog: Catalog,
  shorthand: Shorthand,
) -> List<Shard> {
  claim every shard in result { shard.is_sound() }

  parallel.map(plans, plan => write_shard(plan, shards, catalog, shorthand))
}

fn write_shard(
  plan: ShardPlan<Berth>,
  shards: [Frozen<Shard>],
  catalog: Catalog,
  shorthand: Shorthand,
) -> Shard {
  claim result.is_sound()

  var writer = ShardWriter.new(catalog, shorthand, plan.offer_count)
  var loose = LooseOffers {}, sorter = Sorter.new()
  by_berth = hotel_filters_in(shards, plan.sources)
  for at, berth in plan.sources {
    (shard, lane, hotel_filters) = (shards[berth.shard], berth.lane, by_berth[at])
    loose.offers.clear()
    loose.longhand.clear()
    shard.unpack(lane, hotel_filters, shorthand, edit loose)
    sorter.sort(edit loose.offers)
    writer.add(Strip {
      hotel: shard.hotels[lane],
      home: shard.homes[lane],
      hotel_filters,
      offers: loose.offers,
      longhand: loose.longhand,
      is_split: shard.split.has(lane),
    })
  }

  writer.finish()
}
