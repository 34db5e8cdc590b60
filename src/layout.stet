// Decides how many lanes go in each shard, both for a fresh index and for a repack.

import ./lanes { lane_count }

// The size of a shard. It affects speed and memory, and never an answer.
pub data Layout {
  hotels_per_shard: Int where 1 <= it <= lane_count = lane_count,

  // A hotel with more offers than this is split, and each part takes the place of a hotel in some
  // shard. Otherwise one huge hotel would keep one thread busy.
  offers_per_hotel: Int where it >= 1 = 8192,
}

// A shard takes no more hotels once it has this many offers.
internal const offers_per_shard = 1 << 17

internal fn Layout.offers_per_lane(self) -> Int { min(@offers_per_hotel, offers_per_shard) }

internal fn Layout.is_full(self, lanes: Size, offers: Size) -> Bool {
  lanes >= @hotels_per_shard or offers >= offers_per_shard
}

// What's to go in one new shard. Each source says where one lane's offers are now.
pub data ShardPlan<Source: Owned> { sources: List<Source> = [], offer_count: Size = 0 }

// Fills one shard after another, in the order that it's given their lanes.
pub data Planner<Source: Owned> { layout: Layout, plans: List<ShardPlan<Source>> = [] }

pub fn Planner.needs_new_shard(self) -> Bool {
  last = @plans.last() else return true
  @layout.is_full(last.sources.size, last.offer_count)
}

pub fn Planner.add(edit self, take source: Source, offer_count: Size) {
  if @needs_new_shard() { @plans.push(ShardPlan {}) }
  edit plan = @plans[@plans.size - 1]
  plan.sources.push(source)
  plan.offer_count += offer_count
}
