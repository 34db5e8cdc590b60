// Turns the hotels and offers that a builder has collected into shards.

import parallel
import ./catalog { Catalog, Filter }
import ./district { District, Plot }
import ./hotel_prints { HotelPrints, Shares }
import ./layout { Layout, Planner, ShardPlan }
import ./loose { LooseOffers, Sorter, are_sorted }
import ./shard { Hotel, Shard, ShardWriter, Strip }
import ./shorthand { Shorthand }

// `shares` covers all the hotels and their offers. Neither the layout nor the order of the
// input affects it, so servers that were given the same offers accept each other's cursors.
// `vacant` has the hotels with no offers, by id, since those are in no shard.
pub data Packed { shards: List<Shard>, vacant: Map<Int, Profile>, shares: Shares }

// A hotel, apart from its offers.
pub data Profile { hotel: Hotel, filters: List<Filter> }

// What's to go in one lane: as many of a hotel's offers as fit, after its `skipped` cheapest. A
// district is freed with the last portion that holds it.
data Portion { district: Frozen<District>, hotel: Size, skipped: Size }

// The making of one shard.
type Job {
  plan: ShardPlan<Portion>,
  shard: Shard? = none,
  shares: Shares = Shares {},  // What the hotels that start in the shard add to the fingerprint.
}
  claim if @shard is some(made) { made.is_sound() }

// What all the jobs read.
type Packer {
  catalog: read Catalog,
  shorthand: read Shorthand,
  layout: Layout,

  // The split hotels' offers, by the hotel's id. They're sorted once, and not for each portion.
  split: Map<Int, LooseOffers>,
}
  claim every _, loose in @split { are_sorted(loose.offers) }

// This frees the districts as it goes, so only split hotels' offers are all in memory twice.
pub fn pack(
  take districts: List<District>,
  catalog: Catalog,
  shorthand: Shorthand,
  layout: Layout,
) -> Packed {
  claim every shard in result.shards { shard.is_sound() }

  packer = Packer { catalog, shorthand, layout, split: sort_split_hotels(districts, layout) }
  vacant = vacant_hotels(districts)
  var shares = packer.shares_without_offers(vacant), jobs = List<Job>()
  for plan in take plan_shards(districts, layout) { jobs.push(Job { plan }) }
  jobs.parallel_each((_, edit job) => packer.run(edit job))

  var shards = List<Shard>()
  for edit job in jobs {
    shards.push(job.shard.take() else panic("every job has run"))
    shares.add(job.shares)
  }

  Packed { shards, vacant, shares }
}

fn sort_split_hotels(districts: [District], layout: Layout) -> Map<Int, LooseOffers> {
  claim every _, loose in result { are_sorted(loose.offers) }

  var plots = List<Plot>(), split = Map<Int, LooseOffers>()
  for number, district in districts {
    for hotel, draft in district.hotels {
      if draft.trail.offer_count > layout.offers_per_lane() {
        plots.push(Plot { district: number, hotel })
      }
    }
  }

  all = parallel.map(plots, plot => {
    var loose = LooseOffers {}, sorter = Sorter.new()
    district = districts[plot.district]
    draft = district.hotels[plot.hotel]
    district.journal.read(draft.trail, edit loose)
    sorter.sort(edit loose.offers)
    (draft.hotel.id, loose)
  })

  for (id, loose) in take all { split[id] = loose }
  split
}

// Goes a city at a time, so that a search finds a city's hotels together.
fn plan_shards(take districts: List<District>, layout: Layout) -> List<ShardPlan<Portion>> {
  orders = parallel.map(districts, District.by_home)
  var planner = Planner<Portion> { layout }
  for number, owned in take districts {
    district = Frozen.of(owned)
    for hotel in orders[number] {
      total = district.hotels[hotel].trail.offer_count
      for skipped in 0..total by layout.offers_per_lane() {
        count = min(layout.offers_per_lane(), total - skipped)
        planner.add(Portion { district, hotel, skipped }, count)
      }
    }
  }

  take planner.plans
}

fn Packer.run(self, edit job: Job) {
  var writer = ShardWriter.new(@catalog, @shorthand, job.plan.offer_count)
  var prints = HotelPrints.new(@shorthand), whole = LooseOffers {}, sorter = Sorter.new()
  for at, portion in job.plan.sources {
    prefetch_after(at, job.plan.sources)
    district = portion.district.value
    draft = district.hotels[portion.hotel]
    is_split = draft.trail.offer_count > @layout.offers_per_lane()
    if not is_split {
      district.journal.read(draft.trail, edit whole)
      sorter.sort(edit whole.offers)
    }

    loose = if is_split {
      @split.get(draft.hotel.id) else panic("split hotels are sorted")
    } else {
      whole
    }

    strip = Strip {
      hotel: draft.hotel,
      home: draft.home,
      hotel_filters: district.filters_of(portion.hotel),
      offers: loose.offers[portion.skipped..].first_items(@layout.offers_per_lane()),
      longhand: loose.longhand,
      is_split,
    }

    writer.add(strip)
    if portion.skipped == 0 { prints.add(strip.hotel, strip.hotel_filters, loose) }
  }

  job.plan = ShardPlan {}  // This lets go of its districts.
  job.shares = prints.shares()
  job.shard = writer.finish()
}

// Asks for what the next two portions will read, since a city's hotels are scattered in memory.
inline fn prefetch_after(at: Size, portions: [Portion]) {
  if at + 2 >= portions.size { return }
  (next, later) = (portions[at + 1], portions[at + 2])
  for hotel in later.hotel - 1..=later.hotel { later.district.hotels.prefetch(hotel) }
  next.district.filters_of(next.hotel).prefetch(0)
  next.district.journal.prefetch(next.district.hotels[next.hotel].trail)
}

fn vacant_hotels(districts: [District]) -> Map<Int, Profile> {
  var vacant = Map<Int, Profile>()
  for district in districts {
    for at, draft in district.hotels {
      if draft.trail.offer_count > 0 { continue }
      vacant[draft.hotel.id] = Profile { hotel: draft.hotel, filters: district.filters_of(at) }
    }
  }

  vacant
}

// A hotel with no offers is in no shard, but it's still part of the fingerprint.
fn Packer.shares_without_offers(self, vacant: Map<Int, Profile>) -> Shares {
  var prints = HotelPrints.new(@shorthand)
  for _, profile in vacant { prints.add(profile.hotel, profile.filters, LooseOffers {}) }
  prints.shares()
}
