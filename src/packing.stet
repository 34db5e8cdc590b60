// Turns the hotels and offers that a builder has collected into shards.

import parallel
import ./catalog { Catalog, Filter }
import ./district { District, Plot }
import ./hotel_prints { HotelPrints, Shares }
import ./lanes { lane_count }
import ./loose { LooseOffers, Sorter, are_sorted }
import ./shard { Hotel, Shard, ShardWriter, Strip }
import ./shorthand { Shorthand }

// The size of a shard. It affects speed and memory, and never an answer.
pub data Layout {
  hotels_per_shard: Int where 1 <= it <= lane_count = lane_count,

  // A hotel with more offers than this is split, and each part takes the place of a hotel in some
  // shard. Otherwise one huge hotel would keep one thread busy.
  offers_per_hotel: Int where it >= 1 = 8192,
}

// A shard takes no more hotels once it has this many offers.
const offers_per_shard = 1 << 17

// `shares` covers all the hotels and their offers. Neither the layout nor the order of the
// input affects it, so servers that were given the same offers accept each other's cursors.
// `vacant` has the hotels with no offers, by id, since those are in no shard.
pub data Packed { shards: List<Shard>, vacant: Map<Int, Profile>, shares: Shares }

// A hotel, apart from its offers.
pub data Profile { hotel: Hotel, filters: List<Filter> }

// What's to go in one lane: `count` offers of a hotel, after its `skipped` cheapest.
data Portion { hotel: Size, skipped: Size, count: Size }

// Some lanes that come from one district. The district is freed with the last lot that holds it.
data Lot { number: Size, district: Frozen<District>, portions: List<Portion> = [] }

// The making of one shard.
type Job {
  lots: List<Lot> = [],
  lane_count: Size = 0,
  offer_count: Size = 0,
  shard: Shard? = none,
  shares: Shares = Shares {},  // What the hotels that start in the shard add to the fingerprint.
}
  claim if @shard is some(made) { made.is_sound() }

// What all the jobs read.
type Packer {
  catalog: read Catalog,
  shorthand: read Shorthand,
  split: Map<Plot, LooseOffers>,  // These are sorted just once, and not again for each portion.
}
  claim every _, loose in @split { are_sorted(loose.offers) }

// This frees the districts as it goes, so only split hotels' offers are all in memory twice.
pub fn pack(
  take districts: List<District>,
  catalog: Catalog,
  shorthand: Shorthand,
  layout: Layout,
) -> Packed {
  claim every shard in result.shards { shard.is_sound() }

  packer = Packer { catalog, shorthand, split: sort_split_hotels(districts, layout) }
  vacant = vacant_hotels(districts)
  var shares = packer.shares_without_offers(vacant), jobs = plan_jobs(districts, layout)
  jobs.parallel_each((_, edit job) => packer.run(edit job))

  var shards = List<Shard>()
  for edit job in jobs {
    shards.push(job.shard.take() else panic("every job has run"))
    shares.add(job.shares)
  }

  Packed { shards, vacant, shares }
}

fn Layout.offers_per_lane(self) -> Int { min(@offers_per_hotel, offers_per_shard) }

internal fn Layout.is_full(self, lanes: Size, offers: Size) -> Bool {
  lanes >= @hotels_per_shard or offers >= offers_per_shard
}

fn sort_split_hotels(districts: [District], layout: Layout) -> Map<Plot, LooseOffers> {
  claim every _, loose in result { are_sorted(loose.offers) }

  var plots = List<Plot>(), split = Map<Plot, LooseOffers>()
  for number, district in districts {
    for hotel, draft in district.hotels {
      if draft.trail.offer_count > layout.offers_per_lane() {
        plots.push(Plot { district: number, hotel })
      }
    }
  }

  all = parallel.map(plots, plot => {
    var loose = LooseOffers {}, sorter = Sorter.new()
    district = districts[plot.district]
    district.journal.read(district.hotels[plot.hotel].trail, edit loose)
    sorter.sort(edit loose.offers)
    loose
  })

  for at, loose in take all { split[plots[at]] = loose }
  split
}

// Fills one shard after another, a city at a time, so that a search finds a city's hotels together.
fn plan_jobs(take districts: List<District>, layout: Layout) -> List<Job> {
  orders = parallel.map(districts, District.by_home)
  var jobs = List<Job>()
  for number, owned in take districts {
    district = Frozen.of(owned)
    for hotel in orders[number] {
      total = district.hotels[hotel].trail.offer_count
      for skipped in 0..total by layout.offers_per_lane() {
        if jobs.last()?.is_full(layout) else true { jobs.push(Job {}) }
        count = min(layout.offers_per_lane(), total - skipped)
        jobs[jobs.size - 1].add(Portion { hotel, skipped, count }, number, district)
      }
    }
  }

  jobs
}

fn Job.is_full(self, layout: Layout) -> Bool { layout.is_full(@lane_count, @offer_count) }

fn Job.add(edit self, portion: Portion, number: Size, district: Frozen<District>) {
  if @lots.last()?.number != number { @lots.push(Lot { number, district }) }
  @lots[@lots.size - 1].portions.push(portion)
  @lane_count += 1
  @offer_count += portion.count
}

fn Packer.run(self, edit job: Job) {
  var writer = ShardWriter.new(@catalog, @shorthand, job.offer_count)
  var prints = HotelPrints.new(@shorthand), whole = LooseOffers {}, sorter = Sorter.new()
  for lot in take job.lots.take() {
    invariant are_sorted(whole.offers)

    district = lot.district.value
    for at, portion in lot.portions {
      lot.prefetch_after(at)
      draft = district.hotels[portion.hotel]
      is_split = portion.count < draft.trail.offer_count
      if not is_split {
        district.journal.read(draft.trail, edit whole)
        sorter.sort(edit whole.offers)
      }

      plot = Plot { district: lot.number, hotel: portion.hotel }
      loose = if is_split { @split.get(plot) else panic("split hotels are sorted") } else { whole }
      strip = Strip {
        hotel: draft.hotel,
        home: draft.home,
        hotel_filters: district.filters_of(portion.hotel),
        offers: loose.offers[portion.skipped..portion.skipped + portion.count],
        longhand: loose.longhand,
        is_split,
      }

      writer.add(strip)
      if portion.skipped == 0 { prints.add(strip.hotel, strip.hotel_filters, loose) }
    }
  }

  job.shares = prints.shares()
  job.shard = writer.finish()
}

// Asks for what the next two portions will read, since a city's hotels are scattered in memory.
inline fn Lot.prefetch_after(self, at: Size) {
  if at + 2 >= @portions.size { return }
  (next, later) = (@portions[at + 1].hotel, @portions[at + 2].hotel)
  for hotel in later - 1..=later { @district.hotels.prefetch(hotel) }
  @district.filters_of(next).prefetch(0)
  @district.journal.prefetch(@district.hotels[next].trail)
}

fn vacant_hotels(districts: [District]) -> Map<Int, Profile> {
  var vacant = Map<Int, Profile>()
  for district in districts {
    for at, draft in district.hotels {
      if draft.trail.offer_count > 0 { continue }
      vacant[draft.hotel.id] = Profile { hotel: draft.hotel, filters: district.filters_of(at) }
    }
  }

  vacant
}

// A hotel with no offers is in no shard, but it's still part of the fingerprint.
fn Packer.shares_without_offers(self, vacant: Map<Int, Profile>) -> Shares {
  var prints = HotelPrints.new(@shorthand)
  for _, profile in vacant { prints.add(profile.hotel, profile.filters, LooseOffers {}) }
  prints.shares()
}
