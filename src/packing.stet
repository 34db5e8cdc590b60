// Turns the hotels and offers that a builder has collected into shards.

import parallel
import ./catalog { Catalog, Filter }
import ./fingerprint { Fingerprint, share_of }
import ./journal { Journal, Trail }
import ./lanes { lane_count }
import ./loose { LooseOffers }
import ./shard { Hotel, Shard, ShardWriter, Strip }
import ./shorthand { Shorthand, each_code }

// The size of a shard. It affects speed and memory, and never an answer.
pub data Layout {
  hotels_per_shard: Int where 1 <= it <= lane_count = lane_count,

  // A hotel with more offers than this is split, and each part takes the place of a hotel in some
  // shard. Otherwise one huge hotel would keep one thread busy.
  offers_per_hotel: Int where it >= 1 = 8192,
}

// A shard takes no more hotels once it has this many offers.
const offers_per_shard = 1 << 17

// Each city's offers are in one journal, so that a journal can be freed once its cities are packed.
pub data Draft {
  catalog: Catalog,
  shorthand: Shorthand,
  journals: List<Journal> = List.filled(journal_count, Journal.new()),
  hotels: List<DraftHotel> = [],
}

const journal_count = 32

// `home` is the filter that hotels are sorted by, which is probably the city.
pub data DraftHotel {
  hotel: Hotel,
  filters: List<Filter>,
  home: Filter,
  trail: Trail = Trail.new(),
}

pub inline fn DraftHotel.journal(self) -> Size { @home % journal_count }

// Some shards, and a fingerprint of each hotel that starts in them.
pub data Packed { shards: List<Shard> = [], fingerprints: List<Fingerprint> = [] }

// What's to go in one lane: `count` offers of a hotel, after its `skipped` cheapest.
data Portion { hotel: Size, skipped: Size, count: Size }

// This empties the journals as it goes, so the offers are never all in memory twice.
pub fn Draft.pack(edit self, layout: Layout) -> Packed {
  most = min(layout.offers_per_hotel, offers_per_shard)
  var packed = Packed {}, portions = List<Portion>()
  for number, hotel in @hotels {
    count = hotel.trail.offer_count
    if count == 0 {
      packed.fingerprints.push(hotel.fingerprint(LooseOffers {}, @shorthand))
    }

    for skipped in 0..count by most {
      portions.push(Portion { hotel: number, skipped, count: min(most, count - skipped) })
    }
  }

  // A search that chooses a city then finds its hotels in one or two shards.
  portions.sort_by_int(
    portion => (@hotels[portion.hotel].journal() << 32) | @hotels[portion.hotel].home
  )

  plans = cut_into_shards(portions, layout)
  for wave in plans.chunks(max(8, plans.size / 8)) {
    for each in take @pack_wave(wave) {
      packed.shards.append(take each.shards)
      packed.fingerprints.append(take each.fingerprints)
    }

    last_plan = wave[wave.size - 1]
    @journals[..@hotels[last_plan[last_plan.size - 1].hotel].journal()].fill(Journal.new())
  }

  packed
}

fn cut_into_shards(portions: [Portion], layout: Layout) -> List<[Portion]> {
  var plans = List<[Portion]>(), first = 0, offers = 0
  for last, portion in portions {
    offers += portion.count
    if last + 1 == min(portions.size, first + layout.hotels_per_shard)
        or offers >= offers_per_shard {
      plans.push(portions[first..last + 1])
      (first, offers) = (last + 1, 0)
    }
  }

  plans
}

fn Draft.pack_wave(self, plans: [[Portion]]) -> List<Packed> {
  // A hotel that's split is sorted once here, and not again for each of its portions.
  var numbers =
    plans.flat_map(plan => plan.filter(portion => @is_split(portion))).map(portion => portion.hotel)
  numbers.dedup()
  var split = Map<Size, LooseOffers>()
  for at, offers in take parallel.map(numbers, number => @offers_of(number, LooseOffers {})) {
    split[numbers[at]] = offers
  }

  parallel.map(plans, plan => @pack_shard(plan, split))
}

fn Draft.pack_shard(self, plan: [Portion], split: Map<Size, LooseOffers>) -> Packed {
  var writer = ShardWriter.new(@catalog, @shorthand, plan.sum(portion => portion.count))
  var fingerprints = List<Fingerprint>(), whole = LooseOffers {}
  for portion in plan {
    hotel = @hotels[portion.hotel]
    is_split = @is_split(portion)
    if not is_split { whole = @offers_of(portion.hotel, whole) }
    loose = split.get(portion.hotel) else whole
    if portion.skipped == 0 { fingerprints.push(hotel.fingerprint(loose, @shorthand)) }
    writer.add(Strip {
      hotel: hotel.hotel,
      hotel_filters: hotel.filters,
      offers: loose.offers[portion.skipped..portion.skipped + portion.count],
      longhand: loose.longhand,
      is_split,
    })
  }

  Packed { shards: [writer.finish()], fingerprints }
}

fn Draft.is_split(self, portion: Portion) -> Bool {
  portion.count < @hotels[portion.hotel].trail.offer_count
}

// Returns a hotel's offers, cheapest first, in the memory of some that are no longer needed.
fn Draft.offers_of(self, number: Size, take spare: LooseOffers) -> LooseOffers {
  hotel = @hotels[number]
  @journals[hotel.journal()].read(hotel.trail, edit spare)
  spare.sort()
  spare
}

// Cursors depend on this, so a change to it would refuse all those that visitors hold.
fn DraftHotel.fingerprint(self, sorted: LooseOffers, shorthand: Shorthand) -> Fingerprint {
  var print = Fingerprint.new()
  print.add(@hotel.id)
  print.add(@hotel.score)
  print.add(Int(@hotel.chain is none))
  if @hotel.chain is some(chain) { print.add(chain) }
  print.add_unordered(@filters, filter => filter)
  for offer in sorted.offers {
    print.add(offer.id)
    print.add(offer.price)

    var sum: u64 = 0
    each_code(offer.codes, code => { sum = sum +% shorthand.shares[code] })
    for filter in offer.filters_in(sorted.longhand) { sum = sum +% share_of(filter) }
    print.add(Int.wrap(sum))
  }

  print
}
