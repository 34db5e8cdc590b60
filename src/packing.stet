// Turns the hotels and offers that a builder has collected into shards.

import parallel
import ./catalog { Catalog, Filter }
import ./fingerprint { Fingerprint, Fingerprints, shares_of }
import ./journal { Journal, Trail }
import ./lanes { lane_count }
import ./loose { LooseOffers }
import ./shard { Hotel, Shard, ShardWriter, Strip }
import ./shorthand { Shorthand, each_code }

// The size of a shard. It affects speed and memory, and never an answer.
pub data Layout {
  hotels_per_shard: Int where 1 <= it <= lane_count = lane_count,

  // A hotel with more offers than this is split, and each part takes the place of a hotel in some
  // shard. Otherwise one huge hotel would keep one thread busy.
  offers_per_hotel: Int where it >= 1 = 8192,
}

// A shard takes no more hotels once it has this many offers.
const offers_per_shard = 1 << 17

// Each city's offers are in one journal, so that a journal can be freed once its cities are packed.
pub data Draft {
  catalog: Catalog,
  shorthand: Shorthand,
  journals: List<Journal> = List.filled(journal_count, Journal.new()),
  hotels: List<DraftHotel> = [],
}

const journal_count = 32

// `home` is the filter that hotels are sorted by, which is probably the city.
pub data DraftHotel {
  hotel: Hotel,
  filters: List<Filter>,
  home: Filter,
  trail: Trail = Trail.new(),
}

pub inline fn DraftHotel.journal(self) -> Size { @home % journal_count }

// `fingerprint` covers all the hotels and their offers. Neither the layout nor the order of the
// input affects it, so servers that were given the same offers accept each other's cursors.
pub data Packed { shards: List<Shard>, fingerprint: Fingerprint }

// What's to go in one lane: `count` offers of a hotel, after its `skipped` cheapest.
data Portion { hotel: Size, skipped: Size, count: Size }

// The making of one shard.
data Job {
  portions: List<Portion>,
  journals: Map<Size, Frozen<Journal>> = Map(),  // A journal is freed when its last job is done.
  shard: Shard? = none,
  // The sum of the shares that the hotels which start here have in the fingerprint.
  shares: u64 = 0,
}

// This empties the journals as it goes, so the offers are never all in memory twice.
pub fn Draft.pack(edit self, layout: Layout) -> Packed {
  most = min(layout.offers_per_hotel, offers_per_shard)
  split = @sort_split_hotels(most)
  var jobs = cut_into_jobs(@portions(most), layout)
  @hand_out_journals(edit jobs)
  jobs.parallel_each((_, edit job) => @run(edit job, split))

  var prints = Fingerprints.new(), shards = List<Shard>(), fingerprint = Fingerprint.new()
  for hotel in @hotels {
    if hotel.trail.offer_count == 0 {
      prints.add((edit numbers) => @describe(hotel, LooseOffers {}, edit numbers))
    }
  }

  var shares = prints.sum_of_shares()
  for edit job in jobs {
    shards.push(job.shard.take() else panic("every job has run"))
    shares = shares +% job.shares
  }

  fingerprint.add(Int.wrap(shares))
  Packed { shards, fingerprint }
}

// Returns the offers of each hotel that has more than `most`, so that they're sorted just once, and
// not again for each portion.
fn Draft.sort_split_hotels(self, most: Size) -> Map<Size, LooseOffers> {
  var numbers = List<Size>(), split = Map<Size, LooseOffers>()
  for number, hotel in @hotels {
    if hotel.trail.offer_count > most { numbers.push(number) }
  }

  all = parallel.map(numbers, number => {
    var loose = LooseOffers {}
    @journals[@hotels[number].journal()].read(@hotels[number].trail, edit loose)
    loose.sort()
    loose
  })

  for at, loose in take all { split[numbers[at]] = loose }
  split
}

fn Draft.portions(self, most: Size) -> List<Portion> {
  require most > 0

  // A search that chooses a city then finds its hotels in one or two shards.
  var order = List.filled_by(@hotels.size, number => number), portions = List<Portion>()
  order.sort_by_int(number => (@hotels[number].journal() << 32) | @hotels[number].home)
  for hotel in order {
    count = @hotels[hotel].trail.offer_count
    for skipped in 0..count by most {
      portions.push(Portion { hotel, skipped, count: min(most, count - skipped) })
    }
  }

  portions
}

fn cut_into_jobs(portions: [Portion], layout: Layout) -> List<Job> {
  var jobs = List<Job>(), first = 0, offers = 0
  for last, portion in portions {
    offers += portion.count
    is_full = last + 1 - first == layout.hotels_per_shard or offers >= offers_per_shard
    if is_full or last + 1 == portions.size {
      jobs.push(Job { portions: portions[first..last + 1] })
      (first, offers) = (last + 1, 0)
    }
  }

  jobs
}

fn Draft.hand_out_journals(edit self, edit jobs: [Job]) {
  var shared = List<Frozen<Journal>>()
  for journal in take @journals.take() { shared.push(Frozen.of(journal)) }
  for edit job in jobs {
    (first, last) = (job.portions[0], job.portions[job.portions.size - 1])
    for number in @hotels[first.hotel].journal()..=@hotels[last.hotel].journal() {
      job.journals[number] = shared[number]
    }
  }
}

fn Draft.run(self, edit job: Job, split: Map<Size, LooseOffers>) {
  var writer = ShardWriter.new(@catalog, @shorthand, job.portions.sum(portion => portion.count))
  var prints = Fingerprints.new(), whole = LooseOffers {}
  for at, portion in job.portions {
    @prefetch(job, at)
    hotel = @hotels[portion.hotel]
    is_split = portion.count < hotel.trail.offer_count
    if not is_split {
      job.journal_of(hotel).read(hotel.trail, edit whole)
      whole.sort()
    }

    loose = split.get(portion.hotel) else whole
    if portion.skipped == 0 {
      prints.add((edit numbers) => @describe(hotel, loose, edit numbers))
    }

    writer.add(Strip {
      hotel: hotel.hotel,
      hotel_filters: hotel.filters,
      offers: loose.offers[portion.skipped..portion.skipped + portion.count],
      longhand: loose.longhand,
      is_split,
    })
  }

  job.journals = Map()
  job.shard = writer.finish()
  job.shares = prints.sum_of_shares()
}

fn Job.journal_of(self, hotel: DraftHotel) -> read Journal {
  (@journals.get(hotel.journal()) else panic("a job has its hotels' journals")).value
}

// Asks for what the next two portions will read, since a city's hotels are scattered in memory.
inline fn Draft.prefetch(self, job: Job, at: Size) {
  if at + 2 >= job.portions.size { return }
  @hotels.prefetch(job.portions[at + 2].hotel)
  next = @hotels[job.portions[at + 1].hotel]
  next.filters.prefetch(0)
  job.journal_of(next).prefetch(next.trail)
}

// Appends the numbers that make a hotel's fingerprint. Cursors depend on them, so any change would
// refuse all those that visitors hold.
fn Draft.describe(self, draft: DraftHotel, sorted: LooseOffers, edit numbers: List<Int>) {
  numbers.extend([draft.hotel.id, draft.hotel.score, Int(draft.hotel.chain is none)])
  if draft.hotel.chain is some(chain) { numbers.push(chain) }
  numbers.push(Int.wrap(shares_of(draft.filters)))
  for offer in sorted.offers {
    var shares = shares_of(offer.filters_in(sorted.longhand))
    each_code(offer.codes, code => { shares = shares +% @shorthand.shares[code] })
    numbers.extend([offer.id, offer.price, Int.wrap(shares)])
  }
}
