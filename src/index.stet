// Collects hotels and their offers, and packs them into an index that searches can share.

import parallel
import ./catalog { Catalog, Filter, Group }
import ./fingerprint { Fingerprint }
import ./lanes { lane_count }
import ./prices { Price }
import ./problem { Problem }
import ./shard { Hotel, LooseOffer, Shard, ShardWriter, Strip }

// A room at a price. `hotel` is its hotel's id.
pub data Offer { id: Int, hotel: Int, price: Price }

// The size of a shard. It affects speed and memory, and never an answer.
pub data Layout {
  hotels_per_shard: Int where 1 <= it <= lane_count = lane_count,

  // A hotel with more offers than this is split, and each part takes the place of a hotel in some
  // shard. Otherwise one huge hotel would keep one thread busy.
  offers_per_hotel: Int where it >= 1 = 8192,
}

pub type Builder { catalog: Catalog, hotels: Map<Int, LooseHotel> }

type LooseHotel {
  hotel: Hotel,
  filters: List<Filter>,
  offers: List<LooseOffer> = [],
  offer_filters: List<Filter> = [],
}

// An index never changes, so any number of searches can read it at once.
pub type Index {
  internal readonly catalog: Frozen<Catalog>,
  internal readonly shards: List<Shard>,
  internal readonly fingerprint: Fingerprint,
}

pub fn Builder.new(groups: [Group]) -> Builder fails Problem {
  Builder { catalog: Catalog.new(groups), hotels: Map() }
}

// Adds a hotel, with the filters that all of its offers pass. If this fails, nothing is added.
pub fn Builder.add_hotel(edit self, hotel: Hotel, filters: [Text] = []) fails Problem {
  if @hotels.has(hotel.id) { fail :duplicate_hotel(hotel.id) }
  numbers = filters.map(name => @catalog.filter(name))
  @hotels[hotel.id] = LooseHotel { hotel, filters: numbers }
}

// Adds an offer, with the filters that it passes besides its hotel's. Offers can come in any order,
// once their hotel has been added. If this fails, nothing is added.
pub fn Builder.add_offer(edit self, offer: Offer, filters: [Text] = []) fails Problem {
  edit owner = @hotels.get(offer.hotel) else fail :unknown_hotel(offer.hotel)
  filters_start = owner.offer_filters.size
  for name in filters {
    filter = @catalog.filter(name) catch e {
      owner.offer_filters.truncate(filters_start)
      fail e
    }

    owner.offer_filters.push(filter)
  }

  filters_end = owner.offer_filters.size
  owner.offers.push(LooseOffer { id: offer.id, price: offer.price, filters_start, filters_end })
}

pub fn Builder.finish(take self, layout: Layout = Layout {}) -> Index {
  Builder { catalog, hotels } = take self
  var loose = List<LooseHotel>()
  for _, hotel in take hotels { loose.push(hotel) }
  loose.parallel_each((_, edit hotel) => hotel.offers.sort_by(offer => (offer.price, offer.id)))

  var strips = List<Strip>()
  for hotel in loose {
    for offers in hotel.offers.chunks(min(layout.offers_per_hotel, offers_per_shard)) {
      strips.push(Strip {
        hotel: hotel.hotel,
        hotel_filters: hotel.filters,
        offers,
        offer_filters: hotel.offer_filters,
        is_split: offers.size < hotel.offers.size,
      })
    }
  }

  // A search that chooses a city then finds its hotels in one or two shards.
  strips.sort_by_int(strip => catalog.home_among(strip.hotel_filters) else 0)

  shards = parallel.map(cut_into_shards(strips, layout), lanes => {
    var writer = ShardWriter.new(catalog, lanes.sum(strip => strip.offers.size))
    for strip in lanes { writer.add(strip) }
    writer.finish()
  })

  // Neither the layout nor the order of the input affects this, so servers that were given the same
  // offers accept each other's cursors.
  var print = Fingerprint.new()
  print.add_unordered(parallel.map(loose, hotel => hotel.fingerprint()), each => each.value)
  Index { catalog: Frozen.of(catalog), shards, fingerprint: print }
}

// A shard takes no more hotels once it has this many offers.
const offers_per_shard = 1 << 17

fn cut_into_shards(strips: [Strip], layout: Layout) -> List<[Strip]> {
  var shards = List<[Strip]>(), first = 0, offers = 0
  for last, strip in strips {
    offers += strip.offers.size
    if last + 1 == min(strips.size, first + layout.hotels_per_shard) or offers >= offers_per_shard {
      shards.push(strips[first..last + 1])
      (first, offers) = (last + 1, 0)
    }
  }

  shards
}

// The offers have to be sorted first.
fn LooseHotel.fingerprint(self) -> Fingerprint {
  var print = Fingerprint.new()
  print.add(@hotel.id)
  print.add(@hotel.score)
  print.add(Int(@hotel.chain is none))
  if @hotel.chain is some(chain) { print.add(chain) }
  print.add_unordered(@filters, filter => filter)
  for offer in @offers {
    print.add(offer.id)
    print.add(offer.price)
    print.add_unordered(@offer_filters[offer.filters_start..offer.filters_end], filter => filter)
  }

  print
}
