// Collects hotels and their offers, and makes an index that searches can share.

part batches

import ./catalog { Catalog, Filter, Group }
import ./changes { Change, Listing, revise }
import ./district { District, Plot, district_count, settle }
import ./fingerprint { Fingerprint }
import ./hotel_order { are_hotels_in_order, check_hotels }
import ./hotel_prints { HotelPrints, Shares }
import ./lanes { Lane, Lanes }
import ./layout { Layout }
import ./loose { LooseOffers }
import ./packing { Packed, Profile, pack }
import ./prices { Price }
import ./problem { Problem, Refusal }
import ./shard { Hotel, Shard }
import ./shorthand { Shorthand }
import ./stock { Stock, StoredHotel, Zones, is_retired }

// A room at a price. `hotel` is its hotel's id.
pub data Offer { id: Int, hotel: Int, price: Price }

pub type Builder {
  catalog: Catalog,
  shorthand: Shorthand,
  districts: List<District> = List.filled(district_count, District {}),
  plots: Map<Int, Plot> = Map(),  // By the hotel's id.
  latest: (Int, Plot)? = none,    // The last offer's hotel, which is usually the next one's too.
}
  claim if @latest is some((id, plot)) { @plots.get(id) == plot }

// An index never changes, so any number of searches can read it at once. `apply` makes a new one.
pub type Index {
  internal readonly catalog: Frozen<Catalog>,
  internal readonly shards: List<Frozen<Shard>>,
  internal readonly retired: List<Lanes>,  // For each shard, the lanes that are out of date.
  internal readonly shares: Shares,        // These make the fingerprint of its hotels and offers.
  vacant: Frozen<Map<Int, Profile>>,       // The hotels with no offers.
  zones: Zones,
  internal readonly shorthand: Frozen<Shorthand>,
  layout: Layout,

  // Tells apart indexes that have the same offers, but group their filters or fill their shards
  // differently.
  internal readonly arrangement: Fingerprint,
}
  claim @retired.size == @shards.size
  claim every shard in @shards { shard.is_sound() }
  claim are_hotels_in_order(@shards, @retired)
  claim every shard in @shards { shard.is_grouped_by(@catalog.groups) }

// These two return the lanes of a shard that a search has to scan.
internal inline fn Index.whole_in(self, shard: Size) -> Lanes {
  @shards[shard].whole.without(@retired[shard])
}

internal inline fn Index.split_in(self, shard: Size) -> Lanes {
  @shards[shard].split.without(@retired[shard])
}

// Says that a lane's offers are among the index's.
internal spec fn Index.is_current(self, shard: Int, lane: Lane) -> Bool {
  not is_retired(@retired, shard, lane)
}

pub fn Builder.new(groups: [Group]) -> Builder fails Problem {
  catalog = Catalog.new(groups)
  Builder { shorthand: Shorthand.new(catalog), catalog }
}

// Adds a hotel, with the filters that all of its offers pass. If this fails, nothing is added.
pub fn Builder.add_hotel(edit self, hotel: Hotel, filters: [Text] = []) fails Problem {
  claim fails == ((old @plots).has(hotel.id) or not @catalog.has_all(filters))
  claim if fails { identical(self, old self) }
  claim every id: Int {
    @plots.has(id) == ((old @plots).has(id) or (succeeds and id == hotel.id))
  }

  if @plots.has(hotel.id) { fail :duplicate_hotel(hotel.id) }
  numbers = filters.map(name => @catalog.filter(name))
  @plots[hotel.id] = settle(hotel, numbers, @catalog, edit @districts)
}

// Adds an offer, with the filters that it passes besides its hotel's. Offers can come in any order,
// once their hotel has been added. If this fails, nothing is added.
pub fn Builder.add_offer(edit self, offer: Offer, filters: [Text] = []) fails Problem {
  claim if not @plots.has(offer.hotel) { fails :unknown_hotel(_) }
  claim if @plots.has(offer.hotel) and @catalog.has_all(filters) { succeeds }
  claim if fails { identical(self, old self) }

  plot = @plot_of(offer.hotel)
  if @shorthand.abbreviate(filters, @catalog) is some(codes) {
    edit district = @districts[plot.district]
    district.journal.add(edit district.hotels[plot.hotel].trail, offer.id, offer.price, codes)
  } else {
    @add_longhand(plot, offer, filters)
  }

  @latest = (offer.hotel, plot)
}

inline fn Builder.plot_of(self, hotel: Int) -> Plot fails Problem {
  if @latest is some((id, plot)) and id == hotel { return plot }
  @plots.get(hotel) else fail :unknown_hotel(hotel)
}

fn Builder.add_longhand(edit self, plot: Plot, offer: Offer, filters: [Text]) fails Problem {
  numbers = filters.map(name => @catalog.filter(name))
  for at, name in filters { @shorthand.learn(name, numbers[at]) }
  edit district = @districts[plot.district]
  district.journal.add_longhand(
    edit district.hotels[plot.hotel].trail,
    offer.id,
    offer.price,
    numbers,
  )
}

pub fn Builder.finish(take self, layout: Layout = Layout {}) -> Index {
  @plots = Map()
  Packed { shards, vacant, shares } = take pack(@districts.take(), @catalog, @shorthand, layout)
  (catalog, shorthand) = (Frozen.of(take @catalog), Frozen.of(take @shorthand))
  Index.new(catalog, shorthand, layout, Stock.of(shards), Frozen.of(vacant), shares)
}

fn Index.new(
  take catalog: Frozen<Catalog>,
  take shorthand: Frozen<Shorthand>,
  layout: Layout,
  stock: Stock,
  take vacant: Frozen<Map<Int, Profile>>,
  shares: Shares,
) -> Index {
  (shards, retired) = (stock.shards, stock.retired)
  if not check_hotels(shards, retired) { panic("a hotel's lanes are out of order") }
  for shard in shards {
    if not shard.check_groups(catalog.groups) { panic("a shard has a filter in the wrong group") }
  }

  var arrangement = Fingerprint.new()
  catalog.add_to(edit arrangement)
  for number, shard in shards {
    shard.add_to(edit arrangement)
    for word in retired[number].words { arrangement.add(Int.wrap(word)) }
  }

  Index {
    catalog,
    shards,
    retired,
    shares,
    vacant,
    zones: stock.zones,
    shorthand,
    layout,
    arrangement,
  }
}
