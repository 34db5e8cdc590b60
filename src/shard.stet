// Lays out the offers of up to a thousand or so hotels.
//
// Each hotel has a lane, which is its bit in any set of the shard's hotels. Its offers are side by
// side, cheapest first, so a scan can pass over all those of a hotel that's ruled out.
//
//     lane          0            1        2
//     price         80  99  140  95  120  60
//     "breakfast"   0   1   1    1   1    0

part soundness, unpacking

import masks
import ./bands { Bands, are_priced }
import ./catalog { Catalog, Filter, Span }
import ./columns { Column, ColumnWriter }
import ./fingerprint { Fingerprint }
import ./hotel_sets { HotelSets }
import ./lanes { Lane, Lanes, lane_count }
import ./loose { LooseOffer, LooseOffers, are_sorted }
import ./offer_ids { OfferIds }
import ./pieces { block_size, each_block, each_offer }
import ./prices { Price, Prices }
import ./shorthand { Shorthand, each_code }
import ./summary { Layer, Pivot, Summary, all_offers, summarize }

// A hotel with no chain is independent. A higher score is better.
pub data Hotel { id: Int, chain: Int? = none, score: Int = 0 }

pub type Shard {
  pub readonly hotels: List<Hotel>,
  pub readonly whole: Lanes = Lanes.empty(),  // The lanes that have all of a hotel's offers.
  pub readonly split: Lanes = Lanes.empty(),  // The lanes that have only part of a hotel.
  pub readonly starts: List<u32> = [0],  // A lane's offers go from its start up to the next lane's.
  pub readonly sections: List<Section> = [],  // One for each group in the catalog.
  pub readonly prices: Prices,
  pub readonly bands: Bands = Bands.new(),
  offer_ids: OfferIds,
  pub readonly homes: List<Filter> = [],  // What each lane was sorted by.
  inherited: Map<Filter, Inherited> = Map(),

  // These repeat what ranks each lane, so that most hotels are turned away by reading little.
  pub readonly scores: List<Int> = [],
  pub readonly lowest_prices: List<Price> = [],
}

// What a shard has of one group's filters. No filter is both on its hotels and on its offers.
pub data Section { on_hotels: HotelSets = HotelSets.new(), on_offers: List<OfferFilters> = [] }

// If the column's filters are pivots, their layers start at `first_layer`.
pub data OfferFilters { column: Column, summary: Summary, first_layer: Layer? = none }

// A filter of some hotels, which is kept in a column as if each of their offers had it. `own` has,
// by block, those of the offers that have it in their own right, and so keep it if the hotel
// changes.
data Inherited { hotels: Lanes, own: Map<Size, u64> }

// Returns the position of the column that has a filter, if one does.
pub inline fn Section.column_of(self, filter: Filter) -> Size? {
  claim result == @position_of(filter)

  @on_offers.find_where(filters => filters.column.slot_of(filter) is not none)
}

pub spec fn Section.position_of(self, filter: Int) -> Int? {
  @on_offers.find_where(filters => 0 <= filter - filters.column.first < filters.column.size)
}

// The group whose section has a filter. It's none if no hotel or column here has it.
pub spec fn Shard.group_of(self, filter: Int) -> Int? {
  @sections.find_where(
    section => section.position_of(filter) is not none
      or any lane: Lane { section.on_hotels.has(filter, lane) }
  )
}

// Says that an offer is one of a lane's.
pub spec fn Shard.owns(self, lane: Lane, offer: Int) -> Bool {
  lane + 1 < @starts.size and @starts[lane] <= offer < @starts[lane + 1]
}

// Says that an offer, or the hotel in its lane, has one of a group's filters.
pub spec fn Shard.has(self, group: Int, filter: Int, lane: Lane, offer: Int) -> Bool {
  @hotel_has(group, filter, lane) or @offer_has(group, filter, offer)
}

pub spec fn Shard.hotel_has(self, group: Int, filter: Int, lane: Lane) -> Bool {
  @sections.get(group) is some(section) and section.on_hotels.has(filter, lane)
}

pub spec fn Shard.offer_has(self, group: Int, filter: Int, offer: Int) -> Bool {
  @sections.get(group) is some(section)
    and section.position_of(filter) is some(at)
    and section.on_offers[at].column.has(filter - section.on_offers[at].column.first, offer)
}

pub inline fn Shard.price(self, lane: Lane, offer: Size) -> Price {
  if offer == @starts[lane] { @lowest_prices[lane] } else { @prices.get(offer) }
}

pub inline fn Shard.prefetch_price(self, lane: Lane, offer: Size) {
  if offer != @starts[lane] { @prices.prefetch(offer) }
}

pub inline fn Shard.offer_count(self, lane: Lane) -> Size { @starts[lane + 1] - @starts[lane] }

pub fn Shard.offer_id(self, lane: Lane, offer: Size) -> Int {
  @offer_ids.get(lane, offer - @starts[lane])
}

// Adds each lane's hotel, and where its offers end, to a fingerprint.
pub fn Shard.add_to(self, edit print: Fingerprint) {
  for lane, hotel in @hotels {
    print.add(hotel.id)
    print.add(@starts[lane + 1])
  }
}

// What goes in one lane. There's at least one offer, and the cheapest comes first.
pub data Strip {
  hotel: Hotel,
  home: Filter = 0,
  hotel_filters: [Filter],
  offers: [LooseOffer],
  longhand: [Filter],
  is_split: Bool = false,  // The hotel has more offers, in other lanes.
}

// Makes a shard, a lane at a time.
pub type ShardWriter {
  catalog: read Catalog,
  shorthand: read Shorthand,
  shard: Shard,
  hotel_filters: Map<Filter, Lanes> = Map(),
  offer_filters: ColumnWriter,
  // For each code, the offers in the unfinished block that have it.
  by_code: [u64; 256] = [0; 256],
}
  claim @shard.has_sound_lanes() and @shard.offer_ids.hotel_count() == @shard.hotels.size

pub fn ShardWriter.new(catalog: Catalog, shorthand: Shorthand, offer_count: Size) -> ShardWriter {
  blocks = offer_count.ceil_div(block_size)
  ShardWriter {
    catalog,
    shorthand,
    shard: Shard { hotels: [], prices: Prices.new(blocks), offer_ids: OfferIds.new(offer_count) },
    offer_filters: ColumnWriter.new(catalog, blocks),
  }
}

// Adds all of a strip but its filters.
fn Shard.add_lane(edit self, strip: Strip) {
  spec new = old @hotels.size
  proved require are_sorted(strip.offers)
  proved require @has_sound_lanes() and @offer_ids.hotel_count() == @hotels.size
  claim @has_sound_lanes() and @offer_ids.hotel_count() == @hotels.size
  claim @hotels == old @hotels + [strip.hotel]
    and @starts[new + 1] == @starts[new] + strip.offers.size
  claim every k, offer in strip.offers {
    @prices.at(@starts[new] + k) == offer.price and @offer_ids.get(new, k) == offer.id
  }

  lane = @hotels.size
  @hotels.push(strip.hotel)
  @homes.push(strip.home)
  @scores.push(strip.hotel.score)
  @lowest_prices.push(strip.offers[0].price)
  if strip.is_split { @split.add(lane) } else { @whole.add(lane) }

  start = Int(@starts[lane])
  @starts.push(u32(start + strip.offers.size))
  @prices.set(start, strip.offers.size, k => strip.offers[k].price)
  @offer_ids.add_hotel(strip.offers.size, k => strip.offers[k].id)
}

pub fn ShardWriter.add(edit self, strip: Strip) {
  proved require are_sorted(strip.offers)

  lane = @shard.hotels.size
  @shard.add_lane(strip)
  for filter in strip.hotel_filters {
    @hotel_filters.get_or_insert(filter, Lanes.empty()).add(lane)
  }

  start = Int(@shard.starts[lane])
  for k, offer in strip.offers {
    number = start + k
    each_code(offer.codes, code => { @by_code[code] |= u64(1) << (number % block_size) })
    for filter in offer.filters_in(strip.longhand) { @offer_filters.add_one(number, filter) }
    if number % block_size == block_size - 1 { @finish_block(number / block_size) }
  }
}

simd fn ShardWriter.finish_block(edit self, block: Size) {
  @by_code[0] = 0
  for first in 0..256 by 64 {
    var left = masks.bitmask_x64(k => @by_code[first + k] != 0)
    while left != 0 {
      code = first + masks.first_set_bit(left)
      @offer_filters.add(block, replace(edit @by_code[code], 0), @shorthand.filters[code])
      left = masks.clear_first_set_bit(left)
    }
  }
}

pub fn ShardWriter.finish(take self) -> Shard {
  claim result.is_sound()

  @finish_block(@shard.starts[@shard.hotels.size] / block_size)
  var shard = take @shard, offer_filters = take @offer_filters
  shard.offer_ids.shrink_to_fit()
  shard.bands = Bands.of(shard.prices, shard.starts)
  var on_hotels = List.filled(@catalog.group_count(), HotelSets.new())
  for filter in @hotel_filters.keys().sorted() {
    hotels = @hotel_filters.get(filter) else panic("it's one of the keys")
    if not offer_filters.has_column(filter) {
      on_hotels[@catalog.group_of(filter).number].add(filter, hotels)
      continue
    }

    // A filter such as "breakfast" may be on some whole hotels, and on single offers of others.
    // It's kept only with the offers, so that a scan doesn't count a hotel for both.
    shard.inherited[filter] = hand_down(filter, hotels, shard.starts, edit offer_filters)
  }

  on_offers = with_summaries(offer_filters.finish(), shard.starts, @catalog)
  shard.sections = sections_of(on_hotels, on_offers, @catalog)

  if not check_locations(shard.sections) { panic("a shard has a filter in two places") }
  shard
}

// Gives a filter to all the offers of some hotels.
fn hand_down(filter: Filter, hotels: Lanes, starts: [u32], edit writer: ColumnWriter) -> Inherited {
  var own = Map<Size, u64>()
  hotels.each(lane => each_block(starts[lane], starts[lane + 1], (block, offers) => {
    had_it = writer.offers_with(filter, block) & offers
    if had_it != 0 { own.get_or_insert(block, 0) |= had_it }
    writer.add(block, offers, filter)
  }))

  Inherited { hotels, own }
}

fn with_summaries(take all: List<Column>, starts: [u32], catalog: Catalog) -> List<OfferFilters> {
  claim every filters in result {
    every other in result { filters.is_summarized_by(other, starts) }
  }

  pivots = choose_pivots(all, catalog)
  var summaries = summarize(all, pivots, starts), found = List<OfferFilters>()
  spec (given, made) = (all, summaries)
  summaries.reverse()
  for at, column in take all {
    invariant found.size == at and summaries == made[at..].reversed()
    invariant every k, filters in found {
      filters.column == given[k]
        and filters.summary == made[k]
        and if filters.first_layer is some(first) {
          pivots.get(first - 1) == Pivot { column: k, slot: 0 }
        }
    }

    found.push(OfferFilters {
      column,
      summary: summaries.pop() else panic("each has a summary"),
      first_layer: pivots.find(Pivot { column: at, slot: 0 }).map(first => all_offers + 1 + first),
    })
  }

  found
}

fn sections_of(
  take on_hotels: List<HotelSets>,
  take on_offers: List<OfferFilters>,
  catalog: Catalog,
) -> List<Section> {
  claim every section in result {
    every filters in section.on_offers { on_offers.has(filters) }
  }

  var sections = List<Section>()
  for sets in take on_hotels { sections.push(Section { on_hotels: sets }) }
  for filters in take on_offers {
    group = catalog.group_of(filters.column.first)
    sections[group.number].on_offers.push(filters)
  }

  sections
}

// Returns the filters that are to be pivots. It takes whole groups.
fn choose_pivots(all: [Column], catalog: Catalog) -> List<Pivot> {
  claim are_whole_columns(result, all)

  // Each pivot costs a pass over the offers to index, and a bit for each filter at each hotel.
  var room = min(8, 4096 / max(1, all.sum(column => Int(column.size))))
  var pivots = List<Pivot>(), latest: Size? = none
  for at, column in all {
    group = catalog.group_of(column.first)
    if latest != group.number and group.kind is :one_of and group.size() <= room {
      latest = group.number
      room -= group.size()
    }

    if latest != group.number { continue }
    pivots.append(List.filled_by(column.size, slot => Pivot { column: at, slot }))
  }

  pivots
}

// Says that each column's first slot is followed by its others, in order.
spec fn are_whole_columns(pivots: [Pivot], all: [Column]) -> Bool {
  every k, pivot in pivots {
    if pivot.slot == 0 and all.get(pivot.column) is some(column) {
      every slot in 0..column.size { pivots.get(k + slot) == Pivot { column: pivot.column, slot } }
    }
  }
}
