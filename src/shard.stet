// Lays out the offers of a few hundred hotels so that one instruction tests an offer of each.
//
// A shard is a table with a lane for each hotel. Row 0 has each hotel's cheapest offer, row 1 its
// next cheapest, and so on. A filter is a bit for each cell, so an OR of its rows gives the hotels
// that have it, each of them once.
//
//               prices          "breakfast"
//     hotel     A    B    C     A  B  C
//     row 0     80   95   60    0  1  0
//     row 1     99   120        1  1
//     row 2     140             1

import ./catalog { Filter }
import ./lanes { Lanes, lane_count }
import ./prices { Price, PriceRange }

// A hotel with no chain is independent. A higher score is better.
pub data Hotel { id: Int, chain: Int? = none, score: Int = 0 }

// An offer that's waiting to be packed. Its filters are a range of its hotel's `offer_filters`,
// which saves making millions of small lists.
pub data LooseOffer { id: Int, price: Price, filters_start: Size, filters_end: Size }

// What goes in one lane. The offers are in order, cheapest first.
pub data Strip {
  hotel: Hotel,
  hotel_filters: [Filter],
  offers: [LooseOffer],
  offer_filters: [Filter],
  is_split: Bool = false,  // The hotel has more offers, in other lanes.
}

pub type Shard {
  pub readonly hotels: List<Hotel>,
  pub readonly occupied: List<Lanes>,         // For each row, the lanes that have an offer in it.
  pub readonly split: Lanes = Lanes.empty(),  // The lanes that have only part of a hotel.

  // A filter is in at most one of these maps, and in neither if nothing in the shard has it.
  pub readonly hotel_filters: Map<Filter, Lanes>,
  pub readonly offer_filters: Map<Filter, List<Lanes>>,

  // These have an item for each cell, a row at a time.
  prices: List<Price>,
  offer_ids: List<Int>,
}

pub fn Shard.pack(strips: [Strip]) -> Shard {
  require strips.size <= lane_count

  rows = strips.map(strip => strip.offers.size).max() else 0
  var shard = Shard {
    hotels: strips.map(strip => strip.hotel),
    occupied: List.filled(rows, Lanes.empty()),
    hotel_filters: Map(),
    offer_filters: Map(),
    prices: List.filled(rows * strips.size, 0),
    offer_ids: List.filled(rows * strips.size, 0),
  }

  for lane, strip in strips { shard.fill_lane(lane, strip) }
  shard.spread_mixed_filters()
  shard
}

fn Shard.fill_lane(edit self, lane: lanes.Lane, strip: Strip) {
  if strip.is_split { @split.add(lane) }
  for filter in strip.hotel_filters {
    @hotel_filters.get_or_insert(filter, Lanes.empty()).add(lane)
  }

  rows = @rows()
  for row, offer in strip.offers {
    cell = @cell(row, lane)
    @occupied[row].add(lane)
    @prices[cell] = offer.price
    @offer_ids[cell] = offer.id
    for filter in strip.offer_filters[offer.filters_start..offer.filters_end] {
      edit column = @offer_filters.get_or_insert_by(filter, () => List.filled(rows, Lanes.empty()))
      column[row].add(lane)
    }
  }
}

// A filter such as "breakfast" may be on some whole hotels, and on single offers of others. This
// keeps it only with the offers, so that a scan doesn't count a hotel for both.
fn Shard.spread_mixed_filters(edit self) {
  for filter, edit column in @offer_filters {
    hotels = @hotel_filters.swap_remove(filter) else continue
    for edit row in column { row = row.union(hotels) }
  }
}

pub inline fn Shard.rows(self) -> Size { @occupied.size }

inline fn Shard.cell(self, row: Size, lane: Size) -> Int { row * @hotels.size + lane }

pub inline fn Shard.price(self, row: Size, lane: Size) -> Price { @prices[@cell(row, lane)] }

pub inline fn Shard.offer_id(self, row: Size, lane: Size) -> Int { @offer_ids[@cell(row, lane)] }

// Sets `rows` to the cells that have at least one of the filters. That may include empty cells.
pub inline fn Shard.offers_with_any(self, filters: [Filter], edit rows: List<Lanes>) {
  var hotels = Lanes.empty()
  for filter in filters {
    if @hotel_filters.get(filter) is some(lanes) { hotels = hotels.union(lanes) }
  }

  rows.clear()
  rows.grow_to(@rows(), hotels)
  for filter in filters {
    column = @offer_filters.get(filter) else continue
    for row, lanes in column { rows[row] = rows[row].union(lanes) }
  }
}

// Returns the cells in a row whose price is in the range. That may include empty cells.
pub inline fn Shard.offers_priced(self, row: Size, range: PriceRange) -> Lanes {
  Lanes.of_between(@prices.chunk(row, @hotels.size), range.min, range.max)
}
