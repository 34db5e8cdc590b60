// Holds the hotels and offers of some cities until they're packed. Each city is in one district, so
// a district can be freed as soon as a few shards have been made.

import ./catalog { Catalog, Filter }
import ./journal { Journal, Trail }
import ./shard { Hotel }

pub data District {
  hotels: List<DraftHotel> = [],
  hotel_filters: List<Filter> = [],
  journal: Journal = Journal.new(),
}

pub data DraftHotel {
  hotel: Hotel,
  home: Filter,       // The filter that hotels are sorted by, which is probably the city.
  filters_end: Size,  // Its filters follow the last hotel's in `hotel_filters`, up to here.
  trail: Trail = Trail.new(),
}

pub const district_count = 32

pub inline fn district_of(home: Filter) -> Size { home % district_count }

// Says which district a hotel is in, and its position there.
pub data Plot { district: Size where it < district_count, hotel: Size }

// Adds a hotel to the district that has its home.
pub fn settle(
  hotel: Hotel,
  filters: [Filter],
  catalog: Catalog,
  edit districts: [District],
) -> Plot {
  home = catalog.home_among(filters) else 0
  district = district_of(home)
  Plot { district, hotel: districts[district].add_hotel(hotel, home, filters) }
}

// Returns the hotel's position.
fn District.add_hotel(edit self, hotel: Hotel, home: Filter, filters: [Filter]) -> Size {
  @hotel_filters.extend(filters)
  @hotels.push(DraftHotel { hotel, home, filters_end: @hotel_filters.size })
  @hotels.size - 1
}

pub inline fn District.filters_of(self, hotel: Size) -> [Filter] {
  start = if hotel == 0 { 0 } else { @hotels[hotel - 1].filters_end }
  @hotel_filters[start..@hotels[hotel].filters_end]
}

// Returns the hotels' positions, a city at a time.
pub fn District.by_home(self) -> List<Size> {
  var positions = List<Size>.filled_by(@hotels.size, hotel => hotel)
  positions.sort_by_int(hotel => @hotels[hotel].home)
  positions
}
