// Cases that are small enough to work out by hand.

import hotelsearch { Hotel, Offer, Page, Query, search }
import ./plain { Listing, Room, Site }
import ./sites { groups, index_of }

// Each room is a price and its filters. An offer's id is its position.
fn listing(hotel: Hotel, rooms: [(Int, List<Text>)]) -> Listing {
  offers = List.filled_by(rooms.size, id => {
    Room { offer: Offer { id, hotel: hotel.id, price: rooms[id].0 }, filters: rooms[id].1 }
  })

  Listing { hotel, filters: [], rooms: offers }
}

fn site_of(listings: [Listing]) -> Site { Site { groups: groups(), listings } }

fn ids(page: Page) -> List<Int> { page.hits.map(hit => hit.hotel.id) }

fn two_hotels() -> Site {
  site_of([
    listing(Hotel { id: 1 }, [(150, ["breakfast", "twin"]), (60, ["twin"]), (120, ["breakfast"])]),
    listing(Hotel { id: 2 }, [(80, ["twin"]), (100, ["breakfast"]), (110, ["half board"])]),
  ])
}

test "a hotel shows, and is ranked by, its cheapest offer that qualifies" {
  page = search(index_of(two_hotels()), Query { chosen: ["breakfast"], order: :lowest_price })
  expect page.hits.map(hit => (hit.hotel.id, hit.offer, hit.price)) == [(2, 1, 100), (1, 2, 120)]
}

test "one offer has to pass all the filters" {
  expect ids(search(index_of(two_hotels()), Query { chosen: ["breakfast", "twin"] })) == [1]
}

test "an empty index gives an empty page" {
  page = search(index_of(site_of([])), Query { chosen: ["pool"] })
  expect page.hits.is_empty() and page.total == 0
}

test "an unknown filter is refused" {
  expect search(index_of(two_hotels()), Query { chosen: ["moat"] }) fails :unknown_filter("moat")
}
