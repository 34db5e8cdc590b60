// Cases that are small enough to work out by hand.

import hotelsearch { Group, Hotel, Layout, PriceRange, Query, search }
import ./helpers { all_pages, ids, index_of }
import ./plain { Listing, Room, Site }
import ./random_sites { groups }
import ./small_sites { listing }

fn site_of(listings: [Listing]) -> Site { Site { groups: groups(), listings } }

fn two_hotels() -> Site {
  site_of([
    listing(
      Hotel { id: 1 },
      [],
      [(0, 150, ["breakfast", "twin"]), (1, 60, ["twin"]), (2, 120, ["breakfast"])],
    ),
    listing(
      Hotel { id: 2 },
      [],
      [(0, 80, ["twin"]), (1, 100, ["breakfast"]), (2, 110, ["half board"])],
    ),
  ])
}

test "a hotel shows, and is ranked by, its cheapest offer that qualifies" {
  page = search(index_of(two_hotels()), Query { chosen: ["breakfast"], order: :lowest_price })
  expect page.hits.map(hit => (hit.hotel.id, hit.offer, hit.price)) == [(2, 1, 100), (1, 2, 120)]
}

test "a range of prices includes its ends, and applies to the counts too" {
  index = index_of(two_hotels())
  page = search(index, Query { prices: PriceRange { min: 110, max: 120 } })
  expect page.hits.map(hit => hit.price) == [120, 110] and page.count("twin") == 0
  expect search(index, Query { prices: PriceRange { min: 120, max: 110 } }).total == 0
}

test "one offer has to pass all the filters" {
  expect ids(search(index_of(two_hotels()), Query { chosen: ["breakfast", "twin"] })) == [1]
}

test "a hotel counts once, however many of its offers pass" {
  page = search(index_of(two_hotels()), Query {})
  expect page.total == 2 and page.count("twin") == 2 and page.count("pool") == 0
}

test "a count in an any_of group includes the hotels that are already shown" {
  page = search(index_of(two_hotels()), Query { chosen: ["half board"] })
  expect page.total == 1 and page.count("breakfast") == 2 and page.count("full board") == 1

  // Hotel 2 has a twin room, but not with half board.
  expect page.count("twin") == 0
}

test "a count in a one_of group is for that choice alone" {
  site = site_of([
    listing(Hotel { id: 1 }, [], [(0, 90, ["sea view"])]),
    listing(Hotel { id: 2 }, [], [(0, 90, ["sea view"]), (1, 70, ["city view"])]),
    listing(Hotel { id: 3 }, [], [(0, 90, ["sea view"])]),
  ])

  page = search(index_of(site), Query { chosen: ["sea view"] })
  expect page.count("sea view") == 3 and page.count("city view") == 1
}

test "there can be far more filters than bits in a word" {
  towns = List.filled_by(1000, town => "town {town}")
  listings = List.filled_by(1000, id => listing(Hotel { id }, [towns[id / 2]], [(0, 50, [])]))

  index = index_of(Site { groups: [Group { kind: :any_of, filters: towns }], listings })
  page = search(index, Query { chosen: ["town 400"] })
  expect ids(page) == [800, 801]
  expect page.count("town 499") == 4 and page.count("town 999") == 2
}

test "a hotel that spans shards counts once, and shows its cheapest qualifying offer" {
  index = index_of(two_hotels(), Layout { hotels_per_shard: 1, offers_per_hotel: 1 })
  page = search(index, Query { chosen: ["breakfast"], order: :highest_price, threads: each(1..7) })
  expect page.hits.map(hit => (hit.hotel.id, hit.price)) == [(1, 120), (2, 100)]

  // Hotel 2 has breakfast in one shard, and half board in another.
  expect page.total == 2 and page.count("half board") == 2 and page.count("twin") == 1
}

test "a hotel that spans shards counts once for each of hundreds of filters" {
  dates = List.filled_by(300, day => "day {day}")
  listings = [
    listing(Hotel { id: 1 }, [], [(0, 50, dates[..200]), (1, 60, dates[100..])]),
    listing(Hotel { id: 2 }, [], [(0, 50, dates[150..]), (1, 60, dates[250..])]),
  ]

  site = Site { groups: [Group { kind: :any_of, filters: dates }], listings }
  index = index_of(site, Layout { hotels_per_shard: 1, offers_per_hotel: 1 })
  page = search(index, Query { chosen: ["day 0"], threads: each(1..5) })
  for day, name in dates {
    expect page.count(name) == if day < 150 { 1 } else { 2 }
  }
}

test "a hotel with thousands of offers is split by the default layout" {
  rooms = List.filled_by(
    20_000,
    i => (i, 90_000 - i, if i % 9600 == 0 { List.filled(1, Text("twin")) } else { [] }),
  )
  page =
    search(index_of(site_of([listing(Hotel { id: 1 }, [], rooms)])), Query { chosen: ["twin"] })
  expect page.hits.map(hit => hit.offer) == [19_200] and page.count("twin") == 1
}

// Each hotel has one room, and a lower id is cheaper.
fn chain_site(chains: [Int?]) -> Site {
  site_of(
    List.filled_by(chains.size, id => listing(Hotel { id, chain: chains[id] }, [], [(0, id, [])]))
  )
}

test "a full chain gives way to worse hotels, and independent ones have no limit" {
  index = index_of(chain_site([7, 7, 7, 7, none, 8, none, 7, none]))
  page = search(index, Query { order: :lowest_price, page_size: 6, chain_limit: 2 })
  expect ids(page) == [0, 1, 4, 5, 6, 8] and page.total == 9
}

test "a hotel that a full chain kept off a page comes on a later one" {
  index = index_of(chain_site([7, 7, 7, 7, 7, 7, 7, none, 8, none]))
  query = Query { order: :lowest_price, page_size: 4, chain_limit: 2 }
  expect all_pages(index, query).map(ids) == [[0, 1, 7, 8], [2, 3, 9], [4, 5], [6]]
}

test "a hotel that spans shards doesn't come back at a higher price" {
  index = index_of(two_hotels(), Layout { hotels_per_shard: 1, offers_per_hotel: 1 })
  query = Query { order: :lowest_price, page_size: 1, threads: each(1..7) }
  expect all_pages(index, query).map(ids) == [[1], [2]]
}

test "the most extreme numbers are ranked and paged like any others" {
  (low, high) = (Int.min_value(), Int.max_value())
  index = index_of(site_of([
    listing(Hotel { id: high, chain: low, score: low }, [], [(0, high, [])]),
    listing(Hotel { id: low, chain: low, score: high }, [], [(0, high, [])]),
    listing(Hotel { id: 0, chain: low }, [], [(0, 0, [])]),
  ]))

  query = Query { page_size: high, chain_limit: 1, threads: high }
  expect all_pages(index, query).flat_map(ids) == [low, 0, high]
  expect all_pages(index, Query { ..query, order: :lowest_price }).flat_map(ids) == [0, low, high]
  expect all_pages(index, Query { ..query, order: :highest_price }).flat_map(ids) == [low, high, 0]
}

test "a cursor is refused for another query" {
  index = index_of(two_hotels())
  query = Query { chosen: ["twin"], page_size: 1 }
  second = Query { ..query, after: search(index, query).next }
  expect ids(search(index, Query { ..second, chosen: ["twin", "twin"] })) == [2]
  expect search(index, Query { ..second, chosen: [] }) fails :wrong_cursor
  expect search(index, Query { ..second, chosen: ["twin", "pool"] }) fails :wrong_cursor
  expect search(index, Query { ..second, order: :lowest_price }) fails :wrong_cursor
  expect search(index, Query { ..second, prices: PriceRange { min: 1 } }) fails :wrong_cursor
  expect search(index, Query { ..second, prices: PriceRange { max: 99 } }) fails :wrong_cursor
  expect search(index, Query { ..second, after: "" }) fails :wrong_cursor
}

test "a cursor is refused once any choice in a group has changed" {
  index = index_of(two_hotels())
  after = search(index, Query { chosen: ["breakfast", "half board"], page_size: 1 }).next
  expect ids(search(index, Query { chosen: ["half board", "breakfast"], after })) == [2]
  expect search(index, Query {
    chosen: [each("breakfast", "half board")],
    after,
  }) fails :wrong_cursor

  expect search(index, Query { chosen: ["breakfast", "full board"], after }) fails :wrong_cursor
}

test "a cursor is refused once the offers have changed" {
  query = Query { page_size: 1 }
  second = Query { ..query, after: search(index_of(two_hotels()), query).next }
  var site = two_hotels()
  edit changed = site.listings[1]
  match each(0..7) {
    0 => changed.hotel.score = 1
    1 => changed.hotel.chain = 0
    2 => changed.filters.push("pool")
    3 => changed.rooms[0].offer.price = 79
    4 => changed.rooms[0].filters.push("pool")
    5 => changed.rooms.truncate(2)
    else => site.listings.truncate(1)
  }

  expect search(index_of(site), second) fails :wrong_cursor
}

test "a hotel's one qualifying offer is found, however many cheaper ones it has" {
  twin = each(0..40) * 37
  offers = List.filled_by(1500, price => (price, price, List<Text>()))
  var hotel = listing(Hotel { id: 1 }, ["city view"], offers)
  hotel.rooms[twin].filters = ["twin", "breakfast"]
  page = search(index_of(site_of([hotel])), Query { chosen: ["sea view", "twin", "breakfast"] })
  expect page.total == 0 and page.count("city view") == 1
}

// This cursor was written before the package was tuned. Its site has a hotel with no offers, a
// filter that's given twice, and two offers that differ only in their filters.
test "a cursor from an earlier version still works" {
  var site = two_hotels()
  site.listings.push(listing(Hotel { id: 3, chain: 5 }, ["pool"], []))
  site.listings[0].rooms.push(Room {
    offer: site.listings[0].rooms[0].offer,
    filters: ["twin", "twin"],
  })

  index = index_of(site)
  cursor = "gD3aCwbJMhsBAAAAAAAAAP__________AQAAAAAAAAA"
  expect ids(search(index, Query { after: cursor })) == [2]
  expect search(index, Query { after: cursor, order: :lowest_price }) fails :wrong_cursor
  expect search(index, Query { after: cursor, sponsored: [2] }) fails :wrong_cursor

  // Today's has another checksum, since it doesn't go by which of those two offers came first.
  expect search(index, Query { page_size: 1 }).next == "CIfkRrRcjT8BAAAAAAAAAP__________AQAAAAAAAAA"
}

// Each hotel has one room, with one id and one price, which is offered with each of the meals.
fn one_room_site(meals: [Text]) -> Site {
  site_of(List.filled_by(2, id => {
    listing(Hotel { id }, [], meals.map(meal => (7, 90, List.filled(1, meal))))
  }))
}

test "a server that was given a room's offers in another order accepts the cursor" {
  after = search(index_of(one_room_site(["breakfast", "half board"])), Query { page_size: 1 }).next
  expect ids(search(index_of(one_room_site(["half board", "breakfast"])), Query { after })) == [1]
}

test "but it's refused if one of those offers has changed, or is there twice" {
  after = search(index_of(one_room_site(["breakfast", "half board"])), Query { page_size: 1 }).next
  var meals: List<Text> = ["breakfast", "half board"]
  if each(true, false) { meals[each(0, 1)] = "full board" } else { meals.push(meals[each(0, 1)]) }
  expect search(index_of(one_room_site(meals)), Query { after }) fails :wrong_cursor
}

test "a cursor from when that order mattered still works where it did" {
  (first, second, after) = each(
    ("breakfast", "half board", "faXmhH3graQBAAAAAAAAAP__________AAAAAAAAAAA"),
    ("half board", "breakfast", "UidhBTtKncwBAAAAAAAAAP__________AAAAAAAAAAA"),
  )

  expect ids(search(index_of(one_room_site([first, second])), Query { after })) == [1]
}

test "one chain with all the best hotels doesn't crowd the others off a shortlist" {
  index = index_of(chain_site(List.filled_by(500, id => if id < 498 { 7 } else { id })))
  query = Query { order: :lowest_price, page_size: 4, chain_limit: 2, threads: each(1, 2) }
  expect ids(search(index, query)) == [0, 1, 498, 499]
}

test "an empty index gives an empty page" {
  page = search(index_of(site_of([])), Query { chosen: ["pool"] })
  expect page.hits.is_empty() and page.total == 0 and page.count("pool") == 0
}

test "an unknown filter is refused" {
  expect search(index_of(two_hotels()), Query { chosen: ["moat"] }) fails :unknown_filter("moat")
  expect search(index_of(two_hotels()), Query {}).count("moat") fails :unknown_filter("moat")
}
