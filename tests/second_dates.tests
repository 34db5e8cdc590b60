// Offers that have more than one of thousands of dates.

import hotelsearch { Change, Group, Hotel, Offer, PriceRange, Query, search }
import random { Rng }
import ./helpers { by_price, index_of, shown }
import ./plain { Listing, Room, Site }
import ./small_sites { listing }

fn small_site() -> Site {
  Site {
    groups: [
      Group { kind: :one_of, filters: List.filled_by(3000, date => "{date}") },
      Group { kind: :all_of, filters: ["breakfast"] },
    ],
    listings: [
      listing(Hotel { id: 1 }, [], [(10, 100, ["5"]), (11, 120, ["5", "6", "breakfast"])]),
      listing(Hotel { id: 2 }, ["6"], [(20, 110, ["7"]), (21, 130, ["breakfast", "6"])]),
      listing(Hotel { id: 3 }, [], [(30, 90, ["5", "7", "2999"])]),
    ],
  }
}

test "an offer counts for each of its dates, and for its hotel's" {
  index = index_of(small_site())
  page = by_price(index)
  expect shown(page) == [(3, 90), (1, 100), (2, 110)]
  expect ["5", "6", "7", "2999"].map(date => page.count(date)) == [2, 2, 2, 1]
  expect shown(by_price(index, ["6"])) == [(2, 110), (1, 120)]

  fed = by_price(index, ["breakfast"])
  expect shown(fed) == [(1, 120), (2, 130)]
  expect ["5", "6", "7"].map(date => fed.count(date)) == [1, 2, 0]
}

test "a batch keeps an offer's own dates, and its cursors work on a fresh index" {
  changes: List<Change> = [:replace_hotel(Hotel { id: 2 }, []), :reprice_offer(1, 11, 95)]
  var site = small_site()
  index = index_of(site).apply(changes)
  expect shown(by_price(index, ["5"])) == [(3, 90), (1, 95)]
  expect shown(by_price(index, ["6"])) == [(1, 95), (2, 130)]

  for change in changes { site.make(change) }
  query = Query { chosen: ["6"], order: :lowest_price, page_size: 1 }
  second = search(index_of(site), Query { ..query, after: search(index, query).next })
  expect shown(second) == [(2, 130)] and second.next is none
}

const dates_in_use: List<Text> = ["0", "1", "2", "251", "252", "2999"]

fn some_dates(edit rng: Rng, least: Size, chance_of_more: F64) -> List<Text> {
  var names = Set<Text>()
  while names.size < least or rng.chance(chance_of_more) {
    names.add(dates_in_use[rng.below(dates_in_use.size)])
  }

  names.keys()
}

// These sites have enough offers for some columns to keep extras, while others change to flags.
test "second dates, rare or common, give the plain answers and a fresh index's cursors" (
  seed: u64,
) {
  var rng = random.new(seed), site = small_site()
  chance = [0.02, 0.1, 0.4][rng.below(3)]
  site.groups[0].kind = if rng.chance(0.5) { :any_of } else { :one_of }
  site.listings = List.filled_by(6, hotel => Listing {
    hotel: Hotel { id: hotel },
    filters: some_dates(edit rng, 0, 0.2),
    rooms: List.filled_by(rng.between(1, 100), id => Room {
      offer: Offer { id, hotel, price: rng.below(100) },
      filters: some_dates(edit rng, 1, chance),
    }),
  })

  var index = index_of(site)
  for _ in 0..2 {
    changes: List<Change> = [
      :replace_hotel(Hotel { id: rng.below(6) }, some_dates(edit rng, 0, 0.5)),
      :add_offer(Offer { id: -1, hotel: rng.below(6), price: 50 }, some_dates(edit rng, 2, 0.5)),
    ]

    for change in changes { site.make(change) }
    index = index.apply(changes)
    query = Query {
      chosen: some_dates(edit rng, 0, 0.5),
      prices: if rng.chance(0.5) { PriceRange { min: 45, max: 55 } } else { PriceRange {} },
      page_size: 4,
    }

    page = search(index, query)
    expect page.hits == site.results(query).first_items(4)
    for date in dates_in_use { expect page.count(date) == site.count(query, date) }
    expect page == search(index_of(site), query)
  }
}
