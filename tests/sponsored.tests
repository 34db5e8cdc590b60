// Checks that sponsored hotels come first, and that nothing else changes.

import hotelsearch { Hotel, Offer, PriceRange, Query, search }
import ./helpers { all_pages, each_index_of, ids, index_of, shown }
import ./plain { Site }
import ./small_sites { five_hotels, listing }

// Here the scores and the prices put the hotels in different orders.
fn rescored_hotels() -> Site {
  var site = five_hotels()
  for at, score in [70, 90, 80, 85, 50] { site.listings[at].hotel.score = score }
  site.listings[2].rooms.truncate(1)
  site.listings[3].rooms[1].offer.id = 41
  site.listings[4].hotel.chain = 8
  site
}

fn sponsoring(sponsored: [Int]) -> Query { Query { order: :lowest_price, sponsored } }

test "a sponsored hotel comes first, and is counted like any other" {
  page = search(each_index_of(rescored_hotels()), sponsoring([4]))
  expect shown(page) == [(4, 140), (1, 100), (2, 110), (3, 120), (5, 170)] and page.total == 5
  expect ["4 stars", "5 stars", "pool", "breakfast"].map(name => page.count(name)) == [3, 2, 2, 3]
}

test "sponsored hotels are in the list's order, above even the highest score" {
  index = each_index_of(rescored_hotels())
  query = sponsoring([5, 3])
  expect ids(search(index, query)) == [5, 3, 1, 2, 4]
  expect ids(search(index, Query { ..query, order: :highest_price })) == [5, 3, 4, 2, 1]

  best = Hotel { id: 2, chain: 7, score: Int.max_value() }
  by_score = Query { ..query, order: :best_score, page_size: each(1, 20) }
  for scored in [index, index.apply([:replace_hotel(best, ["5 stars"])])] {
    expect all_pages(scored, by_score).flat_map(ids) == [5, 3, 2, 4, 1]
  }
}

test "a sponsored hotel has to match, and shows its cheapest qualifying offer" {
  index = each_index_of(rescored_hotels())
  query = sponsoring([5, 4])
  fed = search(index, Query { ..query, chosen: ["breakfast"] })
  expect shown(fed) == [(4, 150), (2, 110), (1, 130)] and fed.total == 3
  cheap = search(index, Query { ..query, prices: PriceRange { min: 100, max: 135 } })
  expect shown(cheap) == [(1, 100), (2, 110), (3, 120)] and cheap.total == 3
}

test "an id is passed over if it's repeated, or its hotel is unknown or has no offers" {
  index = each_index_of(rescored_hotels())
  query = sponsoring([99, 3, 2, 3])
  expect ids(search(index, query)) == [3, 2, 1, 4, 5]

  changed = index.apply([
    :remove_offer(3, 30),
    :add_hotel(Hotel { id: 99 }, []),
    :add_offer(Offer { id: 990, hotel: 99, price: 500 }, []),
  ])

  expect ids(search(changed, query)) == [99, 2, 1, 4, 5]
}

test "sponsored hotels that don't fit lead the next page, whose cursor needs the same list" {
  index = each_index_of(rescored_hotels())
  query = Query { ..sponsoring([3, 2, 1]), page_size: 2 }
  pages = all_pages(index, query)
  expect pages.map(ids) == [[3, 2], [1, 4], [5]]

  second = Query { ..query, after: pages[0].next }
  expect search(index, Query { ..second, sponsored: [3, 2, 3, 1] }) == pages[1]
  others: List<List<Int>> = [[2, 3, 1], [], [3, 2], [3, 2, 1, 99]]
  for sponsored in others {
    expect search(index, Query { ..second, sponsored }) fails :wrong_cursor
  }

  after = search(index, Query { ..query, sponsored: [] }).next
  expect search(index, Query { ..query, after }) fails :wrong_cursor
}

test "each live page goes by its own list, and repeats no hotel" {
  index = each_index_of(rescored_hotels())
  query = Query { order: :lowest_price, page_size: 2, live: true }
  first = search(index, query)
  second = search(index, Query { ..query, after: first.next, sponsored: [4] })
  third = search(index, Query { ..query, after: second.next })
  expect [first, second, third].map(ids) == [[1, 2], [4, 3], [5]] and third.next is none
  expect [first, second, third].all(page => page.total == 5)
  expect search(index, Query { ..query, after: second.next, sponsored: [1, 4] }) == third
}

test "sponsored hotels take their chain's places first, and wait if it has none left" {
  index = each_index_of(rescored_hotels())
  query = Query { order: :lowest_price, chain_limit: 1, live: each(false, true) }
  expect all_pages(index, Query { ..query, sponsored: [2] }).map(ids) == [[2, 3, 4, 5], [1]]
  expect all_pages(index, Query { ..query, sponsored: [2, 1, 5], page_size: 3 }).map(ids)
    == [[2, 5, 3], [1, 4]]
}

test "a list may be far longer than the index, and makes a cursor no longer" {
  strangers = List.filled_by(100_000, k => (k + 1) << 40) + [Int.min_value(), Int.max_value()]
  index = each_index_of(rescored_hotels())
  pages = all_pages(index, Query { ..sponsoring(strangers + [5, 3, 4]), page_size: 2 })
  expect pages.map(ids) == [[5, 3], [4, 1], [2]] and pages[0].next?.size == 43
}

test "sponsored hotels beyond their chain's limit come after a page's unsponsored ones" {
  listings = List.filled_by(9, k => k + 1).map(id => {
    listing(Hotel { id, chain: if id >= 5 { 1 } else { none } }, [], [(id, 100, [])])
  })

  index = index_of(Site { groups: [], listings })
  query = Query { ..sponsoring([9, 8, 7, 6, 5]), page_size: 5, chain_limit: 3 }
  expect all_pages(index, query).map(ids) == [[9, 8, 7, 1, 2], [6, 5, 3, 4]]
}
