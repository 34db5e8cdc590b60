// Checks live paging, while the offers change between pages.

import hotelsearch { Hotel, Index, Offer, PriceRange, Query, search }
import random
import splitmix
import ./helpers { all_pages, each_index_of, ids, index_of, page_after, shown }
import ./plain { Site, take_page }
import ./random_sites { filter_names, random_batch, random_layout, random_query, random_site }
import ./small_sites { five_hotels, listing }

const in_pairs = Query { order: :lowest_price, page_size: 2, live: true }

test "a hotel that moves up still comes, and one that moves down doesn't come again" {
  before = each_index_of(five_hotels())
  first = search(before, in_pairs)
  expect shown(first) == [(1, 100), (2, 110)]

  var site = five_hotels()
  site.listings[1].rooms[0].offer.price = 200
  site.listings[4].rooms[0].offer.price = 90
  changed = before.apply([:reprice_offer(2, 20, 200), :reprice_offer(5, 50, 90)])
  for index in [changed, index_of(site)] {
    second = page_after(first, index, in_pairs)
    expect shown(second) == [(5, 90), (3, 120)] and second.total == 5
    third = page_after(second, index, in_pairs)
    expect shown(third) == [(4, 140)] and third.next is none
  }
}

test "a hotel is known by its id, and a chain's limit goes by the chains as they are now" {
  before = each_index_of(five_hotels())
  query = Query { ..in_pairs, chain_limit: 1 }
  first = search(before, query)
  expect shown(first) == [(1, 100), (3, 120)]

  index = before.apply([
    :remove_hotel(3),
    :add_hotel(Hotel { id: 3, score: 70 }, ["4 stars", "pool"]),
    :add_offer(Offer { id: 32, hotel: 3, price: 10 }, []),
    :add_hotel(Hotel { id: 6, chain: 7 }, []),
    :add_offer(Offer { id: 60, hotel: 6, price: 105 }, []),
  ])

  second = page_after(first, index, query)
  expect shown(second) == [(6, 105), (4, 140)] and second.total == 6

  later = index.apply([:replace_hotel(Hotel { id: 5, score: 50 }, ["4 stars"])])
  third = page_after(second, later, query)
  expect shown(third) == [(2, 110), (5, 170)] and third.next is none
}

test "a page is empty if all the hotels that were left have gone" {
  before = each_index_of(five_hotels())
  query = Query { ..in_pairs, page_size: 4 }
  first = search(before, query)
  expect ids(first) == [1, 2, 3, 4]

  second = page_after(first, before.apply([:remove_hotel(5)]), query)
  expect second.hits.is_empty() and second.total == 4 and second.next is none
}

test "a live cursor is refused for another query, and an ordinary one by a live query" {
  index = each_index_of(five_hotels())
  query = Query { ..in_pairs, page_size: 4 }
  other = match each(0..5) {
    0 => Query { ..query, chosen: ["pool"] }
    1 => Query { ..query, prices: PriceRange { min: 1 } }
    2 => Query { ..query, prices: PriceRange { max: 999 } }
    3 => Query { ..query, order: :best_score }
    else => Query { ..query, live: false }
  }

  expect page_after(search(index, query), index, other) fails :wrong_cursor
  ordinary = search(index, Query { ..in_pairs, live: false })
  expect page_after(ordinary, index, in_pairs) fails :wrong_cursor
  expect search(index, Query { ..query, after: "" }) fails :wrong_cursor
}

test "a live cursor is refused by an index with other groups" {
  var site = five_hotels()
  match each(0..3) {
    0 => site.groups[0].filters.reverse()
    1 => site.groups[0].kind = :one_of
    else => site.groups[1].filters.push("spa")
  }

  first = search(each_index_of(five_hotels()), in_pairs)
  expect page_after(first, index_of(site), in_pairs) fails :wrong_cursor
}

// Visitors hold such cursors, so this one has to stay good.
test "a live cursor from another process works" {
  index = each_index_of(five_hotels())
  after = "8cxwDidJxXUBAQ"
  expect search(index, in_pairs).next == after
  expect shown(search(index, Query { ..in_pairs, after })) == [(3, 120), (4, 140)]
}

// Each hotel has one offer, at a price that doesn't follow the order of the ids.
fn index_with(hotels: [Int]) -> Index {
  listings = hotels.map(id => listing(Hotel { id }, [], [(0, id.floor_mod(97), [])]))
  index_of(Site { groups: [], listings })
}

test "ten pages of twenty leave a short cursor, and paging goes on to any depth" {
  hotels = List.filled_by(1001, k => 10_000 * k)
  pages = all_pages(index_with(hotels), Query { order: :lowest_price, live: true })
  expect pages[9].next is some(cursor) and cursor.size <= 1200
  expect pages.flat_map(ids).sorted() == hotels
}

test "the most extreme ids and limits are paged like any others" {
  (low, high) = (Int.min_value(), Int.max_value())
  query = Query { page_size: each(1, high), chain_limit: high, threads: high, live: true }
  pages = all_pages(index_with([high, low, high - 1, -1]), query)
  expect pages.flat_map(ids) == [low, -1, high - 1, high]
}

test "each page has the best unseen hotels, and a cursor just if it leaves any" (seed: u64) {
  var rng = random.new(seed), site = random_site(edit rng, rng.below(40))
  var index = index_of(site, random_layout(edit rng)), seen = List<Int>()
  var query = Query { ..random_query(edit rng), live: true }
  query.chosen.truncate(rng.below(3))
  loop {
    (page, matches) = (search(index, query), site.results(query))
    var unseen = matches.filter(hit => not seen.has(hit.hotel.id))
    expect page.hits == take_page(edit unseen, query) and page.total == matches.size
    expect (page.next is none) == unseen.is_empty()
    for name in filter_names() { expect page.count(name) == site.count(query, name) }

    seen.append(ids(page))
    query.after = page.next else break
    Query { page_size, chain_limit, threads, sponsored, .. } = random_query(edit rng)
    query = Query { ..query, page_size, chain_limit, threads, sponsored }
    batch = random_batch(edit rng, edit site, rng.below(8))
    index = if rng.chance(0.2) { index_of(site) } else { index.apply(batch) }
  }

  expect Set.of(seen).size == seen.size and site.results(query).all(hit => seen.has(hit.hotel.id))
}

test "with ids that are 64-bit hashes, a cursor passes 8,000 characters at page 38" {
  hotels = List.filled_by(800, k => Int.wrap(splitmix.mix(u64(k))))
  pages = all_pages(index_with(hotels), Query { order: :lowest_price, live: true })
  expect pages.find_where(page => page.next is some(cursor) and cursor.size > 8000) == 38 - 1
}
