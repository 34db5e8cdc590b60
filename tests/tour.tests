// Takes one small site through choices, both kinds of paging, batches, sponsors and refusals.

import hotelsearch { Builder, Change, Group, Hotel, Offer, Query, Refusal, search }
import ./helpers { all_pages, by_price, each_index_of, ids, page_after, shown }
import ./plain { Site }
import ./small_sites { listing }

fn two_cities() -> Site {
  Site {
    groups: [
      Group { kind: :one_of, filters: ["Faro", "Porto"] },
      Group { kind: :any_of, filters: ["four", "five"] },
      Group { kind: :all_of, filters: ["pool", "breakfast"] },
    ],
    listings: [
      listing(
        Hotel { id: 1, chain: 7, score: 90 },
        ["Faro", "four", "pool"],
        [(10, 100, []), (11, 130, ["breakfast"])],
      ),
      listing(Hotel { id: 2, chain: 7, score: 80 }, ["Faro", "five"], [(20, 110, ["breakfast"])]),
      listing(
        Hotel { id: 3, chain: 7, score: 70 },
        ["Porto", "four"],
        [(30, 120, []), (31, 160, ["pool"])],
      ),
      listing(Hotel { id: 4, score: 60 }, ["Porto", "five", "pool"], [(40, 140, ["breakfast"])]),
      listing(Hotel { id: 5, score: 50 }, ["Faro", "four"], []),
    ],
  }
}

const in_pairs = Query { order: :lowest_price, page_size: 2 }

test "a cursor goes by the choices that are in force" {
  index = each_index_of(two_cities())
  query = Query { chosen: ["Porto", "Faro"], order: :lowest_price, live: each(false, true) }
  page = search(index, query)
  expect shown(page) == [(1, 100), (2, 110)]
  expect ["Faro", "Porto", "four", "five", "pool", "breakfast"].map(name => page.count(name))
    == [2, 2, 1, 1, 1, 2]

  singly = Query { ..query, page_size: 1 }
  first = search(index, singly)
  second = page_after(first, index, Query { ..singly, chosen: ["Faro"] })
  expect shown(second) == [(2, 110)] and second.next is none
  expect page_after(first, index, Query { ..singly, chosen: ["Faro", "Porto"] }) fails :wrong_cursor
}

test "hotels that a chain's limit held back come once the limits change" {
  index = each_index_of(two_cities())
  query = Query { ..in_pairs, chain_limit: 1, live: each(false, true) }
  singly = Query { ..query, page_size: 1, chain_limit: 3 }
  first = search(index, query)
  second = page_after(first, index, singly)
  third = page_after(second, index, singly)
  expect [first, second, third].map(ids) == [[1, 4], [2], [3]] and third.next is none
  expect [first, second, third].all(page => page.total == 4)
}

test "a hotel that's replaced while it has no offers is shown once it gets one" {
  replaced = each_index_of(two_cities())
    .apply([:replace_hotel(Hotel { id: 5, chain: 7, score: 99 }, ["Porto", "pool"])])
  expect by_price(replaced).total == 4

  index = replaced.apply([:add_offer(Offer { id: 50, hotel: 5, price: 90 }, [])])
  expect shown(by_price(index, ["Porto", "pool"])) == [(5, 90), (4, 140), (3, 160)]
  expect all_pages(index, Query { order: :lowest_price }).map(ids) == [[5, 1, 2, 4], [3]]
}

test "an ordinary cursor goes even by a hotel with no offers, and a live one doesn't" {
  before = each_index_of(two_cities())
  var ordinary = copy in_pairs, live = Query { ..in_pairs, live: true }
  ordinary.after = search(before, ordinary).next
  live.after = search(before, live).next

  removed = before.apply([:remove_hotel(5)])
  expect search(removed, ordinary) fails :wrong_cursor
  expect ids(search(removed, live)) == [3, 4]
  change = Change.add_offer(Offer { id: 50, hotel: 5, price: 90 }, [])
  expect removed.apply([change]) fails Refusal { position: 0, problem: :unknown_hotel(5) }

  restored = removed.apply([:add_hotel(Hotel { id: 5, score: 50 }, ["Faro", "four"])])
  for query in [ordinary, live] { expect ids(search(restored, query)) == [3, 4] }
}

test "the lower id wins a tie that a batch makes, and the old index is unaffected" {
  index = each_index_of(two_cities())
  added = index.apply([:add_offer(Offer { id: 9, hotel: 1, price: 100 }, [])])
  repriced = index.apply([:reprice_offer(hotel: 1, id: 11, price: 100)])
  pages = [
    by_price(added),
    by_price(repriced),
    by_price(repriced, ["breakfast"]),
    by_price(index, ["breakfast"]),
  ]

  hits = pages.flat_map(page => page.hits.filter(hit => hit.hotel.id == 1))
  expect hits.map(hit => (hit.offer, hit.price)) == [(9, 100), (10, 100), (11, 100), (11, 130)]
}

test "a site has these exact cursors, whether it was built or came in one batch" {
  site = two_cities()
  var changes = List<Change>()
  for listed in site.listings {
    changes.push(:add_hotel(listed.hotel, listed.filters))
    for room in listed.rooms { changes.push(:add_offer(room.offer, room.filters)) }
  }

  (live, cursor) = each(
    (false, "TaeTOZZlzWECAAAAAAAAAIwAAAAAAAAABAAAAAAAAAAHAAAAAAAAAHgAAAAAAAAAAwAAAAAAAAA"),
    (true, "xyXzumcrrEADAQ"),
  )

  query = Query { ..in_pairs, chain_limit: 1, sponsored: [3, 99], live }
  pages = all_pages(each_index_of(site), query)
  expect pages.map(ids) == [[3, 4], [1], [2]] and pages[0].next == cursor
  expect all_pages(each_index_of(Site { ..site, listings: [] }).apply(changes), query) == pages
}

test "each problem has its own words" {
  site = two_cities()
  var builder = Builder.new(site.groups), said = List<Text>()
  builder.add_hotel(Hotel { id: 1 })

  twice = site.groups + [Group { kind: :all_of, filters: ["pool"] }]
  _ = Builder.new(twice) catch problem { said.push("{problem}") }
  builder.add_hotel(Hotel { id: 1 }) catch problem { said.push("{problem}") }
  builder.add_offer(Offer { id: 60, hotel: 6, price: 90 }) catch problem { said.push("{problem}") }
  builder.add_hotel(Hotel { id: 6 }, ["moat"]) catch problem { said.push("{problem}") }
  _ = search(each_index_of(site), Query { after: "x" }) catch problem { said.push("{problem}") }
  expect said == [
    "there are two filters named pool",
    "hotel 1 has already been added",
    "hotel 6 has to be added before its offers",
    "there's no filter named moat",
    "the cursor is damaged, or is for another query or other offers",
  ]
}
