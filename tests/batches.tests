// Batches of changes that are small enough to work out by hand.

import hotelsearch {
  Builder, Change, Group, Hotel, Layout, Offer, Page, Problem, Query, Refusal, search,
}
import ./helpers { by_price, each_index_of, index_of, shown }
import ./small_sites { five_hotels }

fn counts(page: Page) -> List<Int> {
  ["4 stars", "5 stars", "pool", "breakfast"].map(name => page.count(name))
}

test "a batch makes a new index, and the old one answers as before" {
  before = each_index_of(five_hotels())
  page = by_price(before.apply([
    :remove_offer(hotel: 1, id: 10),
    :reprice_offer(hotel: 5, id: 50, price: 90),
    :remove_hotel(2),
  ]))

  expect shown(page) == [(5, 90), (3, 120), (1, 130), (4, 140)]
  expect page.total == 4 and counts(page) == [3, 1, 2, 2]
  expect shown(by_price(before)) == [(1, 100), (2, 110), (3, 120), (4, 140), (5, 170)]
  expect counts(by_price(before)) == [3, 2, 2, 3]
}

test "offers keep their own filters, an id names all its offers, and an emptied hotel stays known" {
  first = each_index_of(five_hotels()).apply([
    :replace_hotel(Hotel { id: 3, score: 70 }, ["5 stars"]),
    :reprice_offer(hotel: 4, id: 40, price: 95),
  ])

  expect shown(by_price(first, ["pool"])) == [(1, 100), (3, 160)]
  expect by_price(first, ["pool"]).count("5 stars") == 1
  expect shown(by_price(first, ["breakfast"])) == [(4, 95), (2, 110), (1, 130)]

  second = first.apply([:remove_offer(hotel: 4, id: 40)])
  expect by_price(second).total == 4

  page = by_price(second.apply([:add_offer(Offer { id: 41, hotel: 4, price: 80 }, [])]))
  expect shown(page)[0] == (4, 80) and page.count("5 stars") == 3
}

test "one change that fails refuses the whole batch" {
  index = each_index_of(five_hotels())
  expect index.apply([
    :reprice_offer(hotel: 1, id: 10, price: 1),
    :remove_hotel(2),
    :reprice_offer(hotel: 2, id: 20, price: 1),
  ]) fails Refusal { position: 2, problem: :unknown_hotel(2) }
  expect shown(by_price(index))[..2] == [(1, 100), (2, 110)]
}

test "a refusal names the first change that fails, whichever hotel it's about" {
  (change, problem) = each<(Change, Problem)>(
    (:reprice_offer(hotel: 1, id: 20, price: 1), :unknown_offer(hotel: 1, id: 20)),
    (:remove_offer(hotel: 5, id: 50), :unknown_offer(hotel: 5, id: 50)),
    (:remove_offer(hotel: 6, id: 50), :unknown_hotel(6)),
    (:remove_hotel(6), :unknown_hotel(6)),
    (:replace_hotel(Hotel { id: 6 }, ["moat"]), :unknown_hotel(6)),
    (:replace_hotel(Hotel { id: 1 }, ["moat"]), :unknown_filter("moat")),
    (:add_hotel(Hotel { id: 5 }, ["moat"]), :duplicate_hotel(5)),
    (:add_hotel(Hotel { id: 6 }, ["pool", "moat"]), :unknown_filter("moat")),
    (:add_offer(Offer { id: 1, hotel: 6, price: 1 }, ["moat"]), :unknown_hotel(6)),
    (:add_offer(Offer { id: 1, hotel: 1, price: 1 }, ["moat"]), :unknown_filter("moat")),
  )

  sell_out = Change.remove_offer(hotel: 5, id: 50)
  index = each_index_of(five_hotels())
  _ = index.apply([sell_out, change, sell_out, :remove_hotel(9)]) catch refusal {
    expect refusal == Refusal { position: 1, problem }
    return
  }

  panic("the batch was accepted")
}

expect "{Refusal { position: 2, problem: :unknown_hotel(6) }}"
  == "the batch was refused at changes[2]: there's no hotel 6"

expect "{Refusal { position: 0, problem: :unknown_offer(1, 20) }}"
  == "the batch was refused at changes[0]: hotel 1 has no offer 20"

test "an ordinary cursor is accepted just while the offers are the same" {
  index = each_index_of(five_hotels())
  var query = Query { order: :lowest_price, page_size: 2 }
  query.after = search(index, query).next
  dearer = index.apply([:reprice_offer(hotel: 5, id: 50, price: 171)])
  expect search(dearer, query) fails :wrong_cursor

  restored = dearer.apply([:reprice_offer(hotel: 5, id: 50, price: 170)])
  for same in [index, restored, index.apply([])] {
    expect shown(search(same, query)) == [(3, 120), (4, 140)]
  }
}

test "a hotel can grow until it's split, and an offer can move between its parts" {
  var changes: List<Change> = [:add_hotel(Hotel { id: 9 }, [])]
  for id in 1000..=9191 {
    changes.push(:add_offer(Offer { id, hotel: 9, price: id }, []))
  }

  split = index_of(five_hotels())
    .apply(changes)
    .apply([:add_offer(Offer { id: 9192, hotel: 9, price: 9192 }, ["breakfast"])])

  page = by_price(split)
  expect page.total == 6 and shown(page).last() == (9, 1000) and page.count("breakfast") == 4
  expect shown(by_price(split, ["breakfast"])).last() == (9, 9192)

  later = by_price(split.apply([:reprice_offer(hotel: 9, id: 9192, price: 5)]))
  expect shown(later)[0] == (9, 5) and later.total == 6
}

// The hotel's filters tie for its home, and only one of its shards keeps one of them in a column.
test "a split hotel's parts stay in order when they're repacked" {
  var builder = Builder.new([
    Group { kind: :all_of, filters: ["pool"] },
    Group { kind: :all_of, filters: ["spa"] },
  ])

  builder.add_hotel(Hotel { id: 1 }, ["pool", "spa"])
  builder.add_offer(Offer { id: 1, hotel: 1, price: 20 })
  price = each(10, 30)
  builder.add_offer(Offer { id: 2, hotel: 1, price }, [each("pool", "spa")])
  index = builder.finish(Layout { hotels_per_shard: 1, offers_per_hotel: 1 })
    .apply([:add_hotel(Hotel { id: 2 }, []), :add_offer(Offer { id: 1, hotel: 2, price: 40 }, [])])

  expect shown(by_price(index)) == [(1, min(price, 20)), (2, 40)]
}
