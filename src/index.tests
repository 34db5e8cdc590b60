import ./search { Query, search }

fn one_hotel() -> Builder {
  var builder = Builder.new([Group { kind: :all_of, filters: ["pool"] }])
  builder.add_hotel(Hotel { id: 1 })
  builder
}

test "a hotel or an offer that's refused leaves nothing behind" {
  var builder = one_hotel()
  expect builder.add_hotel(Hotel { id: 1, score: 5 }) fails :duplicate_hotel(1)
  expect builder.add_hotel(Hotel { id: 2 }, ["pool", "moat"]) fails :unknown_filter("moat")
  expect builder.add_offer(Offer { id: 1, hotel: 2, price: 50 }) fails :unknown_hotel(2)

  offer = Offer { id: 1, hotel: 1, price: 50 }
  expect builder.add_offer(offer, ["pool", "moat"]) fails :unknown_filter("moat")
  expect builder == one_hotel()
}

test "a hotel's offers are packed by price, and then by id" {
  var builder = one_hotel()
  for (id, price) in [(7, 90), (9, 50), (8, 50)] {
    builder.add_offer(Offer { id, hotel: 1, price })
  }

  index = builder.finish()
  expect [0, 1, 2].map(offer => index.shards[0].offer_id(0, offer)) == [8, 9, 7]
}

test "the hotels of a city share a shard, and one with no offers is left out" {
  var builder = Builder.new([Group { kind: :one_of, filters: ["Lisbon", "Porto"] }])
  for hotel, offer_count in [1, 9, 0, 2, 8] {
    builder.add_hotel(Hotel { id: hotel }, [if hotel % 2 == 0 { "Lisbon" } else { "Porto" }])
    for id in 0..offer_count { builder.add_offer(Offer { id, hotel, price: 50 }) }
  }

  index = builder.finish(Layout { hotels_per_shard: 2 })
  expect index.shards.map(shard => shard.hotels.map(hotel => hotel.id)) == [[0, 4], [1, 3]]
}

test "a hotel whose lanes are retired is neither shown nor counted, whether or not it's split" {
  var builder = one_hotel()
  builder.add_hotel(Hotel { id: 2 })
  for id in 0..4 {
    builder.add_offer(Offer { id, hotel: 1 + id % 2, price: 50 }, ["pool"])
  }

  index = builder.finish(Layout { offers_per_hotel: each(1, 2) })

  var stock = Stock.of(index.shards.map(shard => shard.value))
  expect stock.retire(Set.of([1, 3])).keys() == [1]
  page = search(
    Index.new(index.catalog, index.shorthand, index.layout, stock, index.vacant, index.shares),
    Query {},
  )
  expect page.hits.map(hit => hit.hotel.id) == [2] and page.total == 1 and page.count("pool") == 1
}
