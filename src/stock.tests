// Checks that batches share most shards, and that waste never builds up.

import random
import ./catalog { Group }
import ./changes { Change }
import ./index { Builder, Index, Offer }
import ./search { Query, search }
import ./shard { Hotel }

const cities: List<Text> = ["Faro", "Lisbon", "Porto"]

// Each hotel has one offer at the price that's given for it. Every fiftieth also has three dearer
// ones, and is split.
fn index_with(prices: [Int]) -> Index {
  var builder = Builder.new([Group { kind: :one_of, filters: cities }])
  for hotel, price in prices {
    builder.add_hotel(Hotel { id: hotel }, [cities[hotel % 3]])
    builder.add_offer(Offer { id: 0, hotel, price })
    if hotel % 50 != 0 { continue }
    for id in 1..4 {
      builder.add_offer(Offer { id, hotel, price: 100 + id }, [cities[id % 3]])
    }
  }

  builder.finish(Layout { hotels_per_shard: 32, offers_per_hotel: 2 })
}

test "a small batch leaves the shards as they were, and adds one" {
  before = index_with(List.filled(600, 50))
  after = before.apply([:reprice_offer(7, 0, 1), :reprice_offer(400, 0, 1)])
  expect after.shards[..before.shards.size] == before.shards
  expect after.shards.size == before.shards.size + 1
}

test "a long run of batches keeps few spare shards and lanes, and each writes only a few" {
  var rng = random.new(1), prices = List.filled(600, 50), current = index_with(prices), written = 0
  (shards, lanes) = (current.shards.size, current.shards.sum(shard => shard.hotels.size))
  hotels_that_change = each(1, 10, 600)
  for round in 0..200 {
    hotel = rng.below(hotels_that_change)
    prices[hotel] = rng.below(200)
    before = current.shards
    current = current.apply([:reprice_offer(hotel, 0, prices[hotel])])
    new = current.shards.count(shard => not before.has(shard))
    written += new
    expect new <= 5
    expect current.shards.size <= shards + 6
    expect current.shards.sum(shard => shard.hotels.size) <= lanes + lanes / 8
    if round % 10 != 0 { continue }

    query = Query { chosen: [cities[round % 3]], order: :lowest_price, page_size: 190 }
    expect search(current, query) == search(index_with(prices), query)
  }

  // That's one for each batch, and six repacks.
  expect written <= 200 + 6 * shards
}

test "repacking puts a city's hotels together again" {
  batch = List<Change>.filled_by(100, hotel => :reprice_offer(5 * hotel, 0, 1))
  homes = index_with(List.filled(600, 50)).apply(batch).shards.flat_map(shard => {
    shard.hotel_filters(shard.whole.union(shard.split)).map(filters => filters[0])
  })

  expect homes.size == 612 and homes.is_sorted()
}

test "one large hotel that keeps changing doesn't fill memory with its old offers" {
  var builder = Builder.new([])
  for hotel in 0..300 {
    builder.add_hotel(Hotel { id: hotel })
    builder.add_offer(Offer { id: 0, hotel, price: 50 })
    builder.add_offer(Offer { id: hotel, hotel: 0, price: 50 })
  }

  var current = builder.finish()
  for price in 0..5 {
    current = current.apply([:reprice_offer(0, 1, price)])
    expect current.shards.sum(shard => Int(shard.starts[shard.hotels.size])) <= 750
  }
}

test "a repack that's spread over batches never parts a hotel's lanes" {
  var builder = Builder.new([Group { kind: :one_of, filters: cities }])
  for hotel in 0..60 {
    builder.add_hotel(Hotel { id: hotel }, [cities[hotel % 3]])
    for id in 0..7 { builder.add_offer(Offer { id, hotel, price: id }) }
  }

  var current = builder.finish(Layout { hotels_per_shard: each(2, 16), offers_per_hotel: 1 })
  for round in 0..60 {
    current = current.apply([:reprice_offer(7 * round % 60, 6, round)])
    page = search(current, Query { page_size: 60 })
    expect page.hits.size == 60 and page.hits.all(hit => hit.offer == 0)
  }
}
