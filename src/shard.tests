const pool: Filter = 0
const breakfast: Filter = 1

// The first hotel has a pool, and breakfast with its dearer offer. The second always has breakfast.
fn sample() -> Shard {
  first_offers = [
    LooseOffer { id: 10, price: 80, filters_start: 0, filters_end: 0 },
    LooseOffer { id: 11, price: 99, filters_start: 0, filters_end: 1 },
  ]
  second_offers = [LooseOffer { id: 20, price: 95, filters_start: 0, filters_end: 0 }]
  (only_pool, only_breakfast) = ([pool], [breakfast])
  Shard.pack([
    Strip {
      hotel: Hotel { id: 1 },
      hotel_filters: only_pool,
      offers: first_offers,
      offer_filters: only_breakfast,
    },
    Strip {
      hotel: Hotel { id: 2 },
      hotel_filters: only_breakfast,
      offers: second_offers,
      offer_filters: [],
    },
  ])
}

test "a hotel's offers go down its lane" {
  shard = sample()
  expect shard.occupied.map(row => row.count()) == [2, 1]
  expect [shard.price(0, 0), shard.price(1, 0), shard.price(0, 1)] == [80, 99, 95]
  expect [shard.offer_id(0, 0), shard.offer_id(1, 0), shard.offer_id(0, 1)] == [10, 11, 20]
}

test "a filter that's on both hotels and offers is kept only with the offers" {
  shard = sample()
  expect shard.hotel_filters.keys() == [pool]
  column = shard.offer_filters.get(breakfast) else panic("breakfast has no column")
  expect not column[0].has(0) and column[1].has(0) and column[0].has(1)
}
