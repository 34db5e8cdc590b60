import ./catalog { Group }

const pool: Filter = 0
const breakfast: Filter = 1

// The first hotel has a pool, and breakfast with its dearer offer. The second always has breakfast.
fn sample() -> Shard {
  first_offers = [
    LooseOffer { id: 10, price: 80 },
    LooseOffer { id: 11, price: 99, longhand_end: 1 },
  ]
  second_offers = [LooseOffer { id: 20, price: 95 }]
  (only_pool, only_breakfast) = ([pool], [breakfast])
  catalog = Catalog.new([
    Group { kind: :all_of, filters: ["pool"] },
    Group { kind: :all_of, filters: ["breakfast"] },
  ])

  shorthand = Shorthand.new(catalog)
  var writer = ShardWriter.new(catalog, shorthand, 3)
  writer.add(Strip {
    hotel: Hotel { id: 1 },
    hotel_filters: only_pool,
    offers: first_offers,
    longhand: only_breakfast,
  })

  writer.add(Strip {
    hotel: Hotel { id: 2 },
    hotel_filters: only_breakfast,
    offers: second_offers,
    longhand: [],
  })

  writer.finish()
}

test "a hotel's offers are side by side" {
  shard = sample()
  expect shard.starts == [0, 2, 3]
  expect [0, 1, 2].map(offer => shard.prices.get(offer)) == [80, 99, 95]
  expect [shard.offer_id(0, 0), shard.offer_id(0, 1), shard.offer_id(1, 2)] == [10, 11, 20]
}

test "a filter that's on both hotels and offers is kept only with the offers" {
  shard = sample()
  expect shard.sections[0].on_hotels.with_any([pool]) == Lanes.only(0)
  expect shard.sections[1].on_hotels.is_empty()

  var offers = [u64(0)]
  shard.sections[1].on_offers[0].column.find_offers(0, [pieces.Place.new(0, 0, 0)], edit offers)
  expect offers == [0b110]
}

test "a filter that's in two places is noticed" {
  sections = sample().sections
  expect check_locations(sections) and not check_locations(sections + [sections[each(0, 1)]])
}

test "so is one that's in another group's section" {
  var groups =
    List.filled_by(2, k => Span { number: k, kind: :all_of, start: u32(k), end: u32(k + 1) })
  expect sample().check_groups(groups)

  wrong = each(0, 1)
  groups[wrong] = groups[1 - wrong]
  expect not sample().check_groups(groups)
}
