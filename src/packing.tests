// Checks that an index holds just what its builder was given. The proofs of a search start from
// there.

import random { Rng }
import ./catalog { Group }
import ./index { Builder, Index, Offer }
import ./lanes { Lane }
import ./layout { offers_per_shard }
import ./pieces { Place, block_size }

// An offer, with the numbers of its own filters and its hotel's. A filter's name is its number.
data Row { hotel: Hotel, price: Int, id: Int, filters: List<Int> }

fn names_of(filters: [Int]) -> List<Text> { filters.map(filter => "{filter}") }

// There are more filters than the shorthand has codes, and the last group needs two columns.
const filter_count = 330

fn new_builder() -> Builder {
  names = List.filled_by(filter_count, filter => "{filter}")
  Builder.new([
    Group { kind: :all_of, filters: names[..6] },
    Group { kind: :any_of, filters: [] },
    Group { kind: :one_of, filters: names[6..30] },
    Group { kind: :any_of, filters: names[30..] },
  ])
}

fn filters_of(shard: Shard, lane: Lane, offer: u32) -> List<Int> {
  var found = Set<Int>()
  for section in shard.sections {
    for filter in section.on_hotels.filters() {
      if section.on_hotels.with_any([filter]).has(lane) { found.add(filter) }
    }

    for filters in section.on_offers {
      for slot in 0..filters.column.size {
        var offers = [u64(0)]
        filters.column.find_offers(slot, [Place.new(0, lane, offer)], edit offers)
        if (offers[0] >> Int(offer % block_size)) & 1 == 1 {
          found.add(filters.column.first + slot)
        }
      }
    }
  }

  found.keys().sorted()
}

// Each hotel's rows have to come by price and then id, which decides the offer that it shows.
fn expect_rows(index: Index, given: [Row]) {
  var rows = List<Row>()
  for shard in index.shards {
    for lane, hotel in shard.hotels {
      for offer in shard.starts[lane]..shard.starts[lane + 1] {
        (price, id) = (shard.prices.get(offer), shard.offer_id(lane, offer))
        rows.push(Row { hotel, price, id, filters: filters_of(shard, lane, offer) })
      }
    }
  }

  expect rows.sorted_by(row => row.hotel.id)
    == given.sorted_by(row => (row.hotel.id, row.price, row.id))
}

// Here a row has only its offer's own filters. `hotels` has those of the hotels.
fn expect_unpacked(index: Index, hotels: [(Hotel, List<Int>)], given: [Row]) {
  var rows = List<Row>()
  for shard in index.shards {
    by_lane = shard.hotel_filters(shard.whole.union(shard.split))
    for lane, hotel in shard.hotels {
      (_, shared) = hotels.first_where(each => each.0 == hotel) else panic("it was added")
      expect numbers_of(by_lane[lane]) == Set.of(shared).keys().sorted()

      var loose = LooseOffers {}
      shard.unpack(lane, by_lane[lane], index.shorthand, edit loose)
      for offer in loose.offers {
        codes = offer.codes.le_bytes().filter(code => code != 0)
        short = codes.map(code => index.shorthand.filters[code])
        filters = numbers_of(short + offer.filters_in(loose.longhand))
        rows.push(Row { hotel, price: offer.price, id: offer.id, filters })
      }
    }
  }

  expect rows.sorted_by(row => row.hotel.id)
    == given.sorted_by(row => (row.hotel.id, row.price, row.id))
}

fn numbers_of(filters: [u32]) -> List<Int> { filters.map(filter => Int(filter)).sorted() }

fn any_width(edit rng: Rng) -> Int { rng.below(Int.max_value()) >> rng.below(64) }

fn any_filters(edit rng: Rng, most: Int) -> List<Int> {
  List.filled_by(
    rng.between(0, most),
    _ => rng.below(if rng.chance(0.3) { 30 } else { filter_count }),
  )
}

fn expect_random_site(edit rng: Rng, offer_count: Size, most_filters: Size, layout: Layout) {
  var builder = new_builder(), hotels = List<(Hotel, List<Int>)>(), rows = List<Row>(), owner = 0
  var own_rows = List<Row>()
  for _ in 0..offer_count {
    if hotels.is_empty() or rng.chance(0.1) {
      hotel = Hotel {
        id: hotels.size * 7 % 1000 - 20,
        chain: rng.below(3),
        score: any_width(edit rng),
      }

      filters = any_filters(edit rng, 3)
      builder.add_hotel(hotel, names_of(filters))
      hotels.push((hotel, filters))
    }

    if rng.chance(0.3) { owner = rng.below(hotels.size) }
    (hotel, shared) = hotels[owner]
    price = if rng.chance(0.5) { rng.below(3) } else { any_width(edit rng) }
    id = any_width(edit rng) - any_width(edit rng)
    own = any_filters(edit rng, most_filters)
    offer = Offer { id, hotel: hotel.id, price }
    expect builder.add_offer(offer, names_of(own + [-1])) fails :unknown_filter("-1")
    builder.add_offer(offer, names_of(own))
    rows.push(Row { hotel, price, id, filters: Set.of(own + shared).keys().sorted() })
    own_rows.push(Row { hotel, price, id, filters: Set.of(own).keys().sorted() })
  }

  index = builder.finish(layout)
  expect_rows(index, rows)
  expect_unpacked(index, hotels, own_rows)
}

test "an index has just the offers that were accepted, in whatever order they came" (seed: u64) {
  var rng = random.new(seed)
  layout = Layout { hotels_per_shard: rng.between(1, 9), offers_per_hotel: rng.between(1, 30) }
  (offer_count, most_filters) = (rng.below(80), rng.between(1, 10))
  expect_random_site(edit rng, offer_count, most_filters, layout)
}

test "so does one that fills its last block, or runs out of shorthand" {
  var rng = random.new(1)
  expect_random_site(edit rng, each(63, 64, 65, 128, 700), each(1, 10), Layout {})
}

test "a hotel that's too large for a shard is split, whatever the layout allows" {
  set_time_limit(120s)
  var builder = new_builder(), rows = List<Row>()
  for id, count in [offers_per_shard - 1, offers_per_shard + 1] {
    builder.add_hotel(Hotel { id })
    for number in 0..count {
      row = Row { hotel: Hotel { id }, price: number % 1000, id: -number, filters: [number % 3] }
      builder.add_offer(Offer { id: row.id, hotel: id, price: row.price }, names_of(row.filters))
      rows.push(row)
    }
  }

  index = builder.finish(Layout { offers_per_hotel: Int.max_value() })
  expect index.shards.map(shard => Int(shard.starts[shard.hotels.size]))
    == [2 * offers_per_shard - 1, 1]
  expect_rows(index, rows)
}
