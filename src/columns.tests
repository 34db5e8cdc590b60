import random
import ./catalog { Group }
import ./changes { Change }
import ./index { Builder, Index, Offer }
import ./shard { Hotel }

// Filters 0 to 5 are terms, and the rest are dates, which need two columns of codes.
fn sample() -> Catalog {
  Catalog.new([
    Group { kind: :all_of, filters: List.filled_by(6, n => "term {n}") },
    Group { kind: :one_of, filters: List.filled_by(300, n => "date {n}") },
  ])
}

data Cell { offer: Int where 0 <= it < 100, filter: Filter where it < 306 }

fn columns_of(cells: [Cell], blocks: Size = 2) -> List<Column> {
  catalog = sample()
  var writer = ColumnWriter.new(catalog, blocks)
  for cell in cells { writer.add_one(cell.offer, cell.filter) }
  writer.finish()
}

test "dates get codes, unless they have many extras for their number of blocks" {
  one_each: List<Cell> = [Cell { offer: 0, filter: 305 }, Cell { offer: 1, filter: 304 }]
  expect columns_of(one_each + one_each).map(column => (column.first, column.size)) == [(258, 48)]

  seconds = List.filled_by(10, k => Cell { offer: k % 2, filter: 290 + u32(k) })
  expect columns_of(one_each + seconds, 100).all(column => column.cells is :codes(_, _))
  expect columns_of(one_each + seconds, 10).all(column => column.cells is :flags(_))
}

test "columns find the offers and the hotels that have each filter" (cells: List<Cell>) {
  expect_cells(columns_of(cells), cells)
}

// More blocks let a column keep more extras before it changes to flags.
test "so do those whose offers often have several dates, or one twice" (given: List<Cell>) {
  cells = given.map(cell => Cell { offer: cell.offer % 5 + 61, filter: cell.filter % 5 + 6 })
  expect_cells(columns_of(cells + given + cells, each(2, 100)), cells + given)
}

// There are ten hotels, with ten offers each.
fn expect_cells(columns: [Column], cells: [Cell]) {
  var pieces = Pieces.new(), seats: SeatsBySlot = [0; 256]
  pieces.cut(List<Lane>.filled_by(10, lane => lane), lane => (u32(10 * lane), u32(10 * lane + 10)))

  var offers = Set<(Int, Int)>(), hotels = Set<(Int, Int)>()
  var visited = List<(Int, Int)>()
  for column in columns {
    for at, place in pieces.places() {
      column.each_filter(place.block(), pieces.offers()[at], (offer, filter) => {
        visited.push((offer, filter))
      })
    }

    column.find_hotels(pieces, edit seats)
    for slot in 0..column.size {
      var found = [u64(0); 2]
      column.find_offers(slot, [Place.new(0, 0, 0), Place.new(0, 0, 64)], edit found)
      offers.extend(bits_in(found).map(offer => (offer, column.first + slot)))
      hotels.extend(bits_in([seats[slot]]).map(hotel => (hotel, column.first + slot)))
    }
  }

  expect offers == Set.of(cells.map(cell => (Int(cell.offer), Int(cell.filter))))
  expect hotels == Set.of(cells.map(cell => (cell.offer / 10, Int(cell.filter))))
  expect visited.sorted() == offers.keys().sorted()
}

fn bits_in(words: [u64]) -> List<Int> {
  if words.all(word => word == 0) { return [] }
  List
    .filled_by(64 * words.size, bit => bit)
    .filter(bit => (words[bit / 64] >> (bit % 64)) & 1 == 1)
}

test "every code is kept when its column changes to flags, whatever the group's size" {
  size = each(17..=21)
  catalog = Catalog.new([Group { kind: :any_of, filters: List.filled_by(size, n => "date {n}") }])
  var writer = ColumnWriter.new(catalog, 1), offers = List<u64>()
  for filter in 0..size { writer.add_one(filter, Filter(filter)) }
  writer.add_one(1, 0)

  for column in writer.finish() {
    for slot in 0..column.size {
      var found = [u64(0)]
      column.find_offers(slot, [Place.new(0, 0, 0)], edit found)
      offers.push(found[0])
    }
  }

  expect offers
    == List.filled_by(size, filter => if filter == 0 { u64(0b11) } else { u64(1) << filter })
}

// An extra may bring a list for every block, and room for three more extras.
fn Column.bytes(self) -> Int {
  match @cells {
    :flags(blocks) => blocks.size * 8 * flags_per_column
    :codes(blocks, extras) =>
      blocks.size * (block_size + 24 * Int(not extras.is_empty())) + 64 * extras.size
  }
}

fn bytes_in_columns(index: Index) -> Int {
  index.shards.sum(shard => shard.sections[0].on_offers.sum(filters => filters.column.bytes()))
}

// Takes the filters of each hotel and each offer. The hotels have equally many offers.
fn index_with(group: Group, hotels: [List<Text>], offers: [List<Text>]) -> Index {
  var builder = Builder.new([group])
  for id, filters in hotels { builder.add_hotel(Hotel { id }, filters) }
  for id, filters in offers {
    builder.add_offer(Offer { id, hotel: id * hotels.size / offers.size, price: 0 }, filters)
  }

  builder.finish()
}

test "a few second filters never double the columns, wherever they are and however they come" (
  seed: u64,
) {
  var rng = random.new(seed)
  names = List.filled_by([17, 100, 252, 365, 1000][rng.below(5)], n => "{n}")
  group = Group { kind: if rng.chance(0.5) { :any_of } else { :one_of }, filters: names }
  per_hotel = [10, 30, 60][rng.below(3)]
  var offers = List<List<Text>>.filled_by(6000, _ => [names[rng.below(names.size)]])
  var hotels = List.filled(offers.size / per_hotel, List<Text>())
  plain = index_with(group, hotels, offers)

  // One hotel in 100 gets one, or else one offer in 1,000. They're scattered, or side by side.
  (on_hotels, is_scattered) = (rng.chance(0.5), rng.chance(0.5))
  (count, one_in) = if on_hotels { (hotels.size, 100) } else { (offers.size, 1000) }
  var rewritten = copy plain, changed = copy plain
  for k in 0..count / one_in {
    id = if is_scattered { rng.below(count) } else { k }
    edit filters = if on_hotels { hotels[id] } else { offers[id] }
    owner = if on_hotels { none } else { some(id / per_hotel) }
    rewritten = rewritten.apply(setting(filters, id, owner))
    filters.push(names[rng.below(names.size)])
    changed = changed.apply(setting(filters, id, owner))
  }

  expect bytes_in_columns(index_with(group, hotels, offers)) <= 2 * bytes_in_columns(plain)
  expect bytes_in_columns(changed) <= 2 * bytes_in_columns(rewritten)
}

// Sets the filters of an owner's offer, or of a hotel if there's no owner.
fn setting(filters: [Text], id: Int, owner: Int?) -> List<Change> {
  hotel = owner else return [:replace_hotel(Hotel { id }, filters)]
  [:remove_offer(hotel, id), :add_offer(Offer { id, hotel, price: 0 }, filters)]
}
