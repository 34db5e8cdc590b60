import ./catalog { Group }

// Filters 0 to 5 are terms, and the rest are dates, which need two columns of codes.
fn sample() -> Catalog {
  Catalog.new([
    Group { kind: :all_of, filters: List.filled_by(6, n => "term {n}") },
    Group { kind: :one_of, filters: List.filled_by(300, n => "date {n}") },
  ])
}

data Cell { offer: Int where 0 <= it < 100, filter: Filter where it < 306 }

fn columns_of(cells: [Cell]) -> List<Column> {
  catalog = sample()
  var writer = ColumnWriter.new(catalog, 2)
  for cell in cells { writer.add_one(cell.offer, cell.filter) }
  writer.finish()
}

test "dates get codes, unless an offer has two of them" {
  one_each: List<Cell> = [Cell { offer: 0, filter: 305 }, Cell { offer: 1, filter: 304 }]
  expect columns_of(one_each + one_each).map(column => (column.first, column.size)) == [(258, 48)]
  expect columns_of(one_each + [Cell { offer: 0, filter: 304 }])
    .all(column => column.cells is :flags(_))
}

// There are ten hotels, with ten offers each.
test "columns find the offers and the hotels that have each filter" (cells: List<Cell>) {
  var pieces = Pieces.new(), seats: SeatsBySlot = [0; 256]
  pieces.cut(List<Lane>.filled_by(10, lane => lane), lane => (u32(10 * lane), u32(10 * lane + 10)))

  var offers = Set<(Int, Int)>(), hotels = Set<(Int, Int)>()
  for column in columns_of(cells) {
    column.find_hotels(pieces, edit seats)
    for slot in 0..column.size {
      var found = [u64(0); 2]
      column.find_offers(slot, [Place.new(0, 0, 0), Place.new(0, 0, 64)], edit found)
      offers.extend(bits_in(found).map(offer => (offer, column.first + slot)))
      hotels.extend(bits_in([seats[slot]]).map(hotel => (hotel, column.first + slot)))
    }
  }

  expect offers == Set.of(cells.map(cell => (Int(cell.offer), Int(cell.filter))))
  expect hotels == Set.of(cells.map(cell => (cell.offer / 10, Int(cell.filter))))
}

fn bits_in(words: [u64]) -> List<Int> {
  if words.all(word => word == 0) { return [] }
  List
    .filled_by(64 * words.size, bit => bit)
    .filter(bit => (words[bit / 64] >> (bit % 64)) & 1 == 1)
}

test "every code is kept when its column changes to flags, whatever the group's size" {
  size = each(17..=21)
  catalog = Catalog.new([Group { kind: :any_of, filters: List.filled_by(size, n => "date {n}") }])
  var writer = ColumnWriter.new(catalog, 1), offers = List<u64>()
  for filter in 0..size { writer.add_one(filter, Filter(filter)) }
  writer.add_one(1, 0)

  for column in writer.finish() {
    for slot in 0..column.size {
      var found = [u64(0)]
      column.find_offers(slot, [Place.new(0, 0, 0)], edit found)
      offers.push(found[0])
    }
  }

  expect offers
    == List.filled_by(size, filter => if filter == 0 { u64(0b11) } else { u64(1) << filter })
}
