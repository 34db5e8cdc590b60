// Returns the lane, the seat's bit and the number of each offer in some pieces.
fn offers_in(pieces: Pieces) -> List<(Int, u64, Int)> {
  var found = List<(Int, u64, Int)>()
  for at, place in pieces.places() {
    for bit in 0..block_size {
      offer = pieces.offers()[at] & (u64(1) << bit)
      if offer != 0 {
        found.push((place.lane(), place.seat_bit(), place.first_of(offer)))
      }
    }
  }

  found
}

test "a hotel's pieces have just its offers" {
  start = each(0, 1, 63, 64, 100)
  count = each(1, 28, 63, 64, 65, 256, 700)
  lanes: List<Lane> = [0, lane_count - 1]
  ranges: List<(u32, u32)> = [(2000, 2001), (u32(start), u32(start + count))]
  var expected: List<(Int, u64, Int)> = [(0, 1, 2000)], pieces = Pieces.new()
  for offer in start..start + count { expected.push((lane_count - 1, 2, offer)) }

  pieces.cut(lanes, lane => ranges[lane % 2])
  expect offers_in(pieces) == expected
  pieces.cut_first(lanes, lane => ranges[lane % 2])
  expect offers_in(pieces) == expected.first_items(1 + block_size - start % block_size)
}

test "narrowing and selecting drop the pieces that have no offers left" {
  var pieces = Pieces.new(), selected = Pieces.new()
  pieces.cut([0], _ => (1, 192))
  kept: List<u64> = [5, 0, 3]
  selected.select(pieces, at => kept[at])
  pieces.narrow(at => kept[at])
  expect pieces.size == 2 and offers_in(pieces).map(found => found.2) == [2, 128, 129]
  expect selected.size == 2 and offers_in(selected) == offers_in(pieces)
}

test "a piece knows its cheapest and dearest offers" {
  place = Place.new(0, 0, 130)
  expect place.first_of(0b10110) == 129 and place.last_of(0b10110) == 132
}
