// Returns the numbers of the offers in some pieces.
fn offers_in(pieces: [Piece]) -> List<Int> {
  var offers = List<Int>()
  for piece in pieces {
    for bit in 0..block_size {
      if (piece.offers >> bit) & 1 == 1 { offers.push(block_size * Int(piece.block) + bit) }
    }
  }

  offers
}

test "a hotel's pieces have just its offers" {
  start = each(0, 1, 63, 64, 100)
  count = each(1, 28, 63, 64, 65, 256, 700)
  var pieces = Pieces.new()
  pieces.add(0, 0, 2000, 2001)
  pieces.add(9, 1, u32(start), u32(start + count))
  expect offers_in(pieces.all()) == [2000] + List.filled_by(count, k => start + k)
  expect pieces.all()[1..].all(piece => piece.lane == 9 and piece.seat_bit() == 2)
  expect pieces.all()[1].first_offer() == start
}

test "narrowing and selecting drop the pieces that have no offers left" {
  var pieces = Pieces.new(), selected = Pieces.new()
  pieces.add(0, 0, 0, 192)
  kept: List<u64> = [4, 0, 3]
  selected.select(pieces.all(), at => kept[at])
  pieces.narrow((at, _) => kept[at])
  expect pieces.all().size == 2 and offers_in(pieces.all()) == [2, 128, 129]
  expect selected.all() == pieces.all()
}
