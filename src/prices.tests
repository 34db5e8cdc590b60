// The amounts on each side of where a wider number is needed.
const edges: List<Price> = [0, 5, 0xffff, 0x1_0000, 0xffff_ffff, 0x1_0000_0000, Int.max_value()]

// Each price is at a hotel of its own, and they cross from one block to the next.
fn prices_of(given: [Price]) -> Prices {
  var prices = Prices.new(2)
  for k, price in given { prices.set(61 + k, 1, _ => price) }
  prices
}

test "prices read back, however wide the later ones are" {
  given = edges[..each(1..=edges.size)]
  prices = prices_of(given)
  expect List.filled_by(given.size, k => prices.get(61 + k)) == given
}

test "a range keeps just the offers that are in it" {
  given = edges[..each(1..=edges.size)]
  prices = prices_of(given)
  for low in edges {
    for high in edges {
      var pieces = Pieces.new()
      pieces.cut(List<Lane>.filled_by(given.size, k => k), k => (u32(61 + k), u32(62 + k)))
      positions = List.filled_by(given.size, k => u32(k))
      prices.keep_in(PriceRange { min: low, max: high }, positions, edit pieces)
      expect pieces.places().map(place => given[place.lane()])
        == given.filter(price => low <= price <= high)
    }
  }
}
