fn expect_read_back(hotels: [List<Int>]) {
  var ids = OfferIds.new(0)
  for given in hotels { ids.add_hotel(given.size, k => given[k]) }
  for hotel, given in hotels {
    expect List.filled_by(given.size, k => ids.get(hotel, k)) == given
  }
}

test "any ids read back" (hotels: List<List<Int>>) { expect_read_back(hotels) }

test "ids of every width read back, from every place in a word" {
  highest = Int.min_value() +% Int.wrap(u64.max_value() >> each(0..64))
  expect_read_back([
    [7],
    List.filled_by(130, k => if k % 3 == 0 { Int.min_value() } else { highest }),
    [7],
  ])
}
