test "offers are sorted by price and then id, whatever the prices' width" (
  given: List<(Price, Int)>,
) {
  shift = each(0, 20, 40, 61)
  offers = given.map(((price, id)) => LooseOffer { id, price: price >> shift })

  var sorter = Sorter.new(), sorted = copy offers
  sorter.sort(edit sorted)
  expect sorted == offers.sorted_by(offer => (offer.price, offer.id))
}
