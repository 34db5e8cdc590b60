test "offers are sorted by price and then id, whatever the prices' width" (
  given: List<(Price, Int)>,
) {
  shift = each(0, 20, 40, 61)
  offers = given.map(((price, id)) => LooseOffer { id, price: price >> shift })

  var loose = LooseOffers { offers }
  loose.sort()
  expect loose.offers == offers.sorted_by(offer => (offer.price, offer.id))
}
