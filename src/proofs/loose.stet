// Shows that sorting the offers' keys sorts the offers.

part of loose

spec fn is_key(key: Int, offers: [LooseOffer], at: Int, shift: PositionBits) -> Bool {
  0 <= key <= Int.max_value()
    and position_in(key, shift) == at
    and offers.get(at)?.price == key >> shift
}

spec fn offer_of(key: Int, offers: [LooseOffer], shift: PositionBits) -> LooseOffer {
  offers.get(key & ((1 << shift) - 1)) else LooseOffer { id: 0, price: 0 }
}

proof fn sorts_by_keys(
  offers: [LooseOffer],
  shift: PositionBits,
  unsorted: [Int],
  keys: [Int],
  sorted: [LooseOffer],
) {
  require unsorted.size == offers.size, every at, key in unsorted { is_key(key, offers, at, shift) }
  require is_permutation(keys, unsorted), every at in 1..keys.size { keys[at - 1] <= keys[at] }
  require sorted.size == keys.size,
    every at, key in keys { sorted[at] == offer_of(key, offers, shift) }
  claim are_by_price(sorted) and is_permutation(sorted, offers)

  prove offers == unsorted.map(key => offer_of(key, offers, shift))
  prove sorted == keys.map(key => offer_of(key, offers, shift))
}
