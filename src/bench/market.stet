// Makes up a travel site of any size. The same arguments always give the same site.

import hotelsearch { Group, Hotel, Offer, PriceRange, Query }
import random
import /share/workloads { numbered }
import /tests/plain { Listing, Room }

pub fn groups() -> List<Group> {
  [
    Group { kind: :one_of, filters: numbered("city", 500) },
    Group { kind: :any_of, filters: numbered("stars", 5) },
    Group { kind: :all_of, filters: numbered("amenity", 40) },
    Group { kind: :any_of, filters: numbered("meals", 4) },
    Group { kind: :any_of, filters: numbered("bed", 4) },
    Group { kind: :all_of, filters: numbered("term", 8) },
  ]
}

// Returns a hotel with `mean_offers` offers on average. One in 10,000 has 200 times as many.
pub fn listing(id: Int, mean_offers: Int) -> Listing {
  var rng = random.stream(1, id)
  chain = if rng.chance(0.6) { some(skewed(edit rng, 200)) } else { none }
  hotel = Hotel { id, chain, score: rng.below(1000) }

  var filters: List<Text> = ["city {skewed(edit rng, 500)}", "stars {rng.below(5)}"]
  for amenity in 0..40 {
    if rng.below(amenity + 3) < 2 { filters.push("amenity {amenity}") }
  }

  base_price = rng.between(3000, 30_000)
  count = if id % 10_000 == 9999 { 200 * mean_offers } else { rng.between(1, 2 * mean_offers - 1) }
  rooms = List.filled_by(count, n => Room {
    offer: Offer { id: n, hotel: id, price: base_price + rng.below(base_price) },
    filters: room_filters(edit rng),
  })

  Listing { hotel, filters, rooms }
}

fn room_filters(edit rng: random.Rng) -> List<Text> {
  var filters: List<Text> = ["meals {skewed(edit rng, 4)}", "bed {rng.below(4)}"]
  for term in 0..8 {
    if rng.below(term + 2) == 0 { filters.push("term {term}") }
  }

  filters
}

// Low numbers are the commonest, as a few chains and cities have many of the hotels.
fn skewed(edit rng: random.Rng, limit: Int) -> Int { rng.below(1 + rng.below(limit)) }

pub fn queries() -> List<(Text, Query)> {
  typical: List<Text> = ["stars 3", "stars 4", "amenity 0", "meals 1", "term 0"]
  fussy = typical + ["amenity 1", "meals 2", "bed 0", "bed 1", "term 1"]
  [
    ("nothing chosen, by score", Query {}),
    ("nothing chosen, by price", Query { order: :lowest_price }),
    ("5 chosen", Query { chosen: typical, order: :lowest_price }),
    ("5 chosen, and a city", Query { chosen: typical + ["city 3"] }),
    (
      "5 chosen, and prices",
      Query { chosen: typical, prices: PriceRange { min: 9000, max: 20_000 } },
    ),
    ("10 chosen", Query { chosen: fussy, order: :highest_price }),
    ("10 sponsored, by score", Query { sponsored: scattered_ids(10) }),
    ("10 sponsored, by price", Query { sponsored: scattered_ids(10), order: :lowest_price }),
    (
      "5 chosen, 500 sponsored",
      Query { chosen: typical, order: :lowest_price, sponsored: scattered_ids(500) },
    ),
  ]
}

// Returns ids below 250,000. Every fifth is below 100, so that a small site has some of them.
pub fn scattered_ids(count: Size) -> List<Int> {
  var rng = random.new(1)
  List.filled_by(count, at => rng.below(if at % 5 == 0 { 100 } else { 250_000 }))
}
