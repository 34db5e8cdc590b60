// Makes up a travel site with cities and check-in dates, and its visitors' searches.

import hotelsearch { Group, Hotel, Order, PriceRange, Query }
import random { Rng }
import /share/workloads { numbered }

pub data Filters {
  cities: List<Text> = numbered("city", 3000),
  stars: List<Text> = numbered("stars", 5),
  amenities: List<Text> = numbered("amenity", 40),
  dates: List<Text> = numbered("date", 180),
  parties: List<Text> = numbered("party", 4),
  meals: List<Text> = numbered("meals", 4),
  terms: List<Text> = numbered("term", 8),
}

pub fn Filters.groups(self) -> List<Group> {
  [
    Group { kind: :one_of, filters: @cities },
    Group { kind: :any_of, filters: @stars },
    Group { kind: :all_of, filters: @amenities },
    Group { kind: :one_of, filters: @dates },
    Group { kind: :one_of, filters: @parties },
    Group { kind: :any_of, filters: @meals },
    Group { kind: :all_of, filters: @terms },
  ]
}

// Returns the filters whose counts are shown beside every page.
pub fn Filters.sidebar(self) -> List<Text> { @stars + @amenities + @parties + @meals + @terms }

pub fn hotel(edit rng: Rng, id: Int) -> Hotel {
  chain = if rng.chance(0.6) { some(skewed(edit rng, 200, 3)) } else { none }
  Hotel { id, chain, score: rng.below(100) }
}

pub fn offer_count(edit rng: Rng) -> Int {
  if rng.below(100) == 0 { rng.between(1500, 4000) } else { rng.between(1, 150) }
}

pub fn Filters.of_hotel(self, edit rng: Rng) -> List<Text> {
  var names: List<Text> = [@cities[skewed(edit rng, 3000, 3)], @stars[rng.below(5)]]
  for amenity in @amenities {
    if rng.chance(0.15) { names.push(amenity) }
  }

  names
}

// Sets `names` to an offer's filters.
pub fn Filters.of_offer(self, edit rng: Rng, edit names: List<Text>) {
  names.clear()
  names.push(@dates[skewed(edit rng, 180, 2)])
  names.push(@parties[rng.below(4)])
  names.push(@meals[rng.below(4)])

  term = rng.below(8)
  names.push(@terms[term])
  if rng.below(2) == 0 { names.push(@terms[(term + rng.between(1, 7)) % 8]) }
}

pub fn Filters.query(self, edit rng: Rng) -> Query {
  var query = Query { order: Order.all[rng.below(Order.all.size)] }
  if rng.below(4) < 3 { query.chosen.push(@cities[skewed(edit rng, 3000, 3)]) }
  if rng.below(3) < 2 {
    query.chosen.push(@dates[skewed(edit rng, 180, 2)])
    query.chosen.push(@parties[rng.below(4)])
  }

  for _ in 0..rng.between(0, 6) {
    query.chosen.push(match rng.below(6) {
      0 => @stars[rng.below(5)]
      1 => @meals[rng.below(4)]
      2 => @terms[rng.below(8)]
      else => @amenities[rng.below(40)]
    })
  }

  if rng.below(3) == 0 {
    low = rng.between(3000, 30_000)
    query.prices = PriceRange { min: low, max: low + rng.between(3000, 30_000) }
  }

  query
}

// Low numbers are the commonest, and more so at a higher power.
inline fn skewed(edit rng: Rng, limit: Int, power: Int) -> Int {
  draw = rng.float()
  var scaled = F64(limit)
  for _ in 0..power { scaled *= draw }
  scaled.to_int() else panic("a draw is from 0 to 1")
}
