// Makes small random sites and queries, in which ties and near misses are common.

import hotelsearch { Change, Group, Hotel, Layout, Offer, Order, PriceRange, Query }
import random
import ./plain { Listing, Room, Site }

pub fn groups() -> List<Group> {
  [
    Group { kind: :all_of, filters: ["pool", "parking"] },
    Group { kind: :any_of, filters: ["breakfast", "half board", "full board"] },
    Group { kind: :any_of, filters: ["twin", "double"] },
    Group { kind: :one_of, filters: ["sea view", "city view"] },
  ]
}

pub fn filter_names() -> List<Text> { groups().flat_map(group => group.filters) }

// Any filter can be on a hotel, on an offer or on both.
pub fn random_site(edit rng: random.Rng, hotel_count: Size) -> Site {
  var ids = List.filled_by(hotel_count, i => i - 3), listings = List<Listing>()
  rng.shuffle(edit ids)
  for id in ids {
    hotel = Hotel {
      id,
      chain: if rng.chance(0.8) { rng.below(3) } else { none },
      score: rng.below(4),
    }

    rooms = List.filled_by(rng.below(7), i => {
      offer = Offer { id: 10 * id - i, hotel: id, price: rng.below(8) }
      Room { offer, filters: some_filters(edit rng, 0.35) }
    })

    listings.push(Listing { hotel, filters: some_filters(edit rng, 0.15), rooms })
  }

  Site { groups: groups(), listings }
}

pub fn random_query(edit rng: random.Rng) -> Query {
  names = filter_names()
  Query {
    chosen: List.filled_by(rng.below(6), _ => names[rng.below(names.size)]),
    prices: if rng.chance(0.3) {
      PriceRange { min: rng.below(4), max: rng.between(2, 8) }
    } else {
      PriceRange {}
    },
    order: Order.all[rng.below(Order.all.size)],
    page_size: rng.between(1, 6),
    chain_limit: rng.between(1, 3),
    threads: rng.between(1, 5),
    sponsored: random_sponsored(edit rng, 40),
  }
}

// Half of these are empty. The others often have repeats, and ids that a site lacks.
pub fn random_sponsored(edit rng: random.Rng, highest_id: Int) -> List<Int> {
  if rng.chance(0.5) { return [] }
  List.filled_by(1 << rng.below(7), _ => rng.between(-4, highest_id))
}

// Returns a change that a site will probably accept. Hotels' ids come back after they're removed,
// and offers often share an id.
pub fn random_change(edit rng: random.Rng, site: Site) -> Change {
  var id = rng.between(-3, 30), offer = rng.below(3)
  if rng.chance(0.85) and not site.listings.is_empty() {
    listing = site.listings[rng.below(site.listings.size)]
    id = listing.hotel.id
    if rng.chance(0.8) and rng.choice(listing.rooms) is some(room) { offer = room.offer.id }
  }

  hotel = Hotel {
    id,
    chain: if rng.chance(0.8) { rng.below(3) } else { none },
    score: rng.below(4),
  }

  var filters = some_filters(edit rng, 0.3)
  rng.shuffle(edit filters)
  if rng.chance(0.05) { filters.push("moat") }

  is_new = not site.listings.any(listing => listing.hotel.id == id)
  match if is_new and rng.chance(0.8) { 0 } else { rng.below(15) } {
    0 => :add_hotel(hotel, filters)
    1 | 2 => :replace_hotel(hotel, filters)
    3 => :remove_hotel(id)
    4 | 5 => :remove_offer(id, offer)
    6..=9 => :reprice_offer(id, offer, rng.below(8))
    else => :add_offer(Offer { id: offer, hotel: id, price: rng.below(8) }, filters)
  }
}

// Makes up to `size` changes to a site, and returns them.
pub fn random_batch(edit rng: random.Rng, edit site: Site, size: Size) -> List<Change> {
  var changes = List<Change>()
  for _ in 0..size {
    change = random_change(edit rng, site)
    site.make(change) catch _ { continue }
    changes.push(change)
  }

  changes
}

// Small shards let a small site fill many of them, and split its hotels among them.
pub fn random_layout(edit rng: random.Rng) -> Layout {
  Layout { hotels_per_shard: rng.between(1, 8), offers_per_hotel: rng.between(1, 6) }
}

fn some_filters(edit rng: random.Rng, chance: F64) -> List<Text> {
  filter_names().filter(_ => rng.chance(chance))
}
