// Makes small random sites and queries, in which ties and near misses are common.

import hotelsearch {
  Builder, Change, Group, Hotel, Index, Layout, Offer, Order, Page, PriceRange, Query, search,
}
import random
import ./plain { Listing, Room, Site }

pub fn groups() -> List<Group> {
  [
    Group { kind: :all_of, filters: ["pool", "parking"] },
    Group { kind: :any_of, filters: ["breakfast", "half board", "full board"] },
    Group { kind: :any_of, filters: ["twin", "double"] },
    Group { kind: :one_of, filters: ["sea view", "city view"] },
  ]
}

pub fn filter_names() -> List<Text> { groups().flat_map(group => group.filters) }

// Any filter can be on a hotel, on an offer or on both.
pub fn random_site(edit rng: random.Rng, hotel_count: Size) -> Site {
  var ids = List.filled_by(hotel_count, i => i - 3), listings = List<Listing>()
  rng.shuffle(edit ids)
  for id in ids {
    hotel = Hotel {
      id,
      chain: if rng.chance(0.8) { rng.below(3) } else { none },
      score: rng.below(4),
    }

    rooms = List.filled_by(rng.below(7), i => {
      offer = Offer { id: 10 * id - i, hotel: id, price: rng.below(8) }
      Room { offer, filters: some_filters(edit rng, 0.35) }
    })

    listings.push(Listing { hotel, filters: some_filters(edit rng, 0.15), rooms })
  }

  Site { groups: groups(), listings }
}

pub fn random_query(edit rng: random.Rng) -> Query {
  names = filter_names()
  Query {
    chosen: List.filled_by(rng.below(6), _ => names[rng.below(names.size)]),
    prices: if rng.chance(0.3) {
      PriceRange { min: rng.below(4), max: rng.between(2, 8) }
    } else {
      PriceRange {}
    },
    order: Order.all[rng.below(Order.all.size)],
    page_size: rng.between(1, 6),
    chain_limit: rng.between(1, 3),
    threads: rng.between(1, 5),
    sponsored: random_sponsored(edit rng, 40),
  }
}

// Half of these are empty. The others often have repeats, and ids that a site lacks.
pub fn random_sponsored(edit rng: random.Rng, highest_id: Int) -> List<Int> {
  if rng.chance(0.5) { return [] }
  List.filled_by(1 << rng.below(7), _ => rng.between(-4, highest_id))
}

// Returns a change that a site will probably accept. Hotels' ids come back after they're removed,
// and offers often share an id.
pub fn random_change(edit rng: random.Rng, site: Site) -> Change {
  var id = rng.between(-3, 30), offer = rng.below(3)
  if rng.chance(0.85) and not site.listings.is_empty() {
    listing = site.listings[rng.below(site.listings.size)]
    id = listing.hotel.id
    if rng.chance(0.8) and rng.choice(listing.rooms) is some(room) { offer = room.offer.id }
  }

  hotel = Hotel {
    id,
    chain: if rng.chance(0.8) { rng.below(3) } else { none },
    score: rng.below(4),
  }

  var filters = some_filters(edit rng, 0.3)
  rng.shuffle(edit filters)
  if rng.chance(0.05) { filters.push("moat") }

  is_new = not site.listings.any(listing => listing.hotel.id == id)
  match if is_new and rng.chance(0.8) { 0 } else { rng.below(15) } {
    0 => :add_hotel(hotel, filters)
    1 | 2 => :replace_hotel(hotel, filters)
    3 => :remove_hotel(id)
    4 | 5 => :remove_offer(id, offer)
    6..=9 => :reprice_offer(id, offer, rng.below(8))
    else => :add_offer(Offer { id: offer, hotel: id, price: rng.below(8) }, filters)
  }
}

// Makes up to `size` changes to a site, and returns them.
pub fn random_batch(edit rng: random.Rng, edit site: Site, size: Size) -> List<Change> {
  var changes = List<Change>()
  for _ in 0..size {
    change = random_change(edit rng, site)
    site.make(change) catch _ { continue }
    changes.push(change)
  }

  changes
}

// Small shards let a small site fill many of them, and split its hotels among them.
pub fn random_layout(edit rng: random.Rng) -> Layout {
  Layout { hotels_per_shard: rng.between(1, 8), offers_per_hotel: rng.between(1, 6) }
}

fn some_filters(edit rng: random.Rng, chance: F64) -> List<Text> {
  filter_names().filter(_ => rng.chance(chance))
}

pub fn index_of(site: Site, layout: Layout = Layout {}) -> Index {
  var builder = Builder.new(site.groups)
  for listing in site.listings {
    builder.add_hotel(listing.hotel, listing.filters)
    for room in listing.rooms { builder.add_offer(room.offer, room.filters) }
  }

  builder.finish(layout)
}

pub fn all_pages(index: Index, query: Query) -> List<Page> {
  var pages: List<Page> = [search(index, query)]
  while pages[pages.size - 1].next is some(after) {
    pages.push(search(index, Query { ..query, after }))
  }

  pages
}

// The site that the cases about changes start from.
pub fn five_hotels() -> Site {
  room_lists: List<List<(Int, Size, List<Text>)>> = [
    [(10, 100, []), (11, 130, ["breakfast"])],
    [(20, 110, ["breakfast"])],
    [(30, 120, []), (31, 160, ["pool"])],
    [(40, 140, []), (40, 150, ["breakfast"])],
    [(50, 170, [])],
  ]

  hotels: List<(Hotel, List<Text>)> = [
    (Hotel { id: 1, chain: 7, score: 90 }, ["4 stars", "pool"]),
    (Hotel { id: 2, chain: 7, score: 80 }, ["5 stars"]),
    (Hotel { id: 3, score: 70 }, ["4 stars", "pool"]),
    (Hotel { id: 4, score: 60 }, ["5 stars"]),
    (Hotel { id: 5, chain: 7, score: 50 }, ["4 stars"]),
  ]

  Site {
    groups: [
      Group { kind: :any_of, filters: ["4 stars", "5 stars"] },
      Group { kind: :all_of, filters: ["pool", "breakfast"] },
    ],
    listings: hotels.map(((hotel, filters)) => Listing {
      hotel,
      filters,
      rooms: room_lists[hotel.id - 1].map(((id, price, own)) => {
        Room { offer: Offer { id, hotel: hotel.id, price }, filters: own }
      }),
    }),
  }
}

// Returns each hotel's id, with the price that it shows.
pub fn shown(page: Page) -> List<(Int, Int)> {
  page.hits.map(hit => (hit.hotel.id, Int(hit.price)))
}
