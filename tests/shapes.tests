// Compares the package with the plain search on sites of many shapes. How a shard keeps a group's
// filters, and how a search counts them, depends on the group's kind and size, and on what has
// them.

import hotelsearch { Change, Group, Hotel, Kind, Layout, Offer, Order, PriceRange, Query, search }
import random { Rng }
import ./helpers { all_pages, index_of }
import ./plain { Listing, Room, Site, take_page }
import ./random_sites { random_sponsored }

// A group, the few of its filters that are in use, and how often a hotel or an offer has one.
data Usage { group: Group, used: List<Text>, on_hotels: F64, on_offers: F64, has_second: F64 }

data Shape { usages: List<Usage>, price_step: Int, id_step: Int }

fn pick<T: Copy>(edit rng: Rng, items: [T]) -> T { items[rng.below(items.size)] }

fn random_shape(edit rng: Rng) -> Shape {
  Shape {
    usages: List.filled_by(rng.between(1, 6), number => random_usage(edit rng, number)),
    price_step: pick(edit rng, [1, 4000, 1 << 28, 1 << 58]),
    id_step: pick(edit rng, [1, -1000, 1 << 53]),
  }
}

fn random_usage(edit rng: Rng, number: Int) -> Usage {
  filters = List.filled_by(pick(edit rng, [1, 3, 4, 6, 20, 260]), k => "{number}.{k}")
  (on_hotels, on_offers) =
    pick(edit rng, [(0.9, 0.0), (0.0, 1.0), (0.0, 0.5), (0.0, 0.02), (0.2, 0.4)])
  Usage {
    group: Group { kind: pick<Kind>(edit rng, [:all_of, :any_of, :one_of, :one_of]), filters },
    used: List.filled_by(4, _ => pick(edit rng, filters)),
    on_hotels,
    on_offers,
    has_second: pick(edit rng, [0.0, 0.0, 0.01, 0.5]),
  }
}

fn Shape.filters(self, edit rng: Rng, chance_of: fn(Usage) -> F64) -> List<Text> {
  var names = List<Text>()
  for usage in @usages {
    if not rng.chance(chance_of(usage)) { continue }
    names.push(pick(edit rng, usage.used))
    while rng.chance(usage.has_second) { names.push(pick(edit rng, usage.used)) }
  }

  names
}

fn Shape.site(self, edit rng: Rng, hotel_count: Size, offer_counts: [Int]) -> Site {
  listings = List.filled_by(hotel_count, id => Listing {
    hotel: Hotel {
      id,
      chain: if rng.chance(0.7) { rng.below(4) } else { none },
      score: rng.below(9),
    },
    filters: @filters(edit rng, usage => usage.on_hotels),
    rooms: List.filled_by(pick(edit rng, offer_counts), _ => Room {
      offer: Offer { id: @id_step * rng.between(-999, 999), hotel: id, price: @price(edit rng) },
      filters: @filters(edit rng, usage => usage.on_offers),
    }),
  })

  Site { groups: @usages.map(usage => usage.group), listings }
}

fn Shape.price(self, edit rng: Rng) -> Int { @price_step * rng.below(20) }

// Each group's first filter is likely to be one that nothing has.
fn Shape.names(self) -> List<Text> {
  Set.of(@usages.flat_map(usage => usage.used + [usage.group.filters[0]])).keys()
}

fn Shape.query(self, edit rng: Rng) -> Query {
  names = @names()
  (a, b) = (@price(edit rng), @price(edit rng))
  highest_id = pick(edit rng, [12, 1100])
  Query {
    chosen: List.filled_by(rng.below(5), _ => pick(edit rng, names)),
    prices: if rng.chance(0.3) {
      PriceRange { min: min(a, b), max: max(a, b) }
    } else {
      PriceRange {}
    },
    order: pick(edit rng, Order.all),
    page_size: pick(edit rng, [1, 3, 20, 100]),
    chain_limit: pick(edit rng, [1, 3, 100]),
    threads: rng.between(1, 5),
    sponsored: random_sponsored(edit rng, highest_id),
  }
}

// Checks the counts and the first few pages of some searches.
fn Shape.expect_plain_answers(self, edit rng: Rng, site: Site, layout: Layout) {
  index = index_of(site, layout)
  for _ in 0..6 {
    var query = @query(edit rng), results = site.results(query), page = search(index, query)
    expect page.total == results.size
    for name in @names() { expect page.count(name) == site.count(query, name) }
    for _ in 0..3 {
      expect page.hits == take_page(edit results, query)
      query.after = page.next else break
      page = search(index, query)
    }
  }
}

test "a site of any shape gives the plain search's answers" (seed: u64) {
  var rng = random.new(seed)
  shape = random_shape(edit rng)
  layout = Layout {
    hotels_per_shard: pick(edit rng, [3, 200]),
    offers_per_hotel: pick(edit rng, [4, 999, 999]),
  }

  shape.expect_plain_answers(edit rng, shape.site(edit rng, 12, [0, 1, 2, 3, 5, 9]), layout)
}

test "so does one whose hotels have hundreds of offers" {
  set_time_limit(120s)
  var rng = random.new(each(0..20))
  shape = random_shape(edit rng)
  layout = Layout { offers_per_hotel: pick(edit rng, [100, 9999, 9999]) }
  shape.expect_plain_answers(edit rng, shape.site(edit rng, 6, [1, 63, 64, 130, 400]), layout)
}

test "so does one with more hotels than a shard holds" {
  set_time_limit(120s)
  var rng = random.new(each(0..12))
  shape = random_shape(edit rng)
  shape.expect_plain_answers(edit rng, shape.site(edit rng, 1100, [1, 1, 1, 3]), Layout {})
}

// Some offers get more filters than shorthand holds, or ones that it has no code for.
test "batches leave a site of any shape with the pages and cursors of a fresh index" (seed: u64) {
  var rng = random.new(seed)
  shape = random_shape(edit rng)
  var site = shape.site(edit rng, 8, [0, 1, 2, 5, 70])
  for edit listing in site.listings {
    listing.filters = Set.of(listing.filters).keys()
    for edit room in listing.rooms { room.filters = Set.of(room.filters).keys() }
  }

  var index = index_of(site, Layout { offers_per_hotel: pick(edit rng, [4, 999]) })
  for _ in 0..4 {
    (hotel, price, chance) = (rng.below(8), shape.price(edit rng), rng.float())
    filters = shape.names().filter(_ => rng.chance(chance))
    change: Change = match rng.below(3) {
      0 => :replace_hotel(Hotel { id: hotel }, filters)
      1 if rng.choice(site.listings[hotel].rooms) is some(room) =>
        :reprice_offer(hotel, room.offer.id, price)
      else => :add_offer(Offer { id: 0, hotel, price }, filters)
    }

    site.make(change)
    index = index.apply([change])
    fresh = index_of(site)
    for query in [Query { page_size: 4 }, shape.query(edit rng)] {
      expect all_pages(index, query) == all_pages(fresh, query)
    }
  }
}
