// Has what the large sites share: their offers, and how their pages are printed for a script.

import hotelsearch { Index, Offer, PriceRange, Query, search }

pub const hotel_count = 50_000

// Hotel h has the offers from 100h to 100h + 99.
pub fn offer(n: Int) -> Offer { Offer { id: n, hotel: n / 100, price: 1000 + n % 9973 } }

// Returns each hotel's first offer, and then the number of offers.
pub fn offer_starts() -> List<Int> { List.filled_by(hotel_count + 1, hotel => 100 * hotel) }

// Scatters a site's filters.
pub fn scatter(n: Int) -> Int { n * n % 1_000_003 }

pub fn priced(min: Size, max: Size) -> Query {
  Query { order: :lowest_price, prices: PriceRange { min, max } }
}

// Prints the total, the first two hits, the first three counts of a group, and the sum of them all.
pub fn print_page(label: Str, index: Index, query: Query, group: [Text]) {
  page = search(index, query)
  hits = page.hits.first_items(2).map(hit => "{hit.hotel.id} at {hit.price}").join(", ")
  counts = group.map(name => page.count(name))
  Console.print("{label}: {page.total}; {hits}; {counts.first_items(3)} of {counts.sum()}")
}
