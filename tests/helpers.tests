// Indexes a site, searches it and reads its pages, for any file of tests.

import hotelsearch { Builder, Index, Layout, Page, Query, search }
import ./plain { Site }

pub fn index_of(site: Site, layout: Layout = Layout {}) -> Index {
  var builder = Builder.new(site.groups)
  for listing in site.listings {
    builder.add_hotel(listing.hotel, listing.filters)
    for room in listing.rooms { builder.add_offer(room.offer, room.filters) }
  }

  builder.finish(layout)
}

// A test that calls this runs twice: with whole hotels, and with split ones.
pub fn each_index_of(site: Site) -> Index {
  index_of(site, each(Layout {}, Layout { hotels_per_shard: 2, offers_per_hotel: 1 }))
}

pub fn by_price(index: Index, chosen: [Text] = []) -> Page {
  search(index, Query { chosen, order: :lowest_price })
}

pub fn page_after(page: Page, index: Index, query: Query) -> Page {
  search(index, Query { ..query, after: page.next else panic("that was the last page") })
}

pub fn all_pages(index: Index, query: Query) -> List<Page> {
  var pages: List<Page> = [search(index, query)]
  while pages[pages.size - 1].next is some(after) {
    pages.push(search(index, Query { ..query, after }))
  }

  pages
}

pub fn ids(page: Page) -> List<Int> { page.hits.map(hit => hit.hotel.id) }

// Returns each hotel's id, with the price that it shows.
pub fn shown(page: Page) -> List<(Int, Int)> {
  page.hits.map(hit => (hit.hotel.id, Int(hit.price)))
}
