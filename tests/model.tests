// Compares the package with the plain search, on random sites.

import hotelsearch { Change, Group, Hotel, Index, Offer, Query, Refusal, search }
import random
import ./helpers { all_pages, index_of }
import ./plain { Listing, Room, Site, take_page }
import ./random_sites {
  filter_names, random_batch, random_change, random_layout, random_query, random_site,
}

// Checks every page of a search.
fn expect_plain_answers(site: Site, index: Index, query: Query) {
  var results = site.results(query)
  total = results.size
  counts = filter_names().map(name => site.count(query, name))
  var after: Text? = none
  loop {
    page = search(index, Query { ..query, after })
    expect page.hits == take_page(edit results, query)
    expect page.total == total and filter_names().map(name => page.count(name)) == counts
    expect (page.next is none) == results.is_empty()
    after = page.next else break
  }
}

test "small shards give the plain search's answers" (seed: u64) {
  var rng = random.new(seed)
  site = random_site(edit rng, rng.below(40))
  index = index_of(site, random_layout(edit rng))
  for _ in 0..4 { expect_plain_answers(site, index, random_query(edit rng)) }
}

test "full shards give the plain search's answers" {
  var rng = random.new(1)
  site = random_site(edit rng, 700)
  index = index_of(site)
  for _ in 0..10 { expect_plain_answers(site, index, random_query(edit rng)) }
}

test "so do many choices and large pages, whose cursors grow only with the full chains" {
  var rng = random.new(1)
  dates = List.filled_by(60, day => "day {day}")
  listings = List.filled_by(900, id => Listing {
    hotel: Hotel { id, chain: rng.below(200), score: rng.below(50) },
    filters: [],
    rooms: [Room { offer: Offer { id, hotel: id, price: 90 }, filters: [dates[rng.below(60)]] }],
  })

  site = Site { groups: [Group { kind: :any_of, filters: dates }], listings }
  query = Query { chosen: dates[..40], page_size: 150, chain_limit: each(1, 2) }
  var results = site.results(query)
  count = site.count(query, "day 59")
  for page in all_pages(index_of(site), query) {
    expect page.hits == take_page(edit results, query) and page.count("day 59") == count
    expect (page.next?.size else 0) <= 43 + 32 * query.page_size / query.chain_limit
  }

  expect results.is_empty()
}

test "after any batches, an index gives the pages and cursors of a fresh one" (seed: u64) {
  var rng = random.new(seed), site = random_site(edit rng, rng.below(30))
  var index = index_of(site, random_layout(edit rng))
  for _ in 0..6 {
    index = index.apply(random_batch(edit rng, edit site, rng.below(1 << rng.below(6))))
    fresh = index_of(site)
    for query in [Query { chain_limit: 9 }, random_query(edit rng)] {
      expect all_pages(index, query) == all_pages(fresh, query)
    }
  }

  expect_plain_answers(site, index, random_query(edit rng))
}

test "so it does if filters are repeated, though its cursors may differ" (seed: u64) {
  var rng = random.new(seed), site = random_site(edit rng, 8)
  for edit listing in site.listings {
    listing.filters = listing.filters.repeat(2)
    for edit room in listing.rooms { room.filters = room.filters.repeat(2) }
  }

  var index = index_of(site, random_layout(edit rng))
  for _ in 0..3 {
    index = index.apply(random_batch(edit rng, edit site, 8).map(with_repeats))
    expect_plain_answers(site, index, random_query(edit rng))
  }
}

fn with_repeats(change: Change) -> Change {
  match change {
    :add_hotel(hotel, filters) => :add_hotel(hotel, filters.repeat(2))
    :replace_hotel(hotel, filters) => :replace_hotel(hotel, filters.repeat(2))
    :add_offer(offer, filters) => :add_offer(offer, filters.repeat(2))
    else => change
  }
}

fn plain_refusal(take site: Site, changes: [Change]) -> Refusal? {
  for position, change in changes {
    site.make(change) catch problem { return Refusal { position, problem } }
  }

  none
}

fn refusal_of(index: Index, changes: [Change]) -> Refusal? {
  _ = index.apply(changes) catch refusal { return refusal }
  none
}

test "a batch is refused just where the plain site's is, and never affects its index" (seed: u64) {
  var rng = random.new(seed)
  site = random_site(edit rng, 5)
  (index, query) = (index_of(site, random_layout(edit rng)), random_query(edit rng))
  before = all_pages(index, query)
  for size in 0..12 {
    changes = List.filled_by(size, _ => random_change(edit rng, site))
    expect refusal_of(index, changes) == plain_refusal(site, changes)
    expect all_pages(index, query) == before
  }
}
