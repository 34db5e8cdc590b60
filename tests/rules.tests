// Checks the rules in NOTES.md from a visitor's side, with no model to compare against.

import cores
import hotelsearch { Builder, Index, Layout, Query, Search, search }
import random
import tasks
import ./helpers { all_pages, ids, index_of }
import ./plain { Site }
import ./random_sites { filter_names, random_batch, random_layout, random_query, random_site }

test "choosing a filter shows as many hotels as its count promised" (seed: u64) {
  var rng = random.new(seed)
  index = index_of(random_site(edit rng, 20), random_layout(edit rng))
  query = random_query(edit rng)
  page = search(index, query)
  for name in filter_names() {
    pages = all_pages(index, Query { ..query, chosen: query.chosen + [name] })
    expect pages.sum(each => each.hits.size) == page.count(name)
  }
}

test "no hotel is skipped or repeated, even if the limits change between pages" (seed: u64) {
  var rng = random.new(seed)
  site = random_site(edit rng, 40)
  index = index_of(site, random_layout(edit rng))
  Query { order, sponsored, .. } = random_query(edit rng)
  var seen = List<Int>(), after: Text? = none
  loop {
    Query { page_size, chain_limit, threads, .. } = random_query(edit rng)
    query = Query { order, sponsored, after, page_size, chain_limit, threads }
    page = search(index, query)
    expect 1 <= page.hits.size <= query.page_size
    for chain in page.hits.filter_map(hit => hit.hotel.chain) {
      expect page.hits.count(hit => hit.hotel.chain == chain) <= query.chain_limit
    }

    seen.append(ids(page))
    after = page.next else break
  }

  bookable = site.listings.filter(listing => not listing.rooms.is_empty())
  expect seen.sorted() == bookable.map(listing => listing.hotel.id).sorted()
}

test "sponsored hotels lead every page as listed, and change no offer, total or count" (seed: u64) {
  var rng = random.new(seed)
  index = index_of(random_site(edit rng, 30), random_layout(edit rng))
  usual = Query { ..random_query(edit rng), sponsored: [], live: rng.chance(0.5) }
  sponsored = List.filled_by(rng.between(1, 20), _ => rng.between(-4, 30))
  (before, pages) = (all_pages(index, usual), all_pages(index, Query { ..usual, sponsored }))
  for page in pages {
    leaders = Set.of(sponsored).keys().filter(id => ids(page).has(id))
    expect ids(page)[..leaders.size] == leaders and page.total == before[0].total
    for name in filter_names() { expect page.count(name) == before[0].count(name) }
  }

  expect pages.flat_map(page => page.hits).sorted_by(hit => hit.hotel.id)
    == before.flat_map(page => page.hits).sorted_by(hit => hit.hotel.id)
}

test "threads, layout and the order of the input change no page or cursor" (seed: u64) {
  var rng = random.new(seed), site = random_site(edit rng, 30)
  query = Query { ..random_query(edit rng), threads: 1 }
  expected = all_pages(index_of(site, Layout {}), query)

  rng.shuffle(edit site.listings)
  for edit listing in site.listings { rng.shuffle(edit listing.rooms) }
  index = index_of(site, random_layout(edit rng))
  for threads in [1, 2, 3, 7, 1000] {
    expect all_pages(index, Query { ..query, threads }) == expected
  }
}

// Adds the hotels, their offers and the filters of each in a random order.
fn shuffled_index(site: Site, edit rng: random.Rng) -> Index {
  var builder = Builder.new(site.groups)
  for listing in shuffled(site.listings, edit rng) {
    builder.add_hotel(listing.hotel, shuffled(listing.filters, edit rng))
  }

  for room in shuffled(site.listings.flat_map(listing => listing.rooms), edit rng) {
    builder.add_offer(room.offer, shuffled(room.filters, edit rng))
  }

  builder.finish(random_layout(edit rng))
}

fn shuffled<T: Copy>(items: [T], edit rng: random.Rng) -> List<T> {
  var all = copy items
  rng.shuffle(edit all)
  all
}

test "nor does any order of the calls, even if many offers share an id and a price" (seed: u64) {
  var rng = random.new(seed), site = random_site(edit rng, 12)
  for edit listing in site.listings {
    for edit room in listing.rooms {
      (room.offer.id, room.offer.price) = (rng.below(2), rng.below(2))
    }
  }

  (first, second) = (shuffled_index(site, edit rng), shuffled_index(site, edit rng))
  for query in [Query { page_size: 5 }, random_query(edit rng)] {
    expect all_pages(first, query) == all_pages(second, query)
  }
}

test "visitors who share an index, and run its threads themselves, each get their own page" {
  var rng = random.new(1)
  index = index_of(random_site(edit rng, 30), Layout { hotels_per_shard: 4, offers_per_hotel: 2 })
  var queries = List.filled_by(3, _ => random_query(edit rng))
  queries.append([Query { sponsored: [1, 2, 3] }, Query { sponsored: [9, 3, 2] }])
  expected = queries.map(query => search(index, query))
  simulate(only: [], () => {
    pages = tasks.map(queries, query => {
      prepared = Search.new(index, query)
      prepared.merge(cores.map(prepared.threads(), thread => prepared.scan(thread)))
    })

    expect pages == expected
  })
}

test "batches that are applied to an index during its searches affect neither those nor each other" {
  var rng = random.new(1)
  site = random_site(edit rng, 12)
  index = index_of(site, Layout { hotels_per_shard: 8, offers_per_hotel: 3 })
  before = search(index, Query {})
  jobs = List.filled_by(3, _ => {
    var changed = copy site
    changes = random_batch(edit rng, edit changed, 4)
    (changes, search(index_of(changed), Query {}))
  })

  simulate(only: [], () => {
    pages = tasks.map(jobs, ((changes, _)) => {
      query = Query {}
      prepared = Search.new(index, query)
      findings = cores.map(prepared.threads(), thread => prepared.scan(thread))
      next = index.apply(changes)
      (prepared.merge(findings), search(next, query))
    })

    expect pages == jobs.map(((_, after)) => (before, after))
  })
}
