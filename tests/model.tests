// Compares the package with the plain search, on random sites.

import hotelsearch { Index, Query, search }
import random
import ./plain { Site, take_page }
import ./sites { filter_names, index_of, random_layout, random_query, random_site }

fn expect_plain_answers(site: Site, index: Index, query: Query) {
  var results = site.results(query)
  page = search(index, query)
  expect page.total == results.size
  expect page.hits == take_page(edit results, query)
  for name in filter_names() { expect page.count(name) == site.count(query, name) }
}

test "small shards give the plain search's answers" (seed: u64) {
  var rng = random.new(seed)
  site = random_site(edit rng, rng.below(40))
  index = index_of(site, random_layout(edit rng))
  for _ in 0..4 { expect_plain_answers(site, index, random_query(edit rng)) }
}

test "full shards give the plain search's answers" {
  var rng = random.new(1)
  site = random_site(edit rng, 700)
  index = index_of(site)
  for _ in 0..10 { expect_plain_answers(site, index, random_query(edit rng)) }
}
