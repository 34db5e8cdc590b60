// Compares the package with the plain search, on random sites.

import hotelsearch { Index, Query, search }
import random
import ./plain { Site, take_page }
import ./sites { filter_names, index_of, random_layout, random_query, random_site }

// Checks every page of a search.
fn expect_plain_answers(site: Site, index: Index, query: Query) {
  var results = site.results(query)
  total = results.size
  counts = filter_names().map(name => site.count(query, name))
  var after: Text? = none
  loop {
    page = search(index, Query { ..query, after })
    expect page.hits == take_page(edit results, query)
    expect page.total == total and filter_names().map(name => page.count(name)) == counts
    expect (page.next is none) == results.is_empty()
    after = page.next else break
  }
}

test "small shards give the plain search's answers" (seed: u64) {
  var rng = random.new(seed)
  site = random_site(edit rng, rng.below(40))
  index = index_of(site, random_layout(edit rng))
  for _ in 0..4 { expect_plain_answers(site, index, random_query(edit rng)) }
}

test "full shards give the plain search's answers" {
  var rng = random.new(1)
  site = random_site(edit rng, 700)
  index = index_of(site)
  for _ in 0..10 { expect_plain_answers(site, index, random_query(edit rng)) }
}
