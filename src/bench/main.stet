// Times the package on a made-up site, or checks it there against the plain search.

import cli
import hotelsearch { Builder, Index, Query, search }
import extra/timing
import /tests/plain { Site, take_page }
import ./market

// Times searches of a made-up travel site.
data Bench {
  hotels: Size = 250_000,
  offers: Offers = 20,  // the mean number of offers for each hotel
  check: Bool,          // compare the answers with a plain search's, instead of timing them
}

type Offers = Int where 1 <= it <= 1_000_000

Bench is cli.Cli {}

fn main() -> u8 {
  bench = cli.read<Bench>("bench") catch e { return cli.report(e) }
  index = build(bench)
  if not bench.check {
    time(index)
    return 0
  }

  listings = List.filled_by(bench.hotels, id => market.listing(id, bench.offers))
  site = Site { groups: market.groups(), listings }
  for (name, query) in market.queries() {
    if not agrees(site, index, query) {
      Log.line("wrong answer: {name}")
      return 1
    }

    Console.print("agrees: {name}")
  }

  0
}

fn build(bench: Bench) -> Index {
  var builder = Builder.new(market.groups()), offers = 0, spent = 0s
  for id in 0..bench.hotels {
    listing = market.listing(id, bench.offers)
    start = Clock.monotonic()
    builder.add_hotel(listing.hotel, listing.filters)
    for room in listing.rooms { builder.add_offer(room.offer, room.filters) }
    spent += Clock.monotonic() - start
    offers += listing.rooms.size
  }

  start = Clock.monotonic()
  index = builder.finish()
  spent += Clock.monotonic() - start
  Console.print("indexed {offers.with_commas()} offers in {spent.ms()} ms")
  index
}

fn time(index: Index) {
  by_price = Query { order: :lowest_price }
  var queries = market.queries(), deep = copy by_price
  for _ in 1..1000 { deep.after = search(index, deep).next else break }
  queries.push(("page 1,000, by price", deep))
  queries.push(("a million sponsored", Query { sponsored: market.scattered_ids(1_000_000) }))

  report = timing.run((edit bench) => {
    for (name, query) in queries {
      bench.time(name, timing.inputs([query]), each => search(index, each).hits)
    }
  })

  Console.print(report.text())
}

// Compares a few counts and the first five pages, on several numbers of threads.
fn agrees(site: Site, index: Index, query: Query) -> Bool {
  names: List<Text> = ["city 1", "meals 3", "term 2"]
  counts = names.map(name => site.count(query, name))
  var results = site.results(query), asked = copy query
  total = results.size
  for _ in 0..5 {
    asked.threads = 1
    page = search(index, asked)
    if page.hits != take_page(edit results, query) or page.total != total { return false }
    if names.map(name => page.count(name)) != counts { return false }

    for threads in [2, 3, 4, 16, 5000] {
      asked.threads = threads
      if search(index, asked) != page { return false }
    }

    asked.after = page.next else return results.is_empty()
  }

  true
}
