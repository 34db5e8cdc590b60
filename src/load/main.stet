// Times a travel site's whole job: it indexes its offers, and then answers one search after
// another. The times go to standard error. Standard output has a digest of every answer, to compare
// builds by.

import cli
import hotelsearch { Builder, Index, Offer, Page, search }
import random { Rng }
import splitmix
import xxh
import ./site { Filters }

// Times the indexing and the searches of a made-up travel site.
data Load {
  hotels: Size = 50_000,
  searches: Size = 2000,
  shuffled: Bool,  // add the offers in a random order, instead of a hotel at a time
}

Load is cli.Cli {}

fn main() -> u8 {
  load = cli.read<Load>("load") catch e { return cli.report(e) }
  filters = Filters {}
  index = build(load, filters)
  answer(load, filters, index)
  0
}

fn build(load: Load, filters: Filters) -> Index {
  start = Clock.monotonic()
  var rng = random.new(1), feed = Feed { builder: Builder.new(filters.groups()) }
  var later = List<u32>()
  for id in 0..load.hotels {
    feed.builder.add_hotel(site.hotel(edit rng, id), filters.of_hotel(edit rng))
    for _ in 0..site.offer_count(edit rng) {
      if load.shuffled { later.push(u32(id)) } else { feed.add_offer(id, filters, edit rng) }
    }
  }

  rng.shuffle(edit later)
  for id in later { feed.add_offer(id, filters, edit rng) }

  added = Clock.monotonic()
  Log.line("made and added {feed.offers} offers in {(added - start).ms()} ms")
  index = (take feed.builder).finish()
  Log.line("finished the index in {(Clock.monotonic() - added).ms()} ms")
  index
}

type Feed { builder: Builder, offers: Int = 0, names: List<Text> = [] }

fn Feed.add_offer(edit self, hotel: Int, filters: Filters, edit rng: Rng) {
  filters.of_offer(edit rng, edit @names)
  @builder.add_offer(Offer { id: @offers, hotel, price: rng.between(3000, 60_000) }, @names)
  @offers += 1
}

fn answer(load: Load, filters: Filters, index: Index) {
  sidebar = filters.sidebar()
  everything = filters.groups().flat_map(group => group.filters)
  var rng = random.new(2), digest = Digest {}, pages = 0

  start = Clock.monotonic()
  for _ in 0..load.searches {
    var query = filters.query(edit rng)
    further_pages = if rng.below(5) == 0 { rng.between(1, 10) } else { 0 }
    for _ in 0..=further_pages {
      page = search(index, query)
      digest.add_page(page, if pages % 10 == 0 { everything } else { sidebar })
      pages += 1
      query.after = page.next else break
    }
  }

  Log.line("answered in {(Clock.monotonic() - start).ms()} ms")
  Console.print("{pages} pages, digest {digest.value.hex(16)}")
}

type Digest { value: u64 = 0 }

fn Digest.add(edit self, number: Int) {
  @value = (@value.rotate_left(5) ^ u64.wrap(number)) *% splitmix.increment
}

fn Digest.add_page(edit self, page: Page, names: [Text]) {
  for hit in page.hits {
    for number in [hit.hotel.id, hit.offer, hit.price] { @add(number) }
  }

  @add(page.total)
  for name in names { @add(page.count(name)) }
  if page.next is some(cursor) { @add(Int.wrap(xxh.xxh64(cursor))) }
}
