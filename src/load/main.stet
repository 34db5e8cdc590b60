// Times a travel site's whole job: it indexes its offers, and then answers one search after
// another. The times go to standard error. Standard output has a digest of every answer, to compare
// builds by.

import cli
import hotelsearch { Builder, Index, Offer, Page, search }
import random { Rng }
import splitmix
import xxh
import /tests/plain { Room }
import ./site { Filters }

// Times the indexing and the searches of a made-up travel site.
data Load {
  hotels: Size = 50_000,
  searches: Size = 2000,
  shuffled: Bool,  // add the offers in a random order, instead of a hotel at a time
}

Load is cli.Cli {}

fn main() -> u8 {
  load = cli.read<Load>("load") catch e { return cli.report(e) }
  filters = Filters {}
  index = build(load, filters)
  answer(load, filters, index)
  0
}

fn build(load: Load, filters: Filters) -> Index {
  var rng = random.new(1), builder = Builder.new(filters.groups()), feed = Feed { filters }
  var owners = List<u32>()
  for id in 0..load.hotels {
    hotel = site.hotel(edit rng, id)
    names = filters.of_hotel(edit rng)
    start = Clock.monotonic()
    builder.add_hotel(hotel, names)
    feed.spent += Clock.monotonic() - start

    owners.grow_by(site.offer_count(edit rng), u32(id))
    if not load.shuffled { feed.add_offers(owners.take(), edit builder, edit rng) }
  }

  rng.shuffle(edit owners)
  feed.add_offers(owners.take(), edit builder, edit rng)
  Log.line("added {feed.offers} offers in {feed.spent.ms()} ms")

  start = Clock.monotonic()
  index = builder.finish()
  Log.line("finished the index in {(Clock.monotonic() - start).ms()} ms")
  index
}

// Makes up offers a batch at a time, so that only adding them is timed.
type Feed {
  filters: read Filters,
  batch: List<Room> =
    List.filled(64, Room { offer: Offer { id: 0, hotel: 0, price: 0 }, filters: [] }),
  offers: Int = 0,
  spent: Duration = 0s,
}

// Adds an offer to each of these hotels.
fn Feed.add_offers(edit self, owners: [u32], edit builder: Builder, edit rng: Rng) {
  for hotels in owners.chunks(@batch.size) {
    for at, hotel in hotels {
      @filters.of_offer(edit rng, edit @batch[at].filters)
      @batch[at].offer = Offer { id: @offers, hotel, price: rng.between(3000, 60_000) }
      @offers += 1
    }

    start = Clock.monotonic()
    for room in @batch[..hotels.size] { builder.add_offer(room.offer, room.filters) }
    @spent += Clock.monotonic() - start
  }
}

fn answer(load: Load, filters: Filters, index: Index) {
  sidebar = filters.sidebar()
  everything = filters.groups().flat_map(group => group.filters)
  var rng = random.new(2), digest = Digest {}, pages = 0

  start = Clock.monotonic()
  for _ in 0..load.searches {
    var query = filters.query(edit rng)
    further_pages = if rng.below(5) == 0 { rng.between(1, 10) } else { 0 }
    for _ in 0..=further_pages {
      page = search(index, query)
      digest.add_page(page, if pages % 10 == 0 { everything } else { sidebar })
      pages += 1
      query.after = page.next else break
    }
  }

  Log.line("answered in {(Clock.monotonic() - start).ms()} ms")
  Console.print("{pages} pages, digest {digest.value.hex(16)}")
}

type Digest { value: u64 = 0 }

fn Digest.add(edit self, number: Int) {
  @value = (@value.rotate_left(5) ^ u64.wrap(number)) *% splitmix.increment
}

fn Digest.add_page(edit self, page: Page, names: [Text]) {
  for hit in page.hits {
    for number in [hit.hotel.id, hit.offer, hit.price] { @add(number) }
  }

  @add(page.total)
  for name in names { @add(page.count(name)) }
  if page.next is some(cursor) { @add(Int.wrap(xxh.xxh64(cursor))) }
}
