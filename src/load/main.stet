// Times a travel site's whole job: it indexes its offers, and then answers one search after
// another. The times go to standard error. Standard output has a digest of every answer, to compare
// builds by. With --batches, it then reprices offers, and searches again.

import cli
import hotelsearch { Builder, Change, Index, Offer, Page, Price, search }
import random { Rng }
import splitmix
import xxh
import /tests/plain { Room }
import ./site { Filters }

// Times the indexing and the searches of a made-up travel site.
data Load {
  hotels: Size = 50_000,
  searches: Size = 2000,
  shuffled: Bool,        // add the offers in a random order, instead of a hotel at a time
  batches: Size = 0,     // then apply this many batches, each repricing 1,000 offers at 100 hotels
  percent: Percent = 0,  // time a batch that reprices an offer at this share of the hotels
}

type Percent = Int where 0 <= it <= 100

Load is cli.Cli {}

fn main() -> u8 {
  load = cli.read<Load>("load") catch e { return cli.report(e) }
  filters = Filters {}
  if (load.batches > 0 or load.percent > 0) and (load.shuffled or load.hotels == 0) {
    Log.line("a batch needs some hotels, whose offers aren't shuffled")
    return 2
  }

  var starts = List<Int>(), index = build(load, filters, Map(), edit starts)
  answer(load, filters, index)
  if load.percent > 0 { time_large_batch(load, starts, index) }
  if load.batches == 0 { return 0 }

  answer(load, filters, apply_batches(load, starts, index))

  // This should print the same digest again.
  answer(load, filters, build(load, filters, final_prices(load, starts), edit starts))
  0
}

// A hotel's offers have the ids from its start up to the next hotel's.
fn next_batch(edit rng: Rng, starts: [Int]) -> List<Offer> {
  hotels = List.filled_by(100, _ => rng.below(starts.size - 1))
  hotels.repeat(10).map(hotel => {
    id = rng.between(starts[hotel], starts[hotel + 1] - 1)
    Offer { id, hotel, price: rng.between(3000, 60_000) }
  })
}

fn apply_batches(load: Load, starts: [Int], take index: Index) -> Index {
  var rng = random.new(3), times = List<Int>()
  for _ in 0..load.batches {
    changes = next_batch(edit rng, starts)
      .map(offer => Change.reprice_offer(offer.hotel, offer.id, offer.price))
    start = Clock.monotonic()
    index = index.apply(changes)
    times.push((Clock.monotonic() - start).micros())
  }

  times.sort()
  (mean, median, most) = (times.sum() / times.size, times[times.size / 2], times[times.size - 1])
  Log.line("a batch took {mean} us on average, {median} us at the median and {most} us at most")
  index
}

fn time_large_batch(load: Load, starts: [Int], index: Index) {
  changes = List
    .filled_by(load.hotels * load.percent / 100, k => k * 100 / load.percent)
    .map(hotel => Change.reprice_offer(hotel, starts[hotel], 500))
  start = Clock.monotonic()
  _ = index.apply(changes)
  Log.line("repriced {load.percent}% of the hotels in {(Clock.monotonic() - start).ms()} ms")
}

// Returns the prices that the batches end with, by the offer's id.
fn final_prices(load: Load, starts: [Int]) -> Map<Int, Price> {
  var rng = random.new(3), prices = Map<Int, Price>()
  for _ in 0..load.batches {
    for offer in next_batch(edit rng, starts) { prices[offer.id] = offer.price }
  }

  prices
}

// Sets `starts` to the number of offers that came before each hotel, and then the number in all.
fn build(
  load: Load,
  filters: Filters,
  new_prices: Map<Int, Price>,
  edit starts: List<Int>,
) -> Index {
  var rng = random.new(1), builder = Builder.new(filters.groups()), owners = List<u32>()
  var feed = Feed { filters, new_prices }
  starts = [0]
  for id in 0..load.hotels {
    hotel = site.hotel(edit rng, id)
    names = filters.of_hotel(edit rng)
    start = Clock.monotonic()
    builder.add_hotel(hotel, names)
    feed.spent += Clock.monotonic() - start

    owners.grow_by(site.offer_count(edit rng), u32(id))
    if not load.shuffled { feed.add_offers(owners.take(), edit builder, edit rng) }
    starts.push(feed.offers)
  }

  rng.shuffle(edit owners)
  feed.add_offers(owners.take(), edit builder, edit rng)
  Log.line("added {feed.offers} offers in {feed.spent.ms()} ms")

  start = Clock.monotonic()
  index = builder.finish()
  Log.line("finished the index in {(Clock.monotonic() - start).ms()} ms")
  index
}

// Makes up offers a batch at a time, so that only adding them is timed.
type Feed {
  filters: read Filters,
  new_prices: read Map<Int, Price>,  // These replace the prices that are made up.
  batch: List<Room> =
    List.filled(64, Room { offer: Offer { id: 0, hotel: 0, price: 0 }, filters: [] }),
  offers: Int = 0,
  spent: Duration = 0s,
}

// Adds an offer to each of these hotels.
fn Feed.add_offers(edit self, owners: [u32], edit builder: Builder, edit rng: Rng) {
  for hotels in owners.chunks(@batch.size) {
    for at, hotel in hotels {
      @filters.of_offer(edit rng, edit @batch[at].filters)
      price = rng.between(3000, 60_000)
      @batch[at].offer = Offer { id: @offers, hotel, price: @new_prices.get(@offers) else price }
      @offers += 1
    }

    start = Clock.monotonic()
    for room in @batch[..hotels.size] { builder.add_offer(room.offer, room.filters) }
    @spent += Clock.monotonic() - start
  }
}

fn answer(load: Load, filters: Filters, index: Index) {
  sidebar = filters.sidebar()
  everything = filters.groups().flat_map(group => group.filters)
  var rng = random.new(2), digest = Digest {}, pages = 0

  start = Clock.monotonic()
  for _ in 0..load.searches {
    var query = filters.query(edit rng)
    further_pages = if rng.below(5) == 0 { rng.between(1, 10) } else { 0 }
    for _ in 0..=further_pages {
      page = search(index, query)
      digest.add_page(page, if pages % 10 == 0 { everything } else { sidebar })
      pages += 1
      query.after = page.next else break
    }
  }

  Log.line("answered in {(Clock.monotonic() - start).ms()} ms")
  Console.print("{pages} pages, digest {digest.value.hex(16)}")
}

type Digest { value: u64 = 0 }

fn Digest.add(edit self, number: Int) {
  @value = (@value.rotate_left(5) ^ u64.wrap(number)) *% splitmix.increment
}

fn Digest.add_page(edit self, page: Page, names: [Text]) {
  for hit in page.hits {
    for number in [hit.hotel.id, hit.offer, hit.price] { @add(number) }
  }

  @add(page.total)
  for name in names { @add(page.count(name)) }
  if page.next is some(cursor) { @add(Int.wrap(xxh.xxh64(cursor))) }
}
