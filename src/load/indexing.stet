// Times the indexing of the made-up site.

import hotelsearch { Builder, Index, Offer, Price }
import random { Rng }
import /tests/plain { Room }
import ./site { Filters }

// `starts` has the number of offers that came before each hotel, and then the number in all.
pub data Built { index: Index, starts: List<Int> }

pub fn build(hotels: Size, shuffled: Bool, filters: Filters, new_prices: Map<Int, Price>) -> Built {
  var rng = random.new(1), builder = Builder.new(filters.groups()), owners = List<u32>()
  var feed = Feed { filters, new_prices }, starts: List<Int> = [0]
  for id in 0..hotels {
    hotel = site.hotel(edit rng, id)
    names = filters.of_hotel(edit rng)
    start = Clock.monotonic()
    builder.add_hotel(hotel, names)
    feed.spent += Clock.monotonic() - start

    owners.grow_by(site.offer_count(edit rng), u32(id))
    if not shuffled { feed.add_offers(owners.take(), edit builder, edit rng) }
    starts.push(feed.offers)
  }

  rng.shuffle(edit owners)
  feed.add_offers(owners.take(), edit builder, edit rng)
  Log.line("added {feed.offers} offers in {feed.spent.ms()} ms")

  start = Clock.monotonic()
  index = builder.finish()
  Log.line("finished the index in {(Clock.monotonic() - start).ms()} ms")
  Built { index, starts }
}

// Makes up offers a few at a time, so that only adding them is timed.
type Feed {
  filters: read Filters,
  new_prices: read Map<Int, Price>,  // These replace the prices that are made up.
  rooms: List<Room> =
    List.filled(64, Room { offer: Offer { id: 0, hotel: 0, price: 0 }, filters: [] }),
  offers: Int = 0,
  spent: Duration = 0s,
}

// Adds an offer to each of these hotels.
fn Feed.add_offers(edit self, owners: [u32], edit builder: Builder, edit rng: Rng) {
  for hotels in owners.chunks(@rooms.size) {
    for at, hotel in hotels {
      @filters.of_offer(edit rng, edit @rooms[at].filters)
      price = rng.between(3000, 60_000)
      @rooms[at].offer = Offer { id: @offers, hotel, price: @new_prices.get(@offers) else price }
      @offers += 1
    }

    start = Clock.monotonic()
    for room in @rooms[..hotels.size] { builder.add_offer(room.offer, room.filters) }
    @spent += Clock.monotonic() - start
  }
}
