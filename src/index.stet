// Collects hotels and their offers, and makes an index that searches can share.

import hint
import ./catalog { Catalog, Group }
import ./fingerprint { Fingerprint }
import ./packing { Draft, DraftHotel, Layout, Packed }
import ./prices { Price }
import ./problem { Problem }
import ./shard { Hotel, Shard }
import ./shorthand { Shorthand }

// A room at a price. `hotel` is its hotel's id.
pub data Offer { id: Int, hotel: Int, price: Price }

pub type Builder {
  draft: Draft,
  positions: Map<Int, Size> = Map(),  // For each hotel's id, where it is in the draft.
  latest: Size = 0,  // The position of the last offer's hotel, which is usually the next one's too.
}

// An index never changes, so any number of searches can read it at once.
pub type Index {
  internal readonly catalog: Frozen<Catalog>,
  internal readonly shards: List<Shard>,
  internal readonly fingerprint: Fingerprint,
}

pub fn Builder.new(groups: [Group]) -> Builder fails Problem {
  catalog = Catalog.new(groups)
  Builder { draft: Draft { shorthand: Shorthand.new(catalog), catalog } }
}

// Adds a hotel, with the filters that all of its offers pass. If this fails, nothing is added.
pub fn Builder.add_hotel(edit self, hotel: Hotel, filters: [Text] = []) fails Problem {
  if @positions.has(hotel.id) { fail :duplicate_hotel(hotel.id) }
  numbers = filters.map(name => @draft.catalog.filter(name))
  home = @draft.catalog.home_among(numbers) else 0
  @positions[hotel.id] = @draft.hotels.size
  @draft.hotels.push(DraftHotel { hotel, filters: numbers, home })
}

// Adds an offer, with the filters that it passes besides its hotel's. Offers can come in any order,
// once their hotel has been added. If this fails, nothing is added.
pub fn Builder.add_offer(edit self, offer: Offer, filters: [Text] = []) fails Problem {
  position = @position_of(offer.hotel)
  if @draft.shorthand.abbreviate(filters, @draft.catalog) is some(brief) {
    edit owner = @draft.hotels[position]
    @draft.journals[owner.journal()].add(edit owner.trail, offer.id, offer.price, brief)
  } else {
    @add_longhand(position, offer, filters)
  }

  @latest = position
}

inline fn Builder.position_of(self, hotel: Int) -> Size fails Problem {
  if @latest < @draft.hotels.size and @draft.hotels[@latest].hotel.id == hotel { return @latest }
  @positions.get(hotel) else fail :unknown_hotel(hotel)
}

fn Builder.add_longhand(edit self, position: Size, offer: Offer, filters: [Text]) fails Problem {
  hint.no_inline()
  numbers = filters.map(name => @draft.catalog.filter(name))
  for at, name in filters { @draft.shorthand.learn(name, numbers[at]) }
  edit owner = @draft.hotels[position]
  @draft.journals[owner.journal()].add_longhand(edit owner.trail, offer.id, offer.price, numbers)
}

pub fn Builder.finish(take self, layout: Layout = Layout {}) -> Index {
  @positions = Map()
  var draft = take @draft
  Packed { shards, fingerprint } = take draft.pack(layout)
  Index { catalog: Frozen.of(take draft.catalog), shards, fingerprint }
}
