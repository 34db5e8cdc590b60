// Reads a lane back as it was given, so that an index needs no second copy of its offers to change
// them. A filter that was given twice comes back once.

part of shard

// Returns the filters of some lanes' hotels, by lane. It reads all the shard's sets of hotels, so
// ask for all the lanes at once.
pub simd fn Shard.hotel_filters(self, among: Lanes) -> List<List<Filter>> {
  var by_lane = List.filled(@hotels.size, List<Filter>())
  for section in @sections {
    section.on_hotels.each_filter(among, (lane, filter) => by_lane[lane].push(filter))
  }

  for filter, each in @inherited {
    each.hotels.within(among).each(lane => by_lane[lane].push(filter))
  }

  by_lane
}

// Appends a lane's offers to `loose`, cheapest first, each with just its own filters.
pub fn Shard.unpack(
  self,
  lane: Lane,
  hotel_filters: [Filter],
  shorthand: Shorthand,
  edit loose: LooseOffers,
) {
  (start, first) = (@starts[lane], loose.offers.size)
  for offer in start..@starts[lane + 1] {
    loose.offers.push(LooseOffer { id: @offer_id(lane, offer), price: @prices.get(offer) })
  }

  edit offers = loose.offers[first..]
  var fits = true
  @each_own_filter(lane, hotel_filters, (offer, filter) => {
    edit codes = offers[offer - start].codes
    if shorthand.code_for(filter) is some(code) and codes >> 56 == 0 {
      codes = (codes << 8) | u64(code)
    } else {
      fits = false
    }
  })

  if not fits {
    @unpack_longhand(lane, hotel_filters, edit offers, edit loose.longhand)
  }
}

// The filters come a column at a time, so one pass counts each offer's, and another places them.
fn Shard.unpack_longhand(
  self,
  lane: Lane,
  hotel_filters: [Filter],
  edit offers: [LooseOffer],
  edit longhand: List<Filter>,
) {
  start = @starts[lane]
  @each_own_filter(lane, hotel_filters, (offer, _) => { offers[offer - start].longhand_end += 1 })
  var size: Size = longhand.size
  for edit offer in offers {
    (offer.codes, offer.longhand_start) = (0, size)
    size += replace(edit offer.longhand_end, size)
  }

  longhand.grow_to(size, 0)
  @each_own_filter(lane, hotel_filters, (offer, filter) => {
    edit end = offers[offer - start].longhand_end
    longhand[end] = filter
    end += 1
  })
}

// Visits each of a lane's offers, once with each filter that it has in its own right.
inline fn Shard.each_own_filter(
  self,
  lane: Lane,
  hotel_filters: [Filter],
  visit: fn(Size, Filter),
) {
  (start, end) = (@starts[lane], @starts[lane + 1])
  var from_hotel = Set<Filter>()
  for filter in hotel_filters {
    each = @inherited.get(filter) else continue
    from_hotel.add(filter)
    each_block(start, end, (block, offers) => {
      if each.own.get(block) is some(own) {
        each_offer(block, own & offers, offer => visit(offer, filter))
      }
    })
  }

  inherits = not from_hotel.is_empty()
  for section in @sections {
    for filters in section.on_offers {
      each_block(start, end, (block, offers) => {
        filters.column.each_filter(block, offers, (offer, filter) => {
          if not (inherits and from_hotel.has(filter)) { visit(offer, filter) }
        })
      })
    }
  }
}
