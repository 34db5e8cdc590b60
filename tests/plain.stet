// A slow, obvious search, written from the spec. It shares only its records with the package.

import hotelsearch { Change, Group, Hit, Hotel, Offer, Problem, Query }

pub data Listing { hotel: Hotel, filters: List<Text>, rooms: List<Room> }
pub data Room { offer: Offer, filters: List<Text> }
pub data Site { groups: List<Group>, listings: List<Listing> }

// Returns every hotel that matches: the sponsored ones as listed, and then the rest, best first.
pub fn Site.results(self, query: Query) -> List<Hit> {
  wanted = @groups.map(group => {
    Group { kind: group.kind, filters: query.chosen.filter(name => group.filters.has(name)) }
  })

  var hits = List<Hit>()
  for listing in @listings {
    offers = listing.rooms
      .filter(room => qualifies(listing, room, wanted))
      .map(room => room.offer)
      .filter(offer => query.prices.min <= offer.price <= query.prices.max)
    cheapest = offers.min_by(offer => (offer.price, offer.id)) else continue
    hits.push(Hit { hotel: listing.hotel, offer: cheapest.id, price: cheapest.price })
  }

  // Sorts are stable, so ties stay in the order of their ids.
  hits.sort_by(hit => hit.hotel.id)
  hits.sort_with((a, b) => match query.order {
    :best_score => a.hotel.score > b.hotel.score
    :lowest_price => a.price < b.price
    :highest_price => a.price > b.price
  })

  var leaders = List<Hit>()
  for id in query.sponsored {
    if hits.find_where(hit => hit.hotel.id == id) is some(at) { leaders.push(hits.remove(at)) }
  }

  leaders + hits
}

// Removes the next page from a list of results, and returns it.
pub fn take_page(edit results: List<Hit>, query: Query) -> List<Hit> {
  var page = List<Hit>(), rest = List<Hit>()
  for hit in results {
    chain = hit.hotel.chain
    has_room = page.size < query.page_size
      and (chain is none or page.count(shown => shown.hotel.chain == chain) < query.chain_limit)
    if has_room { page.push(hit) } else { rest.push(hit) }
  }

  results = rest
  page
}

// Returns the number of hotels that choosing a filter would return.
pub fn Site.count(self, query: Query, filter: Text) -> Int {
  @results(Query { ..query, chosen: query.chosen + [filter] }).size
}

// `wanted` has what was chosen in each group.
fn qualifies(listing: Listing, room: Room, wanted: [Group]) -> Bool {
  wanted.all(group => {
    latest = group.filters.last() else return true
    match group.kind {
      :all_of => group.filters.all(name => has(listing, room, name))
      :any_of => group.filters.any(name => has(listing, room, name))
      :one_of => has(listing, room, latest)
    }
  })
}

fn has(listing: Listing, room: Room, name: Text) -> Bool {
  listing.filters.has(name) or room.filters.has(name)
}

// Makes one change, or fails and leaves the site as it was.
pub fn Site.make(edit self, change: Change) fails Problem {
  match change {
    :add_hotel(hotel, filters) => {
      if @listings.any(each => each.hotel.id == hotel.id) { fail :duplicate_hotel(hotel.id) }
      @check_filters(filters)
      @listings.push(Listing { hotel, filters, rooms: [] })
    }
    :replace_hotel(hotel, filters) => {
      at = @find_hotel(hotel.id)
      @check_filters(filters)
      @listings[at].hotel = hotel
      @listings[at].filters = filters
    }
    :remove_hotel(id) => _ = @listings.remove(@find_hotel(id))
    :add_offer(offer, filters) => {
      at = @find_hotel(offer.hotel)
      @check_filters(filters)
      @listings[at].rooms.push(Room { offer, filters })
    }
    :reprice_offer(hotel, id, price) => {
      at = @find_hotel_with(hotel, id)
      for edit room in @listings[at].rooms {
        if room.offer.id == id { room.offer.price = price }
      }
    }
    :remove_offer(hotel, id) => {
      at = @find_hotel_with(hotel, id)
      @listings[at].rooms.retain(room => room.offer.id != id)
    }
  }
}

fn Site.find_hotel(self, id: Int) -> Size fails Problem {
  @listings.find_where(listing => listing.hotel.id == id) else fail :unknown_hotel(id)
}

fn Site.find_hotel_with(self, hotel: Int, offer: Int) -> Size fails Problem {
  at = @find_hotel(hotel)
  if not @listings[at].rooms.any(room => room.offer.id == offer) {
    fail :unknown_offer(hotel, offer)
  }

  at
}

fn Site.check_filters(self, names: [Text]) fails Problem {
  for name in names {
    if not @groups.any(group => group.filters.has(name)) { fail :unknown_filter(name) }
  }
}
