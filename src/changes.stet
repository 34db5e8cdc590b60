// Says what each change does to the hotel that it's about.

import ./catalog { Catalog, Filter }
import ./index { Offer }
import ./loose { LooseOffer, LooseOffers }
import ./packing { Profile }
import ./prices { Price }
import ./problem { Problem }
import ./shard { Hotel }

// `replace_hotel` sets a hotel's chain, score and filters, and its offers keep their own filters.
// The last two act on all of a hotel's offers that have the id.
pub type Change =
  | add_hotel(hotel: Hotel, filters: List<Text>)
  | replace_hotel(hotel: Hotel, filters: List<Text>)
  | remove_hotel(id: Int)
  | add_offer(offer: Offer, filters: List<Text>)
  | reprice_offer(hotel: Int, id: Int, price: Price)
  | remove_offer(hotel: Int, id: Int)

pub fn Change.hotel_id(self) -> Int {
  match self {
    :add_hotel(hotel, _) | :replace_hotel(hotel, _) => hotel.id
    :add_offer(offer, _) => offer.hotel
    :remove_hotel(hotel) | :reprice_offer(hotel, _, _) | :remove_offer(hotel, _) => hotel
  }
}

// A hotel while it's being changed. Its offers are grouped by id, and each has its filters either
// all in shorthand, or all in a range of `longhand`.
pub data Listing {
  hotel: Hotel,
  filters: List<Filter>,
  offers: Map<Int, List<LooseOffer>> = Map(),
  longhand: List<Filter> = [],
}

pub fn Listing.of(take profile: Profile, take loose: LooseOffers) -> Listing {
  offers = loose.offers.group_by(offer => offer.id)
  Listing {
    hotel: profile.hotel,
    filters: take profile.filters,
    offers,
    longhand: take loose.longhand,
  }
}

// Makes a change. `current` has the hotel that it's about, or none while there's no such hotel.
pub fn revise(edit current: Listing?, change: Change, catalog: Catalog) fails Problem {
  if edit current is some(listing) {
    match change {
      :add_hotel(hotel, _) => fail :duplicate_hotel(hotel.id)
      :replace_hotel(hotel, filters) => {
        listing.filters = distinct(catalog.numbers_of(filters))
        listing.hotel = hotel
      }
      :remove_hotel(_) => current = none
      :add_offer(offer, filters) => listing.add(offer, distinct(catalog.numbers_of(filters)))
      :reprice_offer(hotel, id, price) => {
        edit named = listing.offers.get(id) else fail :unknown_offer(hotel, id)
        for edit offer in named { offer.price = price }
      }
      :remove_offer(hotel, id) => {
        if listing.offers.swap_remove(id) is none { fail :unknown_offer(hotel, id) }
      }
    }
  } else {
    :add_hotel(hotel, filters) = change else fail :unknown_hotel(change.hotel_id())
    current = Listing { hotel, filters: distinct(catalog.numbers_of(filters)) }
  }
}

fn Listing.add(edit self, offer: Offer, filters: [Filter]) {
  longhand_start = @longhand.size
  @longhand.extend(filters)
  @offers.get_or_insert(offer.id, []).push(LooseOffer {
    id: offer.id,
    price: offer.price,
    longhand_start,
    longhand_end: @longhand.size,
  })
}

// A shard gives each filter back once. If a repeat went into the index's fingerprint, no later
// batch could take it out.
fn distinct(take filters: List<Filter>) -> List<Filter> {
  filters.sort()
  filters.dedup()
  filters
}
