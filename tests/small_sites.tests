// Writes out sites that are small enough to search by hand.

import hotelsearch { Group, Hotel, Offer }
import ./plain { Listing, Room, Site }

// Takes a hotel and its filters, and then each offer's id, price and filters.
pub fn listing(hotel: Hotel, filters: [Text], offers: [(Int, Int, List<Text>)]) -> Listing {
  rooms = offers.map(((id, price, own)) => {
    Room { offer: Offer { id, hotel: hotel.id, price }, filters: own }
  })

  Listing { hotel, filters, rooms }
}

// The site that the cases about changes start from.
pub fn five_hotels() -> Site {
  Site {
    groups: [
      Group { kind: :any_of, filters: ["4 stars", "5 stars"] },
      Group { kind: :all_of, filters: ["pool", "breakfast"] },
    ],
    listings: [
      listing(
        Hotel { id: 1, chain: 7, score: 90 },
        ["4 stars", "pool"],
        [(10, 100, []), (11, 130, ["breakfast"])],
      ),
      listing(Hotel { id: 2, chain: 7, score: 80 }, ["5 stars"], [(20, 110, ["breakfast"])]),
      listing(
        Hotel { id: 3, score: 70 },
        ["4 stars", "pool"],
        [(30, 120, []), (31, 160, ["pool"])],
      ),
      listing(Hotel { id: 4, score: 60 }, ["5 stars"], [(40, 140, []), (40, 150, ["breakfast"])]),
      listing(Hotel { id: 5, chain: 7, score: 50 }, ["4 stars"], [(50, 170, [])]),
    ],
  }
}
