// Offers that have more than one of thousands of dates, on a site that's worked out by hand.

import hotelsearch { Change, Group, Hotel, Index, Offer, Page, Query, search }
import ./plain { Listing, Room, Site }
import ./sites { index_of, shown }

fn room(id: Int, price: Size, filters: [Text]) -> Room {
  Room { offer: Offer { id, hotel: id / 10, price }, filters }
}

fn small_site() -> Site {
  Site {
    groups: [
      Group { kind: :one_of, filters: List.filled_by(3000, date => "{date}") },
      Group { kind: :all_of, filters: ["breakfast"] },
    ],
    listings: [
      Listing {
        hotel: Hotel { id: 1 },
        filters: [],
        rooms: [room(10, 100, ["5"]), room(11, 120, ["5", "6", "breakfast"])],
      },
      Listing {
        hotel: Hotel { id: 2 },
        filters: ["6"],
        rooms: [room(20, 110, ["7"]), room(21, 130, ["breakfast", "6"])],
      },
      Listing { hotel: Hotel { id: 3 }, filters: [], rooms: [room(30, 90, ["5", "7", "2999"])] },
    ],
  }
}

fn by_price(index: Index, chosen: [Text] = []) -> Page {
  search(index, Query { chosen, order: :lowest_price })
}

test "an offer counts for each of its dates, and for its hotel's" {
  index = index_of(small_site())
  page = by_price(index)
  expect shown(page) == [(3, 90), (1, 100), (2, 110)]
  expect ["5", "6", "7", "2999"].map(date => page.count(date)) == [2, 2, 2, 1]
  expect shown(by_price(index, ["6"])) == [(2, 110), (1, 120)]

  fed = by_price(index, ["breakfast"])
  expect shown(fed) == [(1, 120), (2, 130)]
  expect ["5", "6", "7"].map(date => fed.count(date)) == [1, 2, 0]
}

test "a batch keeps an offer's own dates, and its cursors work on a fresh index" {
  changes: List<Change> = [:replace_hotel(Hotel { id: 2 }, []), :reprice_offer(1, 11, 95)]
  var site = small_site()
  index = index_of(site).apply(changes)
  expect shown(by_price(index, ["5"])) == [(3, 90), (1, 95)]
  expect shown(by_price(index, ["6"])) == [(1, 95), (2, 130)]

  for change in changes { site.make(change) }
  query = Query { chosen: ["6"], order: :lowest_price, page_size: 1 }
  second = search(index_of(site), Query { ..query, after: search(index, query).next })
  expect shown(second) == [(2, 130)] and second.next is none
}
