import ./catalog { Catalog, Group }
import ./shorthand { Shorthand, each_code }

data Entry { hotel: Int where 0 <= it < 3, id: Int, price: Price, filters: List<u8> }

fn expect_read_back(entries: [Entry]) {
  catalog = Catalog.new([Group { kind: :all_of, filters: List.filled_by(256, k => "{k}") }])
  var shorthand = Shorthand.new(catalog)
  var journal = Journal.new()
  var trails = List.filled(3, Trail.new())
  for entry in entries {
    edit trail = trails[entry.hotel]
    if shorthand.abbreviate(entry.filters.map(k => "{k}"), catalog) is some(codes) {
      journal.add(edit trail, entry.id, entry.price, codes)
    } else {
      for filter in entry.filters { shorthand.learn("{filter}", filter) }
      journal.add_longhand(edit trail, entry.id, entry.price, entry.filters.map(k => Filter(k)))
    }
  }

  var loose = LooseOffers {}
  for hotel, trail in trails {
    journal.read(trail, edit loose)
    found = loose.offers.map(offer => {
      var filters = offer.filters_in(loose.longhand).map(k => u8(k))
      each_code(offer.codes, code => {
        if code != 0 { filters.push(u8(shorthand.filters[code])) }
      })

      (offer.id, offer.price, filters.sorted())
    })

    given = entries.filter(entry => entry.hotel == hotel)
    expect found == given.map(entry => (entry.id, entry.price, entry.filters.sorted()))
    expect trail.offer_count == given.size
  }
}

// The second time, an entry's filters have codes.
test "offers read back, in longhand and in shorthand" (entries: List<Entry>) {
  expect_read_back(entries + entries)
}

test "offers read back across pages, and one may be larger than a page" {
  var entries = List.filled_by(9000, k => {
    Entry {
      hotel: k / 50 % 3,
      id: (1 - k % 3) << (k % 63),
      price: (1 << (k % 62)) - k % 2,
      filters: List.filled(k % 10, 7),
    }
  })

  entries[4000].filters = List.filled(largest_page, 9)
  expect_read_back(entries)
}
