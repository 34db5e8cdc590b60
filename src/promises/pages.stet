// States what a visitor can rely on, and proves that it follows from being a search's answer.

part of search

pub spec fn Page.has_no_hotel_twice(self) -> Bool { @hits.all_distinct(hit => hit.hotel.id) }

pub spec fn Page.is_in_order(self, query: Query) -> Bool {
  every j, later in @hits {
    every i in 0..j { belongs_above(@hits[i], later, query) }
  }
}

// Sponsored hotels are above all the others, in the order that they were first listed.
spec fn belongs_above(a: Hit, b: Hit, query: Query) -> Bool {
  match (query.sponsored.find(a.hotel.id), query.sponsored.find(b.hotel.id)) {
    (some(i), some(j)) => i < j
    (some(_), none) => true
    (none, some(_)) => false
    (none, none) => is_better(a, b, query.order)
  }
}

spec fn is_better(a: Hit, b: Hit, order: Order) -> Bool {
  lead = match order {
    :best_score => a.hotel.score - b.hotel.score
    :lowest_price => b.price - a.price
    :highest_price => a.price - b.price
  }

  lead > 0 or (lead == 0 and a.hotel.id < b.hotel.id)
}

// Each hit has the price of a qualifying offer at its hotel, and no such offer is cheaper.
pub spec fn Search.has_lowest_prices(self, page: Page) -> Bool {
  every hit in page.hits {
    (any offer: Address {
      @qualifies(offer) and @hotel_at(offer) == hit.hotel and @price_at(offer) == hit.price
    })
      and every offer: Address {
        if @qualifies(offer) and @hotel_at(offer)?.id == hit.hotel.id {
          hit.price <= @price_at(offer)
        }
      }
  }
}

pub spec fn Search.has_a_match(self) -> Bool {
  any offer: Address { @qualifies(offer) }
}

pub proof fn answer_keeps_promises(prepared: Search, page: Page) {
  require prepared.is_answered_by(page)
  claim page.has_no_hotel_twice() and page.is_in_order(prepared.query)
  claim prepared.has_lowest_prices(page)
  claim if prepared.is_first_page() and prepared.has_a_match() { page.hits.size > 0 }

  prove every shown: List<Candidate> {
    if prepared.is_made_of(page, shown) { keeps_promises(prepared, page) }
  } by {
    follows_from(prepared, page, shown)
  }
}

spec fn keeps_promises(prepared: Search, page: Page) -> Bool {
  page.has_no_hotel_twice()
    and page.is_in_order(prepared.query)
    and prepared.has_lowest_prices(page)
    and if prepared.is_first_page() and prepared.has_a_match() { page.hits.size > 0 }
}

proof fn follows_from(prepared: Search, page: Page, shown: [Candidate]) {
  require prepared.is_next_page(shown), prepared.shows(shown, page.hits)
  claim keeps_promises(prepared, page)

  prove page.has_no_hotel_twice()
  prove page.is_in_order(prepared.query)
  prove every each in shown {
    every offer: Address {
      if prepared.qualifies(offer) and prepared.hotel_at(offer)?.id == each.hotel.id {
        prepared.price_at(each.address) <= prepared.price_at(offer)
      }
    }
  } by {
    comes_in_order(prepared, each.address, offer)
  }

  prove every offer: Address {
    if prepared.is_first_page() and prepared.is_cheapest(offer) { shown.size > 0 }
  } by {
    prove prepared.is_due(prepared.candidate_at(offer))
  }

  prove every offer: Address {
    if prepared.is_first_page() and prepared.qualifies(offer) { shown.size > 0 }
  } by {
    has_a_cheapest(prepared, offer)
  }
}

// The number of threads changes no hit, total or cursor.
pub proof fn threads_change_nothing(index: Index, query: Query, threads: Count) {
  spec other = Query { ..query, threads }
  claim if search(index, query) returns a and search(index, other) returns b {
    a.hits == b.hits and a.total == b.total and a.next == b.next
  }

  if Search.new(index, query) returns first
      and Search.new(index, other) returns second
      and search(index, query) returns a
      and search(index, other) returns b {
    ignores_threads(first, second, b)
    has_one_answer(first, a, b)
  }
}
