// Shows that a live cursor keeps up with the pages.

part of search

proof fn leaves_just_the_unseen(prepared: Search, page: Page, shown: [Candidate]) {
  require prepared.pager.history is :live(_), prepared.is_made_of(page, shown)
  claim prepared.takes_from_the_unseen(page)

  prove every offer: Address {
    if not prepared.leaves_any(shown)
        and prepared.is_cheapest(offer)
        and prepared.hotel_at(offer) is some(hotel) {
      prepared.has_seen(hotel.id) or page.has_hotel(hotel.id)
    }
  } by {
    candidate = prepared.candidate_at(offer)
    prove prepared.has_seen(candidate.hotel.id) or prepared.is_due(candidate)
  }

  prove every offer: Address {
    if not prepared.leaves_any(shown)
        and prepared.qualifies(offer)
        and prepared.hotel_at(offer) is some(hotel) {
      prepared.has_seen(hotel.id) or page.has_hotel(hotel.id)
    }
  } by {
    has_a_cheapest(prepared, offer)
  }

  prove every other: Candidate {
    if prepared.is_due(other) and page.has_hotel(other.hotel.id) { shown.has(other) }
  }
}

proof fn reads_its_live_cursor(
  index: Index,
  query: Query,
  changed: Index,
  next: Query,
  after: Seen,
) {
  require next.chosen == query.chosen, next.prices == query.prices, next.order == query.order
  require query.live, next.live, identical(changed.catalog, index.catalog)
  claim if Search.new(index, query) returns prepared
      and next.after is some(text)
      and after.is_written_as(text, prepared.pager.cursor_print) {
    not is_refused(changed, next)
      and if Search.new(changed, next) returns later { later.pager.history == :live(after) }
  }
}
