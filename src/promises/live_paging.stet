// Proves that live paging repeats no hotel, and ends only when it has shown all that then match,
// whatever index each page comes from.

part of search

pub spec fn Page.has_hotel(self, id: Int) -> Bool { @hits.any(hit => hit.hotel.id == id) }

// Says that each hotel with a qualifying offer is on this page or an earlier one.
pub spec fn Search.is_finished_by(self, page: Page) -> Bool {
  every offer: Address {
    if @qualifies(offer) and @hotel_at(offer) is some(hotel) {
      @has_seen(hotel.id) or page.has_hotel(hotel.id)
    }
  }
}

// A page has no hotel that has been seen. It has a cursor just if it leaves one that hasn't, and
// then it isn't empty.
pub proof fn live_page_takes_from_the_unseen(index: Index, query: Query) {
  require query.live
  claim if Search.new(index, query) returns prepared and search(index, query) returns page {
    prepared.takes_from_the_unseen(page)
  }

  if Search.new(index, query) returns prepared and search(index, query) returns page {
    prove every shown: List<Candidate> {
      if prepared.is_made_of(page, shown) { prepared.takes_from_the_unseen(page) }
    } by {
      leaves_just_the_unseen(prepared, page, shown)
    }
  }
}

pub spec fn Search.takes_from_the_unseen(self, page: Page) -> Bool {
  (every hit in page.hits { not @has_seen(hit.hotel.id) })
    and (page.next is none) == @is_finished_by(page)
    and (page.next is none or page.hits.size > 0)
}

// Any index with the same groups accepts that cursor, and counts as seen just the hotels of that
// page and the earlier ones. The limits and the threads may change.
pub proof fn live_cursor_names_the_seen(index: Index, query: Query, changed: Index, next: Query) {
  require next.chosen == query.chosen, next.prices == query.prices, next.order == query.order
  require query.live, next.live, identical(changed.catalog, index.catalog)
  claim if Search.new(index, query) returns prepared
      and search(index, query) returns page
      and page.next is not none
      and next.after == page.next {
    prepared.hands_over(page, changed, next)
  }

  if Search.new(index, query) returns prepared
      and search(index, query) returns page
      and page.next is some(text)
      and next.after == page.next {
    prove every shown: List<Candidate> {
      every after: Seen {
        if prepared.shows(shown, page.hits)
            and prepared.is_seen_after(shown, after)
            and after.is_written_as(text, prepared.pager.cursor_print) {
          prepared.hands_over(page, changed, next)
        }
      }
    } by {
      reads_its_live_cursor(index, query, changed, next, after)
    }
  }
}

pub spec fn Search.hands_over(self, page: Page, changed: Index, next: Query) -> Bool {
  not is_refused(changed, next)
    and if Search.new(changed, next) returns later {
      every id: Int { later.has_seen(id) == (@has_seen(id) or page.has_hotel(id)) }
    }
}
