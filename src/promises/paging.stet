// Proves that ordinary paging skips and repeats no hotel, by way of `search` and each cursor's
// text.

part of search

// Says that these are the ids of the hotels that match and haven't been shown, each of them once.
// Before the first page, that's all those that match.
pub spec fn Search.has_left(self, ids: [Int]) -> Bool {
  ids.all_distinct(id => id)
    and (every id in ids { @is_left(id) })
    and (every id: Int {
      if @is_left(id) { ids.has(id) }
    })
    and if @pager.history is :ordinary(some(start)) { start.left == ids.size }
}

spec fn Search.is_left(self, id: Int) -> Bool {
  any candidate: Candidate { @is_due(candidate) and candidate.hotel.id == id }
}

pub spec fn Page.leaves(self, ids: [Int]) -> [Int] {
  ids.filter(id => not @hits.any(hit => hit.hotel.id == id))
}

pub spec fn is_refused(index: Index, query: Query) -> Bool {
  if Search.new(index, query) fails _ { return true }
  false
}

// A page has only hotels that were left, and at least one of them. It has a cursor just if it
// leaves any.
pub proof fn page_takes_from_the_rest(index: Index, query: Query, left: [Int]) {
  require not query.live
  claim if Search.new(index, query) returns prepared
      and prepared.has_left(left)
      and search(index, query) returns page {
    (every hit in page.hits { left.has(hit.hotel.id) })
      and (page.hits.size == 0) == (left.size == 0)
      and (page.next is none) == (page.leaves(left).size == 0)
  }

  if Search.new(index, query) returns prepared
      and prepared.has_left(left)
      and search(index, query) returns page {
    counts_down(prepared, page, left)
  }
}

// That cursor is accepted, and leads to just the hotels that the page left. The limits and the
// threads may change.
pub proof fn cursor_leads_to_the_rest(index: Index, query: Query, left: [Int], next: Query) {
  require next.chosen == query.chosen, next.prices == query.prices, next.order == query.order
  require next.sponsored == query.sponsored, not query.live, not next.live
  claim if Search.new(index, query) returns prepared
      and prepared.has_left(left)
      and search(index, query) returns page
      and page.next is not none
      and next.after == page.next {
    not is_refused(index, next)
      and if Search.new(index, next) returns later { later.has_left(page.leaves(left)) }
  }

  if Search.new(index, query) returns prepared
      and prepared.has_left(left)
      and search(index, query) returns page
      and page.next is not none
      and next.after == page.next {
    writes_what_it_left(prepared, page, left)
    prove every after: Cursor {
      if prepared.leads_on(page, left, after) {
        not is_refused(index, next)
          and if Search.new(index, next) returns later { later.has_left(page.leaves(left)) }
      }
    } by {
      reads_its_cursor(index, query, next, after)
      if Search.new(index, next) returns later { resumes(prepared, later, page, left, after) }
    }
  }
}
