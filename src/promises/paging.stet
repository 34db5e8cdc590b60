// Proves that ordinary paging ends, and skips and repeats no hotel, by way of `search` and each
// cursor's text.

part of search

// Says that these are the ids of the hotels that match and haven't been shown, each of them once.
// Before the first page, that's all those that match.
pub spec fn Search.has_left(self, ids: [Int]) -> Bool {
  ids.all_distinct(id => id)
    and (every id in ids { @is_left(id) })
    and (every id: Int {
      if @is_left(id) { ids.has(id) }
    })
    and if @pager.history is :ordinary(some(start)) { start.left == ids.size }
}

spec fn Search.is_left(self, id: Int) -> Bool {
  any candidate: Candidate { @is_due(candidate) and candidate.hotel.id == id }
}

pub spec fn Page.leaves(self, ids: [Int]) -> [Int] {
  ids.filter(id => not @hits.any(hit => hit.hotel.id == id))
}

pub spec fn is_refused(index: Index, query: Query) -> Bool {
  if Search.new(index, query) fails _ { return true }
  false
}

// Says that a visitor got these pages by ordinary paging, and followed each cursor to the next. The
// limits and the threads may change on the way.
pub spec fn is_visit(index: Index, queries: [Query], pages: [Page]) -> Bool {
  pages.size == queries.size and every at, query in queries {
    not query.live
      and is_result(index, query, pages[at])
      and (at == 0 or query.goes_on_from(queries[at - 1], pages[at - 1]))
  }
}

spec fn is_result(index: Index, query: Query, page: Page) -> Bool {
  if search(index, query) returns found { return identical(found, page) }
  false
}

spec fn Query.goes_on_from(self, earlier: Query, page: Page) -> Bool {
  page.next is not none
    and @after == page.next
    and @chosen == earlier.chosen
    and @prices == earlier.prices
    and @order == earlier.order
    and @sponsored == earlier.sponsored
}

pub spec fn times_shown(pages: [Page], id: Int) -> Int {
  pages.sum(page => page.hits.count(hit => hit.hotel.id == id))
}

// Paging ends, since there can't be more pages than hotels. By the last page, it has shown each
// hotel that was left once, and no other.
pub proof fn paging_ends_with_each_once(
  index: Index,
  queries: [Query],
  pages: [Page],
  left: [Int],
) {
  require pages.size > 0, is_visit(index, queries, pages)
  claim if Search.new(index, queries[0]) returns prepared and prepared.has_left(left) {
    pages.size <= max(left.size, 1)
      and if pages[pages.size - 1].next is none {
        every id: Int { times_shown(pages, id) == Int(left.has(id)) }
      }
  }

  decreases pages.size

  if Search.new(index, queries[0]) returns prepared and prepared.has_left(left) {
    page_takes_from_the_rest(index, queries[0], left)
    counts_down(prepared, pages[0], left)
    answer_keeps_promises(prepared, pages[0])
    shows_each_once(pages[0], left)
    if pages.size > 1 {
      cursor_leads_to_the_rest(index, queries[0], left, queries[1])
      paging_ends_with_each_once(index, queries[1..], pages[1..], pages[0].leaves(left))
    }
  }
}

// A page has only hotels that were left, and at least one of them. It has a cursor just if it
// leaves any.
pub proof fn page_takes_from_the_rest(index: Index, query: Query, left: [Int]) {
  require not query.live
  claim if Search.new(index, query) returns prepared
      and prepared.has_left(left)
      and search(index, query) returns page {
    (every hit in page.hits { left.has(hit.hotel.id) })
      and (page.hits.size == 0) == (left.size == 0)
      and (page.next is none) == (page.leaves(left).size == 0)
  }

  if Search.new(index, query) returns prepared
      and prepared.has_left(left)
      and search(index, query) returns page {
    counts_down(prepared, page, left)
  }
}

// That cursor is accepted, and leads to just the hotels that the page left. The limits and the
// threads may change.
pub proof fn cursor_leads_to_the_rest(index: Index, query: Query, left: [Int], next: Query) {
  require next.chosen == query.chosen, next.prices == query.prices, next.order == query.order
  require next.sponsored == query.sponsored, not query.live, not next.live
  claim if Search.new(index, query) returns prepared
      and prepared.has_left(left)
      and search(index, query) returns page
      and page.next is not none
      and next.after == page.next {
    not is_refused(index, next)
      and if Search.new(index, next) returns later { later.has_left(page.leaves(left)) }
  }

  if Search.new(index, query) returns prepared
      and prepared.has_left(left)
      and search(index, query) returns page
      and page.next is not none
      and next.after == page.next {
    writes_what_it_left(prepared, page, left)
    prove every after: Cursor {
      if prepared.leads_on(page, left, after) {
        not is_refused(index, next)
          and if Search.new(index, next) returns later { later.has_left(page.leaves(left)) }
      }
    } by {
      reads_its_cursor(index, query, next, after)
      if Search.new(index, next) returns later { resumes(prepared, later, page, left, after) }
    }
  }
}
