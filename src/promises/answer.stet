// Says what a search's hits, counts and cursor have to be, in terms of the index's offers. No
// thread, shortlist or other shortcut comes into it.

part of search

// The hits are the best of the hotels that match and haven't been shown, as far as the limits
// allow, in order and each with its cheapest qualifying offer. This leaves out the filters' counts.
pub spec fn Search.is_answered_by(self, page: Page) -> Bool {
  @is_total(page.total) and any shown: List<Candidate> { @is_made_of(page, shown) }
}

spec fn Search.is_made_of(self, page: Page, shown: [Candidate]) -> Bool {
  @is_next_page(shown) and @shows(shown, page.hits) and @has_right_cursor(page, shown)
}

spec fn Search.has_right_cursor(self, page: Page, shown: [Candidate]) -> Bool {
  match @pager.history {
    :ordinary(start) => @has_right_ordinary_cursor(start, page, shown)
    :live(_) => @has_right_live_cursor(page, shown)
  }
}

spec fn Search.has_right_ordinary_cursor(
  self,
  start: Cursor?,
  page: Page,
  shown: [Candidate],
) -> Bool {
  if cursor_after(start, shown, page.total, @asked_limits()) returns next {
    after = next else return page.next is none
    return page.next is some(text)
      and after.is_written_as(text, @pager.cursor_print)
      and text == after.encode(@pager.cursor_print)
  }

  false
}

// There's a cursor just if the page leaves a hotel, and it names all that have been shown so far.
spec fn Search.has_right_live_cursor(self, page: Page, shown: [Candidate]) -> Bool {
  (page.next is not none) == @leaves_any(shown)
    and if page.next is some(text) {
      any after: Seen { @is_seen_after(shown, after) and @is_text_of(after, text) }
    }
}

spec fn Search.is_text_of(self, after: Seen, text: Text) -> Bool {
  if after.encode(@pager.cursor_print) returns written {
    return text == written and after.is_written_as(text, @pager.cursor_print)
  }

  false
}

spec fn Search.leaves_any(self, shown: [Candidate]) -> Bool {
  any other: Candidate { @is_due(other) and not shown.has(other) }
}

spec fn Search.is_seen_after(self, shown: [Candidate], after: Seen) -> Bool {
  every id: Int {
    after.ids.has(id) == (@has_seen(id) or shown.any(each => each.hotel.id == id))
  }
}

// This doesn't call `Query.limits`, or a slip there would change the claims along with the code.
spec fn Search.asked_limits(self) -> Limits {
  Limits { page_size: @query.page_size, chain_limit: @query.chain_limit }
}

// A whole hotel has just one lane. A split one may match in several, so those are counted by id.
spec fn Search.is_total(self, total: Int) -> Bool {
  any ids: List<Int> {
    @are_split_matches(ids)
      and total
        == range_list(0, @index.shards.size).sum(number => @whole_matches(number)) + ids.size
  }
}

spec fn Search.whole_matches(self, number: Int) -> Int {
  shard = @index.shards.get(number) else return 0
  count_lanes(
    lane => shard.whole.has(lane)
      and @index.is_current(number, lane)
      and rules.matches(shard, @demands, lane, none)
  )
}

spec fn Search.are_split_matches(self, ids: [Int]) -> Bool {
  ids.strictly_sorted((a, b) => a < b)
    and (every id in ids { @is_split_match(id) })
    and every id: Int {
      if @is_split_match(id) { ids.has(id) }
    }
}

spec fn Search.is_split_match(self, id: Int) -> Bool {
  any address: Address {
    @qualifies(address) and not @is_whole(address) and @hotel_at(address)?.id == id
  }
}

// A filter that would widen the search has the hotels that match already, besides its tally.
pub spec fn Search.is_counted_by(self, page: Page) -> Bool {
  identical(page.catalog, @index.catalog) and every filter: Filter {
    if page.counts.get(filter) is some(count) {
      @is_tally(filter, count - @demands.kept_by(filter, page.total))
    }
  }
}

spec fn Search.is_tallied(self, filter: Filter) -> Bool {
  filter < tally_size(@index.catalog.size())
}

spec fn Search.is_tally(self, filter: Filter, count: Int) -> Bool {
  opaque

  any ids: List<Int> {
    @are_split_additions(ids, filter)
      and count
        == range_list(0, @index.shards.size).sum(number => @whole_count(number, filter)) + ids.size
  }
}

spec fn Search.whole_count(self, number: Int, filter: Filter) -> Int {
  shard = @index.shards.get(number) else return 0
  count_lanes(
    lane => shard.whole.has(lane)
      and @index.is_current(number, lane)
      and rules.counts_for(shard, @demands, lane, filter)
  )
}

spec fn Search.are_split_additions(self, ids: [Int], filter: Filter) -> Bool {
  ids.strictly_sorted((a, b) => a < b)
    and (every id in ids { @is_split_addition(id, filter) })
    and every id: Int {
      if @is_split_addition(id, filter) { ids.has(id) }
    }
}

spec fn Search.is_split_addition(self, id: Int, filter: Filter) -> Bool {
  @is_split_counted(id, filter) and not (@demands.would_widen(filter) and @is_split_match(id))
}

spec fn Search.is_split_counted(self, id: Int, filter: Filter) -> Bool {
  any number: Size {
    any lane: Lane { @counted_at(number, lane, filter) == id }
  }
}

// The id of a lane's hotel, if that's split and the lane counts for a filter.
spec fn Search.counted_at(self, number: Int, lane: Lane, filter: Filter) -> Int? {
  shard = try @index.shards.get(number)
  if not @index.is_current(number, lane) { return none }
  if not (shard.split.has(lane) and rules.counts_for(shard, @demands, lane, filter)) { return none }
  shard.hotels.get(lane)?.id
}

spec fn Search.is_next_page(self, page: [Candidate]) -> Bool {
  @asked_limits().allow(page)
    and (every shown in page { @is_due(shown) })
    and every other: Candidate {
      if @is_due(other) { @asked_limits().is_fair_to(page, other) }
    }
}

spec fn Search.shows(self, page: [Candidate], hits: [Hit]) -> Bool {
  hits.size == page.size and every at, hit in hits {
    hit.hotel == page[at].hotel
      and hit.price == @price_at(page[at].address)
      and hit.offer == @id_at(page[at].address)
  }
}

// Says that this is a hotel with the right offer and rank, and that no earlier page has shown it.
spec fn Search.is_due(self, candidate: Candidate) -> Bool {
  @is_cheapest(candidate.address) and @describes(candidate) and match @pager.history {
    :ordinary(start) => is_waiting(start?.progress, candidate)
    :live(_) => not @has_seen(candidate.hotel.id)
  }
}

// Says that this is a live search, whose cursor names a hotel.
pub spec fn Search.has_seen(self, id: Int) -> Bool {
  @pager.history is :live(shown) and shown.ids.has(id)
}

pub spec fn Search.is_first_page(self) -> Bool {
  match @pager.history {
    :ordinary(start) => start is none
    :live(shown) => shown.ids.size == 0
  }
}

spec fn Search.describes(self, candidate: Candidate) -> Bool {
  @hotel_at(candidate.address) == candidate.hotel
    and candidate.rank.hotel == candidate.hotel.id
    and candidate.rank.is_billed_by(@sponsors)
    and candidate.rank.key == match @query.order {
      :best_score => -1 - candidate.hotel.score
      :lowest_price => @price_at(candidate.address)
      :highest_price => -@price_at(candidate.address)
    }
}

// Says that an offer is its hotel's first to qualify, in any shard. `comes_in_order` proves that
// none is cheaper.
spec fn Search.is_cheapest(self, address: Address) -> Bool {
  @qualifies(address) and every other: Address {
    if @qualifies(other) and @hotel_at(other)?.id == @hotel_at(address)?.id { address <= other }
  }
}

pub spec fn Search.qualifies(self, address: Address) -> Bool {
  @index.shards.get(address.shard) is some(shard)
    and @index.is_current(address.shard, address.lane)
    and rules.qualifies(shard, @demands, address.lane, address.offer, none)
}

spec fn Search.is_whole(self, address: Address) -> Bool {
  @index.shards.get(address.shard) is some(shard) and shard.whole.has(address.lane)
}

pub spec fn Search.hotel_at(self, address: Address) -> Hotel? {
  (try @index.shards.get(address.shard)).hotels.get(address.lane)
}

pub spec fn Search.price_at(self, address: Address) -> Int {
  @index.shards.get(address.shard)?.prices.at(address.offer) else 0
}

spec fn Search.id_at(self, address: Address) -> Int? {
  shard = try @index.shards.get(address.shard)
  if shard.offer_id(address.lane, address.offer) returns id { return id }
  none
}
