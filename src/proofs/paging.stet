// Shows that a cursor's count and its progress both keep up with the pages.

part of search

proof fn counts_down(prepared: Search, page: Page, left: [Int]) {
  require prepared.is_answered_by(page),
    prepared.has_left(left),
    prepared.pager.history is :ordinary(_)
  claim every hit in page.hits { left.has(hit.hotel.id) }
  claim (page.hits.size == 0) == (left.size == 0)
  claim page.leaves(left).size == left.size - page.hits.size
  claim prepared.pager.history is :ordinary(start) and (start?.left else page.total) == left.size

  answer_keeps_promises(prepared, page)
  prove every hit in page.hits { left.has(hit.hotel.id) }
  have_one_size(
    page.hits.map(hit => hit.hotel.id),
    left.filter(id => page.hits.any(hit => hit.hotel.id == id)),
  )
  prove every ids: List<Int> {
    if prepared.is_first_page() and prepared.are_split_matches(ids) {
      range_list(0, prepared.index.shards.size).sum(number => prepared.whole_matches(number))
          + ids.size
        == left.size
    }
  } by {
    total_counts_all(prepared, ids, left)
  }
}

proof fn shows_each_once(page: Page, left: [Int]) {
  require page.has_no_hotel_twice(), every hit in page.hits { left.has(hit.hotel.id) }
  claim every id: Int {
    page.hits.count(hit => hit.hotel.id == id) + Int(page.leaves(left).has(id)) == Int(left.has(id))
  }
}

// Says that a cursor has passed a page's hotels, and no others that were due.
spec fn Search.is_followed_by(self, page: Page, after: Cursor) -> Bool {
  every other: Candidate {
    if @is_cheapest(other.address) and @describes(other) {
      is_waiting(after.progress, other)
        == (@is_due(other) and not page.hits.any(hit => hit.hotel.id == other.hotel.id))
    }
  }
}

spec fn Search.leads_on(self, page: Page, left: [Int], after: Cursor) -> Bool {
  page.next is some(text)
    and after.is_written_as(text, @pager.cursor_print)
    and after.progress.is_billed_by(@sponsors)
    and after.left == page.leaves(left).size
    and @is_followed_by(page, after)
}

proof fn writes_what_it_left(prepared: Search, page: Page, left: [Int]) {
  require prepared.is_answered_by(page), prepared.has_left(left), page.next is not none
  require prepared.pager.history is :ordinary(_)
  claim any after: Cursor { prepared.leads_on(page, left, after) }

  counts_down(prepared, page, left)
  prove every shown: List<Candidate> {
    if prepared.is_made_of(page, shown) {
      any after: Cursor { prepared.leads_on(page, left, after) }
    }
  } by {
    if prepared.pager.history is :ordinary(start)
        and cursor_after(start, shown, page.total, prepared.asked_limits()) returns some(written) {
      prove prepared.is_followed_by(page, written)
    }
  }
}

proof fn reads_its_cursor(index: Index, query: Query, next: Query, after: Cursor) {
  require next.chosen == query.chosen, next.prices == query.prices, next.order == query.order
  require next.sponsored == query.sponsored, not query.live, not next.live
  claim if Search.new(index, query) returns prepared
      and next.after is some(text)
      and after.is_written_as(text, prepared.pager.cursor_print)
      and after.progress.is_billed_by(prepared.sponsors) {
    not is_refused(index, next)
      and if Search.new(index, next) returns later {
        later.pager.history == :ordinary(after)
          and later.demands == prepared.demands
          and identical(later.sponsors, prepared.sponsors)
      }
  }
}

proof fn resumes(a: Search, b: Search, page: Page, left: [Int], after: Cursor) {
  require identical(a.index, b.index), a.demands == b.demands, a.query.order == b.query.order
  require identical(a.sponsors, b.sponsors), a.has_left(left), a.pager.history is :ordinary(_)
  require a.leads_on(page, left, after), b.pager.history == :ordinary(after)
  claim b.has_left(page.leaves(left))

  prove every address: Address {
    a.qualifies(address) == b.qualifies(address) and a.hotel_at(address) == b.hotel_at(address)
  }

  prove every other: Candidate {
    b.is_due(other)
      == (a.is_due(other) and not page.hits.any(hit => hit.hotel.id == other.hotel.id))
  }
}

spec fn Search.is_match_in(self, number: Int, end: Int, id: Int) -> Bool {
  any address: Address {
    address.shard == number and address.lane < end and @is_whole_match(address, id)
  }
}

spec fn Search.is_whole_match(self, address: Address, id: Int) -> Bool {
  @qualifies(address) and @is_whole(address) and @hotel_at(address)?.id == id
}

proof fn counts_shard(prepared: Search, number: Size, end: Int, left: [Int]) {
  require number < prepared.index.shards.size, 0 <= end <= lane_count, prepared.are_matches(left)

  spec shard = prepared.index.shards[number]
  claim left.count(id => prepared.is_match_in(number, end, id)) == range_list(0, end).count(
    lane => 0 <= lane < lane_count
      and shard.whole.has(lane)
      and prepared.index.is_current(number, lane)
      and rules.matches(shard, prepared.demands, lane, none)
  )

  if end == 0 { return }
  lane = end - 1
  counts_shard(prepared, number, lane, left)
  whole_hotels_have_one_lane(prepared)
  if shard.whole.has(lane)
      and prepared.index.is_current(number, lane)
      and rules.matches(shard, prepared.demands, lane, none) {
    found = shard.hotels[lane].id
    prove every offer: Size {
      if rules.qualifies(shard, prepared.demands, lane, offer, none) {
        prepared.is_match_in(number, end, found)
          and not prepared.is_match_in(number, lane, found)
          and left.has(found)
      }
    } by {
      prove prepared.is_whole_match(
        Address { shard: number, offer: u32(offer), lane: u16(lane) },
        found,
      )
    }

    prove left.count(id => id == found) == 1
    prove left.count(id => prepared.is_match_in(number, end, id))
      == left.count(id => prepared.is_match_in(number, lane, id)) + left.count(id => id == found)
  } else {
    prove every id in left {
      prepared.is_match_in(number, end, id) == prepared.is_match_in(number, lane, id)
    }
  }
}

spec fn Search.is_match_before(self, end: Int, id: Int) -> Bool {
  any address: Address { address.shard < end and @is_whole_match(address, id) }
}

proof fn counts_shards(prepared: Search, end: Size, left: [Int]) {
  require end <= prepared.index.shards.size, prepared.are_matches(left)
  claim left.count(id => prepared.is_match_before(end, id))
    == range_list(0, end).sum(number => prepared.whole_matches(number))

  if end == 0 { return }
  last = end - 1
  counts_shards(prepared, last, left)
  counts_shard(prepared, last, lane_count, left)
  whole_hotels_have_one_lane(prepared)
  prove every id in left {
    Int(prepared.is_match_before(end, id))
      == Int(prepared.is_match_before(last, id)) + Int(prepared.is_match_in(last, lane_count, id))
  }

  prove left.count(id => prepared.is_match_before(end, id))
    == left.count(id => prepared.is_match_before(last, id))
      + left.count(id => prepared.is_match_in(last, lane_count, id))
}

// Says that every hotel that matches is among these, and none is there twice.
spec fn Search.are_matches(self, ids: [Int]) -> Bool {
  ids.all_distinct(id => id) and every address: Address {
    if @qualifies(address) and @hotel_at(address) is some(hotel) { ids.has(hotel.id) }
  }
}

proof fn whole_hotels_have_one_lane(prepared: Search) {
  claim every a: Address {
    every b: Address {
      if prepared.qualifies(a)
          and prepared.qualifies(b)
          and prepared.hotel_at(a)?.id == prepared.hotel_at(b)?.id
          and prepared.is_whole(a) {
        a.shard == b.shard and a.lane == b.lane
      }
    }
  } by {
    // This is what `Index.new` checked of each pair of lanes.
    if a <= b { comes_in_order(prepared, a, b) } else { comes_in_order(prepared, b, a) }
  }
}

proof fn total_counts_all(prepared: Search, split: [Int], left: [Int]) {
  spec end = prepared.index.shards.size

  require prepared.is_first_page(), prepared.are_split_matches(split), prepared.has_left(left)

  claim range_list(0, end).sum(number => prepared.whole_matches(number)) + split.size == left.size

  prove every address: Address {
    if prepared.is_cheapest(address) and prepared.hotel_at(address) is some(hotel) {
      left.has(hotel.id)
    }
  } by {
    prove prepared.is_due(prepared.candidate_at(address))
  }

  prove every address: Address {
    if prepared.qualifies(address) and prepared.hotel_at(address) is some(hotel) {
      left.has(hotel.id)
    }
  } by {
    has_a_cheapest(prepared, address)
  }

  counts_shards(prepared, end, left)
  whole_hotels_have_one_lane(prepared)
  prove every id in left {
    prepared.is_split_match(id) != prepared.is_match_before(end, id)
  }

  have_one_size(split, left.filter(id => not prepared.is_match_before(end, id)))
}

proof fn have_one_size(a: [Int], b: [Int]) {
  require a.all_distinct(id => id), b.all_distinct(id => id)
  require (every id in a { b.has(id) }), every id in b { a.has(id) }
  claim a.size == b.size

  pigeonhole(a, id => id, b)
  pigeonhole(b, id => id, a)
}
