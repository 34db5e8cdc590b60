// Shows that the threads' findings add up to the answer.

part of search

spec fn Search.is_first(self, address: Address) -> Bool {
  @index.shards.get(address.shard) is some(shard)
    and @index.is_current(address.shard, address.lane)
    and rules.is_first(shard, @demands, address.lane, address.offer)
}

spec fn Search.has_only_due(self, shortlist: Shortlist) -> Bool {
  shortlist.limits == @query.limits() and every other: Candidate {
    if shortlist.holds(other) { @is_due(other) }
  }
}

// Says that a shortlist has taken in the whole hotels of a shard, and forgotten nothing.
spec fn Search.has_taken_in(self, number: Int, before: Shortlist, after: Shortlist) -> Bool {
  @has_only_due(after) and every other: Candidate {
    if before.covers(other)
        or (other.address.shard == number and @is_whole(other.address) and @is_due(other)) {
      after.covers(other)
    }
  }
}

spec fn Search.is_true(self, part: Part) -> Bool {
  if part.cheapest is some(address) {
    @qualifies(address) and not @is_whole(address) and @hotel_at(address)?.id == part.hotel
  }
}

// Says that an offer is the one to show for a split hotel, so some part has to report it.
spec fn Search.needs_part(self, address: Address) -> Bool {
  @is_cheapest(address) and not @is_whole(address)
}

spec fn Search.is_for(self, thread: Int, shard: Int) -> Bool {
  @thread_count() > 0 and shard % @thread_count() == thread
}

// Says that these are what a thread should find.
pub spec fn Search.are_findings(self, thread: Int, found: Findings) -> Bool {
  found.counts.total == @matches_for(thread, thread + 1)
    and @query.limits().allow(found.best)
    and (every shown in found.best { @is_due(shown) })
    and (every other: Candidate {
      if @is_for(thread, other.address.shard) and @is_whole(other.address) and @is_due(other) {
        @query.limits().is_fair_to(found.best, other)
      }
    })
    and @reports_what_is_left(thread, found)
    and (every part in found.parts { @is_true(part) })
    and every address: Address {
      if @is_for(thread, address.shard) and @needs_part(address) {
        any part in found.parts { part.cheapest == address }
      }
    }
}

spec fn Search.reports_what_is_left(self, thread: Int, found: Findings) -> Bool {
  if found.left_off is some(loser) {
    @is_due(loser) and @query.limits().crowds_out(found.best, loser.rank, loser.hotel.chain)
  } else {
    every other: Candidate {
      if @is_for(thread, other.address.shard) and @is_whole(other.address) and @is_due(other) {
        found.best.has(other)
      }
    }
  }
}

pub spec fn Search.are_all_findings(self, findings: [Findings]) -> Bool {
  findings.size == @thread_count()
    and every thread, found in findings { @are_findings(thread, found) }
}

// A whole hotel is in no other lane, so its lane's first qualifying offer is its cheapest.
proof fn cheapest_is_first(prepared: Search) {
  claim every address: Address {
    if prepared.is_cheapest(address) { prepared.is_first(address) }
  } by {
    no_earlier_offer(prepared, address)
  }

  claim every address: Address {
    if prepared.is_first(address) and prepared.is_whole(address) { prepared.is_cheapest(address) }
  }
}

proof fn no_earlier_offer(prepared: Search, address: Address) {
  require prepared.is_cheapest(address)
  claim prepared.is_first(address)

  prove every offer: Size {
    if rules.qualifies(
      prepared.index.shards[address.shard],
      prepared.demands,
      address.lane,
      offer,
      none,
    ) {
      address.offer <= offer
    }
  } by {
    prove prepared.qualifies(Address { ..address, offer: u32(offer) })
  }
}

// Of two offers at a hotel, the earlier is no dearer, and it's in another lane only if the hotel is
// split.
proof fn comes_in_order(prepared: Search, a: Address, b: Address) {
  require prepared.qualifies(a),
    prepared.qualifies(b),
    prepared.hotel_at(a)?.id == prepared.hotel_at(b)?.id,
    a <= b
  claim prepared.price_at(a) <= prepared.price_at(b)
  claim (a.shard == b.shard and a.lane == b.lane)
    or not (prepared.is_whole(a) or prepared.is_whole(b))

  shards = prepared.index.shards
  unfold are_hotels_in_order(shards, prepared.index.retired)
  prove shards[a.shard].has_sound_lanes() and shards[b.shard].has_sound_lanes()
  prove (a.shard == b.shard and a.lane == b.lane)
    or may_follow(shards[a.shard], a.lane, shards[b.shard], b.lane)
}

proof fn covers_all(prepared: Search, findings: [Findings], page: [Candidate]) {
  spec limits = prepared.query.limits()

  require prepared.are_all_findings(findings), limits.allow(page)
  require every found in findings {
    every shown in found.best { limits.is_fair_to(page, shown) }
  }

  claim every other: Candidate {
    if prepared.is_due(other) and prepared.is_whole(other.address) {
      limits.is_fair_to(page, other)
    }
  } by {
    thread = other.address.shard % findings.size
    stays_fair(limits, findings[thread].best, page)
  }
}

// What a thread left off its own page is left off the merged one too.
proof fn knows_what_is_left(prepared: Search, findings: [Findings], page: [Candidate]) {
  spec limits = prepared.query.limits()

  require prepared.are_all_findings(findings), limits.allow(page)
  require every found in findings {
    every shown in found.best { limits.is_fair_to(page, shown) }
  }

  claim every found in findings {
    if found.left_off is some(loser) { prepared.is_due(loser) and not page.has(loser) }
  } by {
    if found.left_off is some(other) {
      stays_crowded_out(limits, found.best, page, other.rank, other.hotel.chain)
    }
  }

  claim every other: Candidate {
    if prepared.is_due(other) and prepared.is_whole(other.address) {
      any found in findings { found.left_off is not none or found.best.has(other) }
    }
  } by {
    thread = other.address.shard % findings.size
    prove prepared.reports_what_is_left(thread, findings[thread])
  }
}

// Says that a pass over a shard has this offer as the cheapest in its lane.
spec fn is_found(address: Address, number: Int, pass: Scan) -> Bool {
  address.shard == number
    and pass.qualifying.has(address.lane)
    and address.offer == pass.cheapest_offer(address.lane)
}

proof fn finds_the_due(prepared: Search, number: Size, pass: Scan) {
  require prepared.index.shards.get(number) is some(shard)
    and pass.has_scanned(shard, prepared.demands, prepared.index.whole_in(number))
  claim every address: Address {
    is_found(address, number, pass)
      == (address.shard == number and prepared.is_whole(address) and prepared.is_cheapest(address))
  }

  cheapest_is_first(prepared)
}

// Says that these have the cheapest qualifying offer of each split hotel, and no other offer.
spec fn Search.are_joined(self, joined: [Part]) -> Bool {
  joined.strictly_sorted((a, b) => a.hotel < b.hotel) and @have_the_cheapest(joined)
}

spec fn Search.have_the_cheapest(self, joined: [Part]) -> Bool {
  (every whole in joined {
    if whole.cheapest is some(address) {
      @needs_part(address) and @hotel_at(address)?.id == whole.hotel
    }
  })
    and every address: Address {
      if @needs_part(address) {
        any whole in joined { whole.cheapest == address }
      }
    }
}

proof fn joins_at_cheapest(
  prepared: Search,
  findings: [Findings],
  parts: [read Part],
  joined: [Part],
) {
  require prepared.are_all_findings(findings), every whole in joined { whole.sums_up(parts) }
  require every part: Part {
    parts.has(part) == any found in findings { found.parts.has(part) }
  }

  require every part in parts {
    any whole in joined { whole.hotel == part.hotel }
  }

  claim prepared.have_the_cheapest(joined)

  prove every part in parts { prepared.is_true(part) }
  prove every address: Address {
    if prepared.needs_part(address) {
      any part in parts { part.cheapest == address }
    }
  } by {
    thread = address.shard % findings.size
    prove prepared.are_findings(thread, findings[thread])
  }

  prove every whole in joined {
    if whole.cheapest is some(address) { prepared.needs_part(address) }
  } by {
    if whole.cheapest is some(found) { has_a_cheapest(prepared, found) }
  }
}

// Says that the hotel of an offer has a cheapest one, which is in a whole lane just if that offer
// is.
spec fn Search.has_cheapest_beside(self, address: Address) -> Bool {
  any best: Address {
    @is_cheapest(best)
      and @hotel_at(best)?.id == @hotel_at(address)?.id
      and @is_whole(best) == @is_whole(address)
  }
}

proof fn has_a_cheapest(prepared: Search, address: Address) {
  require prepared.qualifies(address)
  claim prepared.has_cheapest_beside(address)
  decreases (address.shard, address.offer, address.lane)

  prove every other: Address {
    if other < address
        and prepared.qualifies(other)
        and prepared.hotel_at(other)?.id == prepared.hotel_at(address)?.id {
      prepared.has_cheapest_beside(address)
    }
  } by {
    comes_in_order(prepared, other, address)
    has_a_cheapest(prepared, other)
  }
}

// The number of whole hotels that match in the shards of the threads from `first` up to `end`.
spec fn Search.matches_for(self, first: Int, end: Int) -> Int {
  range_list(0, @index.shards.size)
    .sum(number => if first <= number % max(1, @thread_count()) < end {
      @whole_matches(number)
    } else {
      0
    })
}

proof fn counts_split_hotels(prepared: Search, joined: [Part], total: Int) {
  spec matching = joined.filter(whole => whole.cheapest is not none)

  require prepared.are_joined(joined)
  require total == prepared.matches_for(0, prepared.thread_count()) + matching.size

  claim prepared.is_total(total)

  ids = matching.map(whole => whole.hotel)
  prove every address: Address {
    if prepared.qualifies(address) and not prepared.is_whole(address) {
      any id in ids { prepared.hotel_at(address)?.id == id }
    }
  } by {
    has_a_cheapest(prepared, address)
  }

  prove prepared.are_split_matches(ids)
}

proof fn ignores_threads(a: Search, b: Search, page: Page) {
  require identical(a.index, b.index),
    a.demands == b.demands,
    identical(a.sponsors, b.sponsors),
    identical(a.pager, b.pager)
  require a.query.order == b.query.order,
    a.query.limits() == b.query.limits(),
    b.is_answered_by(page)
  claim a.is_answered_by(page)

  prove every address: Address {
    a.qualifies(address) == b.qualifies(address) and a.hotel_at(address) == b.hotel_at(address)
  }

  prove every candidate: Candidate { a.is_due(candidate) == b.is_due(candidate) }
  prove every shown: List<Candidate> {
    if b.is_made_of(page, shown) { a.is_made_of(page, shown) }
  }

  prove every ids: List<Int> {
    if b.are_split_matches(ids) { a.are_split_matches(ids) }
  }
}

proof fn has_one_answer(prepared: Search, a: Page, b: Page) {
  require prepared.is_answered_by(a), prepared.is_answered_by(b)
  claim a.hits == b.hits and a.total == b.total and a.next == b.next

  have_one_total(prepared, prepared, a.total, b.total)
  prove every x: List<Candidate> {
    every y: List<Candidate> {
      if prepared.is_next_page(x) and prepared.is_next_page(y) { x == y }
    }
  } by {
    page_is_unique(prepared.query.limits(), x, y, x + y)
  }

  prove every shown: List<Candidate> {
    every x: Seen {
      every y: Seen {
        if prepared.is_seen_after(shown, x) and prepared.is_seen_after(shown, y) { x == y }
      }
    }
  } by {
    same_members_sorted(x.ids, y.ids, (i, j) => i < j)
  }
}

spec fn Search.asks_the_same_as(self, other: Search) -> Bool {
  identical(@index, other.index) and @demands == other.demands
}

proof fn have_one_total(first: Search, second: Search, a: Int, b: Int) {
  require first.asks_the_same_as(second), first.is_total(a), second.is_total(b)
  claim a == b

  prove every id: Int { first.is_split_match(id) == second.is_split_match(id) }
  prove every x: List<Int> {
    every y: List<Int> {
      if first.are_split_matches(x) and second.are_split_matches(y) { x.size == y.size }
    }
  } by {
    have_one_size(x, y)
  }
}
