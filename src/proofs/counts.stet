// Shows that the threads' counts add up to the answer's.

part of search

// The number of whole hotels that count for a filter in the shards of the threads from `first` up
// to `end`.
spec fn Search.counted_by(self, first: Int, end: Int, filter: Filter) -> Int {
  range_list(0, @index.shards.size)
    .sum(number => if first <= number % max(1, @thread_count()) < end {
      @whole_count(number, filter)
    } else {
      0
    })
}

spec fn Search.lists_no_others(self, part: Part) -> Bool {
  every filter in part.filters { @is_split_counted(part.hotel, filter) }
}

// Says that some part lists each filter that a lane of a split hotel counts for.
spec fn Search.are_listed(self, number: Int, lane: Lane, parts: [Part]) -> Bool {
  every filter: Filter {
    if @is_tallied(filter) and @counted_at(number, lane, filter) is some(id) {
      any part in parts { part.hotel == id and part.filters.has(filter) }
    }
  }
}

// Says that these have the counts that a thread should find.
pub spec fn Search.has_counts(self, thread: Int, found: Findings) -> Bool {
  opaque

  (every filter: Filter {
    if @is_tallied(filter) {
      found.counts.count(filter) == @counted_by(thread, thread + 1, filter)
    }
  })
    and (every part in found.parts { @lists_no_others(part) })
    and every number: Size {
      every lane: Lane {
        if @is_for(thread, number) { @are_listed(number, lane, found.parts) }
      }
    }
}

pub spec fn Search.have_all_counts(self, findings: [Findings]) -> Bool {
  findings.size == @thread_count()
    and every thread, found in findings { @has_counts(thread, found) }
}

// Says that these list just the filters that each split hotel counts for.
spec fn Search.have_the_filters(self, joined: [Part]) -> Bool {
  (every whole in joined {
    @lists_no_others(whole) and whole.filters.all_distinct(filter => filter)
  })
    and every number: Size {
      every lane: Lane { @are_listed(number, lane, joined) }
    }
}

proof fn joins_the_filters(
  prepared: Search,
  findings: [Findings],
  parts: [read Part],
  joined: [Part],
) {
  require prepared.have_all_counts(findings), every whole in joined { whole.sums_up(parts) }
  require every part: Part {
    parts.has(part) == any found in findings { found.parts.has(part) }
  }

  require every part in parts {
    any whole in joined { whole.hotel == part.hotel }
  }

  claim prepared.have_the_filters(joined)

  prove every number in 0..prepared.index.shards.size {
    every lane: Lane { prepared.are_listed(number, lane, joined) }
  } by {
    thread = number % findings.size
    prove prepared.are_listed(number, lane, findings[thread].parts)
  }
}

spec fn Search.adds_to(self, whole: Part, filter: Filter) -> Bool {
  whole.filters.has(filter) and not (whole.cheapest is not none and @demands.would_widen(filter))
}

proof fn counts_split_additions(prepared: Search, joined: [Part], filter: Filter, count: Int) {
  spec added = joined.filter(whole => prepared.adds_to(whole, filter))

  require prepared.are_joined(joined),
    prepared.have_the_filters(joined),
    prepared.is_tallied(filter)
  require count == prepared.counted_by(0, prepared.thread_count(), filter) + added.size

  claim prepared.is_tally(filter, count)

  prove every address: Address {
    if prepared.qualifies(address) and not prepared.is_whole(address) {
      any whole in joined {
        whole.cheapest is not none and prepared.hotel_at(address)?.id == whole.hotel
      }
    }
  } by {
    has_a_cheapest(prepared, address)
  }

  prove every whole in joined {
    (whole.cheapest is not none) == prepared.is_split_match(whole.hotel)
  }

  prove every id: Int {
    if prepared.is_split_counted(id, filter) {
      any whole in joined { whole.hotel == id and whole.filters.has(filter) }
    }
  }

  prove prepared.are_split_additions(added.map(whole => whole.hotel), filter)
}

proof fn count_is_the_total(a: Search, b: Search, page: Page, later: Page, filter: Filter) {
  spec kept = if a.demands.would_widen(filter) { page.total } else { 0 }

  require a.foretells(b, filter), a.demands.kept_by(filter, page.total) == kept
  require a.is_total(page.total),
    a.is_counted_by(page),
    b.is_total(later.total),
    filter < page.counts.size

  claim page.counts[filter] == later.total

  foretells_whole_hotels(a, b, filter, a.index.shards.size)
  prove every before: List<Int> {
    every added: List<Int> {
      every after: List<Int> {
        if a.are_split_matches(before)
            and a.are_split_additions(added, filter)
            and b.are_split_matches(after) {
          after.size == added.size + if a.demands.would_widen(filter) { before.size } else { 0 }
        }
      }
    }
  } by {
    foretells_split_hotels(a, b, filter)
    have_one_size(after, if a.demands.would_widen(filter) { added + before } else { added })
  }
}

spec fn Search.foretells(self, next: Search, filter: Filter) -> Bool {
  identical(@index, next.index)
    and every shard in @index.shards { rules.is_foretold(shard, @demands, next.demands, filter) }
}

proof fn foretells_whole_hotels(a: Search, b: Search, filter: Filter, end: Size) {
  require a.foretells(b, filter), end <= a.index.shards.size
  claim range_list(0, end).sum(number => b.whole_matches(number))
    == range_list(0, end).sum(number => a.whole_count(number, filter))
      + if a.demands.would_widen(filter) {
        range_list(0, end).sum(number => a.whole_matches(number))
      } else {
        0
      }

  if end == 0 { return }
  foretells_whole_hotels(a, b, filter, end - 1)
  foretells_shard(a.index.shards[end - 1], a.index.retired, end - 1, a.demands, b.demands, filter)
}

proof fn foretells_shard(
  shard: Shard,
  retired: [Lanes],
  number: Int,
  before: Demands,
  after: Demands,
  filter: Filter,
) {
  require rules.is_foretold(shard, before, after, filter)
  claim count_lanes(
    lane => shard.whole.has(lane)
      and not is_retired(retired, number, lane)
      and rules.matches(shard, after, lane, none)
  )
    == count_lanes(
      lane => shard.whole.has(lane)
        and not is_retired(retired, number, lane)
        and rules.counts_for(shard, before, lane, filter)
    )
      + if before.would_widen(filter) {
        count_lanes(
          lane => shard.whole.has(lane)
            and not is_retired(retired, number, lane)
            and rules.matches(shard, before, lane, none)
        )
      } else {
        0
      }
}

proof fn foretells_split_hotels(a: Search, b: Search, filter: Filter) {
  require a.foretells(b, filter)
  claim every id: Int {
    b.is_split_match(id)
      == (a.is_split_counted(id, filter)
        or (a.demands.would_widen(filter) and a.is_split_match(id)))
  }

  matches_in_a_lane(a)
  matches_in_a_lane(b)
  prove every number: Size {
    every lane: Lane {
      b.matched_at(number, lane)
        == (a.counted_at(number, lane, filter)
          else if a.demands.would_widen(filter) { a.matched_at(number, lane) } else { none })
    }
  }
}

// The id of a lane's hotel, if that's split and the lane matches.
spec fn Search.matched_at(self, number: Int, lane: Lane) -> Int? {
  shard = try @index.shards.get(number)
  if not @index.is_current(number, lane) { return none }
  if not (shard.split.has(lane) and rules.matches(shard, @demands, lane, none)) { return none }
  shard.hotels.get(lane)?.id
}

proof fn matches_in_a_lane(prepared: Search) {
  claim every id: Int {
    prepared.is_split_match(id) == any number: Size {
      any lane: Lane { prepared.matched_at(number, lane) == id }
    }
  }

  prove every number, shard in prepared.index.shards {
    every lane: Lane {
      every offer: Size {
        if shard.split.has(lane)
            and prepared.index.is_current(number, lane)
            and rules.qualifies(shard, prepared.demands, lane, offer, none)
            and shard.hotels.get(lane) is some(hotel) {
          prepared.is_split_match(hotel.id)
        }
      }
    }
  } by {
    prove prepared.qualifies(Address { shard: number, offer: u32(offer), lane: u16(lane) })
  }
}
