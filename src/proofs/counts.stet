// Shows that the threads' counts add up to the answer's.

part of search

// The number of whole hotels that count for a filter in the shards of the threads from `first` up
// to `end`.
spec fn Search.counted_by(self, first: Int, end: Int, filter: Filter) -> Int {
  range_list(0, @index.shards.size)
    .sum(number => if first <= number % max(1, @thread_count()) < end {
      @whole_count(number, filter)
    } else {
      0
    })
}

spec fn Search.lists_no_others(self, part: Part) -> Bool {
  every filter in part.filters { @is_split_counted(part.hotel, filter) }
}

// Says that some part lists each filter that a lane of a split hotel counts for.
spec fn Search.are_listed(self, number: Int, lane: Lane, parts: [Part]) -> Bool {
  every filter: Filter {
    if @is_tallied(filter) and @counted_at(number, lane, filter) is some(id) {
      any part in parts { part.hotel == id and part.filters.has(filter) }
    }
  }
}

// Says that these have the counts that a thread should find.
pub spec fn Search.has_counts(self, thread: Int, found: Findings) -> Bool {
  opaque

  (every filter: Filter {
    if @is_tallied(filter) {
      found.counts.count(filter) == @counted_by(thread, thread + 1, filter)
    }
  })
    and (every part in found.parts { @lists_no_others(part) })
    and every number: Size {
      every lane: Lane {
        if @is_for(thread, number) { @are_listed(number, lane, found.parts) }
      }
    }
}

pub spec fn Search.have_all_counts(self, findings: [Findings]) -> Bool {
  findings.size == @thread_count()
    and every thread, found in findings { @has_counts(thread, found) }
}

// Says that these list just the filters that each split hotel counts for.
spec fn Search.have_the_filters(self, joined: [Part]) -> Bool {
  (every whole in joined {
    @lists_no_others(whole) and whole.filters.all_distinct(filter => filter)
  })
    and every number: Size {
      every lane: Lane { @are_listed(number, lane, joined) }
    }
}

proof fn joins_the_filters(
  prepared: Search,
  findings: [Findings],
  parts: [read Part],
  joined: [Part],
) {
  require prepared.have_all_counts(findings), every whole in joined { whole.sums_up(parts) }
  require every part: Part {
    parts.has(part) == any found in findings { found.parts.has(part) }
  }

  require every part in parts {
    any whole in joined { whole.hotel == part.hotel }
  }

  claim prepared.have_the_filters(joined)

  prove every part in parts { prepared.lists_no_others(part) }
  prove every number in 0..prepared.index.shards.size {
    every lane: Lane { prepared.are_listed(number, lane, joined) }
  } by {
    thread = number % findings.size
    unfold prepared.has_counts(thread, findings[thread])
    prove prepared.are_listed(number, lane, findings[thread].parts)
  }
}

spec fn Search.adds_to(self, whole: Part, filter: Filter) -> Bool {
  whole.filters.has(filter) and not (whole.cheapest is not none and @demands.would_widen(filter))
}

proof fn counts_split_additions(prepared: Search, joined: [Part], filter: Filter, count: Int) {
  spec added = joined.filter(whole => prepared.adds_to(whole, filter))

  require prepared.are_joined(joined),
    prepared.have_the_filters(joined),
    prepared.is_tallied(filter)
  require count == prepared.counted_by(0, prepared.thread_count(), filter) + added.size

  claim prepared.is_tally(filter, count)

  prove every address: Address {
    if prepared.qualifies(address) and not prepared.is_whole(address) {
      any whole in joined {
        whole.cheapest is not none and prepared.hotel_at(address)?.id == whole.hotel
      }
    }
  } by {
    has_a_cheapest(prepared, address)
  }

  prove every whole in joined {
    (whole.cheapest is not none) == prepared.is_split_match(whole.hotel)
  }

  prove every id: Int {
    if prepared.is_split_counted(id, filter) {
      any whole in joined { whole.hotel == id and whole.filters.has(filter) }
    }
  }

  prove prepared.are_split_additions(added.map(whole => whole.hotel), filter)
}
