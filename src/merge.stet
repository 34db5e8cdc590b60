// Merges the threads' findings into a page.

part of search

// Takes what this search's `scan` returned for each of `threads()`, in that order. It panics if
// it's given anything else.
pub fn Search.merge(self, findings: [Findings]) -> Page {
  require findings.size == @thread_count()
  claim result.keeps_limits_of(@query)
  claim if @are_all_findings(findings) { @is_answered_by(result) }
  claim if @are_all_findings(findings) and @have_all_counts(findings) { @is_counted_by(result) }

  for thread, found in findings {
    if found.stamp != @stamp { panic("merge was given the findings of another search") }
    if found.thread != thread { panic("merge needs each thread's findings, in order") }
  }

  joined = @join_parts(findings)
  tally = @add_up(findings, joined)
  (shown, has_more) = @best_of(findings, joined)
  hits = shown.map(candidate => @hit_of(candidate))
  page = Page {
    hits,
    total: tally.total,
    next: @pager.next_after(shown, @query.limits(), tally.total, has_more),
    counts: tally.counts(@demands),
    catalog: @index.catalog,
  }

  prove @shows(shown, page.hits)
  prove if @are_all_findings(findings) { @is_made_of(page, shown) }
  page
}

// Returns one part for each split hotel that any thread reported on.
fn Search.join_parts(self, findings: [Findings]) -> List<Part> {
  claim if @are_all_findings(findings) { @are_joined(result) }
  claim if @have_all_counts(findings) { @have_the_filters(result) }

  var parts = List<read Part>()
  for found in findings {
    for part in found.parts { parts.push(part) }
  }

  spec all = parts
  joined = join(parts, @index.catalog.size())
  proof if @are_all_findings(findings) { joins_at_cheapest(self, findings, all, joined) }
  proof if @have_all_counts(findings) { joins_the_filters(self, findings, all, joined) }
  joined
}

fn Search.add_up(self, findings: [Findings], joined: [Part]) -> Tally {
  spec is_complete = @are_all_findings(findings) and @are_joined(joined)
  spec has_all_counts =
    @have_all_counts(findings) and @are_joined(joined) and @have_the_filters(joined)
  claim if is_complete { @is_total(result.total) }
  claim every filter: Filter {
    if has_all_counts and result.by_filter.get(filter) is some(count) { @is_tally(filter, count) }
  }

  var tally = Tally.new(@index.catalog.size())
  for done, found in findings {
    invariant if is_complete { tally.total == @matches_for(0, done) }
    invariant tally.by_filter.size == tally_size(@index.catalog.size())
    invariant every filter: Filter {
      if has_all_counts and @is_tallied(filter) {
        tally.by_filter[filter] == @counted_by(0, done, filter)
      }
    }

    tally.merge(found.counts)
  }

  spec unsplit = tally
  for done, whole in joined {
    invariant tally.total == unsplit.total + joined[..done].count(each => each.cheapest is not none)
    invariant tally.by_filter.size == unsplit.by_filter.size
    invariant every filter: Filter {
      if has_all_counts and @is_tallied(filter) {
        tally.by_filter[filter]
          == unsplit.by_filter[filter] + joined[..done].count(each => @adds_to(each, filter))
      }
    }

    tally.add_joined(whole.cheapest is not none, whole.filters, @demands)
  }

  proof if is_complete { counts_split_hotels(self, joined, tally.total) }
  prove every filter: Filter {
    if has_all_counts and @is_tallied(filter) { @is_tally(filter, tally.by_filter[filter]) }
  } by {
    counts_split_additions(self, joined, filter, tally.by_filter[filter])
  }

  tally
}

// Returns the page, and whether it leaves any hotel that matches and hasn't been shown.
fn Search.best_of(self, findings: [Findings], joined: [Part]) -> (List<Candidate>, Bool) {
  spec is_complete = @are_all_findings(findings) and @are_joined(joined)
  claim @query.limits().allow(result.0)
  claim if is_complete { @is_next_page(result.0) }
  claim if is_complete { result.1 == @leaves_any(result.0) }

  var shortlist = Shortlist.new(@query.limits())
  for done, found in findings {
    invariant shortlist.limits == @query.limits() and if is_complete { @has_only_due(shortlist) }
    invariant every earlier in findings[..done] {
      every other in earlier.best { shortlist.covers(other) }
    }

    shortlist.add_all(found.best)
  }

  for done, whole in joined {
    invariant shortlist.limits == @query.limits() and if is_complete { @has_only_due(shortlist) }
    invariant every found in findings {
      every other in found.best { shortlist.covers(other) }
    }

    invariant every earlier in joined[..done] {
      every other: Candidate {
        if earlier.cheapest == other.address and @is_due(other) { shortlist.covers(other) }
      }
    }

    if whole.cheapest is some(address) { @consider(address, edit shortlist) }
  }

  (page, left_off) = shortlist.page()
  proof if is_complete { covers_all(self, findings, page) }
  proof if is_complete { knows_what_is_left(self, findings, page) }
  (page, left_off is not none or findings.any(found => found.left_off is not none))
}

inline fn Search.hit_of(self, candidate: Candidate) -> Hit {
  Address { shard, offer, lane } = candidate.address
  Hit {
    hotel: candidate.hotel,
    offer: @index.shards[shard].offer_id(lane, offer),
    price: @index.shards[shard].prices.get(offer),
  }
}
