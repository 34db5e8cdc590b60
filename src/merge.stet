// Merges the threads' findings into a page.

part of search

// Takes what this search's `scan` returned for each of `threads()`, in that order. It panics if
// it's given anything else.
pub fn Search.merge(self, findings: [Findings]) -> Page {
  require findings.size == @thread_count()
  claim result.keeps_limits_of(@query)
  claim if @are_all_findings(findings) { @is_answered_by(result) }

  for thread, found in findings {
    if found.stamp != @stamp { panic("merge was given the findings of another search") }
    if found.thread != thread { panic("merge needs each thread's findings, in order") }
  }

  joined = @join_parts(findings)
  tally = @add_up(findings, joined)
  shown = @best_of(findings, joined)
  hits = shown.map(candidate => @hit_of(candidate))
  page = Page {
    hits,
    total: tally.total,
    next: @next_after(shown, tally.total),
    counts: tally.counts(@demands),
    catalog: @index.catalog,
  }

  prove @shows(shown, page.hits)
  prove if @are_all_findings(findings) { @is_made_of(page, shown) }
  page
}

fn Search.next_after(self, shown: [Candidate], total: Int) -> Text? {
  cursor_after(@cursor, shown, total, @query.limits())?.encode(@fingerprint)
}

// Returns one part for each split hotel that any thread reported on.
fn Search.join_parts(self, findings: [Findings]) -> List<Part> {
  claim if @are_all_findings(findings) { @are_joined(result) }

  var parts = List<read Part>()
  for found in findings {
    for part in found.parts { parts.push(part) }
  }

  spec all = parts
  joined = join(parts, @index.catalog.size())
  proof if @are_all_findings(findings) { joins_at_cheapest(self, findings, all, joined) }
  joined
}

fn Search.add_up(self, findings: [Findings], joined: [Part]) -> Tally {
  spec is_complete = @are_all_findings(findings) and @are_joined(joined)
  claim if is_complete { @is_total(result.total) }

  var tally = Tally.new(@index.catalog.size())
  for done, found in findings {
    invariant if is_complete { tally.total == @matches_for(0, done) }

    tally.merge(found.counts)
  }

  spec unsplit = tally.total
  for done, whole in joined {
    invariant tally.total == unsplit + joined[..done].count(each => each.cheapest is not none)

    tally.add_joined(whole.cheapest is not none, whole.filters, @demands)
  }

  proof if is_complete { counts_split_hotels(self, joined, tally.total) }
  tally
}

fn Search.best_of(self, findings: [Findings], joined: [Part]) -> List<Candidate> {
  spec is_complete = @are_all_findings(findings) and @are_joined(joined)
  claim @query.limits().allow(result)
  claim if is_complete { @is_next_page(result) }

  var shortlist = Shortlist.new(@query.limits())
  for done, found in findings {
    invariant shortlist.limits == @query.limits() and if is_complete { @has_only_due(shortlist) }
    invariant every earlier in findings[..done] {
      every other in earlier.best { shortlist.covers(other) }
    }

    shortlist.add_all(found.best)
  }

  for done, whole in joined {
    invariant shortlist.limits == @query.limits() and if is_complete { @has_only_due(shortlist) }
    invariant every found in findings {
      every other in found.best { shortlist.covers(other) }
    }

    invariant every earlier in joined[..done] {
      every other: Candidate {
        if earlier.cheapest == other.address and @is_due(other) { shortlist.covers(other) }
      }
    }

    if whole.cheapest is some(address) { @consider(address, edit shortlist) }
  }

  page = shortlist.page()
  proof if is_complete { covers_all(self, findings, page) }
  page
}

inline fn Search.hit_of(self, candidate: Candidate) -> Hit {
  Address { shard, offer, lane } = candidate.address
  Hit {
    hotel: candidate.hotel,
    offer: @index.shards[shard].offer_id(lane, offer),
    price: @index.shards[shard].prices.get(offer),
  }
}
