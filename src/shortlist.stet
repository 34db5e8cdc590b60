// Keeps the few candidates in a stream that could get onto the page.
//
// A candidate that doesn't make the page among some hotels can't make it among more of them: either
// its chain's places or the whole page stay filled by better ones. So a thread only has to keep the
// page that its own shards would make.

import ./limits { Limits, count_in, is_last_of, stays_fair }
import ./ranking { Candidate, Rank, is_ranked }
import ./sponsors { unsponsored }

// Candidates are appended until there's a second page's worth, and then cut back to one page. That
// leaves bars, which turn most of the later ones away at once.
pub type Shortlist {
  pub readonly limits: Limits,
  candidates: List<Candidate> = [],
  bar: Rank? = none,                   // The last rank on a full page.
  chain_bars: Map<Int, Rank> = Map(),  // The last rank of each full chain.
  dropped: Candidate? = none,          // One of those that the last cut left out.
  last_cut: ProofOnly<List<Candidate>> = proof_only([]),
}
  claim @limits.allow(@last_cut) and every kept in @last_cut { @candidates.has(kept) }
  claim if @bar is some(bar) {
    @last_cut.size == @limits.page_size and every kept in @last_cut { not bar.is_before(kept.rank) }
  }
  claim every chain, bar in @chain_bars {
    count_in(@last_cut, chain) >= @limits.chain_limit and is_last_of(chain, @last_cut, bar)
  }
  claim if @dropped is some(loser) {
    @limits.crowds_out(@last_cut, loser.rank, loser.hotel.chain)
  } else {
    @last_cut.size == 0
  }
  claim every method { @limits == old @limits }

pub spec fn Shortlist.holds(self, candidate: Candidate) -> Bool {
  @candidates.has(candidate) or @dropped == candidate
}

// Says that a candidate is on the list, or that those on it are sure to keep it off the page.
pub spec fn Shortlist.covers(self, candidate: Candidate) -> Bool {
  @holds(candidate) or @limits.crowds_out(@last_cut, candidate.rank, candidate.hotel.chain)
}

pub fn Shortlist.new(limits: Limits) -> Shortlist { Shortlist { limits } }

// No hotel with a higher key than this can get onto the page, unless it's sponsored.
pub inline fn Shortlist.highest_key(self) -> Int {
  claim every other: Candidate {
    if other.rank.billing == unsponsored and other.rank.key > result { @covers(other) }
  }

  bar = @bar else return Int.max_value()
  if bar.billing == unsponsored { bar.key } else { Int.min_value() }
}

// Returns false if a candidate can't get onto the page, whatever is added later.
pub inline fn Shortlist.has_room_for(self, rank: Rank, chain: Int?) -> Bool {
  claim every other: Candidate {
    if other.rank == rank and other.hotel.chain == chain { result or @covers(other) }
  }

  if @bar is some(bar) and bar.is_before(rank) { return false }
  not (chain is some(id) and @chain_bars.get(id) is some(bar) and bar.is_before(rank))
}

// Each hotel may be added only once.
pub fn Shortlist.add(edit self, candidate: Candidate) {
  claim every other: Candidate {
    if other == candidate or (old self).covers(other) { @covers(other) }
  }

  claim every other: Candidate {
    if @holds(other) { other == candidate or (old self).holds(other) }
  }

  @candidates.push(candidate)
  if @candidates.size / 2 < @limits.page_size { return }

  (@candidates, @dropped) = @page()
  @last_cut = proof_only(@candidates)
  @chain_bars = @limits.full_chains(@candidates)
  @bar = if @candidates.size == @limits.page_size { @candidates.last()?.rank } else { none }
}

pub fn Shortlist.add_all(edit self, candidates: [Candidate]) {
  claim every other: Candidate {
    if candidates.has(other) or (old self).covers(other) { @covers(other) }
  }

  claim every other: Candidate {
    if @holds(other) { candidates.has(other) or (old self).holds(other) }
  }

  for candidate in candidates { @add(candidate) }
}

// Returns the page that the candidates so far make, best first, and a candidate that didn't make
// it, if any didn't. Bars turn candidates away only after a cut, and every cut drops one.
pub fn Shortlist.page(edit self) -> (List<Candidate>, Candidate?) {
  claim @limits.allow(result.0) and every shown in result.0 { (old self).holds(shown) }
  claim every other: Candidate {
    if (old self).covers(other) { @limits.is_fair_to(result.0, other) }
  }

  claim if result.1 is some(loser) {
    (old self).holds(loser) and @limits.crowds_out(result.0, loser.rank, loser.hotel.chain)
  } else {
    result.0.size >= old @candidates.size and every other: Candidate {
      if (old self).covers(other) { result.0.has(other) }
    }
  }

  @candidates.sort_with((a, b) => a.rank.is_before(b.rank))
  page = @limits.fill_page(@candidates)
  proof stays_fair(@limits, @last_cut, page)
  loser = first_left_off(page, @candidates) else @dropped
  (page, loser)
}

fn first_left_off(page: [Candidate], all: [Candidate]) -> Candidate? {
  proved require is_ranked(page), is_ranked(all), every shown in page { all.has(shown) }
  claim if result is some(loser) {
    all.has(loser) and not page.has(loser)
  } else {
    all.is_prefix_of(page)
  }

  for at, candidate in all {
    if page.get(at) != candidate { return candidate }
  }

  none
}
