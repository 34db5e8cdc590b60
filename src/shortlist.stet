// Keeps the few candidates in a stream that could get onto the page.
//
// A candidate that doesn't make the page among some hotels can't make it among more of them: either
// its chain's places or the whole page stay filled by better ones. So a thread only has to keep the
// page that its own shards would make.

import ./limits { Limits }
import ./ranking { Candidate, Rank }

// Candidates are appended until there's a second page's worth, and then cut back to one page. That
// leaves bars, which turn most of the later ones away at once.
pub type Shortlist {
  limits: Limits,
  candidates: List<Candidate> = [],
  bar: Rank? = none,                   // The last rank on a full page.
  chain_bars: Map<Int, Rank> = Map(),  // The last rank of each full chain.
}

pub fn Shortlist.new(limits: Limits) -> Shortlist { Shortlist { limits } }

// No hotel with a higher key than this can get onto the page.
pub inline fn Shortlist.highest_key(self) -> Int { @bar?.key else Int.max_value() }

// Returns false if a hotel with this rank can't get onto the page, whatever is added later.
pub inline fn Shortlist.has_room_for(self, rank: Rank, chain: Int?) -> Bool {
  if @bar is some(bar) and bar.is_before(rank) { return false }
  not (chain is some(id) and @chain_bars.get(id) is some(bar) and bar.is_before(rank))
}

// Each hotel may be added only once.
pub fn Shortlist.add(edit self, candidate: Candidate) {
  @candidates.push(candidate)
  if @candidates.size / 2 < @limits.page_size { return }

  @candidates = @page()
  @chain_bars = @limits.full_chains(@candidates)
  if @candidates.size == @limits.page_size { @bar = @candidates[@candidates.size - 1].rank }
}

// Returns the page that the candidates so far make, best first.
pub fn Shortlist.page(edit self) -> List<Candidate> {
  @candidates.sort_with((a, b) => a.rank.is_before(b.rank))
  @limits.fill_page(@candidates)
}
