// Decides which candidates make a page.

import ./ranking { Candidate, Rank }

pub type Count = Int where it >= 1

// The most hotels that a page may have in all, and from any one chain.
pub data Limits { page_size: Count, chain_limit: Count }

// Takes candidates in order until the page is full, and passes over any whose chain is.
pub fn Limits.fill_page(self, ranked: [Candidate]) -> List<Candidate> {
  claim result.size <= @page_size
  claim every chain: Int {
    result.count(shown => shown.hotel.chain == chain) <= @chain_limit
  }

  // The limits never hold back the best candidate, so paging can't stall.
  claim result.first() == ranked.first()

  var page = List<Candidate>(), taken = Map<Int, Int>()
  for at, candidate in ranked {
    invariant page.first() == ranked[..at].first()
    invariant every chain: Int {
      page.count(shown => shown.hotel.chain == chain) == (taken.get(chain) else 0) <= @chain_limit
    }

    if page.size == @page_size { break }
    if candidate.hotel.chain is some(chain) {
      if (taken.get(chain) else 0) == @chain_limit { continue }
      taken.increment(chain)
    }

    page.push(candidate)
  }

  page
}

// Returns the chains that have reached their limit on a page, each with its last rank there.
pub fn Limits.full_chains(self, page: [Candidate]) -> Map<Int, Rank> {
  var full = Map<Int, Rank>(), taken = Map<Int, Int>()
  for candidate in page {
    chain = candidate.hotel.chain else continue
    taken.increment(chain)
    if taken.get(chain) == @chain_limit { full[chain] = candidate.rank }
  }

  full
}
