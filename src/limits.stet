// Decides which candidates make a page.

part proofs/limits

import ./ranking { Candidate, Rank, is_ranked }

pub type Count = Int where it >= 1

// The most hotels that a page may have in all, and from any one chain.
pub data Limits { page_size: Count, chain_limit: Count }

pub spec fn count_in(page: [Candidate], chain: Int) -> Int {
  page.count(shown => shown.hotel.chain == chain)
}

// Says that better hotels have taken all of a page's places, or all of a chain's places there.
pub spec fn Limits.crowds_out(self, page: [Candidate], rank: Rank, chain: Int?) -> Bool {
  (page.size >= @page_size and every shown in page { shown.rank.is_before(rank) })
    or (chain is some(id) and count_in(page, id) >= @chain_limit and every shown in page {
      if shown.hotel.chain == id { shown.rank.is_before(rank) }
    })
}

// Says that a candidate is on a page, unless better hotels have crowded it out.
pub spec fn Limits.is_fair_to(self, page: [Candidate], candidate: Candidate) -> Bool {
  page.has(candidate) or @crowds_out(page, candidate.rank, candidate.hotel.chain)
}

// Says that a page is in order, and keeps both limits.
pub spec fn Limits.allow(self, page: [Candidate]) -> Bool {
  is_ranked(page)
    and page.size <= @page_size
    and every chain: Int { count_in(page, chain) <= @chain_limit }
}

// Says that a page has the best of some candidates that the limits allow, in order.
pub spec fn Limits.is_page_of(self, page: [Candidate], candidates: [Candidate]) -> Bool {
  @allow(page)
    and (every shown in page { candidates.has(shown) })
    and every candidate in candidates { @is_fair_to(page, candidate) }
}

// Takes candidates in order until the page is full, and passes over any whose chain is.
pub fn Limits.fill_page(self, ranked: [Candidate]) -> List<Candidate> {
  require every at in 1..ranked.size { ranked[at - 1].rank.is_before(ranked[at].rank) }
  claim is_ranked(ranked) and @is_page_of(result, ranked)
  claim terminates

  // The limits never hold back the best candidate, so paging can't stall.
  claim result.first() == ranked.first()

  proof ranked_by_neighbors(ranked)
  var page = List<Candidate>(), taken = Map<Int, Int>()
  page.reserve(min(@page_size, ranked.size))
  for at, candidate in ranked {
    invariant page.first() == ranked[..at].first()
    invariant every chain: Int { count_in(page, chain) == (taken.get(chain) else 0) }
    invariant @is_page_of(page, ranked[..at])

    if page.size == @page_size { break }
    if candidate.hotel.chain is some(chain) {
      if (taken.get(chain) else 0) == @chain_limit { continue }
      taken.increment(chain)
    }

    page.push(candidate)
  }

  page
}

// Returns the chains that have reached their limit on a page, each with its last rank there.
pub fn Limits.full_chains(self, page: [Candidate]) -> Map<Int, Rank> {
  claim every chain: Int { result.has(chain) == (count_in(page, chain) >= @chain_limit) }
  claim if @allow(page) {
    every chain, rank in result { is_last_of(chain, page, rank) }
  }

  var full = Map<Int, Rank>(), taken = Map<Int, Int>()
  for at, candidate in page {
    invariant every chain: Int { (taken.get(chain) else 0) == count_in(page[..at], chain) }
    invariant every chain: Int {
      full.has(chain) == (count_in(page[..at], chain) >= @chain_limit)
    }

    invariant if @allow(page) {
      every chain, rank in full { is_last_of(chain, page[..at], rank) }
    }

    chain = candidate.hotel.chain else continue
    taken.increment(chain)
    if taken.get(chain) == @chain_limit { full[chain] = candidate.rank }
  }

  full
}

// Says that a chain's last hotel on a page has this rank.
pub spec fn is_last_of(chain: Int, page: [Candidate], rank: Rank) -> Bool {
  (any shown in page { shown.hotel.chain == chain and shown.rank == rank })
    and every shown in page {
      if shown.hotel.chain == chain { not rank.is_before(shown.rank) }
    }
}
