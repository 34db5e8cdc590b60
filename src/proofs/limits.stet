// Shows that some candidates make only one page, and that more candidates never make room on it.

part of limits

proof fn ranked_by_neighbors(ranked: [Candidate]) {
  require every at in 1..ranked.size { ranked[at - 1].rank.is_before(ranked[at].rank) }
  claim is_ranked(ranked)

  if ranked.size > 1 { ranked_by_neighbors(ranked[..ranked.size - 1]) }
}

// The same candidates make the same page, whatever order they're found in.
pub proof fn page_is_unique(limits: Limits, a: [Candidate], b: [Candidate], all: [Candidate]) {
  require limits.is_page_of(a, all), limits.is_page_of(b, all)
  claim a == b

  prove every shown in a { b.has(shown) } by {
    stays_crowded_out(limits, b, a, shown.rank, shown.hotel.chain)
  }

  prove every shown in b { a.has(shown) } by {
    stays_crowded_out(limits, a, b, shown.rank, shown.hotel.chain)
  }
}

// A page can stand in for all the candidates that it was made from.
pub proof fn stays_fair(limits: Limits, earlier: [Candidate], later: [Candidate]) {
  require limits.allow(earlier), limits.allow(later)
  require every rival in earlier { limits.is_fair_to(later, rival) }
  claim every other: Candidate {
    if limits.is_fair_to(earlier, other) { limits.is_fair_to(later, other) }
  } by {
    if not earlier.has(other) {
      stays_crowded_out(limits, earlier, later, other.rank, other.hotel.chain)
    }
  }
}

// What one page crowds out, so does any that its hotels have competed for.
pub proof fn stays_crowded_out(
  limits: Limits,
  earlier: [Candidate],
  later: [Candidate],
  rank: Rank,
  chain: Int?,
) {
  require limits.allow(earlier), limits.allow(later), limits.crowds_out(earlier, rank, chain)
  require every rival in earlier { limits.is_fair_to(later, rival) }

  claim limits.crowds_out(later, rank, chain)

  if limits.crowds_out(later, rank, chain) { return }
  if earlier.size >= limits.page_size and every rival in earlier { rival.rank.is_before(rank) } {
    page_stays_full(limits, earlier, later, rank)
  } else if chain is some(id) {
    chain_stays_full(earlier, later, rank, id)
  }
}

// Each hotel that has lost its place has lost it to a better one of its own chain.
proof fn page_stays_full(limits: Limits, earlier: [Candidate], later: [Candidate], rank: Rank) {
  require limits.allow(earlier), limits.allow(later), limits.crowds_out(earlier, rank, none)
  require every rival in earlier { limits.is_fair_to(later, rival) }

  claim limits.crowds_out(later, rank, none)

  if limits.crowds_out(later, rank, none) { return }
  better = later.filter(shown => shown.rank.is_before(rank))
  prove every rival in earlier {
    earlier.count(shown => quota_of(shown) == quota_of(rival))
      <= better.count(shown => quota_of(shown) == quota_of(rival))
  } by {
    if rival.hotel.chain is some(id) and limits.crowds_out(later, rank, id) {
      prove earlier.count(shown => quota_of(shown) == quota_of(rival)) == count_in(earlier, id)
    } else {
      counts_no_more(earlier, better, shown => quota_of(shown) == quota_of(rival))
    }
  }

  is_no_longer(earlier, better)
}

// Hotels compete for a chain's places if they have the same quota. An independent one has its own.
spec fn quota_of(candidate: Candidate) -> (Int?, Rank?) {
  (candidate.hotel.chain, if candidate.hotel.chain is none { candidate.rank } else { none })
}

proof fn chain_stays_full(earlier: [Candidate], later: [Candidate], rank: Rank, chain: Int) {
  require is_ranked(earlier), count_in(later, chain) <= count_in(earlier, chain)
  require every rival in earlier {
    if rival.hotel.chain == chain { later.has(rival) and rival.rank.is_before(rank) }
  }

  claim count_in(later, chain) == count_in(earlier, chain)
  claim every shown in later {
    if shown.hotel.chain == chain { shown.rank.is_before(rank) }
  }

  counts_no_more(earlier, later, shown => shown.hotel.chain == chain and shown.rank.is_before(rank))
}

proof fn counts_no_more(few: [Candidate], many: [Candidate], counts: fn(Candidate) -> Bool) {
  require is_ranked(few),
    every each in few {
      if counts(each) { many.has(each) }
    }

  claim few.count(counts) <= many.count(counts)

  if few.last() is some(last) {
    counts_no_more(
      few[..few.size - 1],
      if many.find(last) is some(at) { many.without(at) } else { many },
      counts,
    )
  }
}

proof fn is_no_longer(few: [Candidate], many: [Candidate]) {
  require every rival in few {
    few.count(shown => quota_of(shown) == quota_of(rival))
      <= many.count(shown => quota_of(shown) == quota_of(rival))
  }

  claim few.size <= many.size

  if few.last() is some(last)
      and many.find_where(shown => quota_of(shown) == quota_of(last)) is some(at) {
    is_no_longer(few[..few.size - 1], many.without(at))
  }
}
