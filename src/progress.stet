// Records which hotels the pages so far have shown.
//
// One rank isn't enough, because a page passes over the hotels of a full chain. But each chain's
// hotels are shown in order, so it takes just one more rank for each chain that has been held back.

import ./limits { Limits }
import ./ranking { Candidate, Rank }

pub data Progress {
  frontier: Rank,                     // The furthest rank that has been shown.
  held_back: Map<Int, Rank> = Map(),  // For a chain that's behind the frontier, how far it has got.
}

pub inline fn Progress.has_shown(self, rank: Rank, chain: Int?) -> Bool {
  not @mark_of(chain).is_before(rank)
}

inline fn Progress.mark_of(self, chain: Int?) -> Rank {
  if chain is some(id) and @held_back.get(id) is some(mark) { mark } else { @frontier }
}

// Returns the progress after one more page. `earlier` is none if that was the first.
pub fn after_page(earlier: Progress?, page: [Candidate], limits: Limits) -> Progress {
  require page.size > 0

  // The page passed over nothing up to its last rank, except in the chains that it filled.
  last = page[page.size - 1].rank
  var progress = earlier else Progress { frontier: last }
  progress.frontier = later_of(progress.frontier, last)
  for _, edit mark in progress.held_back { mark = later_of(mark, last) }
  for chain, mark in limits.full_chains(page) { progress.held_back[chain] = mark }

  // Forgetting the chains that have caught up keeps a cursor short.
  frontier = progress.frontier
  progress.held_back.retain((_, mark) => mark != frontier)
  progress
}

fn later_of(a: Rank, b: Rank) -> Rank {
  if a.is_before(b) { b } else { a }
}
