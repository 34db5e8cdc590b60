// Records which hotels the pages so far have shown.
//
// One rank isn't enough, because a page passes over the hotels of a full chain. But each chain's
// hotels are shown in order, so it takes just one more rank for each chain that has been held back.

import ./limits { Limits }
import ./ranking { Candidate, Rank }
import ./sponsors { Sponsors }

pub data Progress {
  frontier: Rank,                     // The furthest rank that has been shown.
  held_back: Map<Int, Rank> = Map(),  // For a chain that's behind the frontier, how far it has got.
}

pub inline fn Progress.has_shown(self, rank: Rank, chain: Int?) -> Bool {
  not @mark_of(chain).is_before(rank)
}

inline fn Progress.mark_of(self, chain: Int?) -> Rank {
  if chain is some(id) and @held_back.get(id) is some(mark) { mark } else { @frontier }
}

pub spec fn Progress.is_billed_by(self, sponsors: Sponsors) -> Bool {
  @frontier.is_billed_by(sponsors) and every _, mark in @held_back { mark.is_billed_by(sponsors) }
}

// Says that no page has shown a candidate yet. `progress` is none before the first page.
pub spec fn is_waiting(progress: Progress?, candidate: Candidate) -> Bool {
  not (progress is some(made) and made.has_shown(candidate.rank, candidate.hotel.chain))
}

// Returns the progress after one more page. `earlier` is none if that was the first.
pub fn after_page(earlier: Progress?, page: [Candidate], limits: Limits) -> Progress {
  require page.size > 0

  // Exactly the page's hotels are added to those that have been shown.
  claim if limits.allow(page) and every shown in page { is_waiting(earlier, shown) } {
    every other: Candidate {
      if not is_waiting(earlier, other) or limits.is_fair_to(page, other) {
        is_waiting(result, other) == (is_waiting(earlier, other) and not page.has(other))
      }
    }
  }

  claim every sponsors: Sponsors {
    if limits.allow(page)
        and (earlier?.is_billed_by(sponsors) else true)
        and page.all(shown => shown.rank.is_billed_by(sponsors)) {
      result.is_billed_by(sponsors)
    }
  }

  // The page passed over nothing up to its last rank, except in the chains that it filled.
  advance(earlier, page[page.size - 1].rank, limits.full_chains(page))
}

// Moves each full chain to its own rank, and every other hotel's mark at least as far as `last`.
fn advance(earlier: Progress?, last: Rank, full: Map<Int, Rank>) -> Progress {
  claim every chain: Int? {
    result.mark_of(chain)
      == if chain is some(id) and full.get(id) is some(mark) {
        mark
      } else {
        later_of(earlier?.mark_of(chain) else last, last)
      }
  }

  var progress = earlier else Progress { frontier: last }
  progress.frontier = later_of(progress.frontier, last)
  for _, edit mark in progress.held_back { mark = later_of(mark, last) }
  spec moved = progress.held_back

  for chain, mark in full {
    invariant every id: Int {
      progress.held_back.get(id)
        == if full.has(id) and not _rest.has(id) { full.get(id) } else { moved.get(id) }
    }

    progress.held_back[chain] = mark
  }

  // Forgetting the chains that have caught up keeps a cursor short.
  frontier = progress.frontier
  progress.held_back.retain((_, mark) => mark != frontier)
  progress
}

fn later_of(a: Rank, b: Rank) -> Rank {
  if a.is_before(b) { b } else { a }
}
