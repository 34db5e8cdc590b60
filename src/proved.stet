// Proves the rule about paging, which takes many calls. Nothing here is built into a program.

import ./cursor { Cursor, cursor_after }
import ./limits { Limits, counts_no_more }
import ./progress { Progress, is_waiting }
import ./ranking { Candidate, is_ranked }

// Follows the cursors to the last page, and returns all that the pages showed. `changes` has the
// limits of the first pages, and the rest have the `usual` ones.
pub fn page_through(matches: [Candidate], changes: [Limits], usual: Limits) -> List<Candidate> {
  proved require is_ranked(matches)

  // Paging ends, and by then it has shown every match once, and nothing else.
  claim terminates
  claim every candidate: Candidate { result.count_of(candidate) == Int(matches.has(candidate)) }

  var seen = List<Candidate>(), place: Cursor? = none, number: Size = 0
  loop {
    invariant (place?.left else matches.size) == count_waiting(matches, place?.progress)
    invariant every candidate: Candidate {
      seen.count_of(candidate)
        == Int(matches.has(candidate) and not is_waiting(place?.progress, candidate))
    }

    decreases place?.left else matches.size

    allowed = changes.get(number) else usual
    waiting = still_waiting(matches, place)
    page = allowed.fill_page(waiting)
    proof each_once(page)
    spec before = place?.progress
    proof last_page_has_the_rest(matches, page, before)

    seen.extend(page)
    place = cursor_after(place, page, matches.size, allowed)
    if place is none { return seen }
    proof leaves_the_rest(matches, page, before, place?.progress)
    number += 1
  }
}

fn still_waiting(matches: [Candidate], place: Cursor?) -> List<Candidate> {
  claim result == matches.filter(candidate => is_waiting(place?.progress, candidate))
  claim if is_ranked(matches) { is_ranked(result) }

  matches.filter(
    candidate => not (place?.progress.has_shown(candidate.rank, candidate.hotel.chain) else false)
  )
}

spec fn count_waiting(matches: [Candidate], made: Progress?) -> Int {
  matches.count(candidate => is_waiting(made, candidate))
}

proof fn each_once(page: [Candidate]) {
  require is_ranked(page)
  claim every candidate: Candidate { page.count_of(candidate) == Int(page.has(candidate)) }
}

proof fn leaves_the_rest(
  matches: [Candidate],
  page: [Candidate],
  before: Progress?,
  after: Progress?,
) {
  require is_ranked(matches), is_ranked(page)
  require every shown in page { matches.has(shown) and is_waiting(before, shown) }
  require every other in matches {
    is_waiting(after, other) == (is_waiting(before, other) and not page.has(other))
  }

  claim count_waiting(matches, after) == count_waiting(matches, before) - page.size

  prove every n in 0..=matches.size {
    count_waiting(matches[..n], before)
      == count_waiting(matches[..n], after) + matches[..n].count(other => page.has(other))
  }

  counts_no_more(page, matches, other => page.has(other))
  counts_no_more(matches, page, other => page.has(other))
}

proof fn last_page_has_the_rest(matches: [Candidate], page: [Candidate], before: Progress?) {
  require is_ranked(page), every shown in page { matches.has(shown) and is_waiting(before, shown) }
  claim if count_waiting(matches, before) <= page.size {
    every other in matches {
      if is_waiting(before, other) { page.has(other) }
    }
  }

  counts_no_more(page, matches, other => is_waiting(before, other) and page.has(other))
  prove page.size <= matches.count(other => is_waiting(before, other) and page.has(other))
}
