// Reads a query's cursor and writes the next one, for either kind of paging. The rest of a search
// is the same for both.

import ./catalog { Choices }
import ./cursor { Cursor, cursor_after }
import ./fingerprint { Fingerprint }
import ./hotel_prints { fingerprint_of }
import ./index { Index }
import ./limits { Limits }
import ./problem { Problem }
import ./ranking { Candidate, Rank }
import ./search { Query }
import ./seen { Seen }
import ./sponsors { Sponsors }

// What the earlier pages showed.
pub type History =
  | ordinary(Cursor?)  // How far they got through the order, or none before the first page.
  | live(Seen)         // Their hotels' ids.

// Neither fingerprint covers the page's limits, so those may change from one page to the next.
pub data Pager {
  history: History,
  cursor_print: Fingerprint,  // Covers what has to stay the same for a cursor to be accepted.
  query_print: Fingerprint,   // Covers that, and the sponsors even if a cursor doesn't.
}

pub fn Pager.new(index: Index, query: Query, choices: Choices, sponsors: Sponsors) -> Pager
    fails Problem {
  if query.live {
    Pager.live(index, query, choices, sponsors)
  } else {
    Pager.ordinary(index, query, choices, sponsors)
  }
}

fn Pager.ordinary(index: Index, query: Query, choices: Choices, sponsors: Sponsors) -> Pager
    fails Problem {
  print = ordinary_print(index.shares.current, query, choices, sponsors)
  var start: Cursor? = none
  if query.after is some(text) {
    // Earlier versions took another fingerprint of offers that share a hotel, an id and a price.
    // Visitors may still hold their cursors, so those are accepted too.
    former = ordinary_print(index.shares.former, query, choices, sponsors)
    start = Cursor.decode(text, print, sponsors)
      else Cursor.decode(text, former, sponsors)
      else fail :wrong_cursor
  }

  Pager { history: :ordinary(start), cursor_print: print, query_print: print }
}

fn Pager.live(index: Index, query: Query, choices: Choices, sponsors: Sponsors) -> Pager
    fails Problem {
  print = live_print(index, query, choices)
  var shown = Seen.new(), query_print = print
  if query.after is some(text) { shown = Seen.decode(text, print) else fail :wrong_cursor }
  sponsors.add_to(edit query_print)
  Pager { history: :live(shown), cursor_print: print, query_print }
}

pub inline fn Pager.has_shown(self, rank: Rank, chain: Int?) -> Bool {
  match @history {
    :ordinary(start) => start is some(earlier) and earlier.progress.has_shown(rank, chain)
    :live(shown) => shown.has(rank.hotel)
  }
}

// Returns the cursor that follows a page, or none if that's the last. An ordinary cursor counts
// down from the total. A live search's total may change, so that goes by `has_more`.
pub fn Pager.next_after(
  self,
  page: [Candidate],
  limits: Limits,
  total: Int,
  has_more: Bool,
) -> Text? {
  match @history {
    :ordinary(start) => cursor_after(start, page, total, limits)?.encode(@cursor_print)
    :live(shown) => {
      if not has_more { return none }
      shown.plus(page.map(candidate => candidate.hotel.id)).encode(@cursor_print)
    }
  }
}

// An ordinary cursor holds ranks, so it goes with the hotels, the offers and the sponsors.
pub fn ordinary_print(
  shares: u64,
  query: Query,
  choices: Choices,
  sponsors: Sponsors,
) -> Fingerprint {
  var print = with_query(fingerprint_of(shares), query, choices)
  sponsors.add_to(edit print)
  print
}

// A live cursor holds only ids, so it goes with any index that has the same groups.
pub fn live_print(index: Index, query: Query, choices: Choices) -> Fingerprint {
  with_query(index.catalog.fingerprint, query, choices)
}

fn with_query(site: Fingerprint, query: Query, choices: Choices) -> Fingerprint {
  var print = site
  print.add(Int(query.order))
  print.add(query.prices.min)
  print.add(query.prices.max)
  choices.add_to(edit print)
  print
}
