// Splits a search among threads, and merges what they find into a page.

part thread, merge
part promises/answer, promises/pages, promises/paging, promises/live_paging
part promises/choosing, promises/sponsoring
part proofs/search, proofs/counts, proofs/paging, proofs/live_paging, proofs/sponsoring

import parallel
import splitmix
import xxh
import ./catalog { Catalog, Filter }
import ./counts { Subtotal, Tally, tally_size }
import ./cursor { Cursor, cursor_after }
import ./demands { Demands }
import ./fingerprint { Fingerprint }
import ./hotel_order { are_hotels_in_order, may_follow }
import ./index { Index }
import ./lanes { Lane, LaneList, Lanes, count_lanes, counts_one_lane, lane_count }
import ./limits { Count, Limits, page_is_unique, stays_crowded_out, stays_fair }
import ./marks { Tester }
import ./outlook { Outlook }
import ./pager { Pager, live_print, ordinary_print }
import ./parts { Part, join }
import ./prices { PriceRange }
import ./problem { Problem }
import ./progress { is_waiting }
import ./promises/rules
import ./ranking { Address, Candidate, Hit, Order, Rank, key_of }
import ./scan { Scan }
import ./seen { Seen }
import ./shard { Hotel, Shard }
import ./shortlist { Shortlist }
import ./sponsors { Sponsors }
import ./stock { is_retired }

pub data Query {
  chosen: List<Text> = [],             // The filters that the visitor chose, earliest first.
  prices: PriceRange = PriceRange {},  // Offers at other prices are neither shown nor counted.
  order: Order = :best_score,
  after: Text? = none,  // The last page's `next`, or none for the first page.
  page_size: Count = 20,
  // The most hotels of one chain on a page. The others wait for later pages.
  chain_limit: Count = 3,

  // The most threads to split the search among. It changes no answer. They take turns if there
  // aren't that many cores.
  threads: Count = 16,

  // Asks for a cursor that still works once the hotels and offers have changed. It names every
  // hotel that has been shown, so it grows with each page.
  live: Bool = false,

  // The ids of hotels to put before the others, in this order. They still have to match, and keep
  // to the page's limits.
  sponsored: List<Int> = [],
}

fn Query.limits(self) -> Limits { Limits { page_size: @page_size, chain_limit: @chain_limit } }

pub type Page {
  pub readonly hits: List<Hit>,  // The best comes first.
  pub readonly total: Int,       // The number of hotels on all the pages together.
  pub readonly next: Text?,      // The cursor for the next page, or none if this is the last.
  counts: List<Int>,
  catalog: Frozen<Catalog>,
}

// Returns the `total` that the search would have if this filter were added to the end of `chosen`.
pub fn Page.count(self, filter: Str) -> Int fails Problem { @counts[@catalog.filter(filter)] }

// The page is no longer than the query allows, and has no more hotels of any one chain.
pub spec fn Page.keeps_limits_of(self, query: Query) -> Bool {
  @hits.size <= query.page_size and every chain: Int {
    @hits.count(hit => hit.hotel.chain == chain) <= query.chain_limit
  }
}

// A search whose threads the caller runs: call `scan` for each of `threads()`, and `merge` what
// they find. A server's request needs this, since `search` gets only one core there.
pub type Search {
  index: read Index,
  query: read Query,
  demands: Demands,
  sponsors: Sponsors,
  pager: Pager,
  stamp: Fingerprint,  // Covers all that a thread's findings depend on.
}
  claim @sponsors.follow(@query.sponsored)
  claim if @pager.history is :ordinary(some(start)) { start.progress.is_billed_by(@sponsors) }

// What one thread found in its shards. The counts and the candidates leave out split hotels.
pub type Findings {
  stamp: Fingerprint,
  thread: Int,
  counts: Subtotal,
  best: List<Candidate>,
  // A hotel that hasn't been shown, and isn't among the best, if there is one.
  left_off: Candidate?,
  parts: List<Part>,
}

pub fn search(index: Index, query: Query) -> Page fails Problem {
  claim if succeeds { result.keeps_limits_of(query) }
  claim if Search.new(index, query) returns prepared {
    succeeds and prepared.is_answered_by(result) and prepared.is_counted_by(result)
  }

  prepared = Search.new(index, query)
  prepared.merge(parallel.map(prepared.threads(), thread => prepared.scan(thread)))
}

pub fn Search.new(index: Index, query: Query) -> Search fails Problem {
  // A first page is refused just if one of its filters is unknown.
  claim if query.after is none { succeeds == index.catalog.has_all(query.chosen) }
  claim if succeeds {
    identical(result.index, index)
      and result.query == query
      and result.demands.prices == query.prices
      and (result.pager.history is :live(_)) == query.live
      and (result.pager.history is :ordinary(some(_)))
        == (query.after is not none and not query.live)
      and (query.after is not none or result.is_first_page())
  }

  // The terms are those that the choices ask for. `rules.terms_mean_the_choices` spells that out.
  claim if succeeds and index.catalog.numbers_of(query.chosen) returns filters {
    result.demands.follow(filters, index.catalog.groups)
  }

  // A cursor that was written for this search is accepted, and reads back.
  claim if query.after is some(text)
      and index.catalog.choices(query.chosen) returns made
      and Sponsors.new(query.sponsored) returns listed {
    every written: Cursor {
      if not query.live
          and written.is_written_as(text, ordinary_print(index.shares.current, query, made, listed))
          and written.progress.is_billed_by(listed) {
        succeeds and result.pager.history == :ordinary(written)
      }
    }
  }

  claim if query.live
      and query.after is some(text)
      and index.catalog.choices(query.chosen) returns made {
    every written: Seen {
      if written.is_written_as(text, live_print(index, query, made)) {
        succeeds and result.pager.history == :live(written)
      }
    }
  }

  choices = index.catalog.choices(query.chosen)
  sponsors = Sponsors.new(query.sponsored)
  pager = Pager.new(index, query, choices, sponsors)
  demands = Demands.new(index.catalog, choices, query.prices)
  stamp = stamp_of(pager.query_print, index, query)
  Search { index, query, demands, sponsors, pager, stamp }
}

// Adds what a pager's fingerprint may leave out.
fn stamp_of(query_print: Fingerprint, index: Index, query: Query) -> Fingerprint {
  var stamp = query_print
  stamp.add(Int.wrap(index.shares.current))
  stamp.add(Int.wrap(index.arrangement.value))
  for count in [query.page_size, query.chain_limit, query.threads] { stamp.add(count) }
  if query.after is some(text) { stamp.add(Int.wrap(xxh.xxh64(text))) }
  stamp
}

// Each thread has a tally and a shortlist to set up and merge, so more than eight are only worth
// having if each gets several shards.
fn Search.thread_count(self) -> Size {
  shards = @index.shards.size
  min(@query.threads, max(min(shards, 8), shards / 24 * 4))
}

// Returns the numbers to call `scan` with.
pub fn Search.threads(self) -> List<Int> { List.filled_by(@thread_count(), thread => thread) }
