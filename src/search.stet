// Splits a search among threads, and merges what they find into a page.

import parallel
import splitmix
import ./catalog { Catalog, Filter }
import ./counts { Subtotal, Tally }
import ./cursor { Cursor }
import ./demands { Demands }
import ./fingerprint { Fingerprint }
import ./index { Index }
import ./lanes { Lane, Lanes }
import ./limits { Count, Limits }
import ./marks { Tester }
import ./outlook { Outlook }
import ./parts { Part, each_whole }
import ./prices { PriceRange }
import ./problem { Problem }
import ./progress { after_page }
import ./ranking { Candidate, Hit, Order, Rank, rank_of }
import ./scan { Scan }
import ./shard { Shard }
import ./shortlist { Shortlist }

pub data Query {
  chosen: List<Text> = [],             // The filters that the visitor chose, earliest first.
  prices: PriceRange = PriceRange {},  // Offers at other prices are neither shown nor counted.
  order: Order = :best_score,
  after: Text? = none,  // The last page's `next`, or none for the first page.
  page_size: Count = 20,
  // The most hotels of one chain on a page. The others wait for later pages.
  chain_limit: Count = 3,

  // The most threads to split the search among. It changes no answer. They take turns if there
  // aren't that many cores.
  threads: Count = 16,
}

fn Query.limits(self) -> Limits { Limits { page_size: @page_size, chain_limit: @chain_limit } }

pub type Page {
  pub readonly hits: List<Hit>,  // The best comes first.
  pub readonly total: Int,       // The number of hotels on all the pages together.
  pub readonly next: Text?,      // The cursor for the next page, or none if this is the last.
  counts: List<Int>,
  catalog: Frozen<Catalog>,
}

// Returns the `total` that the search would have if this filter were added to the end of `chosen`.
pub fn Page.count(self, filter: Str) -> Int fails Problem { @counts[@catalog.filter(filter)] }

// The page is no longer than the query allows, and has no more hotels of any one chain.
pub spec fn Page.keeps_limits_of(self, query: Query) -> Bool {
  @hits.size <= query.page_size and every chain: Int {
    @hits.count(hit => hit.hotel.chain == chain) <= query.chain_limit
  }
}

// A search whose threads the caller runs: call `scan` for each of `threads()`, and `merge` what
// they find. A server's request needs this, since `search` gets only one core there.
pub type Search {
  index: read Index,
  query: read Query,
  demands: Demands,
  fingerprint: Fingerprint,
  cursor: Cursor?,
}

// What one thread found in its shards. The counts and the candidates leave out split hotels.
pub type Findings { thread: Int, counts: Subtotal, best: List<Candidate>, parts: List<Part> }

pub fn search(index: Index, query: Query) -> Page fails Problem {
  claim if succeeds { result.keeps_limits_of(query) }

  prepared = Search.new(index, query)
  prepared.merge(parallel.map(prepared.threads(), thread => prepared.scan(thread)))
}

pub fn Search.new(index: Index, query: Query) -> Search fails Problem {
  choices = index.catalog.choices(query.chosen)

  // The page's limits aren't part of this, so they may change from one page to the next.
  var print = index.fingerprint
  print.add(Int(query.order))
  print.add(query.prices.min)
  print.add(query.prices.max)
  choices.add_to(edit print)

  var start: Cursor? = none
  if query.after is some(text) { start = Cursor.decode(text, print) else fail :wrong_cursor }

  demands = Demands.new(index.catalog, choices, query.prices)
  Search { index, query, demands, fingerprint: print, cursor: start }
}

inline fn Search.was_shown(self, rank: Rank, chain: Int?) -> Bool {
  @cursor is some(start) and start.progress.has_shown(rank, chain)
}

fn Search.thread_count(self) -> Size { min(@query.threads, @index.shards.size) }

// Returns the numbers to call `scan` with.
pub fn Search.threads(self) -> List<Int> { List.filled_by(@thread_count(), thread => thread) }

// Scans one thread's share of the shards.
pub fn Search.scan(self, thread: Int) -> Findings {
  require 0 <= thread < @thread_count()

  var outlook = Outlook.new(@demands), pass = Scan.new(@demands)
  var tally = Tally.new(@index.catalog.size())
  var shortlist = Shortlist.new(@query.limits()), parts = List<Part>()

  for number in @share_of(thread) {
    shard = @index.shards[number]
    if outlook.survey(shard, @demands, shard.whole) {
      tester = Tester { shard, demands: @demands, outlook }
      pass.run(tester, edit tally)
      @nominate(shard, pass, edit shortlist)
    }

    shard.split.each(lane => {
      if outlook.survey(shard, @demands, Lanes.only(lane)) {
        parts.push(@part_in(lane, Tester { shard, demands: @demands, outlook }, edit pass))
      }
    })
  }

  Findings { thread, counts: tally.subtotal(), best: shortlist.page(), parts }
}

// Returns the numbers of a thread's shards, in the order to scan them.
fn Search.share_of(self, thread: Size) -> List<Size> {
  // A large city's shards are side by side, so dealing them out in turn shares its work.
  var numbers = List<Size>()
  for number in thread..@index.shards.size by @thread_count() { numbers.push(number) }

  // If the hotels were added worst first, then in that order each would get onto the shortlist.
  numbers.sort_by(number => splitmix.mix(u64(number)))
  numbers
}

fn Search.nominate(self, shard: Shard, pass: Scan, edit shortlist: Shortlist) {
  pass.qualifying.each(lane => {
    (hotel, offer) = (shard.hotels[lane], pass.cheapest_offer(lane))
    rank = rank_of(hotel, shard.prices.get(offer), @query.order)
    if shortlist.has_room_for(rank, hotel.chain) and not @was_shown(rank, hotel.chain) {
      shortlist.add(Candidate { rank, hit: hit_at(shard, lane, offer) })
    }
  })
}

// Reports on a lane of a split hotel, which has to be the only one in the tester's outlook.
fn Search.part_in(self, lane: Lane, tester: Tester, edit pass: Scan) -> Part {
  var tally = Tally.new(@index.catalog.size())
  pass.run(tester, edit tally)
  var part = Part { hotel: tester.shard.hotels[lane].id, filters: tally.subtotal().filters() }
  if pass.qualifying.has(lane) {
    part.cheapest = hit_at(tester.shard, lane, pass.cheapest_offer(lane))
  }

  part
}

fn hit_at(shard: Shard, lane: Lane, offer: Size) -> Hit {
  Hit {
    hotel: shard.hotels[lane],
    offer: shard.offer_id(lane, offer),
    price: shard.prices.get(offer),
  }
}

// Takes what this search's `scan` returned for each of `threads()`, in that order.
pub fn Search.merge(self, findings: [Findings]) -> Page {
  require findings.size == @thread_count()
  claim result.keeps_limits_of(@query)

  var tally = Tally.new(@index.catalog.size()), shortlist = Shortlist.new(@query.limits())
  var parts = List<read Part>()
  for thread, found in findings {
    if found.thread != thread { panic("merge needs each thread's findings, in order") }
    tally.merge(found.counts)
    for candidate in found.best { shortlist.add(candidate) }
    for part in found.parts { parts.push(part) }
  }

  each_whole(parts, @index.catalog.size(), (cheapest, filters) => {
    tally.add_joined(cheapest is not none, filters, @demands)
    if cheapest is some(hit) {
      rank = rank_of(hit.hotel, hit.price, @query.order)
      if not @was_shown(rank, hit.hotel.chain) { shortlist.add(Candidate { rank, hit }) }
    }
  })

  shown = shortlist.page()
  Page {
    hits: shown.map(candidate => candidate.hit),
    total: tally.total,
    next: @cursor_after(shown, tally.total)?.encode(@fingerprint),
    counts: tally.counts(@demands),
    catalog: @index.catalog,
  }
}

// Returns none if no hotels are left after this page.
fn Search.cursor_after(self, shown: [Candidate], total: Int) -> Cursor? {
  if shown.is_empty() { return none }
  left = try Count.of((@cursor?.left else total) - shown.size)
  Cursor { left, progress: after_page(@cursor?.progress, shown, @query.limits()) }
}
