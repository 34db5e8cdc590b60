// Splits a search among threads, and merges what they find into a page.

import parallel
import splitmix
import xxh
import ./catalog { Catalog, Filter }
import ./counts { Subtotal, Tally }
import ./cursor { Cursor, cursor_after }
import ./demands { Demands }
import ./fingerprint { Fingerprint }
import ./index { Index }
import ./lanes { Lane, LaneList, Lanes }
import ./limits { Count, Limits }
import ./marks { Tester }
import ./outlook { Outlook }
import ./parts { Part, join }
import ./prices { PriceRange }
import ./problem { Problem }
import ./ranking { Address, Candidate, Hit, Order, Rank, key_of }
import ./scan { Scan }
import ./shortlist { Shortlist }

pub data Query {
  chosen: List<Text> = [],             // The filters that the visitor chose, earliest first.
  prices: PriceRange = PriceRange {},  // Offers at other prices are neither shown nor counted.
  order: Order = :best_score,
  after: Text? = none,  // The last page's `next`, or none for the first page.
  page_size: Count = 20,
  // The most hotels of one chain on a page. The others wait for later pages.
  chain_limit: Count = 3,

  // The most threads to split the search among. It changes no answer. They take turns if there
  // aren't that many cores.
  threads: Count = 16,
}

fn Query.limits(self) -> Limits { Limits { page_size: @page_size, chain_limit: @chain_limit } }

pub type Page {
  pub readonly hits: List<Hit>,  // The best comes first.
  pub readonly total: Int,       // The number of hotels on all the pages together.
  pub readonly next: Text?,      // The cursor for the next page, or none if this is the last.
  counts: List<Int>,
  catalog: Frozen<Catalog>,
}

// Returns the `total` that the search would have if this filter were added to the end of `chosen`.
pub fn Page.count(self, filter: Str) -> Int fails Problem { @counts[@catalog.filter(filter)] }

// The page is no longer than the query allows, and has no more hotels of any one chain.
pub spec fn Page.keeps_limits_of(self, query: Query) -> Bool {
  @hits.size <= query.page_size and every chain: Int {
    @hits.count(hit => hit.hotel.chain == chain) <= query.chain_limit
  }
}

// A search whose threads the caller runs: call `scan` for each of `threads()`, and `merge` what
// they find. A server's request needs this, since `search` gets only one core there.
pub type Search {
  index: read Index,
  query: read Query,
  demands: Demands,
  fingerprint: Fingerprint,  // Covers what a cursor depends on.
  stamp: Fingerprint,        // Covers what a thread's findings depend on, which is more.
  cursor: Cursor?,
}

// What one thread found in its shards. The counts and the candidates leave out split hotels.
pub type Findings {
  stamp: Fingerprint,
  thread: Int,
  counts: Subtotal,
  best: List<Candidate>,
  parts: List<Part>,
}

pub fn search(index: Index, query: Query) -> Page fails Problem {
  claim if succeeds { result.keeps_limits_of(query) }

  prepared = Search.new(index, query)
  prepared.merge(parallel.map(prepared.threads(), thread => prepared.scan(thread)))
}

pub fn Search.new(index: Index, query: Query) -> Search fails Problem {
  choices = index.catalog.choices(query.chosen)

  // The page's limits aren't part of this, so they may change from one page to the next.
  var print = index.fingerprint
  print.add(Int(query.order))
  print.add(query.prices.min)
  print.add(query.prices.max)
  choices.add_to(edit print)

  var start: Cursor? = none
  if query.after is some(text) { start = Cursor.decode(text, print) else fail :wrong_cursor }

  demands = Demands.new(index.catalog, choices, query.prices)
  Search {
    index,
    query,
    demands,
    fingerprint: print,
    stamp: stamp_of(print, index, query),
    cursor: start,
  }
}

// Adds what a search's fingerprint leaves out.
fn stamp_of(print: Fingerprint, index: Index, query: Query) -> Fingerprint {
  var stamp = print
  stamp.add(Int.wrap(index.arrangement.value))
  for count in [query.page_size, query.chain_limit, query.threads] { stamp.add(count) }
  if query.after is some(text) { stamp.add(Int.wrap(xxh.xxh64(text))) }
  stamp
}

inline fn Search.was_shown(self, rank: Rank, chain: Int?) -> Bool {
  @cursor is some(start) and start.progress.has_shown(rank, chain)
}

// Each thread has a tally and a shortlist to set up and merge, so more than eight are only worth
// having if each gets several shards.
fn Search.thread_count(self) -> Size {
  shards = @index.shards.size
  min(@query.threads, max(min(shards, 8), shards / 24 * 4))
}

// Returns the numbers to call `scan` with.
pub fn Search.threads(self) -> List<Int> { List.filled_by(@thread_count(), thread => thread) }

// Scans one thread's share of the shards.
pub fn Search.scan(self, thread: Int) -> Findings {
  require 0 <= thread < @thread_count()

  var outlook = Outlook.new(@demands), pass = Scan.new(@demands)
  var tally = Tally.new(@index.catalog.size()), lanes = LaneList.new()
  var shortlist = Shortlist.new(@query.limits()), parts = List<Part>()

  for number in @share_of(thread) {
    shard = @index.shards[number]
    if outlook.survey(shard, @demands, shard.whole) {
      tester = Tester.new(shard, @demands, outlook)
      pass.run(tester, edit tally)
      @nominate(number, pass, edit lanes, edit shortlist)
    }

    if shard.split.is_empty() { continue }
    lanes.set(shard.split)
    for lane in lanes.all() {
      if outlook.survey(shard, @demands, Lanes.only(lane)) {
        parts.push(@part_in(number, lane, Tester.new(shard, @demands, outlook), edit pass))
      }
    }
  }

  Findings { stamp: @stamp, thread, counts: tally.subtotal(), best: shortlist.page(), parts }
}

// Returns the numbers of a thread's shards, in the order to scan them.
fn Search.share_of(self, thread: Size) -> List<Size> {
  // A large city's shards are side by side, so dealing them out in turn shares its work.
  var numbers = List<Size>()
  for number in thread..@index.shards.size by @thread_count() { numbers.push(number) }

  // If the hotels were added worst first, then in that order each would get onto the shortlist.
  numbers.sort_by(number => splitmix.mix(u64(number)))
  numbers
}

// Offers the shortlist the hotels that a pass found in a shard. `lanes` is scratch space.
simd fn Search.nominate(
  self,
  number: Size,
  pass: Scan,
  edit lanes: LaneList,
  edit shortlist: Shortlist,
) {
  if pass.qualifying.is_empty() { return }
  (shard, order, highest) = (@index.shards[number], @query.order, shortlist.highest_key())
  lanes.set(pass.qualifying)
  if order is :lowest_price { lanes.retain(lane => shard.lowest_prices[lane] <= highest) }
  if order is not :best_score {
    for lane in lanes.all() { shard.prefetch_price(lane, pass.cheapest_offer(lane)) }
  }

  lanes.retain(lane => key_of(shard, lane, pass.cheapest_offer(lane), order) <= highest)

  for lane in lanes.all() { shard.hotels.prefetch(lane) }
  for lane in lanes.all() {
    candidate = @candidate_at(cheapest_in(number, lane, pass))
    (rank, chain) = (candidate.rank, candidate.hotel.chain)
    if shortlist.has_room_for(rank, chain) and not @was_shown(rank, chain) {
      shortlist.add(candidate)
    }
  }
}

// Reports on a lane of a split hotel, which has to be the only one in the tester's outlook.
fn Search.part_in(self, number: Size, lane: Lane, tester: Tester, edit pass: Scan) -> Part {
  var tally = Tally.new(@index.catalog.size())
  pass.run(tester, edit tally)
  var part = Part { hotel: tester.shard.hotels[lane].id, filters: tally.subtotal().filters() }
  if pass.qualifying.has(lane) { part.cheapest = cheapest_in(number, lane, pass) }

  part
}

inline fn cheapest_in(shard: Size, lane: Lane, pass: Scan) -> Address {
  Address { shard, offer: u32(pass.cheapest_offer(lane)), lane: u16(lane) }
}

inline fn Search.candidate_at(self, address: Address) -> Candidate {
  shard = @index.shards[address.shard]
  hotel = shard.hotels[address.lane]
  key = key_of(shard, address.lane, address.offer, @query.order)
  Candidate { rank: Rank { key, hotel: hotel.id }, hotel, address }
}

inline fn Search.hit_of(self, candidate: Candidate) -> Hit {
  Address { shard, offer, lane } = candidate.address
  Hit {
    hotel: candidate.hotel,
    offer: @index.shards[shard].offer_id(lane, offer),
    price: @index.shards[shard].prices.get(offer),
  }
}

// Takes what this search's `scan` returned for each of `threads()`, in that order. It panics if
// it's given anything else.
pub fn Search.merge(self, findings: [Findings]) -> Page {
  require findings.size == @thread_count()
  claim result.keeps_limits_of(@query)

  var tally = Tally.new(@index.catalog.size()), shortlist = Shortlist.new(@query.limits())
  var parts = List<read Part>()
  for thread, found in findings {
    if found.stamp != @stamp { panic("merge was given the findings of another search") }
    if found.thread != thread { panic("merge needs each thread's findings, in order") }
    tally.merge(found.counts)
    for candidate in found.best { shortlist.add(candidate) }
    for part in found.parts { parts.push(part) }
  }

  for whole in join(parts, @index.catalog.size()) {
    tally.add_joined(whole.cheapest is not none, whole.filters, @demands)
    if whole.cheapest is some(address) {
      candidate = @candidate_at(address)
      if not @was_shown(candidate.rank, candidate.hotel.chain) { shortlist.add(candidate) }
    }
  }

  shown = shortlist.page()
  Page {
    hits: shown.map(candidate => @hit_of(candidate)),
    total: tally.total,
    next: cursor_after(@cursor, shown, tally.total, @query.limits())?.encode(@fingerprint),
    counts: tally.counts(@demands),
    catalog: @index.catalog,
  }
}
