// Splits a search among threads, and merges what they find into a page.

part answer, promises, proofs/search

import parallel
import splitmix
import xxh
import ./catalog { Catalog, Filter }
import ./counts { Subtotal, Tally }
import ./cursor { Cursor, cursor_after }
import ./demands { Demands }
import ./fingerprint { Fingerprint }
import ./hotel_order { are_hotels_in_order, may_follow }
import ./index { Index }
import ./lanes { Lane, LaneList, Lanes, count_lanes }
import ./limits { Count, Limits, page_is_unique, stays_fair }
import ./marks { Tester }
import ./outlook { Outlook }
import ./parts { Part, join }
import ./prices { PriceRange }
import ./problem { Problem }
import ./progress { is_waiting }
import ./ranking { Address, Candidate, Hit, Order, Rank, key_of }
import ./rules
import ./scan { Scan }
import ./shard { Hotel }
import ./shortlist { Shortlist }

pub data Query {
  chosen: List<Text> = [],             // The filters that the visitor chose, earliest first.
  prices: PriceRange = PriceRange {},  // Offers at other prices are neither shown nor counted.
  order: Order = :best_score,
  after: Text? = none,  // The last page's `next`, or none for the first page.
  page_size: Count = 20,
  // The most hotels of one chain on a page. The others wait for later pages.
  chain_limit: Count = 3,

  // The most threads to split the search among. It changes no answer. They take turns if there
  // aren't that many cores.
  threads: Count = 16,
}

fn Query.limits(self) -> Limits { Limits { page_size: @page_size, chain_limit: @chain_limit } }

pub type Page {
  pub readonly hits: List<Hit>,  // The best comes first.
  pub readonly total: Int,       // The number of hotels on all the pages together.
  pub readonly next: Text?,      // The cursor for the next page, or none if this is the last.
  counts: List<Int>,
  catalog: Frozen<Catalog>,
}

// Returns the `total` that the search would have if this filter were added to the end of `chosen`.
pub fn Page.count(self, filter: Str) -> Int fails Problem { @counts[@catalog.filter(filter)] }

// The page is no longer than the query allows, and has no more hotels of any one chain.
pub spec fn Page.keeps_limits_of(self, query: Query) -> Bool {
  @hits.size <= query.page_size and every chain: Int {
    @hits.count(hit => hit.hotel.chain == chain) <= query.chain_limit
  }
}

// A search whose threads the caller runs: call `scan` for each of `threads()`, and `merge` what
// they find. A server's request needs this, since `search` gets only one core there.
pub type Search {
  index: read Index,
  query: read Query,
  demands: Demands,
  fingerprint: Fingerprint,  // Covers what a cursor depends on.
  stamp: Fingerprint,        // Covers what a thread's findings depend on, which is more.
  cursor: Cursor?,
}

// What one thread found in its shards. The counts and the candidates leave out split hotels.
pub type Findings {
  stamp: Fingerprint,
  thread: Int,
  counts: Subtotal,
  best: List<Candidate>,
  parts: List<Part>,
}

pub fn search(index: Index, query: Query) -> Page fails Problem {
  claim if succeeds { result.keeps_limits_of(query) }
  claim if Search.new(index, query) returns prepared {
    succeeds and prepared.is_answered_by(result)
  }

  prepared = Search.new(index, query)
  prepared.merge(parallel.map(prepared.threads(), thread => prepared.scan(thread)))
}

pub fn Search.new(index: Index, query: Query) -> Search fails Problem {
  choices = index.catalog.choices(query.chosen)

  // The page's limits aren't part of this, so they may change from one page to the next.
  var print = index.fingerprint
  print.add(Int(query.order))
  print.add(query.prices.min)
  print.add(query.prices.max)
  choices.add_to(edit print)

  var start: Cursor? = none
  if query.after is some(text) { start = Cursor.decode(text, print) else fail :wrong_cursor }

  demands = Demands.new(index.catalog, choices, query.prices)
  Search {
    index,
    query,
    demands,
    fingerprint: print,
    stamp: stamp_of(print, index, query),
    cursor: start,
  }
}

// Adds what a search's fingerprint leaves out.
fn stamp_of(print: Fingerprint, index: Index, query: Query) -> Fingerprint {
  var stamp = print
  stamp.add(Int.wrap(index.arrangement.value))
  for count in [query.page_size, query.chain_limit, query.threads] { stamp.add(count) }
  if query.after is some(text) { stamp.add(Int.wrap(xxh.xxh64(text))) }
  stamp
}

inline fn Search.was_shown(self, rank: Rank, chain: Int?) -> Bool {
  @cursor is some(start) and start.progress.has_shown(rank, chain)
}

// Each thread has a tally and a shortlist to set up and merge, so more than eight are only worth
// having if each gets several shards.
fn Search.thread_count(self) -> Size {
  shards = @index.shards.size
  min(@query.threads, max(min(shards, 8), shards / 24 * 4))
}

// Returns the numbers to call `scan` with.
pub fn Search.threads(self) -> List<Int> { List.filled_by(@thread_count(), thread => thread) }

// Scans one thread's share of the shards.
pub fn Search.scan(self, thread: Int) -> Findings {
  require 0 <= thread < @thread_count()
  claim @are_findings(thread, result)

  var work = Workspace { outlook: Outlook.new(@demands), pass: Scan.new(@demands) }
  var tally = Tally.new(@index.catalog.size())
  var shortlist = Shortlist.new(@query.limits()), parts = List<Part>()

  share = @share_of(thread)
  for done, number in share {
    invariant tally.total == share[..done].sum(each => @whole_matches(each))
    invariant every other: Candidate {
      if share[..done].has(other.address.shard) and @is_whole(other.address) and @is_due(other) {
        shortlist.covers(other)
      }
    }

    invariant every address: Address {
      if share[..done].has(address.shard) and @needs_part(address) {
        any part in parts { part.cheapest == address }
      }
    }

    @scan_whole(number, edit work, edit tally, edit shortlist)
    @scan_split(number, edit work, edit parts)
  }

  Findings { stamp: @stamp, thread, counts: tally.subtotal(), best: shortlist.page(), parts }
}

// The scratch space that a thread uses for shard after shard.
data Workspace { outlook: Outlook, pass: Scan, lanes: LaneList = LaneList.new() }

// Counts and ranks the hotels that have all of their offers in a shard.
fn Search.scan_whole(
  self,
  number: Size,
  edit work: Workspace,
  edit tally: Tally,
  edit shortlist: Shortlist,
) {
  proved require @has_only_due(shortlist)
  claim @has_taken_in(number, old shortlist, shortlist)
  claim tally.total == old tally.total + @whole_matches(number)

  shard = @index.shards[number]
  if not work.outlook.survey(shard, @demands, shard.whole) { return }
  work.pass.run(Tester.new(shard, @demands, work.outlook), edit tally)
  @nominate(number, work.pass, edit work.lanes, edit shortlist)
}

// Reports on each of a shard's lanes that has part of a split hotel.
fn Search.scan_split(self, number: Size, edit work: Workspace, edit parts: List<Part>) {
  claim (old parts).is_prefix_of(parts) and every part in parts[old parts.size..] { @is_true(part) }
  claim every address: Address {
    if address.shard == number and @needs_part(address) {
      any part in parts { part.cheapest == address }
    }
  }

  shard = @index.shards[number]
  proof cheapest_is_first(self)
  if shard.split.is_empty() { return }

  var lanes = LaneList.new()
  lanes.set(shard.split)
  for done, lane in lanes.all() {
    invariant every address: Address {
      if address.shard == number and lanes.all()[..done].has(address.lane) and @is_first(address) {
        any part in parts { part.cheapest == address }
      }
    }

    if @part_in(number, lane, edit work) is some(part) { parts.push(part) }
  }
}

// Returns the numbers of a thread's shards, in the order to scan them.
fn Search.share_of(self, thread: Size) -> List<Size> {
  require thread < @thread_count()
  claim result.sum(number => @whole_matches(number)) == @matches_for(thread, thread + 1)
  claim every number: Size {
    result.has(number) == (number < @index.shards.size and @is_for(thread, number))
  }

  // A large city's shards are side by side, so dealing them out in turn shares its work.
  count = @thread_count()
  var numbers = List<Size>
    .filled_by(@index.shards.size, number => number)
    .filter(number => number % count == thread)

  // If the hotels were added worst first, then in that order each would get onto the shortlist.
  numbers.sort_by(number => splitmix.mix(u64(number)))
  numbers
}

// Offers the shortlist the hotels that a pass found in a shard. `lanes` is scratch space.
simd fn Search.nominate(
  self,
  number: Size,
  pass: Scan,
  edit lanes: LaneList,
  edit shortlist: Shortlist,
) {
  proved require number < @index.shards.size, @has_only_due(shortlist)
  proved require pass.has_scanned(@index.shards[number], @demands, @index.shards[number].whole)
  claim @has_taken_in(number, old shortlist, shortlist)

  proof finds_the_due(self, number, pass)
  if pass.qualifying.is_empty() { return }
  @list_contenders(number, pass, shortlist.highest_key(), edit lanes)

  for lane in lanes.all() { @index.shards[number].hotels.prefetch(lane) }
  for done, lane in lanes.all() {
    invariant every other: Candidate {
      if (old shortlist).covers(other)
          or (other.address.shard == number
            and lanes.all()[..done].has(other.address.lane)
            and @is_due(other)) {
        shortlist.covers(other)
      }
    }

    @consider(cheapest_in(number, lane, pass), edit shortlist)
  }
}

// Sets `lanes` to those that a pass found, apart from any whose key is above `highest`.
inline fn Search.list_contenders(
  self,
  number: Size,
  pass: Scan,
  highest: Int,
  edit lanes: LaneList,
) {
  proved require number < @index.shards.size
  claim every lane in lanes.all() { pass.qualifying.has(lane) }
  claim every other: Candidate {
    if is_found(other.address, number, pass) and @is_due(other) and other.rank.key <= highest {
      lanes.all().has(other.address.lane)
    }
  }

  (shard, order) = (@index.shards[number], @query.order)
  prove shard.has_sound_lanes()
  prove every other: Candidate {
    if is_found(other.address, number, pass) and @is_due(other) {
      key_of(shard, other.address.lane, other.address.offer, order) == other.rank.key
        and (order is not :lowest_price
          or shard.lowest_prices[other.address.lane] <= other.rank.key)
    }
  }

  lanes.set(pass.qualifying)
  if order is :lowest_price { lanes.retain(lane => shard.lowest_prices[lane] <= highest) }
  if order is not :best_score {
    for lane in lanes.all() { shard.prefetch_price(lane, pass.cheapest_offer(lane)) }
  }

  prove every other: Candidate {
    if is_found(other.address, number, pass) and @is_due(other) and other.rank.key <= highest {
      lanes.all().has(other.address.lane)
    }
  }

  lanes.retain(lane => key_of(shard, lane, pass.cheapest_offer(lane), order) <= highest)
}

// Offers the shortlist a hotel with its cheapest qualifying offer, unless it has been shown.
inline fn Search.consider(self, address: Address, edit shortlist: Shortlist) {
  claim shortlist.limits == old shortlist.limits
  claim if @is_cheapest(address) and @has_only_due(old shortlist) { @has_only_due(shortlist) }
  claim every other: Candidate {
    if (old shortlist).covers(other) or (other.address == address and @is_due(other)) {
      shortlist.covers(other)
    }
  }

  candidate = @candidate_at(address)
  (rank, chain) = (candidate.rank, candidate.hotel.chain)
  if shortlist.has_room_for(rank, chain) and not @was_shown(rank, chain) {
    shortlist.add(candidate)
  }
}

// Reports on a lane of a split hotel. It returns none if the lane can't count for anything.
fn Search.part_in(self, number: Size, lane: Lane, edit work: Workspace) -> Part? {
  proved require @index.shards.get(number) is some(shard) and shard.split.has(lane)
  claim if result is some(part) { @is_true(part) }
  claim every address: Address {
    if address.shard == number and address.lane == lane and @is_first(address) {
      result is some(part) and part.cheapest == address
    }
  }

  shard = @index.shards[number]
  if not work.outlook.survey(shard, @demands, Lanes.only(lane)) { return none }

  var tally = Tally.new(@index.catalog.size())
  work.pass.run(Tester.new(shard, @demands, work.outlook), edit tally)
  var part = Part { hotel: shard.hotels[lane].id, filters: tally.subtotal().filters() }
  if work.pass.qualifying.has(lane) { part.cheapest = cheapest_in(number, lane, work.pass) }

  part
}

inline fn cheapest_in(shard: Size, lane: Lane, pass: Scan) -> Address {
  Address { shard, offer: u32(pass.cheapest_offer(lane)), lane: u16(lane) }
}

inline fn Search.candidate_at(self, address: Address) -> Candidate {
  claim result.address == address and @describes(result)

  shard = @index.shards[address.shard]
  hotel = shard.hotels[address.lane]
  key = key_of(shard, address.lane, address.offer, @query.order)
  Candidate { rank: Rank { key, hotel: hotel.id }, hotel, address }
}

inline fn Search.hit_of(self, candidate: Candidate) -> Hit {
  Address { shard, offer, lane } = candidate.address
  Hit {
    hotel: candidate.hotel,
    offer: @index.shards[shard].offer_id(lane, offer),
    price: @index.shards[shard].prices.get(offer),
  }
}

// Takes what this search's `scan` returned for each of `threads()`, in that order. It panics if
// it's given anything else.
pub fn Search.merge(self, findings: [Findings]) -> Page {
  require findings.size == @thread_count()
  claim result.keeps_limits_of(@query)
  claim if @are_all_findings(findings) { @is_answered_by(result) }

  for thread, found in findings {
    if found.stamp != @stamp { panic("merge was given the findings of another search") }
    if found.thread != thread { panic("merge needs each thread's findings, in order") }
  }

  joined = @join_parts(findings)
  tally = @add_up(findings, joined)
  shown = @best_of(findings, joined)
  hits = shown.map(candidate => @hit_of(candidate))
  page = Page {
    hits,
    total: tally.total,
    next: @next_after(shown, tally.total),
    counts: tally.counts(@demands),
    catalog: @index.catalog,
  }

  prove @shows(shown, page.hits)
  prove if @are_all_findings(findings) { @is_made_of(page, shown) }
  page
}

fn Search.next_after(self, shown: [Candidate], total: Int) -> Text? {
  cursor_after(@cursor, shown, total, @query.limits())?.encode(@fingerprint)
}

// Returns one part for each split hotel that any thread reported on.
fn Search.join_parts(self, findings: [Findings]) -> List<Part> {
  claim if @are_all_findings(findings) { @are_joined(result) }

  var parts = List<read Part>()
  for found in findings {
    for part in found.parts { parts.push(part) }
  }

  spec all = parts
  joined = join(parts, @index.catalog.size())
  proof if @are_all_findings(findings) { joins_at_cheapest(self, findings, all, joined) }
  joined
}

fn Search.add_up(self, findings: [Findings], joined: [Part]) -> Tally {
  spec is_complete = @are_all_findings(findings) and @are_joined(joined)
  claim if is_complete { @is_total(result.total) }

  var tally = Tally.new(@index.catalog.size())
  for done, found in findings {
    invariant if is_complete { tally.total == @matches_for(0, done) }

    tally.merge(found.counts)
  }

  spec unsplit = tally.total
  for done, whole in joined {
    invariant tally.total == unsplit + joined[..done].count(each => each.cheapest is not none)

    tally.add_joined(whole.cheapest is not none, whole.filters, @demands)
  }

  proof if is_complete { counts_split_hotels(self, joined, tally.total) }
  tally
}

fn Search.best_of(self, findings: [Findings], joined: [Part]) -> List<Candidate> {
  spec is_complete = @are_all_findings(findings) and @are_joined(joined)
  claim @query.limits().allow(result)
  claim if is_complete { @is_next_page(result) }

  var shortlist = Shortlist.new(@query.limits())
  for done, found in findings {
    invariant shortlist.limits == @query.limits() and if is_complete { @has_only_due(shortlist) }
    invariant every earlier in findings[..done] {
      every other in earlier.best { shortlist.covers(other) }
    }

    shortlist.add_all(found.best)
  }

  for done, whole in joined {
    invariant shortlist.limits == @query.limits() and if is_complete { @has_only_due(shortlist) }
    invariant every found in findings {
      every other in found.best { shortlist.covers(other) }
    }

    invariant every earlier in joined[..done] {
      every other: Candidate {
        if earlier.cheapest == other.address and @is_due(other) { shortlist.covers(other) }
      }
    }

    if whole.cheapest is some(address) { @consider(address, edit shortlist) }
  }

  page = shortlist.page()
  proof if is_complete { covers_all(self, findings, page) }
  page
}
