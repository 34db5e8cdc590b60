// Does one thread's share of a search.

part of search

// Scans one thread's share of the shards.
pub fn Search.scan(self, thread: Int) -> Findings {
  require 0 <= thread < @thread_count()
  claim @are_findings(thread, result)
  claim @has_counts(thread, result)

  var work = Workspace { outlook: Outlook.new(@demands), pass: Scan.new(@demands) }
  var tally = Tally.new(@index.catalog.size())
  var shortlist = Shortlist.new(@query.limits()), parts = List<Part>()

  share = @share_of(thread)
  for done, number in share {
    invariant tally.total == share[..done].sum(each => @whole_matches(each))
    invariant every other: Candidate {
      if share[..done].has(other.address.shard) and @is_whole(other.address) and @is_due(other) {
        shortlist.covers(other)
      }
    }

    invariant every address: Address {
      if share[..done].has(address.shard) and @needs_part(address) {
        any part in parts { part.cheapest == address }
      }
    }

    invariant tally.by_filter.size == tally_size(@index.catalog.size())
    invariant every filter: Filter {
      if @is_tallied(filter) {
        tally.by_filter[filter] == share[..done].sum(each => @whole_count(each, filter))
      }
    }

    invariant every part in parts { @is_true(part) }
    invariant every part in parts { @lists_no_others(part) }
    invariant every each in share[..done] {
      every lane: Lane { @are_listed(each, lane, parts) }
    }

    @scan_whole(number, edit work, edit tally, edit shortlist)
    @scan_split(number, edit work, edit parts)
  }

  (best, left_off) = shortlist.page()
  Findings { stamp: @stamp, thread, counts: tally.subtotal(), best, left_off, parts }
}

// The scratch space that a thread uses for shard after shard.
data Workspace { outlook: Outlook, pass: Scan, lanes: LaneList = LaneList.new() }

// Counts and ranks the hotels that have all of their offers in a shard.
fn Search.scan_whole(
  self,
  number: Size,
  edit work: Workspace,
  edit tally: Tally,
  edit shortlist: Shortlist,
) {
  proved require @has_only_due(shortlist)
  claim @has_taken_in(number, old shortlist, shortlist)
  claim tally.total == old tally.total + @whole_matches(number)
  claim tally.by_filter.size == old tally.by_filter.size and every filter: Filter {
    if filter < tally.by_filter.size {
      tally.by_filter[filter] == (old tally.by_filter)[filter] + @whole_count(number, filter)
    }
  }

  shard = @index.shards[number]
  if not work.outlook.survey(shard, @demands, @index.whole_in(number)) { return }
  work.pass.run(Tester.new(shard, @demands, work.outlook), edit tally)
  @nominate(number, work.pass, edit work.lanes, edit shortlist)
}

// Reports on each of a shard's lanes that has part of a split hotel.
fn Search.scan_split(self, number: Size, edit work: Workspace, edit parts: List<Part>) {
  claim (old parts).is_prefix_of(parts) and every part in parts[old parts.size..] { @is_true(part) }
  claim every address: Address {
    if address.shard == number and @needs_part(address) {
      any part in parts { part.cheapest == address }
    }
  }

  claim every part in parts[old parts.size..] { @lists_no_others(part) }
  claim every lane: Lane { @are_listed(number, lane, parts) }

  split = @index.split_in(number)
  proof cheapest_is_first(self)
  if split.is_empty() { return }

  var lanes = LaneList.new()
  lanes.set(split)
  for done, lane in lanes.all() {
    invariant every address: Address {
      if address.shard == number and lanes.all()[..done].has(address.lane) and @is_first(address) {
        any part in parts { part.cheapest == address }
      }
    }

    invariant every earlier in lanes.all()[..done] { @are_listed(number, earlier, parts) }

    if @part_in(number, lane, edit work) is some(part) { parts.push(part) }
  }
}

// Returns the numbers of a thread's shards, in the order to scan them.
fn Search.share_of(self, thread: Size) -> List<Size> {
  require thread < @thread_count()
  claim result.sum(number => @whole_matches(number)) == @matches_for(thread, thread + 1)
  claim every filter: Filter {
    result.sum(number => @whole_count(number, filter)) == @counted_by(thread, thread + 1, filter)
  }

  claim every number: Size {
    result.has(number) == (number < @index.shards.size and @is_for(thread, number))
  }

  // A large city's shards are side by side, so dealing them out in turn shares its work.
  count = @thread_count()
  var numbers = List<Size>
    .filled_by(@index.shards.size, number => number)
    .filter(number => number % count == thread)

  // If the hotels were added worst first, then in that order each would get onto the shortlist.
  numbers.sort_by(number => splitmix.mix(u64(number)))
  numbers
}

// Offers the shortlist the hotels that a pass found in a shard. `lanes` is scratch space.
simd fn Search.nominate(
  self,
  number: Size,
  pass: Scan,
  edit lanes: LaneList,
  edit shortlist: Shortlist,
) {
  proved require number < @index.shards.size, @has_only_due(shortlist)
  proved require pass.has_scanned(@index.shards[number], @demands, @index.whole_in(number))
  claim @has_taken_in(number, old shortlist, shortlist)

  proof finds_the_due(self, number, pass)
  if pass.qualifying.is_empty() { return }
  @list_contenders(number, pass, shortlist.highest_key(), edit lanes)

  for lane in lanes.all() { @index.shards[number].hotels.prefetch(lane) }
  for done, lane in lanes.all() {
    invariant every other: Candidate {
      if (old shortlist).covers(other)
          or (other.address.shard == number
            and lanes.all()[..done].has(other.address.lane)
            and @is_due(other)) {
        shortlist.covers(other)
      }
    }

    @consider(cheapest_in(number, lane, pass), edit shortlist)
  }
}

// Sets `lanes` to those that a pass found, apart from unsponsored ones whose key is above
// `highest`.
inline fn Search.list_contenders(
  self,
  number: Size,
  pass: Scan,
  highest: Int,
  edit lanes: LaneList,
) {
  proved require number < @index.shards.size
  claim every lane in lanes.all() { pass.qualifying.has(lane) }
  claim every other: Candidate {
    if is_found(other.address, number, pass) and @is_due(other) and @contends(other, highest) {
      lanes.all().has(other.address.lane)
    }
  }

  (shard, order) = (@index.shards[number], @query.order)
  prove shard.has_sound_lanes()
  prove every other: Candidate {
    if is_found(other.address, number, pass) and @is_due(other) {
      key_of(shard, other.address.lane, other.address.offer, order) == other.rank.key
        and (order is not :lowest_price
          or shard.lowest_prices[other.address.lane] <= other.rank.key)
    }
  }

  lanes.set(pass.qualifying)
  if order is :lowest_price {
    @narrow(shard, edit lanes, lane => shard.lowest_prices[lane] <= highest)
  }

  if order is not :best_score {
    for lane in lanes.all() { shard.prefetch_price(lane, pass.cheapest_offer(lane)) }
  }

  prove every other: Candidate {
    if is_found(other.address, number, pass) and @is_due(other) and @contends(other, highest) {
      lanes.all().has(other.address.lane)
    }
  }

  @narrow(shard, edit lanes, lane => {
    key_of(shard, lane, pass.cheapest_offer(lane), order) <= highest
  })
}

spec fn Search.contends(self, candidate: Candidate, highest: Int) -> Bool {
  candidate.rank.key <= highest or @sponsors.has(candidate.hotel.id)
}

// Keeps the lanes that pass a test, and those of sponsored hotels. A search with no sponsors has
// its own loop, which doesn't branch or read a hotel.
inline fn Search.narrow(self, shard: Shard, edit lanes: LaneList, passes: fn(Lane) -> Bool) {
  if @sponsors.is_empty() {
    lanes.retain(passes)
  } else {
    lanes.retain(lane => passes(lane) or @sponsors.has(shard.hotels[lane].id))
  }
}

// Offers the shortlist a hotel with its cheapest qualifying offer, unless it has been shown.
inline fn Search.consider(self, address: Address, edit shortlist: Shortlist) {
  claim shortlist.limits == old shortlist.limits
  claim if @is_cheapest(address) and @has_only_due(old shortlist) { @has_only_due(shortlist) }
  claim every other: Candidate {
    if (old shortlist).covers(other) or (other.address == address and @is_due(other)) {
      shortlist.covers(other)
    }
  }

  candidate = @candidate_at(address)
  (rank, chain) = (candidate.rank, candidate.hotel.chain)
  if shortlist.has_room_for(rank, chain) and not @pager.has_shown(rank, chain) {
    shortlist.add(candidate)
  }
}

// Reports on a lane of a split hotel. It returns none if the lane can't count for anything.
fn Search.part_in(self, number: Size, lane: Lane, edit work: Workspace) -> Part? {
  proved require @index.shards.get(number) is some(shard) and shard.split.has(lane)
  proved require @index.is_current(number, lane)
  claim if result is some(part) { @is_true(part) }
  claim every address: Address {
    if address.shard == number and address.lane == lane and @is_first(address) {
      result is some(part) and part.cheapest == address
    }
  }

  claim if result is some(part) { @lists_no_others(part) }
  claim every filter: Filter {
    if @is_tallied(filter) and @counted_at(number, lane, filter) is some(id) {
      result is some(part) and part.hotel == id and part.filters.has(filter)
    }
  }

  shard = @index.shards[number]
  if not work.outlook.survey(shard, @demands, Lanes.only(lane)) { return none }

  var tally = Tally.new(@index.catalog.size())
  work.pass.run(Tester.new(shard, @demands, work.outlook), edit tally)
  prove every filter: Filter {
    if @is_tallied(filter) {
      (tally.by_filter[filter] != 0) == rules.counts_for(shard, @demands, lane, filter)
    }
  } by {
    counts_one_lane(
      lane,
      other => Lanes.only(lane).has(other) and rules.counts_for(shard, @demands, other, filter),
    )
  }

  var part = Part { hotel: shard.hotels[lane].id, filters: tally.subtotal().filters() }
  if work.pass.qualifying.has(lane) { part.cheapest = cheapest_in(number, lane, work.pass) }

  part
}

inline fn cheapest_in(shard: Size, lane: Lane, pass: Scan) -> Address {
  Address { shard, offer: u32(pass.cheapest_offer(lane)), lane: u16(lane) }
}

inline fn Search.candidate_at(self, address: Address) -> Candidate {
  claim result.address == address and @describes(result)

  shard = @index.shards[address.shard]
  hotel = shard.hotels[address.lane]
  key = key_of(shard, address.lane, address.offer, @query.order)
  rank = Rank { billing: @sponsors.billing_of(hotel.id), key, hotel: hotel.id }
  Candidate { rank, hotel, address }
}
