// Makes one pass over a shard, which finds each hotel's cheapest qualifying offer and counts the
// hotels for every filter.

part proofs/scan

import ./columns { SeatsBySlot }
import ./counts { Tally }
import ./demands { Demands }
import ./lanes { Lane, LaneList, Lanes, count_lanes, is_rising, lane_count }
import ./marks { Marks, OfferByLane, Tester }
import ./outlook { bound_is_right, tests_decide }
import ./rules { is_first, matches }
import ./pieces { Pieces, batch_size }
import ./shard { Section, Shard }

// A thread uses one of these for shard after shard.
pub type Scan {
  pub readonly qualifying: Lanes = Lanes.empty(),  // The hotels with an offer that qualifies.
  cheapest: OfferByLane = [0; lane_count],         // For each of those, the first such offer.
  marks: Marks,
  marked_groups: List<Size> = [],      // The groups whose counts need the offers to be marked.
  summarized_groups: List<Size> = [],  // The others that have filters on offers.
  marked_lanes: LaneList = LaneList.new(),
  seats: SeatsBySlot = [0; 256],
}

pub fn Scan.new(demands: Demands) -> Scan { Scan { marks: Marks.new(demands) } }

pub inline fn Scan.cheapest_offer(self, lane: Lane) -> Size { @cheapest[lane] }

pub spec fn Scan.has_scanned(self, shard: Shard, demands: Demands, among: Lanes) -> Bool {
  every lane: Lane {
    @qualifying.has(lane) == (among.has(lane) and matches(shard, demands, lane, none))
      and if @qualifying.has(lane) { is_first(shard, demands, lane, @cheapest_offer(lane)) }
  }
}

// Scans the hotels in a tester's outlook, and adds them to a tally.
pub simd fn Scan.run(edit self, tester: Tester, edit tally: Tally) {
  // It finds every hotel that matches and no other, each with its cheapest qualifying offer.
  claim @has_scanned(tester.shard, tester.demands, tester.outlook.among)
  claim tally.total == old tally.total + count_lanes(lane => @qualifying.has(lane))

  outlook = tester.outlook
  marked = @choose_what_to_mark(tester)
  @scan_marked(tester, marked, edit tally.by_filter)

  unmarked = outlook.bound(none).hotels.within(outlook.eligible).without(marked)
  @find_cheapest(tester, unmarked)
  proof finds_all(self, tester)
  tally.total += @qualifying.count()

  @count_summaries(tester, edit tally.by_filter)
  @count_hotel_filters(tester, edit tally.by_filter)
}

// Starts the results with the hotels that are to be marked, and counts those for the marked groups.
inline fn Scan.scan_marked(edit self, tester: Tester, marked: Lanes, edit counts: [Int]) {
  proved require every lane: Lane {
    if marked.has(lane) { tester.outlook.eligible.has(lane) }
  }

  proved require every group in @marked_groups { is_on_offers(tester, group) }
  claim every lane: Lane {
    @qualifying.has(lane) == (marked.has(lane) and tester.has_open(lane, none))
  }

  claim @knows_cheapest(tester)

  @qualifying = Lanes.empty()
  if marked.is_empty() { return }

  @marked_lanes.set(marked)
  var done: Size = 0
  while done < @marked_lanes.all().size {
    invariant done <= @marked_lanes.all().size and @knows_cheapest(tester)
    invariant every lane: Lane {
      @qualifying.has(lane)
        == (@marked_lanes.all()[..done].has(lane) and tester.has_open(lane, none))
    }

    batch = @marked_lanes.all()[done..].first_items(batch_size)
    done += batch.size
    spec lanes = batch
    @marks.note(tester, batch)
    @take_results(tester, proof_only(lanes))
    @count_marked(tester, proof_only(lanes), edit counts)
  }
}

inline fn Scan.take_results(edit self, _tester: Tester, _batch: ProofOnly<List<Lane>>) {
  proved require _tester.are_open(@marks.qualifying, _batch, none),
    @marks.qualifying.is_tidy(),
    @knows_cheapest(_tester)
  claim every lane: Lane {
    @qualifying.has(lane)
      == ((old @qualifying).has(lane) or (_batch.has(lane) and _tester.has_open(lane, none)))
  }

  claim @knows_cheapest(_tester)

  @marks.qualifying.note_first(edit @cheapest)
  @marks.qualifying.add_lanes_to(edit @qualifying)
}

// Decides how to count each group, and returns the hotels that may count for the marked ones.
inline fn Scan.choose_what_to_mark(edit self, tester: Tester) -> Lanes {
  claim every lane: Lane {
    if result.has(lane) { tester.outlook.eligible.has(lane) }
  }

  claim every group in @marked_groups { is_on_offers(tester, group) }
  claim every group in @summarized_groups {
    tester.outlook.can_count(tester.demands.condition_of(group))
  }

  var hotels = Lanes.empty()
  @marked_groups.clear()
  @summarized_groups.clear()
  if tester.outlook.eligible.is_empty() { return hotels }

  // A few hotels' offers take less reading than the summaries do.
  has_many = tester.outlook.eligible.count() > tester.shard.hotels.size / 100
  for group, section in tester.shard.sections {
    waived = tester.demands.condition_of(group)
    if section.on_offers.is_empty() { continue }
    if has_many and tester.outlook.can_count(waived) {
      @summarized_groups.push(group)
    } else {
      @marked_groups.push(group)
      hotels = hotels.union(tester.outlook.bound(waived).hotels)
    }
  }

  hotels.within(tester.outlook.eligible)
}

// Takes the counts from a batch's marks.
inline fn Scan.count_marked(
  edit self,
  tester: Tester,
  batch: ProofOnly<List<Lane>>,
  edit counts: [Int],
) {
  proved require @marks.are_for(tester, batch), @marks.qualifying.is_tidy()
  proved require every group in @marked_groups { is_on_offers(tester, group) }

  // A condition's columns have just been tested, so they're counted while the others are fetched.
  for group in @marked_groups {
    if tester.demands.condition_of(group) is not none { continue }
    for filters in tester.shard.sections[group].on_offers {
      filters.column.prefetch(@marks.qualifying.places())
    }
  }

  var qualifying: u64 = 0
  for place in @marks.qualifying.places() { qualifying |= place.seat_bit() }

  for group in @marked_groups {
    @marks.relax(tester.demands.condition_of(group) else continue, tester, batch)
    left_out = if tester.demands.widens(group) { qualifying } else { 0 }
    section = tester.shard.sections[group]
    count_offer_filters(section, @marks.relaxed, left_out, edit @seats, edit counts)
  }

  for group in @marked_groups {
    if tester.demands.condition_of(group) is not none { continue }
    count_offer_filters(
      tester.shard.sections[group],
      @marks.qualifying,
      0,
      edit @seats,
      edit counts,
    )
  }
}

// Counts the hotels that have each filter among some pieces, apart from the seats in `left_out`.
inline fn count_offer_filters(
  section: Section,
  pieces: Pieces,
  left_out: u64,
  edit scratch: SeatsBySlot,
  edit counts: [Int],
) {
  if pieces.size == 0 { return }
  for filters in section.on_offers {
    column = filters.column
    column.find_hotels(pieces, edit scratch)
    for slot, edit count in counts[column.first..column.first + column.size] {
      count += (scratch[slot] & ~left_out).count_ones()
    }
  }
}

// Adds those of some more hotels that qualify to the results.
inline fn Scan.find_cheapest(edit self, tester: Tester, hotels: Lanes) {
  proved require @knows_cheapest(tester),
    every lane: Lane {
      if hotels.has(lane) or @qualifying.has(lane) { tester.outlook.eligible.has(lane) }
    }

  claim every lane: Lane {
    @qualifying.has(lane)
      == ((old @qualifying).has(lane) or (hotels.has(lane) and tester.has_open(lane, none)))
  }

  claim @knows_cheapest(tester)

  if hotels.is_empty() { return }
  if tester.outlook.tests_prices or not tester.outlook.tests.is_empty() {
    found = @marks.find_first(tester, hotels, none, :all, edit @cheapest)
    @qualifying = @qualifying.union(found)
    return
  }

  lanes = tester.shard.hotels.size
  @cheapest[..lanes].copy_from(tester.shard.starts[..lanes])
  @qualifying = @qualifying.union(hotels)
  prove every lane: Lane {
    if @qualifying.has(lane) {
      tester.can_read(lane) and tester.is_open(lane, @cheapest[lane], none)
    }
  }
}

inline fn Scan.count_summaries(self, tester: Tester, edit counts: [Int]) {
  proved require every group in @summarized_groups {
    tester.outlook.can_count(tester.demands.condition_of(group))
  }

  Tester { shard, demands, outlook } = tester
  for group in @summarized_groups {
    waived = demands.condition_of(group)
    among = @to_count(outlook.eligible, demands, group)
    for at, filters in shard.sections[group].on_offers {
      for slot in 0..filters.column.size {
        hotels = outlook.summarized(shard, demands, group, at, slot, waived)
        counts[filters.column.first + slot] += hotels.within(among).count()
      }
    }
  }
}

inline fn Scan.count_hotel_filters(edit self, tester: Tester, edit counts: [Int]) {
  outlook = tester.outlook

  // These would qualify, but for the one condition that the hotel itself fails.
  missed = @with_passing_offer(tester, outlook.near.without(outlook.eligible), none)
  for group, section in tester.shard.sections {
    if section.on_hotels.is_empty() { continue }
    var hotels = @qualifying
    if tester.demands.condition_of(group) is some(term) {
      hotels = hotels.union(
        if outlook.is_tested(term) {
          @with_passing_offer(tester, outlook.eligible.without(hotels), term)
        } else {
          missed.without(outlook.hotels_that_pass(term))
        }
      )
    }

    section.on_hotels.count(@to_count(hotels, tester.demands, group), edit counts)
  }
}

// Widening keeps all the hotels that already qualify, so only the others need counting.
inline fn Scan.to_count(self, hotels: Lanes, demands: Demands, group: Size) -> Lanes {
  if demands.widens(group) { hotels.without(@qualifying) } else { hotels }
}

// Returns the hotels with an offer that passes the tests, apart from a term that's waived.
simd fn Scan.with_passing_offer(edit self, tester: Tester, among: Lanes, waived: Size?) -> Lanes {
  proved require every lane: Lane {
    if among.has(lane) { tester.outlook.can_bound(lane, waived) }
  }

  claim every lane: Lane {
    result.has(lane) == (among.has(lane) and tester.has_open(lane, waived))
  }

  claim @cheapest == old @cheapest

  proof bound_is_right(tester.outlook, tester.shard, tester.demands, waived)
  bound = tester.outlook.bound(waived)
  doubtful = bound.hotels.within(among).without(bound.sure)
  @marks.find_first(tester, doubtful, waived, :any, edit @cheapest).union(bound.sure.within(among))
}
