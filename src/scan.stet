// Makes one pass over a shard, which finds each hotel's cheapest qualifying offer and counts the
// hotels for every filter.

part scan_counts, proofs/scan, proofs/scan_counts

import ./columns { SeatsBySlot, seats_are_hotels }
import ./counts { Tally }
import ./demands { Demands }
import ./lanes { Lane, LaneList, Lanes, count_lanes, is_rising, lane_count }
import ./marks { Marks, OfferByLane, Tester }
import ./outlook { bound_is_right, near_hotels_decide, tests_decide }
import ./promises/rules { counts_for, is_first, matches }
import ./pieces { Pieces, Seat, cohort_size, places_have_offers }
import ./shard { Shard, has_its_own_filters, has_one_group, is_only_in_its_column }

// A thread uses one of these for shard after shard.
pub type Scan {
  pub readonly qualifying: Lanes = Lanes.empty(),  // The hotels with an offer that qualifies.
  cheapest: OfferByLane = [0; lane_count],         // For each of those, the first such offer.
  marks: Marks,
  marked_groups: List<Size> = [],      // The groups whose counts need the offers to be marked.
  summarized_groups: List<Size> = [],  // The others that have filters on offers.
  marked_lanes: LaneList = LaneList.new(),
  seats: SeatsBySlot = [0; 256],
}

pub fn Scan.new(demands: Demands) -> Scan { Scan { marks: Marks.new(demands) } }

pub inline fn Scan.cheapest_offer(self, lane: Lane) -> Size { @cheapest[lane] }

pub spec fn Scan.has_scanned(self, shard: Shard, demands: Demands, among: Lanes) -> Bool {
  every lane: Lane {
    @qualifying.has(lane) == (among.has(lane) and matches(shard, demands, lane, none))
      and if @qualifying.has(lane) { is_first(shard, demands, lane, @cheapest_offer(lane)) }
  }
}

pub spec fn count_among(hotels: Lanes, tester: Tester, filter: Int) -> Int {
  count_lanes(lane => hotels.has(lane) and counts_for(tester.shard, tester.demands, lane, filter))
}

// Scans the hotels in a tester's outlook, and adds them to a tally.
pub simd fn Scan.run(edit self, tester: Tester, edit tally: Tally) {
  // It finds every hotel that matches and no other, each with its cheapest qualifying offer.
  claim @has_scanned(tester.shard, tester.demands, tester.outlook.among)
  claim tally.total == old tally.total + count_lanes(lane => @qualifying.has(lane))
  claim every filter, count in tally.by_filter {
    count == (old tally.by_filter)[filter] + count_among(tester.outlook.among, tester, filter)
  }

  outlook = tester.outlook
  marked = @choose_what_to_mark(tester)
  @scan_marked(tester, marked, edit tally.by_filter)

  unmarked = outlook.bound(none).hotels.within(outlook.eligible).without(marked)
  @find_cheapest(tester, unmarked)
  proof finds_all(self, tester)
  tally.total += @qualifying.count()

  @count_summaries(tester, edit tally.by_filter)
  @count_hotel_filters(tester, edit tally.by_filter)
  prove every filter in 0..tally.by_filter.size {
    tally.by_filter[filter]
      == (old tally.by_filter)[filter] + count_among(outlook.among, tester, filter)
  } by {
    is_counted_once(self, tester, marked, filter)
  }
}

// Starts the results with the hotels that are to be marked, and counts those for the marked groups.
inline fn Scan.scan_marked(edit self, tester: Tester, marked: Lanes, edit counts: [Int]) {
  proved require every lane: Lane {
    if marked.has(lane) { tester.outlook.eligible.has(lane) }
  }

  proved require are_groups(@marked_groups, tester)
  claim every filter, count in counts {
    count
      == (old counts)[filter]
        + if is_in(@marked_groups, tester, filter) {
          count_among(marked, tester, filter)
        } else {
          0
        }
  }

  claim every lane: Lane {
    @qualifying.has(lane) == (marked.has(lane) and tester.has_open(lane, none))
  }

  claim @knows_cheapest(tester)

  @qualifying = Lanes.empty()
  if marked.is_empty() { return }

  @marked_lanes.set(marked)
  var done: Size = 0
  while done < @marked_lanes.all().size {
    invariant every lane: Lane {
      @qualifying.has(lane)
        == (@marked_lanes.all()[..done].has(lane) and tester.has_open(lane, none))
    }

    invariant every filter, count in counts {
      count
        == (old counts)[filter]
          + if is_in(@marked_groups, tester, filter) {
            count_in(@marked_lanes.all()[..done], tester, filter)
          } else {
            0
          }
    }

    cohort = @marked_lanes.all()[done..].first_items(cohort_size)
    done += cohort.size
    spec lanes = cohort
    @marks.note(tester, cohort)
    @take_results(tester, proof_only(lanes))
    @count_marked(tester, proof_only(lanes), edit counts)
  }

  prove every filter: Size {
    count_in(@marked_lanes.all(), tester, filter) == count_among(marked, tester, filter)
  } by {
    counts_as_set(@marked_lanes.all(), marked, tester, filter, lane_count)
  }
}

inline fn Scan.take_results(edit self, _tester: Tester, _cohort: ProofOnly<List<Lane>>) {
  proved require _tester.are_open(@marks.qualifying, _cohort, none),
    @marks.qualifying.is_tidy(),
    @knows_cheapest(_tester)
  claim every lane: Lane {
    @qualifying.has(lane)
      == ((old @qualifying).has(lane) or (_cohort.has(lane) and _tester.has_open(lane, none)))
  }

  claim @knows_cheapest(_tester)

  @marks.qualifying.note_first(edit @cheapest)
  @marks.qualifying.add_lanes_to(edit @qualifying)
}

// Decides how to count each group, and returns the hotels that may count for the marked ones.
inline fn Scan.choose_what_to_mark(edit self, tester: Tester) -> Lanes {
  claim every lane: Lane {
    if result.has(lane) { tester.outlook.eligible.has(lane) }
  }

  claim @has_planned(tester, result, tester.shard.sections.size)

  var hotels = Lanes.empty()
  @marked_groups.clear()
  @summarized_groups.clear()
  if tester.outlook.eligible.is_empty() { return hotels }

  // A few hotels' offers take less reading than the summaries do.
  has_many = tester.outlook.eligible.count() > tester.shard.hotels.size / 100
  for group, section in tester.shard.sections {
    invariant @has_planned(tester, hotels, group)

    waived = tester.demands.condition_of(group)
    if section.on_offers.is_empty() { continue }
    proof bound_is_right(tester.outlook, tester.shard, tester.demands, waived)
    if has_many and tester.outlook.can_count(waived) {
      @summarized_groups.push(group)
    } else {
      @marked_groups.push(group)
      hotels = hotels.union(tester.outlook.bound(waived).hotels)
    }
  }

  hotels.within(tester.outlook.eligible)
}

// Adds those of some more hotels that qualify to the results.
inline fn Scan.find_cheapest(edit self, tester: Tester, hotels: Lanes) {
  proved require @knows_cheapest(tester),
    every lane: Lane {
      if hotels.has(lane) or @qualifying.has(lane) { tester.outlook.eligible.has(lane) }
    }

  claim every lane: Lane {
    @qualifying.has(lane)
      == ((old @qualifying).has(lane) or (hotels.has(lane) and tester.has_open(lane, none)))
  }

  claim @knows_cheapest(tester)

  if hotels.is_empty() { return }
  if tester.outlook.tests_prices or not tester.outlook.tests.is_empty() {
    found = @marks.find_first(tester, hotels, none, :all, edit @cheapest)
    @qualifying = @qualifying.union(found)
    return
  }

  lanes = tester.shard.hotels.size
  @cheapest[..lanes].copy_from(tester.shard.starts[..lanes])
  @qualifying = @qualifying.union(hotels)
}
