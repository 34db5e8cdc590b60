// Makes one pass over a shard, which finds each hotel's cheapest qualifying offer and counts the
// hotels for every filter.

import cpu/simd512
import ./catalog { Filter }
import ./columns { SeatsBySlot }
import ./demands { Demands }
import ./lanes { Lane, Lanes, lane_count }
import ./marks { Marks, Tester }
import ./pieces { Piece, batch_size }

// A thread uses one of these for shard after shard.
pub type Scan {
  pub readonly qualifying: Lanes = Lanes.empty(),  // The hotels with an offer that qualifies.
  cheapest: [u32; lane_count] = [0; lane_count],   // For each of those, the first such offer.
  marks: Marks,
  marked_groups: List<Size> = [],  // The groups whose counts need the offers to be marked.
  marked_lanes: List<Lane> = [],
  seats: SeatsBySlot = [0; 256],
}

pub fn Scan.new(demands: Demands) -> Scan { Scan { marks: Marks.new(demands) } }

pub inline fn Scan.cheapest_offer(self, lane: Lane) -> Size { @cheapest[lane] }

// Scans the hotels in a tester's outlook. It calls `add` with filters and numbers of hotels, which
// add up to each filter's count. If choosing a filter would widen the search, that covers only the
// hotels that it would add.
pub simd fn Scan.run(edit self, tester: Tester, add: fn(Filter, Int)) {
  simd512.enable()
  outlook = tester.outlook
  marked = @choose_what_to_mark(tester)
  @qualifying = Lanes.empty()
  @marked_lanes.clear()
  marked.each(lane => @marked_lanes.push(lane))
  for first in 0..@marked_lanes.size by batch_size {
    @marks.note(tester, @marked_lanes[first..].first_items(batch_size))
    @count_marked(tester, add)
  }

  unmarked = outlook.bound(none).hotels.within(outlook.eligible).without(marked)
  found =
    @marks.find_first(tester, unmarked, none, :all, pieces => note_cheapest(pieces, edit @cheapest))
  @qualifying = @qualifying.union(found)

  @count_summaries(tester, add)
  @count_hotel_filters(tester, add)
}

// Lists the groups that the summaries can't count, and returns the hotels that may count for them.
inline fn Scan.choose_what_to_mark(edit self, tester: Tester) -> Lanes {
  var hotels = Lanes.empty()
  @marked_groups.clear()
  if tester.outlook.eligible.is_empty() { return hotels }
  for group, section in tester.shard.sections {
    waived = tester.demands.condition_of(group)
    if section.on_offers.is_empty() or tester.outlook.can_count(waived) { continue }
    @marked_groups.push(group)
    hotels = hotels.union(tester.outlook.bound(waived).hotels)
  }

  hotels.within(tester.outlook.eligible)
}

// Takes the results and the counts from a batch's marks.
inline fn Scan.count_marked(edit self, tester: Tester, add: fn(Filter, Int)) {
  var qualifying: u64 = 0
  @marks.select(none)
  note_cheapest(@marks.selected.all(), edit @cheapest)
  for piece in @marks.selected.all() {
    @qualifying.add(piece.lane)
    qualifying |= piece.seat_bit()
  }

  var last_waived: Size? = none
  for group in @marked_groups {
    waived = tester.demands.condition_of(group)
    if waived != last_waived { @marks.select(waived) }
    last_waived = waived

    counted = if tester.demands.widens(group) { ~qualifying } else { u64.max_value() }
    for filters in tester.shard.sections[group].on_offers {
      column = filters.column
      column.find_hotels(@marks.selected.all(), edit @seats)
      for slot in 0..column.size {
        add(column.first + u32(slot), (@seats[slot] & counted).count_ones())
      }
    }
  }
}

// A hotel's pieces are in order, so going backward leaves its first offer.
inline fn note_cheapest(pieces: [Piece], edit cheapest: [u32; lane_count]) {
  for piece in reverse pieces { cheapest[piece.lane] = u32(piece.first_offer()) }
}

inline fn Scan.count_summaries(self, tester: Tester, add: fn(Filter, Int)) {
  if tester.outlook.eligible.is_empty() { return }
  for group, section in tester.shard.sections {
    if section.on_offers.is_empty() or @marked_groups.has(group) { continue }
    waived = tester.demands.condition_of(group)
    among = @to_count(tester.outlook.eligible, tester.demands, group)
    for filters in section.on_offers {
      tester.outlook.each_summarized(
        filters,
        waived,
        tester.shard,
        tester.demands,
        (slot, hotels) => {
          add(filters.column.first + u32(slot), hotels.within(among).count())
        },
      )
    }
  }
}

inline fn Scan.count_hotel_filters(edit self, tester: Tester, add: fn(Filter, Int)) {
  outlook = tester.outlook

  // These would qualify, but for the one condition that the hotel itself fails.
  missed = @with_passing_offer(tester, outlook.near.without(outlook.eligible), none)
  for group, section in tester.shard.sections {
    if section.on_hotels.is_empty() { continue }
    var hotels = @qualifying
    if tester.demands.condition_of(group) is some(term) {
      hotels = hotels.union(
        if outlook.is_tested(term) {
          @with_passing_offer(tester, outlook.eligible.without(hotels), term)
        } else {
          missed.without(outlook.hotels_that_pass(term))
        }
      )
    }

    section.on_hotels.count(@to_count(hotels, tester.demands, group), add)
  }
}

// Widening keeps all the hotels that already qualify, so only the others need counting.
inline fn Scan.to_count(self, hotels: Lanes, demands: Demands, group: Size) -> Lanes {
  if demands.widens(group) { hotels.without(@qualifying) } else { hotels }
}

// Returns the hotels with an offer that passes the tests, apart from a term that's waived.
simd fn Scan.with_passing_offer(edit self, tester: Tester, among: Lanes, waived: Size?) -> Lanes {
  simd512.enable()
  bound = tester.outlook.bound(waived)
  hotels = bound.hotels.within(among)
  if bound.is_exact {
    hotels
  } else {
    @marks.find_first(tester, hotels, waived, :any, _ => {})
  }
}
