// Counts a scan's hotels for each filter: from the marks, the summaries or the hotels' own filters.

part of scan

// Takes the counts from a cohort's marks.
inline fn Scan.count_marked(
  edit self,
  tester: Tester,
  cohort: ProofOnly<List<Lane>>,
  edit counts: [Int],
) {
  proved require @marks.are_for(tester, cohort),
    @marks.qualifying.is_tidy(),
    tester.are_open(@marks.qualifying, cohort, none)
  proved require are_groups(@marked_groups, tester), is_cohort(cohort, tester)
  claim every filter, count in counts {
    count
      == (old counts)[filter]
        + if is_in(@marked_groups, tester, filter) { count_in(cohort, tester, filter) } else { 0 }
  }

  // A condition's columns have just been tested, so they're counted while the others are fetched.
  for group in @marked_groups {
    if tester.demands.condition_of(group) is not none { continue }
    for filters in tester.shard.sections[group].on_offers {
      filters.column.prefetch(@marks.qualifying.places())
    }
  }

  qualifying = seats_of(@marks.qualifying, tester, cohort)
  for at, group in @marked_groups {
    invariant @marks.are_for(tester, cohort)
    invariant every filter, count in counts {
      count
        == (old counts)[filter]
          + if relaxes(tester, filter) and is_in(@marked_groups[..at], tester, filter) {
            count_in(cohort, tester, filter)
          } else {
            0
          }
    }

    proof takes_group(@marked_groups, at, tester)
    @marks.relax(tester.demands.condition_of(group) else continue, tester, cohort)
    left_out = if tester.demands.widens(group) { qualifying } else { 0 }
    count_offer_filters(tester, group, @marks.relaxed, cohort, left_out, edit @seats, edit counts)
  }

  for at, group in @marked_groups {
    invariant every filter, count in counts {
      count
        == (old counts)[filter]
          + if is_in(
            if relaxes(tester, filter) { @marked_groups[..] } else { @marked_groups[..at] },
            tester,
            filter,
          ) {
            count_in(cohort, tester, filter)
          } else {
            0
          }
    }

    proof takes_group(@marked_groups, at, tester)
    if tester.demands.condition_of(group) is not none { continue }
    count_offer_filters(tester, group, @marks.qualifying, cohort, 0, edit @seats, edit counts)
  }
}

inline fn seats_of(qualifying: Pieces, _tester: Tester, _cohort: ProofOnly<List<Lane>>) -> u64 {
  proved require qualifying.is_tidy(),
    _tester.are_open(qualifying, _cohort, none),
    is_rising(_cohort)
  claim every seat: Seat { has_bit(result, seat) == is_taken(seat, _cohort, _tester) }

  proof places_have_offers(qualifying)
  var seats: u64 = 0
  for at, place in qualifying.places() {
    invariant every seat: Seat {
      has_bit(seats, seat) == any done in 0..at { qualifying.places()[done].seat() == seat }
    }

    seats |= place.seat_bit()
  }

  seats
}

// Counts the hotels that have each of a group's filters among some pieces, apart from the seats in
// `left_out`.
inline fn count_offer_filters(
  tester: Tester,
  group: Size,
  pieces: Pieces,
  _cohort: ProofOnly<List<Lane>>,
  left_out: u64,
  edit scratch: SeatsBySlot,
  edit counts: [Int],
) {
  proved require are_ready_to_count(tester, group, pieces, _cohort, left_out)
  claim every filter, count in counts {
    count
      == (old counts)[filter]
        + if tester.shard.is_on_offers(group, filter) {
          count_in(_cohort, tester, filter)
        } else {
          0
        }
  }

  proof if pieces.size == 0 { counts_none(tester, group, _cohort) }
  if pieces.size == 0 { return }
  for at, filters in tester.shard.sections[group].on_offers {
    invariant every filter, count in counts {
      count
        == (old counts)[filter]
          + if is_before(at, group, tester, filter) { count_in(_cohort, tester, filter) } else { 0 }
    }

    column = filters.column
    column.find_hotels(pieces, edit scratch)
    proof has_its_own_filters(tester.shard, group, at)
    prove every slot in 0..column.size {
      (scratch[slot] & ~left_out).count_ones() == count_in(_cohort, tester, column.first + slot)
    } by {
      counts_seats(tester, group, at, slot, pieces, _cohort, left_out, scratch[slot])
    }

    count_seats(scratch[..column.size], left_out, column.first, edit counts)
  }
}

// Adds the number of seats in each of some sets to the counts from `first` on.
inline fn count_seats(sets: [u64], left_out: u64, first: Size, edit counts: [Int]) {
  claim every filter, count in counts {
    count
      == (old counts)[filter]
        + if sets.get(filter - first) is some(seats) { (seats & ~left_out).count_ones() } else { 0 }
  }

  for slot, edit count in counts[first..first + sets.size] {
    count += (sets[slot] & ~left_out).count_ones()
  }
}

inline fn Scan.count_summaries(self, tester: Tester, edit counts: [Int]) {
  proved require @has_scanned(tester.shard, tester.demands, tester.outlook.among),
    can_summarize(@summarized_groups, tester)
  claim every filter, count in counts {
    count
      == (old counts)[filter]
        + if is_in(@summarized_groups, tester, filter) { count_all(tester, filter) } else { 0 }
  }

  for done, group in @summarized_groups {
    invariant every filter, count in counts {
      count
        == (old counts)[filter]
          + if is_in(@summarized_groups[..done], tester, filter) {
            count_all(tester, filter)
          } else {
            0
          }
    }

    proof takes_group(@summarized_groups, done, tester)
    @count_summarized(tester, group, edit counts)
  }
}

inline fn Scan.count_summarized(self, tester: Tester, group: Size, edit counts: [Int]) {
  proved require @has_scanned(tester.shard, tester.demands, tester.outlook.among),
    tester.outlook.can_count(tester.demands.relaxed_by(group))
  claim every filter, count in counts {
    count
      == (old counts)[filter]
        + if tester.shard.is_on_offers(group, filter) { count_all(tester, filter) } else { 0 }
  }

  Tester { shard, demands, outlook } = tester
  waived = demands.condition_of(group)
  among = @to_count(outlook.eligible, demands, group)
  for at, filters in shard.sections[group].on_offers {
    invariant every filter, count in counts {
      count
        == (old counts)[filter]
          + if is_before(at, group, tester, filter) { count_all(tester, filter) } else { 0 }
    }

    proof has_its_own_filters(shard, group, at)
    spec before = counts
    for slot in 0..filters.column.size {
      invariant every filter, count in counts {
        count
          == before[filter]
            + if 0 <= filter - filters.column.first < slot { count_all(tester, filter) } else { 0 }
      }

      hotels = outlook.summarized(shard, demands, group, at, slot, waived).within(among)
      proof counts_by_column(tester, group, at, slot)
      proof counts_all(hotels, tester, filters.column.first + slot)
      counts[filters.column.first + slot] += hotels.count()
    }
  }
}

inline fn Scan.count_hotel_filters(edit self, tester: Tester, edit counts: [Int]) {
  proved require @has_scanned(tester.shard, tester.demands, tester.outlook.among)
  claim @cheapest == old @cheapest
  claim every filter, count in counts {
    count
      == (old counts)[filter]
        + if is_on_hotels(tester.shard.sections.size, tester, filter) {
          count_all(tester, filter)
        } else {
          0
        }
  }

  // These would qualify, but for the one condition that the hotel itself fails.
  missed = @with_passing_offer(tester, tester.outlook.near.without(tester.outlook.eligible), none)
  for group, section in tester.shard.sections {
    invariant every filter, count in counts {
      count
        == (old counts)[filter]
          + if is_on_hotels(group, tester, filter) { count_all(tester, filter) } else { 0 }
    }

    if section.on_hotels.is_empty() { continue }
    hotels = @to_count(@once_relaxed(tester, group, missed), tester.demands, group)
    prove every filter: Size {
      section.on_hotels.count_with(filter, hotels)
        == if is_on_hotels(group + 1, tester, filter) and not is_on_hotels(group, tester, filter) {
          count_all(tester, filter)
        } else {
          0
        }
    } by {
      counts_by_hotel(tester, group, hotels, filter)
    }

    section.on_hotels.count(hotels, edit counts)
  }
}

// Returns the hotels that would qualify if a group's condition were waived.
inline fn Scan.once_relaxed(edit self, tester: Tester, group: Size, missed: Lanes) -> Lanes {
  proved require @has_scanned(tester.shard, tester.demands, tester.outlook.among)
  proved require every lane: Lane {
    missed.has(lane)
      == (tester.outlook.near.has(lane)
        and not tester.outlook.eligible.has(lane)
        and tester.has_open(lane, none))
  }

  claim @cheapest == old @cheapest
  claim every lane: Lane {
    result.has(lane)
      == (tester.outlook.among.has(lane)
        and matches(tester.shard, tester.demands, lane, tester.demands.relaxed_by(group)))
  }

  outlook = tester.outlook
  term = tester.demands.condition_of(group) else return @qualifying
  proof tests_decide(outlook, tester.shard, tester.demands, none)
  if outlook.is_tested(term) {
    proof tests_decide(outlook, tester.shard, tester.demands, term)
    @with_passing_offer(tester, outlook.eligible.without(@qualifying), term).union(@qualifying)
  } else {
    proof near_hotels_decide(outlook, tester.shard, tester.demands, term)
    missed.without(outlook.hotels_that_pass(term)).union(@qualifying)
  }
}

// Widening keeps all the hotels that already qualify, so only the others need counting.
inline fn Scan.to_count(self, hotels: Lanes, demands: Demands, group: Size) -> Lanes {
  if demands.widens(group) { hotels.without(@qualifying) } else { hotels }
}

// Returns the hotels with an offer that passes the tests, apart from a term that's waived.
simd fn Scan.with_passing_offer(edit self, tester: Tester, among: Lanes, waived: Size?) -> Lanes {
  proved require every lane: Lane {
    if among.has(lane) { tester.outlook.can_bound(lane, waived) }
  }

  claim every lane: Lane {
    result.has(lane) == (among.has(lane) and tester.has_open(lane, waived))
  }

  claim @cheapest == old @cheapest

  proof bound_is_right(tester.outlook, tester.shard, tester.demands, waived)
  bound = tester.outlook.bound(waived)
  doubtful = bound.hotels.within(among).without(bound.sure)
  @marks.find_first(tester, doubtful, waived, :any, edit @cheapest).union(bound.sure.within(among))
}
