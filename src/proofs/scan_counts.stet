// Shows that a scan counts each filter in just one of its three ways, and that each way is exact.

part of scan

spec fn count_in(cohort: [Lane], tester: Tester, filter: Int) -> Int {
  cohort.count(lane => counts_for(tester.shard, tester.demands, lane, filter))
}

spec fn count_all(tester: Tester, filter: Int) -> Int {
  count_among(tester.outlook.among, tester, filter)
}

// Says that a filter is in a column of one of some groups.
spec fn is_in(groups: [Size], tester: Tester, filter: Int) -> Bool {
  any group in groups { tester.shard.is_on_offers(group, filter) }
}

// Says that a filter is in one of a group's first few columns.
spec fn is_before(end: Int, group: Int, tester: Tester, filter: Int) -> Bool {
  tester.shard.sections.get(group) is some(section)
    and section.position_of(filter) is some(at)
    and at < end
}

// Says that a filter is on hotels, and in one of the first few groups.
spec fn is_on_hotels(end: Int, tester: Tester, filter: Int) -> Bool {
  tester.shard.group_of(filter) is some(group)
    and group < end
    and not tester.shard.is_on_offers(group, filter)
}

spec fn relaxes(tester: Tester, filter: Int) -> Bool {
  tester.shard.group_of(filter) is some(group) and tester.demands.relaxed_by(group) is not none
}

spec fn has_columns(tester: Tester, group: Int) -> Bool {
  tester.shard.sections.get(group) is some(section) and section.on_offers.size > 0
}

spec fn are_groups(groups: [Size], tester: Tester) -> Bool {
  groups.strictly_sorted((a, b) => a < b) and every group in groups { has_columns(tester, group) }
}

spec fn can_summarize(groups: [Size], tester: Tester) -> Bool {
  are_groups(groups, tester)
    and every group in groups { tester.outlook.can_count(tester.demands.relaxed_by(group)) }
}

// Says that each of the first few groups is either summarized, or has all its hotels marked.
spec fn Scan.has_planned(self, tester: Tester, marked: Lanes, end: Int) -> Bool {
  are_groups(@marked_groups, tester)
    and can_summarize(@summarized_groups, tester)
    and (every group in @marked_groups { group < end })
    and (every group in @summarized_groups { group < end and not @marked_groups.has(group) })
    and every group: Size {
      every lane: Lane {
        if group < end
            and has_columns(tester, group)
            and tester.outlook.eligible.has(lane)
            and tester.has_open(lane, tester.demands.relaxed_by(group)) {
          @summarized_groups.has(group) or (@marked_groups.has(group) and marked.has(lane))
        }
      }
    }
}

spec fn is_cohort(cohort: [Lane], tester: Tester) -> Bool {
  cohort.size <= cohort_size
    and is_rising(cohort)
    and every lane in cohort { tester.outlook.eligible.has(lane) }
}

// Says that the hotel in a seat is already among the results.
spec fn is_taken(seat: Seat, cohort: [Lane], tester: Tester) -> Bool {
  cohort.get(seat) is some(lane) and tester.has_open(lane, none)
}

spec fn are_ready_to_count(
  tester: Tester,
  group: Int,
  pieces: Pieces,
  cohort: [Lane],
  left_out: u64,
) -> Bool {
  is_cohort(cohort, tester)
    and tester.are_open(pieces, cohort, tester.demands.relaxed_by(group))
    and every seat: Seat {
      has_bit(left_out, seat)
        == (tester.demands.is_widened_by(group) and is_taken(seat, cohort, tester))
    }
}

proof fn takes_group(groups: [Size], at: Size, tester: Tester) {
  require are_groups(groups, tester), at < groups.size
  claim every filter: Size {
    is_in(groups[..at + 1], tester, filter)
      == (is_in(groups[..at], tester, filter) or tester.shard.is_on_offers(groups[at], filter))
  }

  claim every filter: Size {
    if tester.shard.is_on_offers(groups[at], filter) {
      tester.shard.group_of(filter) == groups[at] and not is_in(groups[..at], tester, filter)
    }
  }

  prove every group in groups {
    every filter: Size {
      if tester.shard.is_on_offers(group, filter) { tester.shard.group_of(filter) == group }
    }
  } by {
    has_one_group(tester.shard, group, filter)
  }
}

// Only an eligible hotel with an open offer can count for a filter in a column.
proof fn needs_an_open_offer(tester: Tester, group: Size, filter: Size) {
  require tester.shard.is_on_offers(group, filter)
  claim every lane: Lane {
    if tester.outlook.among.has(lane) and counts_for(tester.shard, tester.demands, lane, filter) {
      tester.outlook.eligible.has(lane) and tester.has_open(lane, tester.demands.relaxed_by(group))
    }
  }

  has_one_group(tester.shard, group, filter)
  tests_decide(tester.outlook, tester.shard, tester.demands, tester.demands.relaxed_by(group))
}

proof fn counts_none(tester: Tester, group: Size, cohort: [Lane]) {
  require is_cohort(cohort, tester),
    every lane in cohort { not tester.has_open(lane, tester.demands.relaxed_by(group)) }
  claim every filter: Size {
    if tester.shard.is_on_offers(group, filter) { count_in(cohort, tester, filter) == 0 }
  } by {
    needs_an_open_offer(tester, group, filter)
  }
}

proof fn counts_by_column(tester: Tester, group: Size, at: Size, slot: Size) {
  spec column = tester.shard.sections[group].on_offers[at].column
  spec waived = tester.demands.relaxed_by(group)

  require group < tester.shard.sections.size,
    at < tester.shard.sections[group].on_offers.size,
    slot < column.size

  claim every lane: Lane {
    (tester.outlook.among.has(lane)
        and counts_for(tester.shard, tester.demands, lane, column.first + slot))
      == (tester.outlook.eligible.has(lane)
        and not (tester.demands.is_widened_by(group)
          and matches(tester.shard, tester.demands, lane, none))
        and any offer: Size {
          tester.is_open(lane, offer, waived) and column.has(slot, offer)
        })
  }

  has_its_own_filters(tester.shard, group, at)
  has_one_group(tester.shard, group, column.first + slot)
  tests_decide(tester.outlook, tester.shard, tester.demands, waived)
}

proof fn counts_all(hotels: Lanes, tester: Tester, filter: Size) {
  require every lane: Lane {
    hotels.has(lane)
      == (tester.outlook.among.has(lane) and counts_for(tester.shard, tester.demands, lane, filter))
  }

  claim hotels.count() == count_all(tester, filter)
}

proof fn counts_seats(
  tester: Tester,
  group: Size,
  at: Size,
  slot: Size,
  pieces: Pieces,
  cohort: [Lane],
  left_out: u64,
  seats: u64,
) {
  spec column = tester.shard.sections[group].on_offers[at].column

  require group < tester.shard.sections.size,
    at < tester.shard.sections[group].on_offers.size,
    slot < column.size
  require are_ready_to_count(tester, group, pieces, cohort, left_out),
    column.are_seats(seats, slot, pieces, pieces.size)

  claim (seats & ~left_out).count_ones() == count_in(cohort, tester, column.first + slot)

  seats_are_hotels(column, seats, slot, pieces, cohort)
  counts_by_column(tester, group, at, slot)
  tests_decide(tester.outlook, tester.shard, tester.demands, none)
  prove every lane in cohort {
    tester.outlook.among.has(lane)
      and tester.has_open(lane, none) == matches(tester.shard, tester.demands, lane, none)
  }

  counts_bits(seats & ~left_out, cohort, tester, column.first + slot)
}

proof fn counts_bits(seats: u64, cohort: [Lane], tester: Tester, filter: Size) {
  require cohort.size <= cohort_size
  require every seat: Seat {
    has_bit(seats, seat)
      == (seat < cohort.size and counts_for(tester.shard, tester.demands, cohort[seat], filter))
  }

  claim seats.count_ones() == count_in(cohort, tester, filter)

  prove every end in 0..=cohort.size {
    count_ones(seats, end) == count_in(cohort[..end], tester, filter)
  }

  counts_no_zeros(seats, cohort.size, cohort_size)
}

proof fn counts_no_zeros(bits: u64, start: Size, end: Size) {
  require start <= end <= 64, every k in start..end { not has_bit(bits, k) }
  claim count_ones(bits, end) == count_ones(bits, start)

  if end > start { counts_no_zeros(bits, start, end - 1) }
}

// A list of a set's lanes below `end` has the count that those lanes do.
proof fn counts_as_set(listed: [Lane], hotels: Lanes, tester: Tester, filter: Size, end: Size) {
  require end <= lane_count,
    is_rising(listed),
    every lane: Lane { listed.has(lane) == (lane < end and hotels.has(lane)) }
  claim count_in(listed, tester, filter) == range_list(0, end).count(
    lane => 0 <= lane < lane_count
      and (hotels.has(lane) and counts_for(tester.shard, tester.demands, lane, filter))
  )
  decreases end

  if end > 0 {
    prove if hotels.has(end - 1) { listed.has(end - 1) and listed[listed.size - 1] == end - 1 }
    counts_as_set(listed[..listed.size - Int(hotels.has(end - 1))], hotels, tester, filter, end - 1)
  }
}

proof fn counts_by_hotel(tester: Tester, group: Size, hotels: Lanes, filter: Size) {
  require group < tester.shard.sections.size
  require every lane: Lane {
    hotels.has(lane)
      == (tester.outlook.among.has(lane)
        and matches(tester.shard, tester.demands, lane, tester.demands.relaxed_by(group))
        and not (tester.demands.is_widened_by(group)
          and matches(tester.shard, tester.demands, lane, none)))
  }

  spec sets = tester.shard.sections[group].on_hotels
  spec is_here = is_on_hotels(group + 1, tester, filter) and not is_on_hotels(group, tester, filter)
  claim sets.count_with(filter, hotels) == if is_here { count_all(tester, filter) } else { 0 }

  has_one_group(tester.shard, group, filter)
  prove every lane: Lane {
    (hotels.has(lane) and sets.has(filter, lane))
      == (is_here
        and tester.outlook.among.has(lane)
        and counts_for(tester.shard, tester.demands, lane, filter))
  }
}

proof fn is_counted_once(scan: Scan, tester: Tester, marked: Lanes, filter: Size) {
  require scan.has_planned(tester, marked, tester.shard.sections.size),
    every lane: Lane {
      if marked.has(lane) { tester.outlook.eligible.has(lane) }
    }

  claim count_all(tester, filter)
    == (if is_in(scan.marked_groups, tester, filter) {
      count_among(marked, tester, filter)
    } else {
      0
    })
      + (if is_in(scan.summarized_groups, tester, filter) { count_all(tester, filter) } else { 0 })
      + (if is_on_hotels(tester.shard.sections.size, tester, filter) {
        count_all(tester, filter)
      } else {
        0
      })

  prove every group: Size {
    if tester.shard.is_on_offers(group, filter) { tester.shard.group_of(filter) == group }
  } by {
    has_one_group(tester.shard, group, filter)
  }

  if tester.shard.group_of(filter) is some(group)
      and tester.shard.is_on_offers(group, filter)
      and not scan.summarized_groups.has(group) {
    needs_an_open_offer(tester, group, filter)
    prove every lane: Lane {
      if counts_for(tester.shard, tester.demands, lane, filter) {
        tester.outlook.among.has(lane) == (scan.marked_groups.has(group) and marked.has(lane))
      }
    }
  }
}
