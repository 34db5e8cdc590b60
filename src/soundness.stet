// Says what a scan relies on in a shard: that each shortcut agrees with the offers themselves.

part of shard

pub spec fn Shard.is_sound(self) -> Bool {
  @has_sound_lanes()
    and @bands.describe(@prices, @starts)
    and has_sound_summaries(@sections, @starts)
    and has_one_location_each(@sections)
}

// Each hotel's offers come cheapest first, and its score and lowest price are repeated correctly.
pub spec fn Shard.has_sound_lanes(self) -> Bool {
  @hotels.size <= lane_count
    and @starts.size == @hotels.size + 1
    and @scores.size == @hotels.size
    and @lowest_prices.size == @hotels.size
    and are_priced(@prices, @starts)
    and (every lane, hotel in @hotels {
      @scores[lane] == hotel.score and @lowest_prices[lane] == @prices.at(@starts[lane])
    })
    and every lane: Lane {
      Int(@whole.has(lane)) + Int(@split.has(lane)) == Int(lane < @hotels.size)
    }
}

pub spec fn has_sound_summaries(sections: [Section], starts: [u32]) -> Bool {
  opaque

  every a in sections {
    every filters in a.on_offers {
      every b in sections {
        every other in b.on_offers { filters.is_summarized_by(other, starts) }
      }
    }
  }
}

// The summary has the right layer for all offers, and for each pivot in another column.
pub spec fn OfferFilters.is_summarized_by(self, other: OfferFilters, starts: [u32]) -> Bool {
  @summary.records(all_offers, @column, none, starts)
    and if other.first_layer is some(first) {
      every slot in 0..other.column.size {
        @summary.records(first + slot, @column, (other.column, slot), starts)
      }
    }
}

// Says that a section has a filter in the column at a position, or on its hotels if that's none.
pub spec fn Section.keeps(self, filter: Filter, column: Size?) -> Bool {
  if column is some(at) {
    @on_offers.get(at) is some(filters) and 0 <= filter - filters.column.first < filters.column.size
  } else {
    any lane: Lane { @on_hotels.has(filter, lane) }
  }
}

// No filter is in two locations, where a hotel could be counted for it twice.
pub spec fn has_one_location_each(sections: [Section]) -> Bool {
  opaque

  every a, first in sections {
    every b, second in sections {
      every filter: Filter {
        every i: Size? {
          every j: Size? {
            if first.keeps(filter, i) and second.keeps(filter, j) { a == b and i == j }
          }
        }
      }
    }
  }
}

fn check_locations(sections: [Section]) -> Bool {
  claim if result { has_one_location_each(sections) }

  var locations = Map<Filter, (Size, Size?)>()
  for group, section in sections {
    if not note_location(section.on_hotels.filters(), (group, none), edit locations) {
      return false
    }

    for at, filters in section.on_offers {
      invariant every done in 0..group {
        are_noted(sections[done], done, sections[done].on_offers.size, locations)
      }

      invariant are_noted(section, group, at, locations)

      if not note_location(filters.column.filters(), (group, at), edit locations) { return false }
    }
  }

  true
}

// Says that `locations` has the filters of a section's hotels, and of its first few columns.
spec fn are_noted(
  section: Section,
  group: Int,
  count: Int,
  locations: Map<Filter, (Size, Size?)>,
) -> Bool {
  every filter: Filter {
    every column: Size? {
      if section.keeps(filter, column) and (column is none or column is some(at) and at < count) {
        locations.get(filter) is some(location) and location.0 == group and location.1 == column
      }
    }
  }
}

// Returns false if one of the filters already has another location.
fn note_location(
  filters: [Filter],
  location: (Size, Size?),
  edit locations: Map<Filter, (Size, Size?)>,
) -> Bool {
  claim if result {
    every filter in filters { locations.get(filter) == location }
  }

  claim every filter, noted in old locations { locations.get(filter) == noted }

  for filter in filters {
    if locations.get_or_insert(filter, location) != location { return false }
  }

  true
}

// Says that each section has only its own group's filters.
pub spec fn Shard.is_grouped_by(self, groups: [Span]) -> Bool {
  opaque

  every filter: Filter {
    if @group_of(filter) is some(number) { groups.get(number) is some(group) and group.has(filter) }
  }
}

pub fn Shard.check_groups(self, groups: [Span]) -> Bool {
  claim if result { @is_grouped_by(groups) }

  for number, section in @sections {
    if not section.check_group(groups[number]) { return false }
  }

  true
}

spec fn Section.is_within(self, group: Span) -> Bool {
  every filter: Filter {
    if @position_of(filter) is not none or @keeps(filter, none) { group.has(filter) }
  }
}

fn Section.check_group(self, group: Span) -> Bool {
  claim if result { @is_within(group) }

  @on_hotels.is_within(group)
    and @on_offers.all(
      each => group.start <= each.column.first
        and Int(each.column.first) + each.column.size <= group.end
    )
}

// The offers that a layer covers, which are those with a filter of a group, or all if that's none.
pub spec fn Shard.is_in(self, scope: (Int, Int)?, lane: Lane, offer: Int) -> Bool {
  @owns(lane, offer) and if scope is some((group, filter)) { @has(group, filter, lane, offer) }
}

// Says that every summary has a layer for some offers.
pub spec fn Shard.has_layer(self, layer: Int, scope: (Int, Int)?) -> Bool {
  every section in @sections {
    every filters in section.on_offers {
      every slot in 0..filters.column.size {
        every lane: Lane {
          if lane < @hotels.size {
            filters.summary.has(layer, slot, lane) == any offer: Size {
              @is_in(scope, lane, offer) and filters.column.has(slot, offer)
            }
          }
        }
      }
    }
  }
}

pub proof fn has_layer_for_all(shard: Shard) {
  require shard.is_sound()
  claim shard.has_layer(all_offers, none)

  unfold has_sound_summaries(shard.sections, shard.starts)
}

pub proof fn has_layer_for_pivot(shard: Shard, group: Size, at: Size, slot: Size) {
  require shard.is_sound(), group < shard.sections.size, at < shard.sections[group].on_offers.size

  spec pivot = shard.sections[group].on_offers[at]

  require slot < pivot.column.size

  claim if pivot.first_layer is some(first) {
    shard.has_layer(first + slot, (group, pivot.column.first + slot))
  }

  is_only_in_its_column(shard, group, at, slot)
  prove every section in shard.sections {
    every filters in section.on_offers { filters.is_summarized_by(pivot, shard.starts) }
  }
}

pub proof fn is_only_in_its_column(shard: Shard, group: Size, at: Size, slot: Size) {
  require has_one_location_each(shard.sections),
    group < shard.sections.size,
    at < shard.sections[group].on_offers.size

  spec column = shard.sections[group].on_offers[at].column

  require slot < column.size

  claim every other: Size {
    every lane: Lane { not shard.hotel_has(other, column.first + slot, lane) }
  }

  claim every other: Size {
    every offer: Size {
      shard.offer_has(other, column.first + slot, offer)
        == (other == group and column.has(slot, offer))
    }
  }

  unfold has_one_location_each(shard.sections)
  filter = Filter(column.first + slot)
  prove shard.sections[group].keeps(filter, at)
  prove every section in shard.sections { not section.keeps(filter, none) }
}

// Says that a filter is in one of a group's columns.
pub spec fn Shard.is_on_offers(self, group: Int, filter: Int) -> Bool {
  @sections.get(group) is some(section) and section.position_of(filter) is not none
}

pub proof fn has_one_group(shard: Shard, group: Size, filter: Size) {
  require has_one_location_each(shard.sections)
  claim if shard.is_on_offers(group, filter) { shard.group_of(filter) == group }
  claim every lane: Lane {
    if shard.hotel_has(group, filter, lane) {
      shard.group_of(filter) == group and not shard.is_on_offers(group, filter)
    }
  }

  if filter <= Filter.max_value() {
    prove every section in shard.sections {
      if section.position_of(filter) is some(found) { section.keeps(Filter(filter), found) }
    }

    prove every section in shard.sections {
      every lane: Lane {
        if section.on_hotels.has(filter, lane) { section.keeps(Filter(filter), none) }
      }
    }
  }
}

pub proof fn has_its_own_filters(shard: Shard, group: Size, at: Size) {
  spec section = shard.sections[group]
  spec column = section.on_offers[at].column

  require has_one_location_each(shard.sections),
    group < shard.sections.size,
    at < section.on_offers.size

  claim every filter: Size {
    (section.position_of(filter) == at) == (0 <= filter - column.first < column.size)
  } by {
    if 0 <= filter - column.first < column.size and section.position_of(filter) is some(found) {
      prove section.keeps(Filter(filter), at) and section.keeps(Filter(filter), found)
    }
  }
}
