// Notes which of the visitor's choices each offer in a shard fails.
//
// An offer that fails none is a result. One that fails a single condition would be a result if the
// next choice relaxed that condition, so the counts need it. No one choice can rescue any other.

import ./catalog { Choices }
import ./lanes { Lane, Lanes }
import ./prices { PriceRange }
import ./shard { Shard }

// Some of a shard's offers, a row at a time, and the hotels that have at least one of them.
pub data Selection { rows: List<Lanes> = [], hotels: Lanes = Lanes.empty() }

// A thread uses one of these for shard after shard, so that it allocates only at the start.
pub type Marks {
  // The first has the offers that qualify. Then there's one for each condition, with the offers
  // that a choice in its group picks from.
  pub readonly selections: List<Selection>,
  failures: List<Failures> = [],
  passed: List<Lanes> = [],
}

// The cells in one row that have failed at least once, and at least twice. A cell counts as failing
// twice if it's empty, lacks a required filter or is outside the range of prices.
data Failures { once: Lanes, twice: Lanes }

pub fn Marks.new(choices: Choices) -> Marks {
  Marks { selections: List.filled(1 + choices.conditions.size, Selection {}) }
}

pub inline fn Marks.qualifying(self) -> read Selection { @selections[0] }

pub simd fn Marks.note(edit self, shard: Shard, choices: Choices, prices: PriceRange) {
  @failures.clear()
  for occupied in shard.occupied {
    @failures.push(Failures { once: occupied.others(), twice: occupied.others() })
  }

  // Prices take far more memory than filters, so they're only read if they could matter.
  if prices != (PriceRange {}) {
    for row, edit failures in @failures {
      failures.rule_out(shard.offers_priced(row, prices).others())
    }
  }

  for filter in choices.required {
    shard.offers_with_any([filter], edit @passed)
    for row, passed in @passed { @failures[row].rule_out(passed.others()) }
  }

  for number, condition in choices.conditions {
    edit passed = @selections[1 + number].rows
    shard.offers_with_any(condition.accepted, edit passed)
    for row, lanes in passed { @failures[row].add(lanes.others()) }
  }

  @select(choices)
}

// Each condition's selection starts with the offers that meet it.
inline fn Marks.select(edit self, choices: Choices) {
  @selections[0].rows.grow_to(@failures.size, Lanes.empty())
  @selections[0].rows.truncate(@failures.size)
  @selections[0].rewrite((row, _) => @failures[row].once.others())

  for number, condition in choices.conditions {
    // Widening keeps all the hotels that already qualify, so only the others need counting.
    kept = if condition.widens() { @qualifying().hotels } else { Lanes.empty() }
    @selections[1 + number].rewrite(
      (row, met) => @failures[row].none_but(met.others()).without(kept)
    )
  }
}

// Visits each hotel's cheapest offer in the selection, by its row and lane.
pub inline fn Selection.each_cheapest(self, among: Lanes, visit: fn(Size, Lane)) {
  var waiting = @hotels.within(among)
  for row, lanes in @rows {
    if waiting.is_empty() { break }
    lanes.within(waiting).each(lane => visit(row, lane))
    waiting = waiting.without(lanes)
  }
}

inline fn Selection.rewrite(edit self, new_row: fn(Size, Lanes) -> Lanes) {
  var hotels = Lanes.empty()
  for row, edit lanes in @rows {
    lanes = new_row(row, lanes)
    hotels = hotels.union(lanes)
  }

  @hotels = hotels
}

inline fn Failures.add(edit self, failed: Lanes) {
  @twice = @twice.union(@once.within(failed))
  @once = @once.union(failed)
}

inline fn Failures.rule_out(edit self, failed: Lanes) {
  @twice = @twice.union(failed)
  @once = @once.union(failed)
}

// Returns the cells that fail nothing, apart from a condition that `failed` failed.
inline fn Failures.none_but(self, failed: Lanes) -> Lanes {
  @once.others().union(failed.without(@twice))
}
