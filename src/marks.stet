// Notes which of the visitor's choices each offer in a shard fails.

import ./catalog { Choices }
import ./lanes { Lanes }
import ./shard { Shard }

// Some of a shard's offers, a row at a time, and the hotels that have at least one of them.
pub data Selection { rows: List<Lanes> = [], hotels: Lanes = Lanes.empty() }

// A thread uses one of these for shard after shard, so that it allocates only at the start.
pub type Marks { pub readonly qualifying: Selection = Selection {}, passed: List<Lanes> = [] }

pub fn Marks.new() -> Marks { Marks {} }

pub simd fn Marks.note(edit self, shard: Shard, choices: Choices) {
  edit rows = @qualifying.rows
  rows.clear()
  rows.extend(shard.occupied)
  for filter in choices.required {
    shard.offers_with_any([filter], edit @passed)
    for row, passed in @passed { rows[row] = rows[row].within(passed) }
  }

  for condition in choices.conditions {
    shard.offers_with_any(condition.accepted, edit @passed)
    for row, passed in @passed { rows[row] = rows[row].within(passed) }
  }

  @qualifying.hotels = Lanes.empty()
  for row in @qualifying.rows { @qualifying.hotels = @qualifying.hotels.union(row) }
}
