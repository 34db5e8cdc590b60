// Follows the summaries as they're filled, a word of one layer at a time.

part of summary

// Says that the earlier words are done, and so are this word's earlier layers.
spec fn have_reached(
  word: Int,
  next: Int,
  summaries: [Summary],
  columns: [Column],
  pivots: [Pivot],
  starts: [u32],
) -> Bool {
  summaries.size == columns.size and every at, column in columns {
    every layer in 0..=pivots.size {
      summaries[at].records_up_to(
        cohort_size * (word + Int(layer < next)),
        layer,
        column,
        pivot_of(layer, columns, pivots),
        starts,
      )
    }
  }
}

// Says that one word of a layer now has the seats from some pieces, and that nothing else changed.
spec fn is_recorded(
  word: Int,
  layer: Int,
  before: Summary,
  after: Summary,
  column: Column,
  pieces: Pieces,
) -> Bool {
  after.slots == before.slots
    and if before.slots == column.size {
      every slot in 0..column.size {
        (after.hotels.get(layer * column.size + slot)?.words.get(word) is some(seats)
            and column.are_seats(seats, slot, pieces, pieces.size))
          and every other: Layer {
            every lane: Lane {
              (other == layer and lane / cohort_size == word)
                or after.has(other, slot, lane) == before.has(other, slot, lane)
            }
          }
      }
    }
}

proof fn records_layer(
  word: Size,
  layer: Layer,
  before: [Summary],
  after: [Summary],
  columns: [Column],
  pivots: [Pivot],
  starts: [u32],
  pieces: Pieces,
  cohort: [Lane],
) {
  spec pivot = pivot_of(layer, columns, pivots)

  require have_reached(word, layer, before, columns, pivots, starts), after.size == columns.size
  require every at, column in columns {
    is_recorded(word, layer, before[at], after[at], column, pieces)
  }

  require cohort.size == min(cohort_size, starts.size - 1 - word * cohort_size)
  require are_seated(pieces.places(), cohort),
    every seat, lane in cohort { lane == word * cohort_size + seat }
  require every lane in cohort {
    every offer: Size {
      pieces.has(lane, offer) == is_in_layer(offer, lane, pivot, starts)
    }
  }

  claim have_reached(word, layer + 1, after, columns, pivots, starts)

  prove every at, column in columns {
    every slot in 0..column.size {
      every lane: Lane {
        if lane / cohort_size == word and lane + 1 < starts.size {
          after[at].has(layer, slot, lane) == any offer: Size {
            is_in_layer(offer, lane, pivot, starts) and column.has(slot, offer)
          }
        }
      }
    }
  } by {
    seats_are_hotels(
      column,
      after[at].hotels[layer * column.size + slot].words[word],
      slot,
      pieces,
      cohort,
    )
    prove cohort[lane % cohort_size] == lane
  }
}
