// Records which hotels have an offer with each of a column's filters. That tells a scan which
// hotels to pass over, and answers the simplest searches without reading an offer.
//
// Most searches choose from a small `one_of` group, such as the party's size. Those filters are
// pivots, and the summary has a layer for each, which covers only the offers that have the pivot.

part proofs/summary

import ./columns { Column, SeatsBySlot, Slot, seats_are_hotels }
import ./lanes { Lane, Lanes }
import ./pieces { Pieces, are_seated, cohort_size }

pub type Summary { slots: Size, hotels: List<Lanes> }

// The pivots' layers follow the one for all offers.
pub type Layer = Size
pub const all_offers: Layer = 0

// A filter that has a layer, by its column's position in the shard.
pub data Pivot { column: Size, slot: Slot }

// Says that a layer has just the hotels with an offer that has each of a column's filters, and has
// the pivot too if there is one.
pub spec fn Summary.records(
  self,
  layer: Int,
  column: Column,
  pivot: (Column, Int)?,
  starts: [u32],
) -> Bool {
  @records_up_to(starts.size - 1, layer, column, pivot, starts)
}

spec fn Summary.records_up_to(
  self,
  end: Int,
  layer: Int,
  column: Column,
  pivot: (Column, Int)?,
  starts: [u32],
) -> Bool {
  @slots == column.size and every slot in 0..column.size {
    every lane: Lane {
      if lane < end and lane + 1 < starts.size {
        @has(layer, slot, lane) == any offer: Size {
          is_in_layer(offer, lane, pivot, starts) and column.has(slot, offer)
        }
      }
    }
  }
}

pub spec fn Summary.has(self, layer: Int, slot: Int, lane: Lane) -> Bool {
  @hotels.get(layer * @slots + slot) is some(hotels) and hotels.has(lane)
}

pub spec fn is_in_layer(offer: Int, lane: Lane, pivot: (Column, Int)?, starts: [u32]) -> Bool {
  lane + 1 < starts.size
    and starts[lane] <= offer < starts[lane + 1]
    and if pivot is some((column, slot)) { column.has(slot, offer) }
}

pub spec fn pivot_of(layer: Int, columns: [Column], pivots: [Pivot]) -> (Column, Int)? {
  pivot = try pivots.get(layer - 1)
  (try columns.get(pivot.column), pivot.slot)
}

// Summarizes each of a shard's columns. `starts` has the start of each lane's offers, and then the
// end of the last one's.
pub simd fn summarize(columns: [Column], pivots: [Pivot], starts: [u32]) -> List<Summary> {
  claim result.size == columns.size
  claim every at, column in columns {
    every layer in 0..=pivots.size {
      result[at].records(layer, column, pivot_of(layer, columns, pivots), starts)
    }
  }

  layers = 1 + pivots.size
  var summaries = columns.map(column => {
    Summary { slots: column.size, hotels: List.filled(layers * column.size, Lanes.empty()) }
  })

  var pieces = Pieces.new(), selected = Pieces.new(), passed = List<u64>()
  for word in 0..(starts.size - 1).ceil_div(cohort_size) {
    invariant have_reached(word, 0, summaries, columns, pivots, starts)

    first = word * cohort_size
    cohort = List<Lane>.filled_by(min(cohort_size, starts.size - 1 - first), seat => first + seat)
    pieces.cut(cohort, lane => (starts[lane], starts[lane + 1]))

    spec unrecorded = summaries
    record(columns, pieces, all_offers, word, edit summaries)
    proof records_layer(word, 0, unrecorded, summaries, columns, pivots, starts, pieces, cohort)
    for at, pivot in pivots {
      invariant have_reached(word, at + 1, summaries, columns, pivots, starts)

      passed.clear()
      passed.grow_to(pieces.size, 0)
      columns[pivot.column].find_offers(pivot.slot, pieces.places(), edit passed)
      selected.select(pieces, k => passed[k])

      // The selected offers are just those that have the pivot.
      prove every lane: Lane {
        every offer: Size {
          selected.has(lane, offer)
            == (pieces.has(lane, offer) and columns[pivot.column].has(pivot.slot, offer))
        }
      }

      spec before = summaries
      record(columns, selected, at + 1, word, edit summaries)
      proof records_layer(
        word,
        at + 1,
        before,
        summaries,
        columns,
        pivots,
        starts,
        selected,
        cohort,
      )
    }
  }

  summaries
}

// Sets one word of each set of hotels in a layer.
inline fn record(
  columns: [Column],
  pieces: Pieces,
  layer: Layer,
  word: Size,
  edit summaries: [Summary],
) {
  require summaries.size == columns.size
  claim every at, column in columns {
    is_recorded(word, layer, (old summaries)[at], summaries[at], column, pieces)
  }

  var found: SeatsBySlot = [0; 256]
  for at, column in columns {
    column.find_hotels(pieces, edit found)
    summaries[at].set_word(layer, word, found)
  }
}

inline fn Summary.set_word(edit self, layer: Layer, word: Size, seats: [u64]) {
  claim @slots == old @slots
  claim every slot in 0..@slots {
    @hotels.get(layer * @slots + slot)?.words.get(word) == seats.get(slot)
  }

  claim every slot in 0..@slots {
    every other: Layer {
      every lane: Lane {
        (other == layer and lane / cohort_size == word)
          or @has(other, slot, lane) == (old self).has(other, slot, lane)
      }
    }
  }

  first = layer * @slots
  for slot in 0..@slots { @hotels[first + slot].words[word] = seats[slot] }
}

// Returns the hotels for each of the column's slots.
pub inline fn Summary.layer(self, layer: Layer) -> [Lanes] {
  claim result.size == @slots and every slot, hotels in result {
    every lane: Lane { hotels.has(lane) == @has(layer, slot, lane) }
  }

  @hotels[layer * @slots..(layer + 1) * @slots]
}
