// Records which hotels have an offer with each of a column's filters. That tells a scan which
// hotels to pass over, and answers the simplest searches without reading an offer.

import ./columns { Column, SeatsBySlot, Slot }
import ./lanes { Lanes }
import ./pieces { Pieces, batch_size }

pub type Summary { by_slot: List<Lanes> }

// Takes the start of each lane's offers, and then the end of the last one's.
pub simd fn Summary.of(column: Column, starts: [u32]) -> Summary {
  var by_slot = List.filled(column.size, Lanes.empty())
  var pieces = Pieces.new(), found: SeatsBySlot = [0; 256]
  for first in 0..starts.size - 1 by batch_size {
    pieces.clear()
    for lane in first..min(first + batch_size, starts.size - 1) {
      pieces.add(lane, lane - first, starts[lane], starts[lane + 1])
    }

    column.find_hotels(pieces.all(), edit found)
    for slot, edit hotels in by_slot { hotels.words[first / batch_size] = found[slot] }
  }

  Summary { by_slot }
}

pub inline fn Summary.hotels(self, slot: Slot) -> Lanes { @by_slot[slot] }
