// Records which hotels have an offer with each of a column's filters. That tells a scan which
// hotels to pass over, and answers the simplest searches without reading an offer.
//
// Most searches choose from a small `one_of` group, such as the party's size. Those filters are
// pivots, and the summary has a layer for each, which covers only the offers that have the pivot.

import ./columns { Column, SeatsBySlot }
import ./lanes { Lane, Lanes }
import ./pieces { Pieces, batch_size }

pub type Summary { slots: Size, hotels: List<Lanes> }

// The pivots' layers follow the one for all offers.
pub type Layer = Size
pub const all_offers: Layer = 0

// Summarizes each of a shard's columns. `pivots` has the positions of the columns whose filters get
// layers. `starts` has the start of each lane's offers, and then the end of the last one's.
pub simd fn summarize(columns: [Column], pivots: [Size], starts: [u32]) -> List<Summary> {
  layers = 1 + pivots.sum(at => Int(columns[at].size))
  var summaries = columns.map(column => {
    Summary { slots: column.size, hotels: List.filled(layers * column.size, Lanes.empty()) }
  })

  var pieces = Pieces.new(), selected = Pieces.new(), passed = List<u64>()
  for word in 0..(starts.size - 1).ceil_div(batch_size) {
    first = word * batch_size
    batch = List<Lane>.filled_by(min(batch_size, starts.size - 1 - first), seat => first + seat)
    pieces.cut(batch, lane => (starts[lane], starts[lane + 1]))

    var layer = all_offers
    record(columns, pieces, layer, word, edit summaries)
    for at in pivots {
      for slot in 0..columns[at].size {
        passed.clear()
        passed.grow_to(pieces.size, 0)
        columns[at].find_offers(slot, pieces.places(), edit passed)
        selected.select(pieces, k => passed[k])
        layer += 1
        record(columns, selected, layer, word, edit summaries)
      }
    }
  }

  summaries
}

// Sets one word of each set of hotels in a layer.
inline fn record(
  columns: [Column],
  pieces: Pieces,
  layer: Layer,
  word: Size,
  edit summaries: [Summary],
) {
  var found: SeatsBySlot = [0; 256]
  for at, column in columns {
    column.find_hotels(pieces, edit found)
    for slot, edit hotels in summaries[at].hotels.chunk(layer, column.size) {
      hotels.words[word] = found[slot]
    }
  }
}

// Returns the hotels for each of the column's slots.
pub inline fn Summary.layer(self, layer: Layer) -> [Lanes] { @hotels.chunk(layer, @slots) }
