// Says roughly which of a hotel's offers are in a range of prices, without reading the prices.
//
// A shard's prices are cut into bands with about as many offers in each. A hotel's offers are in
// order of price, so one byte can say where each band starts among them.

import ./lanes { Lane }
import ./prices { Price, PriceRange, Prices }

const band_count = 32

pub type Bands {
  cuts: List<Price> = [],  // The lowest price of each band but the first.

  // There's a row for each band and one for the end, with each hotel's number of cheaper offers. If
  // the hotel has over 255 offers, that's without its lowest bits.
  cheaper: List<u8> = [],
}

pub fn Bands.new() -> Bands { Bands {} }

// Takes the start of each lane's offers, and then the end of the last one's.
pub fn Bands.of(prices: Prices, starts: [u32]) -> Bands {
  lanes = starts.size - 1
  cuts = choose_cuts(prices, starts[lanes])
  var cheaper = List.filled((band_count + 1) * lanes, u8(0))
  for lane in 0..lanes {
    (start, count) = (starts[lane], starts[lane + 1] - starts[lane])
    shift = dropped_bits(count)
    prices.count_below(cuts, start, count, (k, below) => {
      cheaper[(k + 1) * lanes + lane] = u8(below >> shift)
    })

    cheaper[band_count * lanes + lane] = u8(count >> shift)
  }

  Bands { cuts, cheaper }
}

// Goes by a sample of the offers.
fn choose_cuts(prices: Prices, offer_count: Size) -> List<Price> {
  each_band = 16
  size = each_band * band_count
  var sample = List.filled_by(size, k => prices.get(k * offer_count / size))
  sample.sort_by_int(price => price)
  List.filled_by(band_count - 1, k => sample[(k + 1) * each_band])
}

inline fn dropped_bits(count: u32) -> Int { (count >> 8).bit_width() }

// The bands that have the two ends of a range.
pub data BandRange { low: Size, high: Size }

pub inline fn Bands.around(self, range: PriceRange) -> BandRange {
  BandRange {
    low: @cuts.count(cut => cut <= range.min),
    high: @cuts.count(cut => cut <= range.max),
  }
}

// Finds, for one lane after another, the offers from the start of one band to that of another.
pub type Window { starts: [u32], from: [u8], to: [u8] }

// Returns the bands that have any of a range's prices.
pub inline fn Bands.outer(self, range: BandRange, starts: [u32]) -> Window {
  @window(range.low, range.high + 1, starts)
}

// Returns the bands between a range's two ends.
pub inline fn Bands.inner(self, range: BandRange, starts: [u32]) -> Window {
  @window(range.low + 1, range.high, starts)
}

inline fn Bands.window(self, from: Size, to: Size, starts: [u32]) -> Window {
  lanes = starts.size - 1
  Window { starts, from: @cheaper.chunk(from, lanes), to: @cheaper.chunk(to, lanes) }
}

// Returns the start and end of some offers that include all of a lane's in the window.
pub inline fn Window.at_most(self, lane: Lane) -> (u32, u32) {
  (start, end) = (@starts[lane], @starts[lane + 1])
  shift = dropped_bits(end - start)
  (start + lowest(@from[lane], shift), min(end, start + highest(@to[lane], shift)))
}

// Returns the start and end of some offers that are all in the window. The end may come first.
pub inline fn Window.at_least(self, lane: Lane) -> (u32, u32) {
  start = @starts[lane]
  shift = dropped_bits(@starts[lane + 1] - start)
  (start + highest(@from[lane], shift), start + lowest(@to[lane], shift))
}

// These two return what a number may have been before it lost its lowest bits.
inline fn lowest(kept: u8, shift: Int) -> u32 { u32(kept) << shift }

inline fn highest(kept: u8, shift: Int) -> u32 { lowest(kept, shift) | ((u32(1) << shift) - 1) }
