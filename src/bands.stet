// Says roughly which of a hotel's offers are in a range of prices, without reading the prices.
//
// A shard's prices are cut into bands with about as many offers in each. A hotel's offers are in
// order of price, so one byte can say where each band starts among them.

part proofs/bands

import masks
import ./lanes { Lane, Lanes }
import ./pieces { OfferNumber }
import ./prices { Price, PriceRange, Prices }

const band_count = 32

// The lists by lane are padded with empty lanes, up to a multiple of 64.
pub type Bands {
  cuts: List<Price> = [],  // The lowest price of each band but the first.
  starts: List<OfferNumber> = [],
  shifts: List<Shift> = [],

  // There's a row for each band and one for the end, with each lane's number of cheaper offers.
  cheaper: List<u8> = [],
}

// The number of low bits that a lane's numbers lose, to fit in a byte.
type Shift = u8 where it < 16

pub fn Bands.new() -> Bands { Bands {} }

// Says that each lane's prices have been set, cheapest first.
pub spec fn are_priced(prices: Prices, starts: [u32]) -> Bool {
  every lane in 0..starts.size - 1 {
    starts[lane] < starts[lane + 1] and prices.are_set(starts[lane], starts[lane + 1])
  }
}

// Takes the start of each lane's offers, and then the end of the last one's.
pub fn Bands.of(prices: Prices, starts: [u32]) -> Bands {
  claim if are_priced(prices, starts) { result.describe(prices, starts) }

  lanes = starts.size - 1
  width = lanes.round_up(64)
  cuts = choose_cuts(prices, starts[lanes])
  var cheaper = List.filled((band_count + 1) * width, u8(0)), shifts = List<Shift>.filled(width, 0)
  for lane in 0..lanes {
    invariant if are_priced(prices, starts) {
      every done in 0..lane {
        every band in 0..=band_count {
          divides(
            cheaper[band * width + done],
            shifts[done],
            floor_of(band, cuts),
            prices,
            starts[done],
            starts[done + 1],
          )
        }
      }
    }

    (start, count) = (starts[lane], starts[lane + 1] - starts[lane])
    shift = (count >> 8).bit_width()
    shifts[lane] = u8(shift)

    var below: [Size; band_count + 1] = [0; band_count + 1]
    prices.count_below(cuts, start, count, edit below[1..band_count])
    below[band_count] = count
    spec before = cheaper
    for band in 0..band_count + 1 {
      invariant every other in 0..width {
        every row in 0..=band_count {
          cheaper[row * width + other]
            == if other == lane and row < band {
              below[row] >> shift
            } else {
              before[row * width + other]
            }
        }
      }

      cheaper[band * width + lane] = u8(below[band] >> shift)
    }
  }

  Bands {
    cuts,
    starts: List<OfferNumber>.filled_by(width + 1, lane => starts[min(lane, lanes)]),
    shifts,
    cheaper,
  }
}

// Goes by a sample of the offers.
fn choose_cuts(prices: Prices, offer_count: Size) -> List<Price> {
  claim result.size == band_count - 1 and result.sorted((a, b) => a < b)

  each_band = 16
  size = each_band * band_count
  var sample = List.filled_by(size, k => prices.get(k * offer_count / size))
  sample.sort_by_int(price => price)
  List.filled_by(band_count - 1, k => sample[(k + 1) * each_band])
}

// Says where a range of prices falls among each lane's offers.
pub type Windows {
  // No offer outside these is in the range.
  pub readonly starts: List<u32> = [],
  pub readonly ends: List<u32> = [],

  // Every offer between these is in the range. The end may come first.
  sure_starts: List<u32> = [],
  sure_ends: List<u32> = [],

  // The lanes that may have an offer in the range, and those that surely have one.
  pub readonly possible: Lanes = Lanes.empty(),
  pub readonly sure: Lanes = Lanes.empty(),
}

pub fn Windows.new() -> Windows { Windows {} }

// Says that a lane's window has all of its offers that are in a range of prices, and that it's
// never sure of one that isn't.
pub spec fn Windows.are_right(
  self,
  lane: Lane,
  range: PriceRange,
  prices: Prices,
  starts: [u32],
) -> Bool {
  lane + 1 < starts.size
    and @have(lane)
    and starts[lane] <= @starts[lane]
    and @ends[lane] <= starts[lane + 1]
    and (every offer in starts[lane]..starts[lane + 1] {
      if range.has(prices.at(offer)) {
        @possible.has(lane) and @starts[lane] <= offer < @ends[lane]
      } else {
        not @is_sure(lane, offer)
      }
    })
    and if @sure.has(lane) {
      any offer in starts[lane]..starts[lane + 1] { range.has(prices.at(offer)) }
    }
}

// Finds the windows of the wanted lanes, and perhaps of others.
pub simd fn Windows.find(edit self, bands: Bands, range: PriceRange, wanted: Lanes) {
  claim every lane: Lane {
    if wanted.has(lane) { @follow(bands, range, lane) }
  }

  @starts.grow_to(bands.shifts.size, 0)
  @ends.grow_to(@starts.size, 0)
  @sure_starts.grow_to(@starts.size, 0)
  @sure_ends.grow_to(@starts.size, 0)

  (low, high) = (bands.band_of(range.min), bands.band_of(range.max))
  for word, members in wanted.words {
    if members == 0 { continue }
    for band in [low, low + 1, high, high + 1] {
      bands.cheaper.prefetch(band * bands.shifts.size + 64 * word)
    }

    for line in 0..4 { bands.starts.prefetch(64 * word + 16 * line) }
  }

  (@possible, @sure) = (Lanes.empty(), Lanes.empty())
  for word, members in wanted.words {
    invariant every lane in 0..64 * word {
      if wanted.has(lane) { @lie_at(bands, low, high, lane) }
    }

    if members != 0 { @find_word(bands, low, high, word) }
  }
}

// Finds the windows of a word's lanes, given the bands that the range starts and ends in.
inline fn Windows.find_word(edit self, bands: Bands, low: Size, high: Size, word: Size) {
  claim every lane: Lane {
    if lane / 64 == word or (old self).lie_at(bands, low, high, lane) {
      @lie_at(bands, low, high, lane)
    }
  }

  bands.locate(low, :down, word, edit @starts.chunk(word, 64))
  bands.locate(low + 1, :up, word, edit @sure_starts.chunk(word, 64))
  bands.locate(high, :down, word, edit @sure_ends.chunk(word, 64))
  bands.locate(high + 1, :up, word, edit @ends.chunk(word, 64))
  @possible.words[word] = lanes_with_offers(@starts.chunk(word, 64), @ends.chunk(word, 64))
  @sure.words[word] = lanes_with_offers(@sure_starts.chunk(word, 64), @sure_ends.chunk(word, 64))
}

pub inline fn Windows.is_sure(self, lane: Lane, offer: Int) -> Bool {
  (@sure_starts[lane] <= offer) & (offer < @sure_ends[lane])
}

inline fn Bands.band_of(self, price: Price) -> Size { @cuts.count(cut => cut <= price) }

// Which way to err, where a number has lost its lowest bits.
type Rounding = down | up

// Sets `found` to the offer where a band starts, for each of a word's lanes.
inline fn Bands.locate(self, band: Size, rounding: Rounding, word: Size, edit found: [u32]) {
  require found.size == 64
  claim every k in 0..64 { found[k] == @edge(band, rounding, 64 * word + k) }

  cheaper = @cheaper.chunk(band, @shifts.size).chunk(word, 64)
  (shifts, starts) = (@shifts.chunk(word, 64), @starts[64 * word..64 * word + 65])
  up = u32(rounding is :up)
  var offers = [u32(0); 64]
  for k in 0..64 {
    offers[k] = min(starts[k] + (((u32(cheaper[k]) + up) << Int(shifts[k])) - up), starts[k + 1])
  }

  for k in 0..64 { found[k] = offers[k] }
}

inline fn lanes_with_offers(starts: [u32], ends: [u32]) -> u64 {
  require starts.size == 64, ends.size == 64
  claim every k in 0..64 { has_bit(result, k) == (starts[k] < ends[k]) }

  masks.bitmask_x64(k => starts[k] < ends[k])
}
