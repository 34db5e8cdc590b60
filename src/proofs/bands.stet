// Shows that the windows which follow from a shard's bands are right about its prices.

part of bands

// The lowest price in a band. No price is as high as the floor of the one after the last.
spec fn floor_of(band: Int, cuts: [Price]) -> Int {
  if band == 0 { 0 } else if cuts.get(band - 1) is some(cut) { cut } else { Int.max_value() + 1 }
}

// Says that `cheaper` counts a lane's offers below a price, apart from the bits that it has lost.
spec fn divides(
  cheaper: Int,
  shift: Shift,
  price: Int,
  prices: Prices,
  start: Int,
  end: Int,
) -> Bool {
  every offer in start..end {
    if prices.at(offer) < price {
      offer - start < ((cheaper + 1) << Int(shift)) - 1
    } else {
      offer - start >= cheaper << Int(shift)
    }
  }
}

pub spec fn Bands.describe(self, prices: Prices, starts: [u32]) -> Bool {
  @cuts.size == band_count - 1
    and @cuts.sorted((a, b) => a < b)
    and starts.size <= @starts.size == @shifts.size + 1
    and @cheaper.size == (band_count + 1) * @shifts.size
    and (every lane, start in starts { @starts[lane] == start })
    and every lane in 0..starts.size - 1 {
      starts[lane] < starts[lane + 1] and every band in 0..=band_count {
        divides(
          @cheaper[band * @shifts.size + lane],
          @shifts[lane],
          floor_of(band, @cuts),
          prices,
          starts[lane],
          starts[lane + 1],
        )
      }
    }
}

// Where a band starts among a lane's offers.
spec fn Bands.edge(self, band: Int, rounding: Rounding, lane: Int) -> Int {
  (cheaper, shift) =
    (Int(@cheaper.get(band * @shifts.size + lane) else 0), Int(@shifts.get(lane) else 0))
  offset = if rounding is :up { ((cheaper + 1) << shift) - 1 } else { cheaper << shift }
  min((@starts.get(lane) else 0) + offset, @starts.get(lane + 1) else 0)
}

spec fn Windows.have(self, lane: Lane) -> Bool {
  lane < @starts.size and lane < @ends.size and lane < @sure_starts.size and lane < @sure_ends.size
}

spec fn Windows.lie_at(self, bands: Bands, low: Int, high: Int, lane: Lane) -> Bool {
  @have(lane)
    and @starts[lane] == bands.edge(low, :down, lane)
    and @sure_starts[lane] == bands.edge(low + 1, :up, lane)
    and @sure_ends[lane] == bands.edge(high, :down, lane)
    and @ends[lane] == bands.edge(high + 1, :up, lane)
    and @possible.has(lane) == (@starts[lane] < @ends[lane])
    and @sure.has(lane) == (@sure_starts[lane] < @sure_ends[lane])
}

pub spec fn Windows.follow(self, bands: Bands, range: PriceRange, lane: Lane) -> Bool {
  @lie_at(bands, bands.band_of(range.min), bands.band_of(range.max), lane)
}

pub proof fn windows_are_right(
  windows: Windows,
  bands: Bands,
  lane: Lane,
  range: PriceRange,
  prices: Prices,
  starts: [u32],
) {
  require bands.describe(prices, starts), lane + 1 < starts.size, windows.follow(bands, range, lane)
  claim windows.are_right(lane, range, prices, starts)

  is_in_its_band(bands, range.min)
  (low, high) = (bands.band_of(range.min), bands.band_of(range.max))
  edges_divide(bands, low + 1, lane, prices, starts)
  edges_divide(bands, high, lane, prices, starts)
  prove if windows.sure.has(lane) { range.has(prices.at(windows.sure_starts[lane])) }
}

proof fn is_in_its_band(bands: Bands, price: Price) {
  require bands.cuts.sorted((a, b) => a < b)
  claim floor_of(bands.band_of(price), bands.cuts)
    <= price
    < floor_of(bands.band_of(price) + 1, bands.cuts)
}

proof fn edges_divide(bands: Bands, band: Int, lane: Lane, prices: Prices, starts: [u32]) {
  require bands.describe(prices, starts), lane + 1 < starts.size, 0 <= band <= band_count
  claim starts[lane]
    <= bands.edge(band, :down, lane)
    <= bands.edge(band, :up, lane)
    <= starts[lane + 1]
  claim every offer in starts[lane]..starts[lane + 1] {
    if prices.at(offer) < floor_of(band, bands.cuts) {
      offer < bands.edge(band, :up, lane)
    } else {
      offer >= bands.edge(band, :down, lane)
    }
  }
}
