import random

test "the outer bands have all of a range's offers, and the inner ones no others" (seed: u64) {
  var rng = random.new(seed), prices = Prices.new(40), starts: List<u32> = [0]
  limit = 1 << rng.below(40)
  for count in [1, 30, 255, 256, 1500] {
    given = List.filled_by(count, _ => rng.below(limit)).sorted()
    start = starts[starts.size - 1]
    prices.set(start, count, k => given[k])
    starts.push(start + u32(count))
  }

  bands = Bands.of(prices, starts)
  range = PriceRange { min: rng.below(limit), max: rng.below(2 * limit) }
  var windows = Windows.new()
  for lane in 0..starts.size - 1 {
    windows.find(bands, range, Lanes.only(lane))
    (start, end) = (windows.starts[lane], windows.ends[lane])
    expect starts[lane] <= start and end <= starts[lane + 1]

    var has_any = false
    for offer in starts[lane]..starts[lane + 1] {
      is_in = range.min <= prices.get(offer) <= range.max
      expect if is_in { start <= offer < end } else { not windows.is_sure(lane, offer) }
      has_any = has_any or is_in
    }

    expect if has_any { windows.possible.has(lane) } else { not windows.sure.has(lane) }
  }
}
