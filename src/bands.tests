import random

test "the outer bands have all of a range's offers, and the inner ones no others" (seed: u64) {
  var rng = random.new(seed), prices = Prices.new(40), starts: List<u32> = [0]
  limit = 1 << rng.below(40)
  for count in [1, 30, 255, 256, 1500] {
    given = List.filled_by(count, _ => rng.below(limit)).sorted()
    start = starts[starts.size - 1]
    prices.set(start, count, k => given[k])
    starts.push(start + u32(count))
  }

  bands = Bands.of(prices, starts)
  range = PriceRange { min: rng.below(limit), max: rng.below(2 * limit) }
  for lane in 0..starts.size - 1 {
    (start, end) = bands.outer(bands.around(range), starts).at_most(lane)
    (sure_start, sure_end) = bands.inner(bands.around(range), starts).at_least(lane)
    expect starts[lane] <= start and end <= starts[lane + 1]
    for offer in starts[lane]..starts[lane + 1] {
      is_in = range.min <= prices.get(offer) <= range.max
      expect if is_in { start <= offer < end } else { not (sure_start <= offer < sure_end) }
    }
  }
}
