// Times batches of new prices. The ordinary ones are the same on every run.

import hotelsearch { Change, Index, Price, PriceRange }
import random
import /share/workloads { Percent, large_batch, ordinary_batch }

fn each_batch<E>(count: Size, starts: [Int], visit: fn([Change]) fails E) fails E {
  var rng = random.new(3)
  for _ in 0..count {
    visit(ordinary_batch(edit rng, starts, PriceRange { min: 3000, max: 60_000 }))
  }
}

pub fn apply_batches(count: Size, starts: [Int], take index: Index) -> Index {
  var times = List<Int>()
  each_batch(count, starts, changes => {
    start = Clock.monotonic()
    index = index.apply(changes)
    times.push((Clock.monotonic() - start).micros())
  })

  times.sort()
  (mean, median, most) = (times.sum() / times.size, times[times.size / 2], times[times.size - 1])
  Log.line("a batch took {mean} us on average, {median} us at the median and {most} us at most")
  index
}

// Returns the prices that the batches end with, by the offer's id.
pub fn final_prices(count: Size, starts: [Int]) -> Map<Int, Price> {
  var prices = Map<Int, Price>()
  each_batch(count, starts, changes => {
    for change in changes {
      if change is :reprice_offer(_, id, price) { prices[id] = price }
    }
  })

  prices
}

pub fn time_large_batch(percent: Percent, starts: [Int], index: Index) {
  changes = large_batch(starts, percent)
  start = Clock.monotonic()
  _ = index.apply(changes)
  Log.line("repriced {percent}% of the hotels in {(Clock.monotonic() - start).ms()} ms")
}
