// Keeps a shard's prices in the narrowest numbers that hold them all, since testing a range of
// prices takes about as long as reading them.

import masks
import ./pieces { Pieces, block_size }

// An amount in any unit, such as cents. All the offers in an index have to use the same one.
pub type Price = Int where it >= 0

// The prices from `min` to `max`, inclusive. By default, that's all of them.
pub data PriceRange { min: Price = 0, max: Price = Int.max_value() }

pub type Prices { amounts: Amounts, lowest: Price = Int.max_value(), highest: Price = 0 }

type Amounts = small(List<u16>) | medium(List<u32>) | large(List<Int>)

pub fn Prices.new(blocks: Size) -> Prices {
  Prices { amounts: :small(List.filled(blocks * block_size, 0)) }
}

// Sets the prices of `count` offers from `start` on, which have to come cheapest first.
pub inline fn Prices.set(edit self, start: Size, count: Size, price_of: fn(Size) -> Price) {
  require count > 0

  @lowest = min(@lowest, price_of(0))
  @highest = max(@highest, price_of(count - 1))
  @widen()
  match edit @amounts {
    :small(amounts) => {
      for k, edit amount in amounts[start..start + count] { amount = u16(price_of(k)) }
    }
    :medium(amounts) => {
      for k, edit amount in amounts[start..start + count] { amount = u32(price_of(k)) }
    }
    :large(amounts) => {
      for k, edit amount in amounts[start..start + count] { amount = price_of(k) }
    }
  }
}

fn Prices.widen(edit self) {
  if @amounts is :small(amounts) and @highest > u16.max_value() {
    @amounts = :medium(amounts.map(amount => u32(amount)))
  }

  if @amounts is :medium(amounts) and @highest > u32.max_value() {
    @amounts = :large(amounts.map(amount => Int(amount)))
  }
}

pub inline fn Prices.get(self, offer: Size) -> Price {
  match @amounts {
    :small(amounts) => amounts[offer]
    :medium(amounts) => amounts[offer]
    :large(amounts) => amounts[offer]
  }
}

pub inline fn Prices.prefetch(self, offer: Size) {
  match @amounts {
    :small(amounts) => amounts.prefetch(offer)
    :medium(amounts) => amounts.prefetch(offer)
    :large(amounts) => amounts.prefetch(offer)
  }
}

pub inline fn Prices.are_all_in(self, range: PriceRange) -> Bool {
  range.min <= @lowest and @highest <= range.max
}

// For each of some prices, visits its position and the number of cheaper offers among `count` from
// `start` on, which have to be one hotel's.
pub inline fn Prices.count_below(
  self,
  limits: [Price],
  start: Size,
  count: Size,
  visit: fn(Size, Size),
) {
  match @amounts {
    :small(amounts) => search(amounts[start..start + count], limits, (a, b) => a < b, visit)
    :medium(amounts) => search(amounts[start..start + count], limits, (a, b) => a < b, visit)
    :large(amounts) => search(amounts[start..start + count], limits, (a, b) => a < b, visit)
  }
}

inline fn search<T: Plain>(
  amounts: [T],
  limits: [Price],
  is_below: fn(T, Price) -> Bool,
  visit: fn(Size, Size),
) {
  for at, limit in limits {
    visit(at, amounts.partition_point(amount => is_below(amount, limit)))
  }
}

// Drops the offers whose prices are outside a range, from the pieces at some positions.
pub inline fn Prices.keep_in(self, range: PriceRange, positions: [u32], edit pieces: Pieces) {
  var low = range.min, high = min(range.max, @highest)
  if low > high { (low, high) = (1, 0) }  // This is as empty, and fits any width.
  match @amounts {
    :small(amounts) => keep_between(amounts, u16(low), u16(high), positions, edit pieces)
    :medium(amounts) => keep_between(amounts, u32(low), u32(high), positions, edit pieces)
    :large(amounts) => keep_between<Int>(amounts, low, high, positions, edit pieces)
  }

  pieces.narrow(_ => u64.max_value())
}

inline fn keep_between<T: Ordered>(
  amounts: [T],
  low: T,
  high: T,
  positions: [u32],
  edit pieces: Pieces,
) {
  for at in positions {
    amounts.prefetch(block_size * pieces.places()[at].block())
    amounts.prefetch(block_size * pieces.places()[at].block() + block_size / 2)
  }

  for at in positions {
    block = amounts.chunk(pieces.places()[at].block(), block_size)
    pieces.offers()[at] &= masks.bitmask_x64(k => (low <= block[k]) & (block[k] <= high))
  }
}
