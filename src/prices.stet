// Keeps a shard's prices in the narrowest numbers that hold them all, since testing a range of
// prices takes about as long as reading them.

import masks
import ./lanes { Lane }
import ./pieces { Pieces, are_in_order, block_size }

// An amount in any unit, such as cents. All the offers in an index have to use the same one.
pub type Price = Int where it >= 0

// The prices from `min` to `max`, inclusive. By default, that's all of them.
pub data PriceRange { min: Price = 0, max: Price = Int.max_value() }

pub spec fn PriceRange.has(self, price: Int) -> Bool { @min <= price <= @max }

pub type Prices {
  amounts: Amounts,
  pub readonly lowest: Price = Int.max_value(),
  highest: Price = 0,
}
  claim every offer in 0..@size() { 0 <= @at(offer) <= @highest }

type Amounts = small(List<u16>) | medium(List<u32>) | large(List<Int>)

pub spec fn Prices.size(self) -> Int {
  match @amounts {
    :small(amounts) => amounts.size
    :medium(amounts) => amounts.size
    :large(amounts) => amounts.size
  }
}

// An offer's price, or 0 if there's no such offer.
pub spec fn Prices.at(self, offer: Int) -> Int {
  match @amounts {
    :small(amounts) => amounts.get(offer) else 0
    :medium(amounts) => amounts.get(offer) else 0
    :large(amounts) => amounts.get(offer) else 0
  }
}

// Says that the prices of the offers from `start` up to `end` have been set, cheapest first.
pub spec fn Prices.are_set(self, start: Int, end: Int) -> Bool {
  every offer in start..end {
    offer < @size()
      and @lowest <= @at(offer)
      and every earlier in start..offer { @at(earlier) <= @at(offer) }
  }
}

pub fn Prices.new(blocks: Size) -> Prices {
  Prices { amounts: :small(List.filled(blocks * block_size, 0)) }
}

// Sets the prices of `count` offers from `start` on, which have to come cheapest first.
pub inline fn Prices.set(edit self, start: Size, count: Size, price_of: fn(Size) -> Price) {
  require count > 0
  proved require every j in 0..count {
    every i in 0..j { price_of(i) <= price_of(j) }
  }

  // No price is cut short to fit, and no other offer's price changes.
  claim every offer in start..start + count { @at(offer) == price_of(offer - start) }
  claim every offer: Size {
    start <= offer < start + count or @at(offer) == (old self).at(offer)
  }

  claim @size() == (old self).size() and @lowest <= old @lowest and @are_set(start, start + count)

  @lowest = min(@lowest, price_of(0))
  @highest = max(@highest, price_of(count - 1))
  @widen()
  match edit @amounts {
    :small(amounts) => {
      for k, edit amount in amounts[start..start + count] { amount = u16(price_of(k)) }
    }
    :medium(amounts) => {
      for k, edit amount in amounts[start..start + count] { amount = u32(price_of(k)) }
    }
    :large(amounts) => {
      for k, edit amount in amounts[start..start + count] { amount = price_of(k) }
    }
  }
}

fn Prices.widen(edit self) {
  claim @size() == (old self).size() and every offer: Size { @at(offer) == (old self).at(offer) }

  if @amounts is :small(amounts) and @highest > u16.max_value() {
    @amounts = :medium(amounts.map(amount => u32(amount)))
  }

  if @amounts is :medium(amounts) and @highest > u32.max_value() {
    @amounts = :large(amounts.map(amount => Int(amount)))
  }
}

pub inline fn Prices.get(self, offer: Size) -> Price {
  claim result == @at(offer)

  match @amounts {
    :small(amounts) => amounts[offer]
    :medium(amounts) => amounts[offer]
    :large(amounts) => amounts[offer]
  }
}

pub inline fn Prices.prefetch(self, offer: Size) {
  match @amounts {
    :small(amounts) => amounts.prefetch(offer)
    :medium(amounts) => amounts.prefetch(offer)
    :large(amounts) => amounts.prefetch(offer)
  }
}

pub inline fn Prices.are_all_in(self, range: PriceRange) -> Bool {
  claim if result {
    every offer: Size {
      if @lowest <= @at(offer) { range.has(@at(offer)) }
    }
  }

  range.min <= @lowest and @highest <= range.max
}

// Sets `found` to the number of offers that are cheaper than each of some prices, among `count`
// from `start` on, which have to be one hotel's.
pub inline fn Prices.count_below(
  self,
  limits: [Price],
  start: Size,
  count: Size,
  edit found: [Size],
) {
  require found.size == limits.size
  claim if @are_set(start, start + count) {
    every k, limit in limits {
      every offer in start..start + count { (@at(offer) < limit) == (offer - start < found[k]) }
    }
  }

  match @amounts {
    :small(amounts) => search(amounts[start..start + count], limits, (a, b) => a < b, edit found)
    :medium(amounts) => search(amounts[start..start + count], limits, (a, b) => a < b, edit found)
    :large(amounts) => search(amounts[start..start + count], limits, (a, b) => a < b, edit found)
  }
}

inline fn search<T: Plain>(
  amounts: [T],
  limits: [Price],
  is_below: fn(T, Price) -> Bool,
  edit found: [Size],
) {
  for at, limit in limits {
    found[at] = amounts.partition_point(amount => is_below(amount, limit))
  }
}

// Drops the offers whose prices are outside a range, from the pieces at some positions.
pub inline fn Prices.keep_in(self, range: PriceRange, positions: [u32], edit pieces: Pieces) {
  claim if are_in_order((old pieces).places()) { pieces.is_tidy() }
  claim every place in pieces.places() { (old pieces).places().has(place) }
  claim every lane: Lane {
    every offer: Size {
      pieces.has(lane, offer) == any at in 0..old pieces.size {
        (old pieces).has_at(at, lane, offer)
          and (range.has(@at(offer)) or not is_among(at, positions))
      }
    }
  }

  var low = range.min, high = min(range.max, @highest)
  if low > high { (low, high) = (1, 0) }  // This is as empty, and fits any width.
  match @amounts {
    :small(amounts) => keep_between(amounts, u16(low), u16(high), positions, edit pieces)
    :medium(amounts) => keep_between(amounts, u32(low), u32(high), positions, edit pieces)
    :large(amounts) => keep_between<Int>(amounts, low, high, positions, edit pieces)
  }

  pieces.narrow(_ => u64.max_value())
}

inline fn keep_between<T: Ordered>(
  amounts: [T],
  low: T,
  high: T,
  positions: [u32],
  edit pieces: Pieces,
) {
  for at in positions {
    amounts.prefetch(block_size * pieces.places()[at].block())
    amounts.prefetch(block_size * pieces.places()[at].block() + block_size / 2)
  }

  for done, at in positions {
    invariant every k in 0..pieces.size {
      if is_among(k, positions[..done]) {
        block_size * (pieces.places()[k].block() + 1) <= amounts.size
      }
    }

    invariant every k in 0..pieces.size {
      every bit in 0..block_size {
        has_bit(pieces.offers()[k], bit)
          == (has_bit((old pieces).offers()[k], bit)
            and (not is_among(k, positions[..done])
              or is_between(amounts, low, high, block_size * pieces.places()[k].block() + bit)))
      }
    }

    block = amounts.chunk(pieces.places()[at].block(), block_size)
    pieces.offers()[at] &= masks.bitmask_x64(k => (low <= block[k]) & (block[k] <= high))
  }
}

spec fn is_between<T: Ordered + Exact>(amounts: [T], low: T, high: T, offer: Int) -> Bool {
  0 <= offer < amounts.size and low <= amounts[offer] and amounts[offer] <= high
}

pub spec fn is_among(at: Int, positions: [u32]) -> Bool {
  any position in positions { position == at }
}
