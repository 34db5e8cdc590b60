// Hashes what a search's results depend on, so that a cursor is only used where it's meaningful.
// It catches accidents, and isn't cryptographic.

import splitmix

pub type Fingerprint { pub readonly value: u64 = 0 }

pub fn Fingerprint.new() -> Fingerprint { Fingerprint {} }

pub fn Fingerprint.add(edit self, number: Int) {
  @value = splitmix.mix(@value +% splitmix.increment) ^ u64.wrap(number)
}

// Adds some numbers in a way that ignores their order.
pub fn Fingerprint.add_unordered<T>(edit self, items: [T], number_of: fn(T) -> u64) {
  var sum: u64 = 0
  for item in items { sum = sum +% share_of(number_of(item)) }
  @add(Int.wrap(sum))
}

// Numbers in no order count as the sum of their shares.
pub inline fn share_of(number: u64) -> u64 { splitmix.mix(number +% splitmix.increment) }
