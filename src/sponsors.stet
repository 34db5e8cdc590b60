// Looks up a hotel's billing, which is its position in a query's list of sponsored ones.

import ./fingerprint { Fingerprint }

// The billing of every hotel that isn't on the list, which is after all those that are.
pub const unsponsored = Int.max_value()

// A Set keeps each id where it first came, so a list's repeats leave no trace.
pub type Sponsors { ids: Set<Int> }

pub fn Sponsors.new(listed: [Int]) -> Sponsors {
  claim result.follow(listed)

  Sponsors { ids: Set.of(listed) }
}

// Says that just a list's ids are sponsored, and are billed in the order that it first names them.
pub spec fn Sponsors.follow(self, listed: [Int]) -> Bool {
  (every id: Int { @has(id) == listed.has(id) }) and every a: Int {
    every b: Int {
      if listed.find(a) is some(i) and listed.find(b) is some(j) and i < j {
        @billing_of(a) < @billing_of(b)
      }
    }
  }
}

pub inline fn Sponsors.is_empty(self) -> Bool { @ids.is_empty() }

pub inline fn Sponsors.has(self, hotel: Int) -> Bool { @billing_of(hotel) != unsponsored }

pub inline fn Sponsors.billing_of(self, hotel: Int) -> Int { @ids.position(hotel) else unsponsored }

// An empty list adds nothing, so that cursors from before there were sponsors stay good.
pub fn Sponsors.add_to(self, edit print: Fingerprint) {
  if @is_empty() { return }
  for id in @ids { print.add(id) }
  print.add(@ids.size)
}
