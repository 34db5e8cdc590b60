// Holds the filters that don't fit in a column of codes, because their offers' codes were taken.

import ./pieces { block_size }

// `by_block` ends with the last block that has any, so most columns spend nothing on it.
pub type Extras { pub readonly size: Size = 0, by_block: List<List<Extra>> = [] }

// Some of a block's offers, which have the filter in a slot. A block has at most one for each slot.
pub data Extra { slot: u8, offers: u64 }

pub fn Extras.new() -> Extras { Extras {} }

pub inline fn Extras.is_empty(self) -> Bool { @by_block.is_empty() }

pub inline fn Extras.in_block(self, block: Size) -> [Extra] { @by_block.get(block) else [] }

// Says that one of a block's offers has the filter in a slot.
pub spec fn Extras.has(self, slot: Int, block: Int, bit: Int) -> Bool {
  @by_block.get(block) is some(extras)
    and any extra in extras { extra.slot == slot and has_bit(extra.offers, bit) }
}

pub inline fn Extras.offers_with(self, slot: u8, block: Size) -> u64 {
  claim every bit in 0..block_size { has_bit(result, bit) == @has(slot, block, bit) }

  var offers: u64 = 0
  for extra in @in_block(block) {
    if extra.slot == slot { offers |= extra.offers }
  }

  offers
}

pub fn Extras.add(edit self, slot: u8, block: Size, offers: u64) {
  claim every other: u8 {
    every at: Size {
      every bit in 0..block_size {
        @has(other, at, bit)
          == ((old self).has(other, at, bit)
            or (other == slot and at == block and has_bit(offers, bit)))
      }
    }
  }

  @by_block.grow_to(block + 1, [])
  edit extras = @by_block[block]
  if extras.find_where(extra => extra.slot == slot) is some(at) {
    extras[at].offers |= offers
  } else {
    extras.push(Extra { slot, offers })
    @size += 1
  }
}
