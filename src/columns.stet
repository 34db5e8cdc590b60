// Records which of a shard's offers have each filter, and reads that for a search.

part column_writer, proofs/columns

import masks
import ./catalog { Catalog, Filter }
import ./extras { Extra, Extras }
import ./lanes { Lane, is_rising }
import ./pieces { Pieces, Place, Seat, are_seated, block_size, each_offer }

// A column is for `size` filters of one group, from `first` on. A filter's slot is its position
// among those.
pub type Column {
  pub readonly first: Filter,
  pub readonly size: Int where 1 <= it <= codes_per_column,
  cells: Cells,
}
  claim @cells is :codes(_, _) or @size <= flags_per_column
  claim @first + @size <= Filter.max_value()

type Cells =
  | flags(List<[u64; flags_per_column]>)  // For each block, the offers that have each filter.
  // For each offer, the slot of one filter that it has, or `no_code`. Any others are extras.
  | codes(List<[u8; block_size]>, Extras)

const flags_per_column = 4
const no_code: u8 = 255

// Every code is below `no_code`. Their number is rounded down, to 252, so that a column of codes
// can be replaced by a whole number of columns of flags.
const codes_per_column = 255 / flags_per_column * flags_per_column

pub type Slot = Int where 0 <= it < codes_per_column

// For each slot, a set of a cohort's hotels. There's an item for every byte, to save a test.
pub type SeatsBySlot = [u64; 256]

pub inline fn Column.slot_of(self, filter: Filter) -> Slot? {
  slot = Int(filter) - Int(@first)
  if 0 <= slot < @size { slot } else { none }
}

pub fn Column.filters(self) -> List<Filter> {
  claim every filter: Filter {
    if 0 <= filter - @first < @size { result.get(filter - @first) == filter and result.has(filter) }
  }

  List.filled_by(@size, slot => @first + u32(slot))
}

// Says that an offer has the filter in a slot.
pub spec fn Column.has(self, slot: Int, offer: Int) -> Bool {
  offer >= 0 and match @cells {
    :flags(blocks) => has_bit(blocks.get(offer / block_size)?.get(slot) else 0, offer % block_size)
    :codes(blocks, extras) => extras.has(slot, offer / block_size, offer % block_size)
      or (slot != no_code
        and blocks.get(offer / block_size) is some(codes)
        and codes[offer % block_size] == slot)
  }
}

// Asks for some places' blocks. They're seldom in the cache, and in the loops that read them, the
// processor doesn't look far enough ahead by itself.
pub inline fn Column.prefetch(self, places: [Place]) {
  match @cells {
    :flags(blocks) => {
      for place in places { blocks[place.block()].prefetch(0) }
    }
    :codes(blocks, _) => {
      for place in places { blocks[place.block()].prefetch(0) }
    }
  }
}

// For each place, adds the offers in its block that have a filter to those in `found`.
pub inline fn Column.find_offers(self, slot: Slot, places: [Place], edit found: [u64]) {
  require found.size == places.size
  claim every at, place in places {
    every bit in 0..block_size {
      has_bit(found[at], bit)
        == (has_bit((old found)[at], bit) or @has(slot, block_size * place.block() + bit))
    }
  }

  match @cells {
    :flags(blocks) => {
      for at, place in places { found[at] |= blocks[place.block()][slot] }
    }
    :codes(blocks, extras) => {
      code = u8(slot)
      for at, place in places {
        codes = blocks[place.block()]
        found[at] |= masks.bitmask_x64(k => codes[k] == code)
      }

      if extras.is_empty() { return }
      for at, place in places { found[at] |= extras.offers_with(code, place.block()) }
    }
  }
}

// Finds, for each slot, the hotels that have its filter on an offer in the pieces.
pub inline fn Column.find_hotels(self, pieces: Pieces, edit found: SeatsBySlot) {
  claim every slot in 0..@size { @are_seats(found[slot], slot, pieces, pieces.size) }

  (places, offers) = (pieces.places(), pieces.offers())
  match @cells {
    :flags(blocks) => {
      var seats = [u64(0); flags_per_column]
      for at, place in places {
        invariant every slot in 0..flags_per_column { @are_seats(seats[slot], slot, pieces, at) }

        (flags, wanted, seat) = (blocks[place.block()], offers[at], place.seat_bit())
        prove every k in 0..flags_per_column {
          (flags[k] & wanted != 0) == @is_on(k, place, wanted)
        }

        for k in 0..flags_per_column {
          seats[k] |= if flags[k] & wanted != 0 { seat } else { 0 }
        }
      }

      for k in 0..flags_per_column { found[k] = seats[k] }
    }
    :codes(blocks, extras) => {
      found[..@size].fill(0)
      for at, place in places {
        invariant every slot in 0..@size { @are_seats(found[slot], slot, pieces, at) }

        codes = blocks[place.block()][..]
        prove every slot in 0..@size {
          @is_on(slot, place, offers[at])
            == (has_code(codes, offers[at], block_size, slot)
              or has_extra(extras.in_block(place.block()), offers[at], slot))
        }

        add_seat(place.seat_bit(), codes, offers[at], edit found)
        if extras.is_empty() { continue }
        add_seat_to_extras(place.seat_bit(), extras.in_block(place.block()), offers[at], edit found)
      }
    }
  }
}

// Adds a seat to the slot of each of some offers' codes.
inline fn add_seat(seat: u64, codes: [u8], offers: u64, edit found: SeatsBySlot) {
  require codes.size == block_size
  claim every slot in 0..256 {
    found[slot]
      == if has_code(codes, offers, block_size, slot) {
        (old found)[slot] | seat
      } else {
        (old found)[slot]
      }
  }

  var left = offers
  while left != 0 {
    spec next = masks.first_set_bit(left)

    invariant every bit in next..block_size { has_bit(left, bit) == has_bit(offers, bit) }
    invariant every slot in 0..256 {
      found[slot]
        == if has_code(codes, offers, next, slot) {
          (old found)[slot] | seat
        } else {
          (old found)[slot]
        }
    }

    prove every slot in 0..256 {
      has_code(codes, offers, masks.first_set_bit(masks.clear_first_set_bit(left)), slot)
        == (codes[next] == slot or has_code(codes, offers, next, slot))
    }

    found[codes[masks.first_set_bit(left)]] |= seat
    left = masks.clear_first_set_bit(left)
  }
}

// Adds a seat to the slot of each extra that has one of some offers.
inline fn add_seat_to_extras(seat: u64, extras: [Extra], offers: u64, edit found: SeatsBySlot) {
  claim every slot in 0..256 {
    found[slot]
      == if has_extra(extras, offers, slot) { (old found)[slot] | seat } else { (old found)[slot] }
  }

  for extra in extras {
    if extra.offers & offers != 0 { found[extra.slot] |= seat }
  }
}

// Visits each of some offers in a block, once with each filter that it has here.
pub inline fn Column.each_filter(self, block: Size, offers: u64, visit: fn(Size, Filter)) {
  match @cells {
    :flags(blocks) => {
      for slot, flags in blocks[block] {
        each_offer(block, flags & offers, offer => visit(offer, @first + u32(slot)))
      }
    }
    :codes(blocks, extras) => {
      each_offer(block, offers, offer => {
        code = blocks[block][offer % block_size]
        if code != no_code { visit(offer, @first + code) }
      })

      for extra in extras.in_block(block) {
        each_offer(block, extra.offers & offers, offer => visit(offer, @first + extra.slot))
      }
    }
  }
}
