// Records which of a shard's offers have each filter.

part proofs/columns

import masks
import ./catalog { Catalog, Filter }
import ./extras { Extra, Extras }
import ./lanes { Lane, is_rising }
import ./pieces { Pieces, Place, Seat, are_seated, block_size, each_offer }

// A column is for `size` filters of one group, from `first` on. A filter's slot is its position
// among those.
pub type Column {
  pub readonly first: Filter,
  pub readonly size: Int where 1 <= it <= codes_per_column,
  cells: Cells,
}
  claim @cells is :codes(_, _) or @size <= flags_per_column
  claim @first + @size <= Filter.max_value()

type Cells =
  | flags(List<[u64; flags_per_column]>)  // For each block, the offers that have each filter.
  // For each offer, the slot of one filter that it has, or `no_code`. Any others are extras.
  | codes(List<[u8; block_size]>, Extras)

const flags_per_column = 4
const codes_per_column = 63 * flags_per_column
const no_code: u8 = 255

// Flags are quicker to search than many extras, but they take a word for each filter in each block,
// which is up to 31 times what codes take. So a column changes to them only once it has an extra
// for every so many of those words.
const words_per_extra = 128

pub type Slot = Int where 0 <= it < codes_per_column

// For each slot, a set of a batch's hotels. There's an item for every byte, to save a test.
pub type SeatsBySlot = [u64; 256]

pub inline fn Column.slot_of(self, filter: Filter) -> Slot? {
  slot = Int(filter) - Int(@first)
  if 0 <= slot < @size { slot } else { none }
}

pub fn Column.filters(self) -> List<Filter> {
  claim every filter: Filter {
    if 0 <= filter - @first < @size { result.get(filter - @first) == filter and result.has(filter) }
  }

  List.filled_by(@size, slot => @first + u32(slot))
}

// Says that an offer has the filter in a slot.
pub spec fn Column.has(self, slot: Int, offer: Int) -> Bool {
  offer >= 0 and match @cells {
    :flags(blocks) => has_bit(blocks.get(offer / block_size)?.get(slot) else 0, offer % block_size)
    :codes(blocks, extras) => extras.has(slot, offer / block_size, offer % block_size)
      or (slot != no_code
        and blocks.get(offer / block_size) is some(codes)
        and codes[offer % block_size] == slot)
  }
}

// Asks for some places' blocks. They're seldom in the cache, and in the loops that read them, the
// processor doesn't look far enough ahead by itself.
pub inline fn Column.prefetch(self, places: [Place]) {
  match @cells {
    :flags(blocks) => {
      for place in places { blocks[place.block()].prefetch(0) }
    }
    :codes(blocks, _) => {
      for place in places { blocks[place.block()].prefetch(0) }
    }
  }
}

// For each place, adds the offers in its block that have a filter to those in `found`.
pub inline fn Column.find_offers(self, slot: Slot, places: [Place], edit found: [u64]) {
  require found.size == places.size
  claim every at, place in places {
    every bit in 0..block_size {
      has_bit(found[at], bit)
        == (has_bit((old found)[at], bit) or @has(slot, block_size * place.block() + bit))
    }
  }

  match @cells {
    :flags(blocks) => {
      for at, place in places { found[at] |= blocks[place.block()][slot] }
    }
    :codes(blocks, extras) => {
      code = u8(slot)
      for at, place in places {
        codes = blocks[place.block()]
        found[at] |= masks.bitmask_x64(k => codes[k] == code)
      }

      if extras.is_empty() { return }
      for at, place in places { found[at] |= extras.offers_with(code, place.block()) }
    }
  }
}

// Finds, for each slot, the hotels that have its filter on an offer in the pieces.
pub inline fn Column.find_hotels(self, pieces: Pieces, edit found: SeatsBySlot) {
  claim every slot in 0..@size { @are_seats(found[slot], slot, pieces, pieces.size) }

  (places, offers) = (pieces.places(), pieces.offers())
  match @cells {
    :flags(blocks) => {
      var seats = [u64(0); flags_per_column]
      for at, place in places {
        invariant every slot in 0..flags_per_column { @are_seats(seats[slot], slot, pieces, at) }

        (flags, wanted, seat) = (blocks[place.block()], offers[at], place.seat_bit())
        prove every k in 0..flags_per_column {
          (flags[k] & wanted != 0) == @is_on(k, place, wanted)
        }

        for k in 0..flags_per_column {
          seats[k] |= if flags[k] & wanted != 0 { seat } else { 0 }
        }
      }

      for k in 0..flags_per_column { found[k] = seats[k] }
    }
    :codes(blocks, extras) => {
      found[..@size].fill(0)
      for at, place in places {
        invariant every slot in 0..@size { @are_seats(found[slot], slot, pieces, at) }

        codes = blocks[place.block()][..]
        prove every slot in 0..@size {
          @is_on(slot, place, offers[at])
            == (has_code(codes, offers[at], block_size, slot)
              or has_extra(extras.in_block(place.block()), offers[at], slot))
        }

        add_seat(place.seat_bit(), codes, offers[at], edit found)
        if extras.is_empty() { continue }
        add_seat_to_extras(place.seat_bit(), extras.in_block(place.block()), offers[at], edit found)
      }
    }
  }
}

// Adds a seat to the slot of each of some offers' codes.
inline fn add_seat(seat: u64, codes: [u8], offers: u64, edit found: SeatsBySlot) {
  require codes.size == block_size
  claim every slot in 0..256 {
    found[slot]
      == if has_code(codes, offers, block_size, slot) {
        (old found)[slot] | seat
      } else {
        (old found)[slot]
      }
  }

  var left = offers
  while left != 0 {
    spec next = masks.first_set_bit(left)

    invariant every bit in next..block_size { has_bit(left, bit) == has_bit(offers, bit) }
    invariant every slot in 0..256 {
      found[slot]
        == if has_code(codes, offers, next, slot) {
          (old found)[slot] | seat
        } else {
          (old found)[slot]
        }
    }

    prove every slot in 0..256 {
      has_code(codes, offers, masks.first_set_bit(masks.clear_first_set_bit(left)), slot)
        == (codes[next] == slot or has_code(codes, offers, next, slot))
    }

    found[codes[masks.first_set_bit(left)]] |= seat
    left = masks.clear_first_set_bit(left)
  }
}

// Adds a seat to the slot of each extra that has one of some offers.
inline fn add_seat_to_extras(seat: u64, extras: [Extra], offers: u64, edit found: SeatsBySlot) {
  claim every slot in 0..256 {
    found[slot]
      == if has_extra(extras, offers, slot) { (old found)[slot] | seat } else { (old found)[slot] }
  }

  for extra in extras {
    if extra.offers & offers != 0 { found[extra.slot] |= seat }
  }
}

// Visits each of some offers in a block, once with each filter that it has here.
pub inline fn Column.each_filter(self, block: Size, offers: u64, visit: fn(Size, Filter)) {
  match @cells {
    :flags(blocks) => {
      for slot, flags in blocks[block] {
        each_offer(block, flags & offers, offer => visit(offer, @first + u32(slot)))
      }
    }
    :codes(blocks, extras) => {
      each_offer(block, offers, offer => {
        code = blocks[block][offer % block_size]
        if code != no_code { visit(offer, @first + code) }
      })

      for extra in extras.in_block(block) {
        each_offer(block, extra.offers & offers, offer => visit(offer, @first + extra.slot))
      }
    }
  }
}

// Gives a slot's filter to some of the offers in a block, apart from those whose one code another
// filter has taken, which it returns.
inline fn Column.try_add(edit self, slot: u8, block: Size, offers: u64) -> u64 {
  require slot < @size
  claim @has_gained(old self, slot, block, offers & ~result) and result & ~offers == 0

  match edit @cells {
    :flags(blocks) => {
      blocks[block][slot] |= offers
      0
    }
    :codes(blocks, _) => set_codes(slot, offers, edit blocks[block])
  }
}

// Gives a slot's filter to the offers that `try_add` returned.
fn Column.add_extra(edit self, slot: u8, block: Size, offers: u64) {
  claim @has_gained(old self, slot, block, offers)

  match edit @cells {
    :flags(_) => panic("flags always have room")
    :codes(_, extras) => extras.add(slot, block, offers)
  }
}

// Says that some offers in a block have a slot's filter, and that nothing else has changed.
spec fn Column.has_gained(self, before: Column, slot: Int, block: Int, offers: u64) -> Bool {
  every other: Slot {
    every offer: Size {
      @has(other, offer)
        == (before.has(other, offer)
          or (other == slot and has_bit(offers, offer - block_size * block)))
    }
  }
}

fn Column.is_crowded(self) -> Bool {
  @cells is :codes(blocks, extras) and extras.size * words_per_extra > @size * blocks.size
}

// Gives a code to some offers, apart from those that have another, which it returns.
inline fn set_codes(slot: u8, offers: u64, edit codes: [u8; block_size]) -> u64 {
  claim are_set(slot, offers, old codes, codes, result)

  var left = offers, taken: u64 = 0
  while left != 0 {
    invariant every bit in 0..block_size {
      if has_bit(left, bit) { has_bit(offers, bit) }
    }

    invariant are_set(slot, offers & ~left, old codes, codes, taken)

    bit = masks.first_set_bit(left)
    if codes[bit] == no_code or codes[bit] == slot {
      codes[bit] = slot
    } else {
      taken |= u64(1) << bit
    }

    left = masks.clear_first_set_bit(left)
  }

  taken
}

// Fills a shard's columns, and makes each one when it's first needed.
pub type ColumnWriter {
  catalog: read Catalog,
  blocks: Size,
  columns: List<Column> = [],
  positions: List<u32>,  // For each filter, where its column is in `columns`, or else `no_column`.
}

const no_column = u32.max_value()

pub fn ColumnWriter.new(catalog: Catalog, blocks: Size) -> ColumnWriter {
  ColumnWriter { catalog, blocks, positions: List.filled(catalog.size(), no_column) }
}

pub inline fn ColumnWriter.has_column(self, filter: Filter) -> Bool {
  @positions[filter] != no_column
}

// Returns the offers in a block that have been given a filter, which has to have a column.
pub fn ColumnWriter.offers_with(self, filter: Filter, block: Size) -> u64 {
  column = @columns[@positions[filter]]
  var found = [u64(0)]
  column.find_offers(filter - column.first, [Place.new(0, 0, u32(block * block_size))], edit found)
  found[0]
}

// Gives a filter to some of the offers in a block.
pub inline fn ColumnWriter.add(edit self, block: Size, offers: u64, filter: Filter) {
  left_over = @try_add(block, offers, filter)
  if left_over != 0 { @add_left_over(block, left_over, filter) }
}

pub fn ColumnWriter.add_one(edit self, offer: Size, filter: Filter) {
  @add(offer / block_size, u64(1) << (offer % block_size), filter)
}

// Returns the offers that are left over, which is all of them if the filter has no column.
inline fn ColumnWriter.try_add(edit self, block: Size, offers: u64, filter: Filter) -> u64 {
  edit column = @columns.get(@positions[filter]) else return offers
  column.try_add(u8(filter - column.first), block, offers)
}

// This is rare, and in line it would slow the loop that fills a shard.
fn ColumnWriter.add_left_over(edit self, block: Size, offers: u64, filter: Filter) {
  position = @positions[filter]
  if edit @columns.get(position) is some(column) {
    column.add_extra(u8(filter - column.first), block, offers)
    if column.is_crowded() { @change_to_flags(position) }
  } else {
    @open_for(filter)
    if @try_add(block, offers, filter) != 0 { panic("a new column has room") }
  }
}

fn ColumnWriter.open_for(edit self, filter: Filter) {
  // In a large group of alternatives, such as dates, an offer probably has only one filter.
  group = @catalog.group_of(filter)
  if group.kind is not :all_of and group.size() > 16 {
    blocks = List.filled(@blocks, [no_code; block_size])
    @open(filter, codes_per_column, :codes(blocks, Extras.new()))
  } else {
    @open_flags(filter)
  }
}

fn ColumnWriter.open_flags(edit self, filter: Filter) {
  @open(filter, flags_per_column, :flags(List.filled(@blocks, [0; flags_per_column])))
}

// Adds a column for the filter and its neighbors, with its group cut into columns of this width.
fn ColumnWriter.open(edit self, filter: Filter, width: u32, take cells: Cells) {
  require 1 <= width <= codes_per_column, cells is :codes(_, _) or width <= flags_per_column

  group = @catalog.group_of(filter)
  first = filter - (filter - group.start) % width
  @columns.push(Column { first, size: min(width, group.end - first), cells })
  @point_to(@columns.size - 1)
}

fn ColumnWriter.point_to(edit self, position: Size) {
  column = @columns[position]
  @positions[column.first..column.first + column.size].fill(u32(position))
}

// Replaces a column of codes with columns of flags, which cost the same whatever the offers have.
fn ColumnWriter.change_to_flags(edit self, position: Size) {
  coded = @columns.swap_remove(position)
  if position < @columns.size { @point_to(position) }
  for slot in 0..coded.size by flags_per_column { @open_flags(coded.first + u32(slot)) }

  for block in 0..@blocks {
    coded.each_filter(block, u64.max_value(), (offer, filter) => {
      if @try_add(block, u64(1) << (offer % block_size), filter) != 0 {
        panic("each filter has flags now")
      }
    })
  }
}

// Returns the columns in the catalog's order.
pub fn ColumnWriter.finish(take self) -> List<Column> {
  (take @columns).sorted_by(column => column.first)
}
