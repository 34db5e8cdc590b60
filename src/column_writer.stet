// Fills a shard's columns, and decides whether each has flags or codes.

part of columns

// Flags are quicker to search than codes. For a group of up to this many filters, they take at most
// two bytes an offer, against one for a code, so such a group always has flags.
const largest_flagged_group = 16

// Flags are also quicker than many extras, but they take a word for each filter in each block,
// which is up to 31 times what codes take. So a column changes to them only once it has an extra
// for every so many of those words.
const words_per_extra = 128

// Makes each column when it's first needed.
pub type ColumnWriter {
  catalog: read Catalog,
  blocks: Size,
  columns: List<Column> = [],
  positions: List<u32>,  // For each filter, where its column is in `columns`, or else `no_column`.
}

const no_column = u32.max_value()

pub fn ColumnWriter.new(catalog: Catalog, blocks: Size) -> ColumnWriter {
  ColumnWriter { catalog, blocks, positions: List.filled(catalog.size(), no_column) }
}

pub inline fn ColumnWriter.has_column(self, filter: Filter) -> Bool {
  @positions[filter] != no_column
}

// Returns the offers in a block that have been given a filter, which has to have a column.
pub fn ColumnWriter.offers_with(self, filter: Filter, block: Size) -> u64 {
  column = @columns[@positions[filter]]
  var found = [u64(0)]
  column.find_offers(filter - column.first, [Place.new(0, 0, u32(block * block_size))], edit found)
  found[0]
}

// Gives a filter to some of the offers in a block.
pub inline fn ColumnWriter.add(edit self, block: Size, offers: u64, filter: Filter) {
  edit column = @columns.get(@positions[filter]) else return @open_and_add(block, offers, filter)
  has_new_extras = column.add(u8(filter - column.first), block, offers)
  if has_new_extras and column.is_crowded() { @change_to_flags(@positions[filter]) }
}

pub fn ColumnWriter.add_one(edit self, offer: Size, filter: Filter) {
  @add(offer / block_size, u64(1) << (offer % block_size), filter)
}

// Returns the columns in the catalog's order.
pub fn ColumnWriter.finish(take self) -> List<Column> {
  (take @columns).sorted_by(column => column.first)
}

// Makes a filter's column before adding it. This is rare, and in line it would slow the loop that
// fills a shard.
fn ColumnWriter.open_and_add(edit self, block: Size, offers: u64, filter: Filter) {
  // In a large group of alternatives, such as dates, an offer probably has only one filter.
  group = @catalog.group_of(filter)
  if group.kind is not :all_of and group.size() > largest_flagged_group {
    blocks = List.filled(@blocks, [no_code; block_size])
    @open(filter, codes_per_column, :codes(blocks, Extras.new()))
  } else {
    @open(filter, flags_per_column, :flags(@no_flags()))
  }

  edit column = @columns[@positions[filter]]
  _ = column.add(u8(filter - column.first), block, offers)  // No offer has a code here yet.
}

fn ColumnWriter.no_flags(self) -> List<[u64; flags_per_column]> {
  List.filled(@blocks, [0; flags_per_column])
}

// Adds a column for the filter and its neighbors, with its group cut into columns of this width.
fn ColumnWriter.open(edit self, filter: Filter, width: u32, take cells: Cells) {
  require 1 <= width <= codes_per_column, cells is :codes(_, _) or width <= flags_per_column

  group = @catalog.group_of(filter)
  first = filter - (filter - group.start) % width
  @columns.push(Column { first, size: min(width, group.end - first), cells })
  @point_to(@columns.size - 1)
}

fn ColumnWriter.point_to(edit self, position: Size) {
  column = @columns[position]
  @positions[column.first..column.first + column.size].fill(u32(position))
}

// Replaces a column of codes with columns of flags, which cost the same whatever the offers have.
fn ColumnWriter.change_to_flags(edit self, position: Size) {
  coded = @columns.swap_remove(position)
  if position < @columns.size { @point_to(position) }

  var flags = List.filled_by(coded.size.ceil_div(flags_per_column), _ => @no_flags())
  for block in 0..@blocks {
    coded.each_filter(block, u64.max_value(), (offer, filter) => {
      slot = filter - coded.first
      flags[slot / flags_per_column][block][slot % flags_per_column] |= u64(1)
        << (offer % block_size)
    })
  }

  for k, blocks in take flags {
    @open(coded.first + u32(k * flags_per_column), flags_per_column, :flags(blocks))
  }
}

// Gives a slot's filter to some of the offers in a block. It returns true if any of them already
// had another code, and so needed an extra.
inline fn Column.add(edit self, slot: u8, block: Size, offers: u64) -> Bool {
  require slot < @size
  claim @has_gained(old self, slot, block, offers)

  match edit @cells {
    :flags(blocks) => {
      blocks[block][slot] |= offers
      false
    }
    :codes(blocks, extras) => {
      taken = set_codes(slot, offers, edit blocks[block])
      if taken != 0 { extras.add(slot, block, taken) }
      taken != 0
    }
  }
}

// Says that some offers in a block have a slot's filter, and that nothing else has changed.
spec fn Column.has_gained(self, before: Column, slot: Int, block: Int, offers: u64) -> Bool {
  every other: Slot {
    every offer: Size {
      @has(other, offer)
        == (before.has(other, offer)
          or (other == slot and has_bit(offers, offer - block_size * block)))
    }
  }
}

fn Column.is_crowded(self) -> Bool {
  @cells is :codes(blocks, extras) and extras.size * words_per_extra > @size * blocks.size
}

// Gives a code to some offers, apart from those that have another, which it returns.
inline fn set_codes(slot: u8, offers: u64, edit codes: [u8; block_size]) -> u64 {
  claim are_set(slot, offers, old codes, codes, result)

  var left = offers, taken: u64 = 0
  while left != 0 {
    invariant every bit in 0..block_size {
      if has_bit(left, bit) { has_bit(offers, bit) }
    }

    invariant are_set(slot, offers & ~left, old codes, codes, taken)

    bit = masks.first_set_bit(left)
    if codes[bit] == no_code or codes[bit] == slot {
      codes[bit] = slot
    } else {
      taken |= u64(1) << bit
    }

    left = masks.clear_first_set_bit(left)
  }

  taken
}
