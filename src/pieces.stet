// Lists the offers that a scan still has to look at.
//
// A shard's offers are in blocks of 64, and a piece is some of one hotel's offers in one block. A
// scan takes a batch of hotels' pieces through one short loop after another. Those have no branch
// that depends on an offer, so the processor can wait for many blocks at once.

import ./lanes { Lane, lane_count }

pub const block_size = 64

// A hotel's place in its batch, so that a u64 can be a set of the batch's hotels.
pub const batch_size = 64
pub type Seat = Int where 0 <= it < batch_size

pub data Piece {
  offers: u64 = 0,  // A bit for each offer in the block.
  block: u32 = 0,
  lane: u16 where it < lane_count = 0,
  seat: u16 where it < batch_size = 0,
}

pub inline fn Piece.seat_bit(self) -> u64 { u64(1) << Int(@seat) }

// Returns the number, in its shard, of the piece's cheapest offer.
pub inline fn Piece.first_offer(self) -> Size {
  block_size * Int(@block) + @offers.trailing_zeros()
}

// Returns the piece's offers whose numbers are from `start` up to `end`.
pub inline fn Piece.offers_between(self, start: u32, end: u32) -> u64 {
  @offers & @bits_before(end) & ~@bits_before(start)
}

inline fn Piece.bits_before(self, offer: u32) -> u64 {
  partial = (u64(1) << Int(offer % block_size)) - 1
  (partial & all_if(offer / block_size == @block)) | all_if(offer / block_size > @block)
}

// Returns every bit or none, without a branch.
pub inline fn all_if(condition: Bool) -> u64 { u64.wrap(-Int(condition)) }

// Visits each piece's position, with its block. Blocks are seldom in the cache, and the processor
// doesn't look far enough ahead by itself, so this asks for each some steps before its visit.
pub inline fn each_block<Block: Plain>(blocks: [Block], pieces: [Piece], visit: fn(Size, Block)) {
  lead = min(pieces.size, 96)
  for at in 0..lead { blocks.prefetch(pieces[at].block) }
  for at in lead..pieces.size {
    blocks.prefetch(pieces[at].block)
    visit(at - lead, blocks[pieces[at - lead].block])
  }

  for at in pieces.size - lead..pieces.size { visit(at, blocks[pieces[at].block]) }
}

// Only the first `size` items are in use. The rest let a loop write a piece before it knows whether
// to keep it.
pub type Pieces { items: List<Piece> = [], size: Size = 0 }

pub fn Pieces.new() -> Pieces { Pieces {} }

pub inline fn Pieces.all(self) -> edit [Piece] { @items[..@size] }

pub inline fn Pieces.clear(edit self) { @size = 0 }

// Adds a hotel's offers from `start` up to `end`. There are none if `end` comes first.
pub inline fn Pieces.add(edit self, lane: Lane, seat: Seat, start: u32, end: u32) {
  first = start / block_size
  count = Int(start < end) * (Int(end).ceil_div(block_size) - first)
  @make_room(@size + count + usual_count)
  edit added = @items[@size..@size + count + usual_count]
  whole = Piece { offers: u64.max_value(), lane: u16(lane), seat: u16(seat) }
  for k in 0..usual_count { added[k] = Piece { ..whole, block: first + u32(k) } }
  for k in usual_count..count { added[k] = Piece { ..whole, block: first + u32(k) } }

  added[0].offers = u64.max_value() <<% Int(start % block_size)
  added[max(count, 1) - 1].offers &= u64.max_value() >> (-Int(end) & (block_size - 1))
  @size += count
}

// Most hotels have no more pieces than this, and always writing that many saves a branch.
const usual_count = 4

// Replaces each piece's offers, given its position, and drops the pieces that are left with none.
pub inline fn Pieces.narrow(edit self, offers_of: fn(Size, Piece) -> u64) {
  edit items = @items[..@size]
  var kept: Size = 0
  for at in 0..items.size {
    piece = items[at]
    offers = offers_of(at, piece)
    items[kept] = piece
    items[kept].offers = offers
    kept += Int(offers != 0)
  }

  @size = kept
}

// Becomes what narrowing some other pieces would leave.
pub inline fn Pieces.select(edit self, from: [Piece], offers_of: fn(Size) -> u64) {
  @make_room(from.size)
  edit items = @items[..from.size]
  var kept: Size = 0
  for at, piece in from {
    offers = offers_of(at)
    items[kept] = piece
    items[kept].offers = offers
    kept += Int(offers != 0)
  }

  @size = kept
}

inline fn Pieces.make_room(edit self, size: Int) {
  if @items.size < size { @items.grow_to(2 * size + batch_size, Piece {}) }
}
