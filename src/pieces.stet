// Lists the offers that a scan still has to look at.
//
// A shard's offers are in blocks of 64, and a piece is some of one hotel's offers in one block. A
// scan takes a batch of hotels' pieces through one short loop after another. Those have no branch
// that depends on an offer, so the processor can wait for many blocks at once.

import ./lanes { Lane, lane_count }

pub const block_size = 64

// A hotel's place in its batch, so that a u64 can be a set of the batch's hotels.
pub const batch_size = 64
pub type Seat = Int where 0 <= it < batch_size

// Says where a piece is. It's one number, so that a hotel's can all be written in one step.
pub type Place { seat_lane_block: u32 }

const max_blocks = 1 << 16

// An offer's position in its shard, or the end of some offers.
pub type OfferNumber = u32 where it < max_blocks * block_size / 2

pub inline fn Place.new(seat: Seat, lane: Lane, offer: OfferNumber) -> Place {
  Place { seat_lane_block: u32((seat * lane_count + lane) * max_blocks) + offer / block_size }
}

pub inline fn Place.block(self) -> Size { @seat_lane_block % max_blocks }

pub inline fn Place.lane(self) -> Lane { @seat_lane_block / max_blocks % lane_count }

pub inline fn Place.seat_bit(self) -> u64 {
  u64(1) << Int(@seat_lane_block / (max_blocks * lane_count))
}

// These two return the numbers of the cheapest and the dearest of some offers in the block.
pub inline fn Place.first_of(self, offers: u64) -> Size {
  block_size * @block() + offers.trailing_zeros()
}

pub inline fn Place.last_of(self, offers: u64) -> Int {
  block_size * @block() + 63 - offers.leading_zeros()
}

// Returns every bit or none, without a branch.
pub inline fn all_if(condition: Bool) -> u64 { u64.wrap(-Int(condition)) }

// Only the first `size` items of each list are in use. The rest let a loop write a piece before it
// knows whether to keep it.
pub type Pieces {
  pub readonly size: Size = 0,
  all_places: List<Place> = [],
  all_offers: List<u64> = [],
}

pub fn Pieces.new() -> Pieces { Pieces {} }

pub inline fn Pieces.places(self) -> [Place] { @all_places[..@size] }

// Each piece has a bit for each offer in its block.
pub inline fn Pieces.offers(self) -> edit [u64] { @all_offers[..@size] }

// Becomes the pieces of some hotels, whose seats go by their positions. `offers_of` returns the
// start and the end of a hotel's offers, of which there has to be at least one.
pub inline fn Pieces.cut(edit self, lanes: [Lane], offers_of: fn(Lane) -> (u32, u32)) {
  var size: Size = 0
  for at, lane in lanes {
    (start, end) = offers_of(lane)
    last = Int((end - 1) / block_size - start / block_size)
    @make_room(size + last + usual_count)
    edit places = @all_places[size..size + last + usual_count]
    edit offers = @all_offers[size..size + last + usual_count]

    first = Place.new(at % batch_size, lane, start).seat_lane_block
    for k in 0..usual_count { places[k] = Place { seat_lane_block: first + u32(k) } }
    for k in 1..usual_count { offers[k] = u64.max_value() }
    for k in usual_count..=last {
      places[k] = Place { seat_lane_block: first + u32(k) }
      offers[k] = u64.max_value()
    }

    offers[0] = u64.max_value() <<% Int(start % block_size)
    offers[last] &= u64.max_value() >> Int(block_size - 1 - (end - 1) % block_size)
    size += last + 1
  }

  @size = size
}

// Most hotels have no more pieces than this, and always writing that many saves a branch.
const usual_count = 4

// Becomes just the first of the pieces that `cut` would make for each hotel.
pub inline fn Pieces.cut_first(edit self, lanes: [Lane], offers_of: fn(Lane) -> (u32, u32)) {
  @make_room(lanes.size)
  @size = lanes.size
  edit places = @all_places[..lanes.size]
  edit offers = @all_offers[..lanes.size]
  for at, lane in lanes {
    (start, end) = offers_of(lane)
    places[at] = Place.new(at % batch_size, lane, start)
    offers[at] = (u64.max_value() >> Int(block_size - min(end - start, block_size)))
      <<% Int(start % block_size)
  }
}

// Keeps each piece's offers that are in `kept`, given its position, and drops those left with none.
pub inline fn Pieces.narrow(edit self, kept: fn(Size) -> u64) {
  edit places = @all_places[..@size]
  edit offers = @all_offers[..@size]
  var size: Size = 0
  for at in 0..places.size {
    left = offers[at] & kept(at)
    places[size] = places[at]
    offers[size] = left
    size += Int(left != 0)
  }

  @size = size
}

// Becomes what narrowing some other pieces would leave.
pub inline fn Pieces.select(edit self, from: Pieces, kept: fn(Size) -> u64) {
  @make_room(from.size)
  (from_places, from_offers) = (from.places(), from.offers())
  edit places = @all_places[..from.size]
  edit offers = @all_offers[..from.size]
  var size: Size = 0
  for at in 0..from.size {
    left = from_offers[at] & kept(at)
    places[size] = from_places[at]
    offers[size] = left
    size += Int(left != 0)
  }

  @size = size
}

inline fn Pieces.make_room(edit self, size: Int) {
  if @all_places.size < size { @grow_to(max(2 * size, usual_count * batch_size)) }
}

fn Pieces.grow_to(edit self, size: Int) {
  @all_places.grow_to(size, Place { seat_lane_block: 0 })
  @all_offers.grow_to(size, 0)
}
