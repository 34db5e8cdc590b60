// Lists the offers that a scan still has to look at.
//
// A shard's offers are in blocks of 64, and a piece is some of one hotel's offers in one block. A
// scan takes many hotels' pieces through one short loop after another. Those have no branch
// that depends on an offer, so the processor can wait for many blocks at once.

import masks
import ./lanes { Lane, Lanes, is_rising, lane_count }

pub const block_size = 64

// A cohort is the hotels that a scan takes together. Each has a seat, which is its position among
// them, so that a u64 can be a set of a cohort's hotels.
pub const cohort_size = 64
pub type Seat = Int where 0 <= it < cohort_size

// Says where a piece is. It's one number, so that a hotel's can all be written in one step.
pub type Place { seat_lane_block: u32 }

const max_blocks = 1 << 16

// An offer's position in its shard, or the end of some offers.
pub type OfferNumber = u32 where it < max_blocks * block_size / 2

pub inline fn Place.new(seat: Seat, lane: Lane, offer: OfferNumber) -> Place {
  Place { seat_lane_block: u32((seat * lane_count + lane) * max_blocks) + offer / block_size }
}

pub inline fn Place.block(self) -> Size { @seat_lane_block % max_blocks }

pub inline fn Place.lane(self) -> Lane { @seat_lane_block / max_blocks % lane_count }

pub inline fn Place.seat(self) -> Seat { @seat_lane_block / (max_blocks * lane_count) }

pub inline fn Place.seat_bit(self) -> u64 { u64(1) << @seat() }

// Says that an offer is among some of those in the block.
pub spec fn Place.has(self, offers: u64, offer: Int) -> Bool {
  has_bit(offers, offer - block_size * @block())
}

// These two return the numbers of the cheapest and the dearest of some offers in the block.
pub inline fn Place.first_of(self, offers: u64) -> Size {
  block_size * @block() + offers.trailing_zeros()
}

pub inline fn Place.last_of(self, offers: u64) -> Int {
  block_size * @block() + 63 - offers.leading_zeros()
}

pub proof fn ends_are_offers(place: Place, offers: u64) {
  require offers != 0
  claim place.has(offers, place.first_of(offers)) and place.has(offers, place.last_of(offers))
  claim every offer: Size {
    if place.has(offers, offer) { place.first_of(offers) <= offer <= place.last_of(offers) }
  }
}

// Visits each block that a span of offers is in, with the bits of those offers.
pub inline fn each_block(start: u32, end: u32, visit: fn(Size, u64)) {
  for block in start / block_size..end.ceil_div(block_size) {
    visit(block, in_first_block(max(start, block * block_size), end))
  }
}

// Visits the numbers of some offers in a block.
pub inline fn each_offer(block: Size, offers: u64, visit: fn(Size)) {
  var left = offers
  while left != 0 {
    decreases left

    visit(block_size * block + masks.first_set_bit(left))
    left = masks.clear_first_set_bit(left)
  }
}

// Returns every bit or none, without a branch.
pub inline fn all_if(condition: Bool) -> u64 { u64.wrap(-Int(condition)) }

// Only the first `size` items of each list are in use. The rest let a loop write a piece before it
// knows whether to keep it.
pub type Pieces {
  pub readonly size: Size = 0,
  all_places: List<Place> = [],
  all_offers: List<u64> = [],
}
  claim @size <= @all_places.size and @all_offers.size == @all_places.size

// Says that the piece at a position is a lane's, and has an offer.
pub spec fn Pieces.has_at(self, at: Int, lane: Int, offer: Int) -> Bool {
  0 <= at < @size and @all_places[at].lane() == lane and @all_places[at].has(@all_offers[at], offer)
}

pub spec fn Pieces.has(self, lane: Int, offer: Int) -> Bool {
  any at in 0..@size { @has_at(at, lane, offer) }
}

pub spec fn Pieces.has_lane(self, lane: Int) -> Bool {
  any offer: Size { @has(lane, offer) }
}

// Says that no piece is empty, and that they're in order of lane and then block.
pub spec fn Pieces.is_tidy(self) -> Bool {
  are_in_order(@all_places[..@size]) and every at in 0..@size { @all_offers[at] != 0 }
}

pub spec fn are_in_order(places: [Place]) -> Bool {
  every j in 0..places.size {
    every i in 0..j { places[i].position() < places[j].position() }
  }
}

pub spec fn Place.position(self) -> Int { @lane() * max_blocks + @block() }

// Says that each piece has the seat that its lane has in a cohort.
pub spec fn are_seated(places: [Place], cohort: [Lane]) -> Bool {
  every place in places { cohort.get(place.seat()) == place.lane() }
}

pub fn Pieces.new() -> Pieces { Pieces {} }

pub inline fn Pieces.places(self) -> [Place] { @all_places[..@size] }

// Each piece has a bit for each offer in its block.
pub inline fn Pieces.offers(self) -> edit [u64] { @all_offers[..@size] }

pub inline fn Pieces.add_lanes_to(self, edit lanes: Lanes) {
  proved require @is_tidy()
  claim every lane: Lane {
    lanes.has(lane) == ((old lanes).has(lane) or @has_lane(lane))
  }

  proof places_have_offers(self)
  for at, place in @places() {
    invariant every lane: Lane {
      lanes.has(lane)
        == ((old lanes).has(lane) or any done in 0..at { @all_places[done].lane() == lane })
    }

    lanes.add(place.lane())
  }
}

// Notes the first offer of each lane that has any.
pub inline fn Pieces.note_first(self, edit first: [u32; lane_count]) {
  proved require @is_tidy()
  claim every lane: Lane {
    if @has_lane(lane) {
      @has(lane, first[lane]) and every offer: Size {
        if @has(lane, offer) { first[lane] <= offer }
      }
    } else {
      first[lane] == (old first)[lane]
    }
  }

  // A hotel's pieces are in order, so going backward leaves its first offer.
  proof places_have_offers(self)
  offers = @offers()
  for at, place in reverse @places() {
    invariant every lane: Lane {
      if any done in at..@size { @all_places[done].lane() == lane } {
        @has(lane, first[lane])
      } else {
        first[lane] == (old first)[lane]
      }
    }

    invariant every done in at..@size {
      every lane: Lane {
        every offer: Size {
          if @has_at(done, lane, offer) { first[lane] <= offer }
        }
      }
    }

    first[place.lane()] = u32(place.first_of(offers[at]))
  }
}

pub proof fn places_have_offers(pieces: Pieces) {
  require pieces.is_tidy()
  claim every at, place in pieces.places() {
    pieces.has(place.lane(), place.first_of(pieces.offers()[at])) and pieces.has_lane(place.lane())
  }
}

// Becomes the pieces of some hotels, whose seats go by their positions. `offers_of` returns the
// start and the end of a hotel's offers, of which there has to be at least one.
pub inline fn Pieces.cut(edit self, lanes: [Lane], offers_of: fn(Lane) -> (u32, u32)) {
  claim if is_rising(lanes) { @is_tidy() }
  claim if lanes.size <= cohort_size { are_seated(@places(), lanes) }
  claim @size >= lanes.size
  claim every lane: Lane {
    every offer: Size {
      @has(lane, offer) == (lanes.has(lane) and offers_of(lane).0 <= offer < offers_of(lane).1)
    }
  }

  var size: Size = 0
  for at, lane in lanes {
    invariant at <= size <= @all_places.size == @all_offers.size and @size <= @all_places.size
    invariant if is_rising(lanes) { are_in_order(@all_places[..size]) }
    invariant every k in 0..size {
      @all_offers[k] != 0 and lanes[..at].has(@all_places[k].lane())
    }

    invariant every k in 0..size {
      is_piece_of(offers_of(@all_places[k].lane()), @all_places[k], @all_offers[k])
    }

    invariant every done in lanes[..at] {
      every offer in offers_of(done).0..offers_of(done).1 {
        any k in 0..size {
          @all_places[k].lane() == done and @all_places[k].block() == offer / block_size
        }
      }
    }

    (start, end) = offers_of(lane)
    last = Int((end - 1) / block_size - start / block_size)
    @make_room(size + last + usual_count)
    edit places = @all_places[size..size + last + usual_count]
    edit offers = @all_offers[size..size + last + usual_count]
    write_pieces(Place.new(at % cohort_size, lane, start), start, end, edit places, edit offers)
    prove every offer in start..end {
      @all_places[size + offer / block_size - start / block_size].block() == offer / block_size
    }

    size += last + 1
  }

  @size = size
}

// Says that a piece has just those offers of its block that are in a span.
spec fn is_piece_of(span: (u32, u32), place: Place, offers: u64) -> Bool {
  every bit in 0..block_size {
    has_bit(offers, bit) == (span.0 <= block_size * place.block() + bit < span.1)
  }
}

// Writes one hotel's pieces, and perhaps some spare ones after them.
inline fn write_pieces(
  first: Place,
  start: u32,
  end: OfferNumber,
  edit places: [Place],
  edit offers: [u64],
) {
  require offers.size == places.size, places.size >= usual_count
  require start < end
  proved require first.block() == start / block_size
  proved require places.size - usual_count == (end - 1) / block_size - start / block_size
  claim every k in 0..=places.size - usual_count {
    places[k].seat() == first.seat()
      and places[k].lane() == first.lane()
      and places[k].block() == first.block() + k
  }

  claim every k in 0..=places.size - usual_count {
    offers[k] != 0 and is_piece_of((start, end), places[k], offers[k])
  }

  last = places.size - usual_count
  for k in 0..usual_count {
    places[k] = Place { seat_lane_block: first.seat_lane_block + u32(k) }
  }

  for k in 1..usual_count { offers[k] = u64.max_value() }
  for k in usual_count..last + 1 {
    places[k] = Place { seat_lane_block: first.seat_lane_block + u32(k) }
    offers[k] = u64.max_value()
  }

  offers[0] = u64.max_value() <<% Int(start % block_size)
  offers[last] &= u64.max_value() >> Int(block_size - 1 - (end - 1) % block_size)
}

// Most hotels have no more pieces than this, and always writing that many saves a branch.
const usual_count = 4

// Becomes just the first of the pieces that `cut` would make for each hotel.
pub inline fn Pieces.cut_first(edit self, lanes: [Lane], offers_of: fn(Lane) -> (u32, u32)) {
  claim if is_rising(lanes) { @is_tidy() }
  claim every lane: Lane {
    every offer: Size {
      @has(lane, offer)
        == (lanes.has(lane)
          and offers_of(lane).0 <= offer < offers_of(lane).1
          and offer / block_size == offers_of(lane).0 / block_size)
    }
  }

  @make_room(lanes.size)
  @size = lanes.size
  edit places = @all_places[..lanes.size]
  edit offers = @all_offers[..lanes.size]
  for at, lane in lanes {
    invariant every k in 0..at {
      places[k].lane() == lanes[k]
        and places[k].block() == offers_of(lanes[k]).0 / block_size
        and offers[k] != 0
        and is_piece_of(offers_of(lanes[k]), places[k], offers[k])
    }

    (start, end) = offers_of(lane)
    places[at] = Place.new(at % cohort_size, lane, start)
    offers[at] = in_first_block(start, end)
  }
}

// Returns the bits of a span's offers in the first block that has any.
inline fn in_first_block(start: u32, end: u32) -> u64 {
  require start < end
  claim result != 0
  claim every bit in 0..block_size {
    has_bit(result, bit) == (0 <= bit - start % block_size < end - start)
  }

  (u64.max_value() >> Int(block_size - min(end - start, block_size))) <<% Int(start % block_size)
}

// Keeps each piece's offers that are in `kept`, given its position, and drops those left with none.
pub inline fn Pieces.narrow(edit self, kept: fn(Size) -> u64) {
  claim if are_in_order((old self).places()) { @is_tidy() }
  claim every place in @places() { (old self).places().has(place) }
  claim every lane: Lane {
    every offer: Size {
      @has(lane, offer) == any at in 0..old @size {
        (old self).has_at(at, lane, offer) and has_bit(kept(at), offer % block_size)
      }
    }
  }

  spec from = self
  spec var sources: [Int] = []
  edit places = @all_places[..@size]
  edit offers = @all_offers[..@size]
  var size: Size = 0
  for at in 0..places.size {
    invariant size == sources.size <= at
      and are_sources(sources, at, k => 0 <= k < at and from.all_offers[k] & kept(k) != 0)
    invariant every k in 0..size {
      places[k] == from.all_places[sources[k]]
        and offers[k] == from.all_offers[sources[k]] & kept(sources[k])
    }

    invariant every k in at..places.size {
      places[k] == from.all_places[k] and offers[k] == from.all_offers[k]
    }

    left = offers[at] & kept(at)
    places[size] = places[at]
    offers[size] = left
    size += Int(left != 0)
    spec sources = if left != 0 { sources + [at] } else { sources }
  }

  @size = size
}

// Becomes what narrowing some other pieces would leave.
pub inline fn Pieces.select(edit self, from: Pieces, kept: fn(Size) -> u64) {
  claim if are_in_order(from.places()) { @is_tidy() }
  claim every place in @places() { from.places().has(place) }
  claim every lane: Lane {
    every offer: Size {
      @has(lane, offer) == any at in 0..from.size {
        from.has_at(at, lane, offer) and has_bit(kept(at), offer % block_size)
      }
    }
  }

  spec var sources: [Int] = []
  @make_room(from.size)
  (from_places, from_offers) = (from.places(), from.offers())
  edit places = @all_places[..from.size]
  edit offers = @all_offers[..from.size]
  var size: Size = 0
  for at in 0..from.size {
    invariant size == sources.size <= at
      and are_sources(sources, at, k => 0 <= k < at and from.all_offers[k] & kept(k) != 0)
    invariant every k in 0..size {
      places[k] == from.all_places[sources[k]]
        and offers[k] == from.all_offers[sources[k]] & kept(sources[k])
    }

    left = from_offers[at] & kept(at)
    places[size] = from_places[at]
    offers[size] = left
    size += Int(left != 0)
    spec sources = if left != 0 { sources + [at] } else { sources }
  }

  @size = size
}

// Says that a list has the positions below `end` that are kept, in order.
spec fn are_sources(sources: [Int], end: Int, is_kept: fn(Int) -> Bool) -> Bool {
  (every j in 0..sources.size {
    0 <= sources[j] < end and is_kept(sources[j]) and every i in 0..j { sources[i] < sources[j] }
  })
    and every at in 0..end {
      if is_kept(at) { sources.has(at) }
    }
}

inline fn Pieces.make_room(edit self, size: Int) {
  if @all_places.size < size { @grow_to(max(2 * size, usual_count * cohort_size)) }
}

fn Pieces.grow_to(edit self, size: Int) {
  @all_places.grow_to(size, Place { seat_lane_block: 0 })
  @all_offers.grow_to(size, 0)
}
