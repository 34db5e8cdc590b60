// Keeps the ids of a shard's offers in as few bits as each hotel's need. A search reads only the
// ids that it shows.

part proofs/offer_ids

pub type OfferIds { hotels: List<HotelIds> = [], words: List<u64> = [] }

// Each id is kept as its distance from the hotel's lowest, in `width` bits.
data HotelIds { lowest: Int, first_word: u32, width: u8 where 1 <= it <= 64 }

pub spec fn OfferIds.hotel_count(self) -> Int { @hotels.size }

// Makes room for ten bits an offer, which is usually enough if a hotel's ids are in a row.
pub fn OfferIds.new(offer_count: Size) -> OfferIds {
  claim result.hotel_count() == 0

  var ids = OfferIds {}
  ids.words.reserve_exact(offer_count * 10 / 64)
  ids
}

// Adds the ids of the next hotel's offers.
pub inline fn OfferIds.add_hotel(edit self, count: Size, id_of: fn(Size) -> Int) {
  claim @hotels.size == old @hotels.size + 1

  // The ids read back, and so do those of the earlier hotels.
  claim every k in 0..count { @get(old @hotels.size, k) == id_of(k) }
  claim every hotel: Size {
    every offer: Size {
      if (old self).get(hotel, offer) returns id { @get(hotel, offer) == id }
    }
  }

  var lowest = Int.max_value(), highest = Int.min_value()
  for k in 0..count {
    invariant every done in 0..k { lowest <= id_of(done) <= highest }

    (lowest, highest) = (min(lowest, id_of(k)), max(highest, id_of(k)))
  }

  width = max(1, distance(lowest, highest).bit_width())
  prove every k in 0..count { fits(distance(lowest, id_of(k)), width) } by {
    fits_between(lowest, id_of(k), highest)
  }

  first_word = @words.size
  @hotels.push(HotelIds { lowest, first_word: u32(first_word), width: u8(width) })
  @words.grow_by(count * width / 64 + 1, 0)
  write_fields(edit @words[first_word..], count, width, k => distance(lowest, id_of(k)))
}

// Writes some numbers one after another, in `width` bits each.
inline fn write_fields(edit words: [u64], count: Size, width: Width, field_of: fn(Size) -> u64) {
  spec all_fit = every k in 0..count { fits(field_of(k), width) }
  claim if all_fit {
    every k in 0..count { read_field(words, k * width, width) == field_of(k) }
  }

  var pending: u64 = 0, bit: Size = 0
  for k in 0..count {
    invariant bit == k * width
    invariant if all_fit { fits(pending, bit % 64) }
    invariant if all_fit {
      every done in 0..k {
        has_field(words, pending, bit, done * width, width, field_of(done))
      }
    }

    field = field_of(k)
    spec (before, was_pending) = (words, pending)
    pending |= field <<% (bit % 64)
    words[bit / 64] = pending
    pending = if bit % 64 + width < 64 { pending } else { (field >> 1) >> (63 - bit % 64) }
    proof if all_fit {
      appends(before, was_pending, words, pending, bit, width, field)
    }

    bit += width
  }

  spec unflushed = words
  words[bit / 64] = pending
  prove if all_fit {
    every k in 0..count { read_field(words, k * width, width) == field_of(k) }
  } by {
    prove every k in 0..count { read_field(words, k * width, width) == field_of(k) } by {
      reads_back(unflushed, pending, words, bit, k * width, width, field_of(k))
    }
  }
}

inline fn read_field(words: [u64], bit: Size, width: Width) -> u64 {
  (word, shift) = (bit / 64, bit % 64)
  var field = words[word] >> shift
  if shift + width > 64 { field |= words[word + 1] <<% (64 - shift) }
  field & (u64.max_value() >> (64 - width))
}

type Width = Int where 1 <= it <= 64

// The distance between two Ints may not fit an Int, but it always fits a u64.
inline fn distance(low: Int, high: Int) -> u64 { u64.wrap(high -% low) }

pub fn OfferIds.shrink_to_fit(edit self) {
  @hotels.shrink_to_fit()
  @words.shrink_to_fit()
}

// Takes a hotel's position, and an offer's among that hotel's.
pub fn OfferIds.get(self, hotel: Size, offer: Size) -> Int {
  ids = @hotels[hotel]
  ids.lowest +% Int.wrap(read_field(@words[ids.first_word..], offer * ids.width, ids.width))
}
