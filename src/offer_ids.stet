// Keeps the ids of a shard's offers in as few bits as each hotel's need. A search reads only the
// ids that it shows.

pub type OfferIds { hotels: List<HotelIds> = [], words: List<u64> = [] }

// Each id is kept as its distance from the hotel's lowest, in `width` bits.
data HotelIds { lowest: Int, first_word: u32, width: u8 where 1 <= it <= 64 }

// Makes room for ten bits an offer, which is usually enough if a hotel's ids are in a row.
pub fn OfferIds.new(offer_count: Size) -> OfferIds {
  var ids = OfferIds {}
  ids.words.reserve_exact(offer_count * 10 / 64)
  ids
}

// Adds the ids of the next hotel's offers.
pub inline fn OfferIds.add_hotel(edit self, count: Size, id_of: fn(Size) -> Int) {
  var lowest = Int.max_value(), highest = Int.min_value()
  for k in 0..count {
    (lowest, highest) = (min(lowest, id_of(k)), max(highest, id_of(k)))
  }

  width = max(1, distance(lowest, highest).bit_width())

  first_word = @words.size
  @hotels.push(HotelIds { lowest, first_word: u32(first_word), width: u8(width) })
  @words.grow_by(count * width / 64 + 1, 0)
  edit words = @words[first_word..]
  var pending: u64 = 0, bit: Size = 0
  for k in 0..count {
    field = distance(lowest, id_of(k))
    pending |= field <<% (bit % 64)
    words[bit / 64] = pending
    pending = if bit % 64 + width < 64 { pending } else { (field >> 1) >> (63 - bit % 64) }
    bit += width
  }

  words[bit / 64] = pending
}

// The distance between two Ints may not fit an Int, but it always fits a u64.
inline fn distance(low: Int, high: Int) -> u64 { u64.wrap(high -% low) }

pub fn OfferIds.shrink_to_fit(edit self) {
  @hotels.shrink_to_fit()
  @words.shrink_to_fit()
}

// Takes a hotel's position, and an offer's among that hotel's.
pub fn OfferIds.get(self, hotel: Size, offer: Size) -> Int {
  ids = @hotels[hotel]
  width = Int(ids.width)
  (word, shift) = (ids.first_word + offer * width / 64, offer * width % 64)
  var field = @words[word] >> shift
  if shift + width > 64 { field |= @words[word + 1] <<% (64 - shift) }
  ids.lowest +% Int.wrap(field & (u64.max_value() >> (64 - width)))
}
