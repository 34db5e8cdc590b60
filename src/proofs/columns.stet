// Ties the seats that a column finds to the hotels of a cohort.

part of columns

// Says that a slot's filter is on some offer in a piece.
spec fn Column.is_on(self, slot: Int, place: Place, offers: u64) -> Bool {
  any bit in 0..block_size {
    has_bit(offers, bit) and @has(slot, block_size * place.block() + bit)
  }
}

// Says that these are the seats with a slot's filter among the first `count` pieces.
pub spec fn Column.are_seats(self, seats: u64, slot: Int, pieces: Pieces, count: Int) -> Bool {
  every seat: Seat {
    has_bit(seats, seat) == any at in 0..min(count, pieces.size) {
      pieces.places()[at].seat() == seat and @is_on(slot, pieces.places()[at], pieces.offers()[at])
    }
  }
}

// Says that one of some offers has a code, and comes before `end` in its block.
spec fn has_code(codes: [u8], offers: u64, end: Int, code: Int) -> Bool {
  any bit in 0..min(end, codes.size) { has_bit(offers, bit) and codes[bit] == code }
}

spec fn has_extra(extras: [Extra], offers: u64, slot: Int) -> Bool {
  any extra in extras { extra.slot == slot and extra.offers & offers != 0 }
}

// Says that some offers have been given a code, apart from those whose codes were taken.
spec fn are_set(
  slot: u8,
  offers: u64,
  before: [u8; block_size],
  after: [u8; block_size],
  taken: u64,
) -> Bool {
  every bit in 0..block_size {
    has_bit(taken, bit) == (has_bit(offers, bit) and before[bit] != no_code and before[bit] != slot)
      and after[bit]
        == if has_bit(offers, bit) and not has_bit(taken, bit) { slot } else { before[bit] }
  }
}

pub proof fn seats_are_hotels(
  column: Column,
  seats: u64,
  slot: Int,
  pieces: Pieces,
  cohort: [Lane],
) {
  require column.are_seats(seats, slot, pieces, pieces.size),
    are_seated(pieces.places(), cohort),
    is_rising(cohort)
  claim every seat: Seat {
    has_bit(seats, seat)
      == (seat < cohort.size
        and any offer: Size { pieces.has(cohort[seat], offer) and column.has(slot, offer) })
  }
}
