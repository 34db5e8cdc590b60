// Follows a field's bits into a row of words, and out again.

part of offer_ids

spec fn fits(field: u64, width: Int) -> Bool {
  every k in width..64 { not has_bit(field, k) }
}

// Reads a bit of the first `end`, of which those after the last whole word are still pending.
spec fn bit_at(words: [u64], pending: u64, end: Int, at: Int) -> Bool {
  has_bit(if at / 64 == end / 64 { pending } else { words.get(at / 64) else 0 }, at % 64)
}

spec fn has_field(
  words: [u64],
  pending: u64,
  end: Int,
  start: Int,
  width: Int,
  field: u64,
) -> Bool {
  0 <= start <= end - width and every at in start..start + width {
    bit_at(words, pending, end, at) == has_bit(field, at - start)
  }
}

proof fn fits_between(low: Int, id: Int, high: Int) {
  require low <= id <= high
  claim fits(distance(low, id), max(1, distance(low, high).bit_width()))
}

proof fn appends(
  before: [u64],
  was_pending: u64,
  words: [u64],
  pending: u64,
  end: Size,
  width: Width,
  field: u64,
) {
  spec filled = was_pending | (field <<% (end % 64))

  require fits(was_pending, end % 64), fits(field, width)
  require end / 64 < before.size, words == before.with_item_at(end / 64, filled)
  require pending == if end % 64 + width < 64 { filled } else { (field >> 1) >> (63 - end % 64) }

  claim fits(pending, (end + width) % 64)
  claim has_field(words, pending, end + width, end, width, field)
  claim every at in 0..end {
    bit_at(words, pending, end + width, at) == bit_at(before, was_pending, end, at)
  }
}

proof fn reads_back(
  unflushed: [u64],
  pending: u64,
  words: [u64],
  end: Size,
  start: Size,
  width: Width,
  field: u64,
) {
  require end / 64 < unflushed.size, words == unflushed.with_item_at(end / 64, pending)
  require fits(field, width), has_field(unflushed, pending, end, start, width, field)
  claim read_field(words, start, width) == field

  found = read_field(words, start, width)

  prove every k in 0..64 { has_bit(found, k) == has_bit(field, k) }
}
