import random

test "any ids read back, and no others" (ids: List<Int>, other: Int, search: Fingerprint) {
  back = Seen.decode(Seen.new().plus(ids).encode(search), search) else panic("it was refused")
  expect ids.all(id => back.has(id)) and back.has(other) == ids.has(other)
}

fn sample() -> Seen {
  Seen.new().plus([Int.max_value(), 300, 0, Int.min_value(), -1])
}

test "the text is safe in a URL, and only its own search reads it" (
  a: Fingerprint,
  b: Fingerprint,
) {
  text = sample().encode(a)
  expect text.bytes.all(c => c.is_letter() or c.is_digit() or c == '-' or c == '_')
  expect Seen.decode(text, a) == sample() and (Seen.decode(text, b) is none) == (a != b)
}

test "a text that's cut short, or has a wrong or an extra letter, is refused" {
  search = Fingerprint.new()
  text = sample().encode(search)
  at = each(0..text.size)
  letter = if text[at] == 'A' { "B" } else { "A" }
  expect Seen.decode(text[..at], search) is none
  expect Seen.decode("{text[..at]}{letter}{text[at + 1..]}", search) is none
  expect Seen.decode("{text[..at + 1]}{letter}{text[at + 1..]}", search) is none
}

test "a forged text is refused if it repeats an id, goes backward or stops within one" {
  search = Fingerprint.new()
  body = each(write_ids([4, 4]), write_ids([5, 4]), [5, 0x80])
  expect Seen.decode(seal(body, search), search) is none
}

test "200 ids of up to ten million take at most 1,200 characters" (seed: u64) {
  var rng = random.new(seed)
  step = rng.between(1, 50_000)
  scattered = List.filled_by(200, _ => rng.between(0, 10_000_000))
  for ids in [scattered, List.filled_by(200, k => 10_000_000 - step * k)] {
    expect Seen.new().plus(ids).encode(Fingerprint.new()).size <= 1200
  }
}
