import codec
import xxh

fn no_sponsors() -> Sponsors { Sponsors.new([]) }

fn sample() -> Cursor {
  held_back = Map.of_pairs([(7, Rank { key: -5, hotel: 2 })])
  Cursor { left: 40, progress: Progress { frontier: Rank { key: 90, hotel: 3 }, held_back } }
}

test "a cursor reads back" (drawn: Cursor, search: Fingerprint) {
  var cursor = copy drawn
  edit progress = cursor.progress
  hotels = progress.held_back.map((_, mark) => mark.hotel) + [progress.frontier.hotel]
  sponsors = Sponsors.new(hotels[..each(0, hotels.size / 2, hotels.size)])
  progress.frontier.billing = sponsors.billing_of(progress.frontier.hotel)
  for _, edit mark in progress.held_back { mark.billing = sponsors.billing_of(mark.hotel) }
  expect Cursor.decode(cursor.encode(search), search, sponsors) == cursor
}

test "a cursor is refused by another search" (a: Fingerprint, b: Fingerprint) {
  expect (Cursor.decode(sample().encode(a), b, no_sponsors()) is none) == (a != b)
}

test "a cursor that's cut short or has a wrong letter is refused" {
  search = Fingerprint.new()
  text = sample().encode(search)
  at = each(0..text.size)
  expect Cursor.decode(text[..at], search, no_sponsors()) is none

  letter = if text[at] == 'A' { "B" } else { "A" }
  expect Cursor.decode("{text[..at]}{letter}{text[at + 1..]}", search, no_sponsors()) is none
}

test "a forged cursor is read only if it has whole entries and some hotels left" (body: List<u8>) {
  forged = codec.base64_url(concat([xxh.xxh64(body).le_bytes(), body]))
  is_sound = body.size % 24 == 0 and body.le64(0) is some(left) and Int.wrap(left) >= 1
  expect (Cursor.decode(forged, Fingerprint.new(), no_sponsors()) is not none) == is_sound
}
