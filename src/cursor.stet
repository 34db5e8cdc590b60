// Writes a search's progress as text that can go in a URL, and reads it back.
//
// The text is base64 of 64-bit numbers: a checksum, the number of hotels left, the frontier, and
// each chain that's held back with its rank. The checksum is seeded with the search's fingerprint.

import codec
import xxh
import ./fingerprint { Fingerprint }
import ./limits { Count, Limits }
import ./progress { Progress, after_page }
import ./ranking { Candidate, Rank }

// `left` is the number of hotels that are still to be shown.
pub data Cursor { left: Count, progress: Progress }

// Returns the cursor that follows a page, or none if no hotels are left. `earlier` is none if that
// was the first page.
pub fn cursor_after(
  take earlier: Cursor?,
  page: [Candidate],
  total: Int,
  limits: Limits,
) -> Cursor? {
  if page.is_empty() { return none }
  left = try Count.of((earlier?.left else total) - page.size)
  Cursor { left, progress: after_page(earlier?.progress, page, limits) }
}

pub fn Cursor.encode(self, search: Fingerprint) -> Text {
  var numbers: List<Int> = [@left, @progress.frontier.key, @progress.frontier.hotel]
  for chain, mark in @progress.held_back { numbers.extend([chain, mark.key, mark.hotel]) }

  var body = List<u8>()
  for number in numbers { body.put_le64(u64.wrap(number)) }
  codec.base64_url(concat([xxh.xxh64(body, search.value).le_bytes(), body]))
}

// Returns none if the text is damaged, or was written for another search.
pub fn Cursor.decode(text: Str, search: Fingerprint) -> Cursor? {
  bytes = try codec.from_base64_exact(text, codec.base64_url_safe)
  checksum = try bytes.le64(0)
  body = bytes[8..]
  if checksum != xxh.xxh64(body, search.value) { return none }

  (left, frontier) = try entry_at(body, 0)
  var progress = Progress { frontier }
  for at in entry_size..body.size by entry_size {
    (chain, mark) = try entry_at(body, at)
    progress.held_back[chain] = mark
  }

  Cursor { left: try Count.of(left), progress }
}

// An entry is a number and a rank.
const entry_size = 24

fn entry_at(body: [u8], at: Size) -> (Int, Rank)? {
  (number, key, hotel) = (try body.le64(at), try body.le64(at + 8), try body.le64(at + 16))
  (Int.wrap(number), Rank { key: Int.wrap(key), hotel: Int.wrap(hotel) })
}
