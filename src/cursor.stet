// Writes an ordinary search's progress as a cursor's text, and reads it back.
//
// The bytes that are sealed are 64-bit numbers: the number of hotels left, the frontier, and each
// chain that's held back with its rank. A rank's billing isn't written, since the search's sponsors
// give it again.

import ./fingerprint { Fingerprint }
import ./limits { Count, Limits }
import ./progress { Progress, after_page }
import ./ranking { Candidate, Rank }
import ./sealing { seal, sealed_in, unseal }
import ./sponsors { Sponsors }

// `left` is the number of hotels that are still to be shown.
pub data Cursor { left: Count, progress: Progress }

// Returns the cursor that follows a page, or none if no hotels are left. `earlier` is none if that
// was the first page.
pub fn cursor_after(
  take earlier: Cursor?,
  page: [Candidate],
  total: Int,
  limits: Limits,
) -> Cursor? {
  claim terminates

  if page.is_empty() { return none }
  left = try Count.of((earlier?.left else total) - page.size)
  Cursor { left, progress: after_page(earlier?.progress, page, limits) }
}

pub fn Cursor.encode(self, search: Fingerprint) -> Text {
  claim @is_written_as(result, search)

  seal(write_body(self), search)
}

// Returns none if the text is damaged, or was written for another search.
pub fn Cursor.decode(text: Str, search: Fingerprint, sponsors: Sponsors) -> Cursor? {
  claim if result is some(cursor) { cursor.progress.is_billed_by(sponsors) }
  claim every cursor: Cursor {
    if cursor.is_written_as(text, search) and cursor.progress.is_billed_by(sponsors) {
      result == cursor
    }
  }

  read_body(try unseal(text, search), sponsors)
}

// Says that this is a cursor's text. `encode` writes such a text, and `decode` reads it back.
pub spec fn Cursor.is_written_as(self, text: Str, search: Fingerprint) -> Bool {
  opaque

  sealed_in(text, search) is some(body) and spells(body, self)
}

fn write_body(cursor: Cursor) -> List<u8> {
  claim spells(result, cursor)

  var body = List<u8>()
  put_entry(edit body, cursor.left, cursor.progress.frontier)
  for k, entry in cursor.progress.held_back.entry_list() {
    invariant body.size == entry_size * (k + 1) and starts_spelling(body, cursor, k)

    put_entry(edit body, entry.key, entry.value)
  }

  body
}

fn read_body(body: [u8], sponsors: Sponsors) -> Cursor? {
  claim if result is some(cursor) { cursor.progress.is_billed_by(sponsors) }
  claim every cursor: Cursor {
    if spells(body, cursor) and cursor.progress.is_billed_by(sponsors) { result == cursor }
  }

  if body.size % entry_size != 0 { return none }
  (left, frontier) = try entry_at(body, 0, sponsors)
  var progress = Progress { frontier }
  for k in 0..body.size / entry_size - 1 {
    invariant every cursor: Cursor {
      if spells(body, cursor) and cursor.progress.is_billed_by(sponsors) {
        progress.held_back.entry_list() == cursor.progress.held_back.entry_list()[..k]
      }
    }

    (chain, mark) = try entry_at(body, entry_size * (k + 1), sponsors)
    progress.held_back[chain] = mark
  }

  Cursor { left: try Count.of(left), progress }
}

spec fn spells(body: [u8], cursor: Cursor) -> Bool {
  body.size == entry_size * (cursor.progress.held_back.size + 1)
    and starts_spelling(body, cursor, cursor.progress.held_back.size)
}

// Says that a body starts with a cursor's first entry, and those of its first few chains.
spec fn starts_spelling(body: [u8], cursor: Cursor, count: Int) -> Bool {
  has_entry(body, 0, cursor.left, cursor.progress.frontier)
    and every k, entry in cursor.progress.held_back.entry_list() {
      if k < count {
        has_entry(body, entry_size * (k + 1), entry.key, entry.value)
      }
    }
}

// An entry is a number and a rank.
const entry_size = 24

spec fn has_entry(body: [u8], at: Int, number: Int, rank: Rank) -> Bool {
  0 <= at <= body.size - entry_size
    and Int.wrap(body.load_le64(at)) == number
    and Int.wrap(body.load_le64(at + 8)) == rank.key
    and Int.wrap(body.load_le64(at + 16)) == rank.hotel
}

fn put_entry(edit body: List<u8>, number: Int, rank: Rank) {
  claim body.size == old body.size + entry_size and has_entry(body, old body.size, number, rank)
  claim every at: Size {
    if at + 8 <= old body.size { body.load_le64(at) == (old body).load_le64(at) }
  }

  body.put_le64(u64.wrap(number))
  body.put_le64(u64.wrap(rank.key))
  body.put_le64(u64.wrap(rank.hotel))
}

fn entry_at(body: [u8], at: Size, sponsors: Sponsors) -> (Int, Rank)? {
  (number, key, hotel) = (try body.le64(at), try body.le64(at + 8), try body.le64(at + 16))
  id = Int.wrap(hotel)
  (Int.wrap(number), Rank { billing: sponsors.billing_of(id), key: Int.wrap(key), hotel: id })
}
