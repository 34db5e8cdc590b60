// Records which hotels a live search has shown, as text that can go in a URL.
//
// No rank can stand for them, since any hotel may move between pages. So the text has every id, in
// order, each as its distance from the one before, in as few bytes as that takes.

import leb128
import ./fingerprint { Fingerprint }
import ./sealing { seal, sealed_in, unseal }

pub type Seen { pub readonly ids: List<Int> = [] }
  claim @ids.strictly_sorted((a, b) => a < b)

pub fn Seen.new() -> Seen { Seen {} }

pub fn Seen.has(self, id: Int) -> Bool {
  claim result == @ids.has(id)

  @ids.get(@ids.partition_point(other => other < id)) == id
}

pub fn Seen.plus(self, more: [Int]) -> Seen {
  claim every id: Int { result.ids.has(id) == (@ids.has(id) or more.has(id)) }

  var ids = @ids + more
  ids.sort()
  ids.dedup()
  Seen { ids }
}

pub fn Seen.encode(self, search: Fingerprint) -> Text {
  claim @is_written_as(result, search)

  seal(write_ids(@ids), search)
}

// Returns none if the text is damaged, or was written for another search.
pub fn Seen.decode(text: Str, search: Fingerprint) -> Seen? {
  claim every written: Seen {
    if written.is_written_as(text, search) { result == written }
  }

  read_ids(try unseal(text, search))
}

// Says that this is the text of these ids. `encode` writes such a text, and `decode` reads it back.
pub spec fn Seen.is_written_as(self, text: Str, search: Fingerprint) -> Bool {
  opaque

  sealed_in(text, search) is some(body) and body == spelling(@ids, 0)
}

// The bytes of the ids from some position on.
spec fn spelling(ids: [Int], from: Int) -> List<u8> {
  decreases ids.size - from

  if not 0 <= from < ids.size { return [] }
  leb128.encoding(step_to(ids, from)) + spelling(ids, from + 1)
}

spec fn step_to(ids: [Int], at: Int) -> u64 {
  u64.wrap((ids.get(at) else 0) - (ids.get(at - 1) else 0))
}

// The distance between two Ints may not fit an Int, but it always fits a u64.
fn write_ids(ids: [Int]) -> List<u8> {
  claim result == spelling(ids, 0)

  var body = List<u8>(), last = 0
  for at, id in ids {
    invariant body + spelling(ids, at) == spelling(ids, 0) and last == (ids.get(at - 1) else 0)

    leb128.put(edit body, u64.wrap(id -% last))
    last = id
  }

  body
}

fn read_ids(body: [u8]) -> Seen? {
  claim every written: Seen {
    if body == spelling(written.ids, 0) { result == written }
  }

  var ids = List<Int>(), at = 0, last = 0
  while at < body.size {
    invariant 0 <= at <= body.size
      and last == (ids.last() else 0)
      and ids.strictly_sorted((a, b) => a < b)
    invariant every written: Seen {
      if body == spelling(written.ids, 0) {
        ids.is_prefix_of(written.ids) and body[at..] == spelling(written.ids, ids.size)
      }
    }

    id = last +% Int.wrap(try leb128.read(body, edit at))
    if id <= last and not ids.is_empty() { return none }
    ids.push(id)
    last = id
  }

  Seen { ids }
}
