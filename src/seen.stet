// Records which hotels a live search has shown, as text that can go in a URL.
//
// No rank can stand for them, since any hotel may move between pages. So the text has every id, in
// order, each as its distance from the one before, in as few bytes as that takes.

import leb128
import ./cursor { seal, unseal }
import ./fingerprint { Fingerprint }

pub type Seen { pub readonly ids: List<Int> = [] }
  claim @ids.strictly_sorted((a, b) => a < b)

pub fn Seen.new() -> Seen { Seen {} }

pub fn Seen.has(self, id: Int) -> Bool {
  claim result == @ids.has(id)

  @ids.get(@ids.partition_point(other => other < id)) == id
}

pub fn Seen.plus(self, more: [Int]) -> Seen {
  claim every id: Int { result.ids.has(id) == (@ids.has(id) or more.has(id)) }

  var ids = @ids + more
  ids.sort()
  ids.dedup()
  Seen { ids }
}

pub fn Seen.encode(self, search: Fingerprint) -> Text { seal(write_ids(@ids), search) }

// Returns none if the text is damaged, or was written for another search.
pub fn Seen.decode(text: Str, search: Fingerprint) -> Seen? { read_ids(try unseal(text, search)) }

// The distance between two Ints may not fit an Int, but it always fits a u64.
fn write_ids(ids: [Int]) -> List<u8> {
  var body = List<u8>(), last = 0
  for id in ids {
    leb128.put(edit body, u64.wrap(id -% last))
    last = id
  }

  body
}

fn read_ids(body: [u8]) -> Seen? {
  var ids = List<Int>(), at = 0, last = 0
  while at < body.size {
    id = last +% Int.wrap(try leb128.read(body, edit at))
    if id <= last and not ids.is_empty() { return none }
    ids.push(id)
    last = id
  }

  Seen { ids }
}
