// Numbers a set of names, and looks them up faster than a Map does.

import splitmix

// This is a perfect hash table, so a lookup has one row to try, and no branch to mispredict. Half
// of a name's hash picks a bucket, and the other half a row. Each bucket has an offset, which
// moves its names to rows that no other name has.
pub type Names {
  texts: List<Text>,
  offsets: List<u8>,
  rows: List<Entry>,
  unplaced: Map<Text, u32> = Map(),  // The names in the rare bucket that no offset suits.
} where offsets.size == rows.size and rows.size > 0

data Entry { key: Key, number: u32 }

// Two names of up to `key_bytes` are equal if their keys are. A longer name's key is just a hash.
pub type Key { front: u64, back: u64, size: Int }

pub const key_bytes = 16
pub const no_key = Key { front: 0, back: 0, size: -1 }
const vacant = Entry { key: no_key, number: 0 }
const scrambler: u64 = 0xbf58_476d_1ce4_e5b9

// Numbers the names by their positions. Of equal names, the first is the one that's found.
pub fn Names.of(take texts: List<Text>) -> Names {
  capacity = 1 << (texts.size * 5 / 4).bit_width()
  var entries = List.filled_by(texts.size, at => Entry { key: key_of(texts[at]), number: u32(at) })
  var names = Names {
    texts,
    offsets: List.filled(capacity, 0),
    rows: List.filled(capacity, vacant),
  }

  entries.sort_by_int(entry => names.bucket_of(entry.key))
  var buckets = entries.chunks_by(entry => names.bucket_of(entry.key))

  // The largest are the hardest to fit, so they go in while the table is empty.
  buckets.sort_by_int(bucket => -bucket.size)
  for bucket in buckets {
    if names.place(bucket) { continue }
    for entry in reverse bucket { names.unplaced[names.texts[entry.number]] = entry.number }
  }

  names
}

// Returns false, and places none of the bucket's names, if no offset gives each a vacant row.
fn Names.place(edit self, bucket: [Entry]) -> Bool {
  for offset in 0..256 {
    @offsets[@bucket_of(bucket[0].key)] = u8(offset)
    var placed = 0
    for entry in bucket {
      at = @row_of(entry.key)
      if @rows[at] != vacant { break }
      @rows[at] = entry
      placed += 1
    }

    if placed == bucket.size { return true }
    for entry in bucket[..placed] { @rows[@row_of(entry.key)] = vacant }
  }

  false
}

pub fn Names.size(self) -> Size { @texts.size }

pub inline fn Names.find(self, name: Str) -> u32? {
  if name.size <= key_bytes {
    key = key_of(name)
    entry = @rows[@row_of(key)]
    if entry.key == key { return entry.number }
  }

  @find_unusual(name)
}

fn Names.find_unusual(self, name: Str) -> u32? {
  key = key_of(name)
  entry = @rows[@row_of(key)]
  if entry.key == key and @texts[entry.number] == name { entry.number } else { @unplaced.get(name) }
}

inline fn Names.bucket_of(self, key: Key) -> Size { Int(key.hash() >> 32) & (@rows.size - 1) }

inline fn Names.row_of(self, key: Key) -> Size {
  (Int.wrap(key.hash()) ^ @offsets[@bucket_of(key)]) & (@rows.size - 1)
}

inline fn Key.hash(self) -> u64 {
  (front, back) = (@front ^ splitmix.increment, @back ^ scrambler)
  (front *% back) ^ front.mul_high(back)
}

// This is quicker than `hash`, and weaker.
pub inline fn Key.short_hash(self) -> u16 {
  u16(((@front *% splitmix.increment) +% (@back *% scrambler)) >> 48)
}

// A short name's key is its first and its last few bytes, which may overlap.
pub inline fn key_of(name: [u8]) -> Key {
  size = name.size
  if 4 <= size <= 8 {
    return Key { front: name.load_le32(0), back: name.load_le32(size - 4), size }
  }

  if size < 4 { return Key { front: name.load_le64_padded(), back: 0, size } }
  if size > key_bytes { return long_key_of(name) }
  Key { front: name.load_le64(0), back: name.load_le64(size - 8), size }
}

// A short name is looked up by its key alone, so no other name may have that key.
pub proof fn keys_tell_short_names_apart(a: [u8], b: [u8]) {
  require a.size <= key_bytes, key_of(a) == key_of(b)
  claim a == b
}

inline fn long_key_of(name: [u8]) -> Key {
  require name.size > key_bytes

  var front: u64 = 0
  for at in 0..name.size - 8 by 8 {
    front = (front.rotate_left(32) ^ name.load_le64(at)) *% splitmix.increment
  }

  Key { front, back: name.load_le64(name.size - 8), size: name.size }
}
