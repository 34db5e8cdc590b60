// Numbers a set of names, and looks them up faster than a Map does. Indexing looks up
// every filter of every offer, so this is much of its time.

import hint
import splitmix

// This is a perfect hash table, so a lookup has one slot to try, and no branch to mispredict. Half
// of a name's hash picks a bucket, and the other half a slot. Each bucket has an offset, which
// moves its names to slots that no other name has.
pub type Names {
  texts: List<Text>,
  offsets: List<u8>,
  slots: List<Slot>,
  unplaced: Map<Text, u32> = Map(),  // The names in the rare bucket that no offset suits.
} where offsets.size == slots.size and slots.size > 0

data Slot { key: Key, number: u32 }

// Two names of up to `key_bytes` are equal if their keys are. A longer name's key is just a hash.
data Key { front: u64, back: u64, size: Int }

const key_bytes = 16
const vacant = Slot { key: Key { front: 0, back: 0, size: -1 }, number: 0 }

// Numbers the names by their positions. Of equal names, the first is the one that's found.
pub fn Names.of(take texts: List<Text>) -> Names {
  capacity = 1 << (texts.size * 5 / 4).bit_width()
  var entries = List.filled_by(texts.size, at => Slot { key: key_of(texts[at]), number: u32(at) })
  var names = Names {
    texts,
    offsets: List.filled(capacity, 0),
    slots: List.filled(capacity, vacant),
  }

  entries.sort_by_int(entry => names.bucket_of(entry.key))
  var buckets = entries.chunks_by(entry => names.bucket_of(entry.key))

  // The largest are the hardest to fit, so they go in while the table is empty.
  buckets.sort_by_int(bucket => -bucket.size)
  for bucket in buckets {
    if names.place(bucket) { continue }
    for entry in reverse bucket { names.unplaced[names.texts[entry.number]] = entry.number }
  }

  names
}

// Returns false, and places none of the bucket's names, if no offset gives each a vacant slot.
fn Names.place(edit self, bucket: [Slot]) -> Bool {
  for offset in 0..256 {
    @offsets[@bucket_of(bucket[0].key)] = u8(offset)
    var placed = 0
    for entry in bucket {
      at = @slot_of(entry.key)
      if @slots[at] != vacant { break }
      @slots[at] = entry
      placed += 1
    }

    if placed == bucket.size { return true }
    for entry in bucket[..placed] { @slots[@slot_of(entry.key)] = vacant }
  }

  false
}

pub fn Names.size(self) -> Size { @texts.size }

pub inline fn Names.find(self, name: Str) -> u32? {
  if 4 <= name.size <= key_bytes {
    key = key_of(name)
    slot = @slots[@slot_of(key)]
    if slot.key == key { return slot.number }
  }

  @find_unusual(name)
}

fn Names.find_unusual(self, name: Str) -> u32? {
  hint.no_inline()
  key = key_of(name)
  slot = @slots[@slot_of(key)]
  if slot.key == key and @texts[slot.number] == name { slot.number } else { @unplaced.get(name) }
}

inline fn Names.bucket_of(self, key: Key) -> Size { Int(key.hash() >> 32) & (@slots.size - 1) }

inline fn Names.slot_of(self, key: Key) -> Size {
  (Int.wrap(key.hash()) ^ @offsets[@bucket_of(key)]) & (@slots.size - 1)
}

inline fn Key.hash(self) -> u64 {
  (front, back) = (@front ^ splitmix.increment, @back ^ 0xbf58_476d_1ce4_e5b9)
  (front *% back) ^ front.mul_high(back)
}

inline fn key_of(name: [u8]) -> Key {
  size = name.size
  if size < 4 { return Key { front: name.load_le64_padded(), back: 0, size } }
  if size > key_bytes { return long_key_of(name) }

  // Four loads that may overlap cover any of these sizes, with no branch to mispredict.
  step = size / 8 * 4
  Key {
    front: u64(name.load_le32(0)) | (u64(name.load_le32(step)) << 32),
    back: u64(name.load_le32(size - 4)) | (u64(name.load_le32(size - 4 - step)) << 32),
    size,
  }
}

inline fn long_key_of(name: [u8]) -> Key {
  require name.size > key_bytes

  var front: u64 = 0
  for at in 0..name.size - 8 by 8 {
    front = (front.rotate_left(32) ^ name.load_le64(at)) *% splitmix.increment
  }

  Key { front, back: name.load_le64(name.size - 8), size: name.size }
}
