// Shows that adding up a filter's sets counts each of its hotels once.

part of hotel_sets

// Counts a filter's hotels in the first few sets of each kind.
spec fn HotelSets.count_among(
  self,
  widespread: Int,
  patches: Int,
  filter: Int,
  among: Lanes,
) -> Int {
  count_lanes(lane => among.has(lane) and @has_among(widespread, patches, filter, lane))
}

proof fn counts_widespread(sets: HotelSets, at: Size, among: Lanes) {
  require at < sets.widespread.size
  claim every filter: Size {
    sets.count_among(at + 1, 0, filter, among)
      == sets.count_among(at, 0, filter, among)
        + if filter == sets.widespread[at] {
          sets.widespread_hotels[at].within(among).count()
        } else {
          0
        }
  }
}

proof fn counts_patch(sets: HotelSets, at: Size, among: Lanes) {
  require at < sets.patches.size

  spec patch = sets.patches[at]
  spec all = sets.widespread.size
  spec bits = patch.hotels & among.words[patch.word]
  claim every filter: Size {
    sets.count_among(all, at + 1, filter, among)
      == sets.count_among(all, at, filter, among)
        + if filter == patch.filter { bits.count_ones() } else { 0 }
  }

  added = in_one_word(patch.word, bits)
  counts_one_word(added, patch.word)
  prove every lane: Lane {
    added.has(lane) == (among.has(lane) and patch.has(patch.filter, lane))
  }

  prove every lane: Lane {
    not (added.has(lane) and sets.has_among(all, at, patch.filter, lane))
  }
}

spec fn in_one_word(word: Int, bits: u64) -> Lanes {
  require 0 <= word < word_count

  var words = [u64(0); word_count]
  words[word] = bits
  Lanes { words }
}
