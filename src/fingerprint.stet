// Hashes what a search's results depend on, so that a cursor is only used where it's meaningful.
// It catches accidents, and isn't cryptographic.

import splitmix

pub type Fingerprint { pub readonly value: u64 = 0 }

pub fn Fingerprint.new() -> Fingerprint { Fingerprint {} }

pub inline fn Fingerprint.add(edit self, number: Int) {
  @value = share_of(@value) ^ u64.wrap(number)
}

// Adds some numbers in a way that ignores their order, which is by the sum of their shares.
pub fn Fingerprint.add_unordered(edit self, numbers: [u32]) { @add(Int.wrap(shares_of(numbers))) }

pub inline fn share_of(number: u64) -> u64 { splitmix.mix(number +% splitmix.increment) }

pub inline fn shares_of(numbers: [u32]) -> u64 {
  var sum: u64 = 0
  for number in numbers { sum = sum +% share_of(number) }
  sum
}

// Takes the fingerprints of many lists of numbers. Each step of one has to wait for the step
// before, so this works on four side by side.
pub type Fingerprints {
  tracks: List<Track> where it.size == 4 = List.filled(4, Track {}),
  shares: u64 = 0,
}

// A track is free if it has no numbers.
data Track { numbers: List<Int> = [], done: Size = 0, print: Fingerprint = Fingerprint {} }

inline fn Track.left(self) -> [Int] { @numbers[@done..] }

pub fn Fingerprints.new() -> Fingerprints { Fingerprints {} }

// Adds the list that `write` makes from an empty one, which has to get at least one number.
pub inline fn Fingerprints.add(edit self, write: fn(edit List<Int>)) {
  if @tracks.all(track => not track.numbers.is_empty()) { @free_a_track() }
  edit free = @tracks.first_where(track => track.numbers.is_empty()) else panic("one was freed")
  write(edit free.numbers)
}

pub fn Fingerprints.sum_of_shares(take self) -> u64 {
  for edit track in @tracks {
    for at in track.done..track.numbers.size { track.print.add(track.numbers[at]) }
    track.done = track.numbers.size
  }

  @collect()
  @shares
}

fn Fingerprints.free_a_track(edit self) {
  var steps = Int.max_value(), prints = [Fingerprint {}; 4]
  for k in 0..4 {
    steps = min(steps, @tracks[k].left().size)
    prints[k] = @tracks[k].print
  }

  (a, b) = (@tracks[0].left()[..steps], @tracks[1].left()[..steps])
  (c, d) = (@tracks[2].left()[..steps], @tracks[3].left()[..steps])
  for at in 0..steps {
    prints[0].add(a[at])
    prints[1].add(b[at])
    prints[2].add(c[at])
    prints[3].add(d[at])
  }

  for k in 0..4 {
    @tracks[k].done += steps
    @tracks[k].print = prints[k]
  }

  @collect()
}

// Frees the tracks that have reached their ends.
fn Fingerprints.collect(edit self) {
  for edit track in @tracks {
    if track.numbers.is_empty() or not track.left().is_empty() { continue }
    @shares = @shares +% share_of(track.print.value)
    track.numbers.clear()
    (track.done, track.print) = (0, Fingerprint {})
  }
}
