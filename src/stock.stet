// Holds an index's shards while a new version of it is made.
//
// A shard never changes, so versions share it. When a hotel changes, the new version retires its
// lanes, which its searches then pass over, and has the hotel again in a new shard.

import ./catalog { Catalog, Filter }
import ./lanes { Lane, Lanes }
import ./layout { Layout }
import ./packing { Profile }
import ./repacking { plan_repack, repack }
import ./shard { Hotel, Shard }
import ./shorthand { Shorthand }

pub type Stock {
  pub readonly shards: List<Frozen<Shard>>,
  pub readonly retired: List<Lanes>,  // For each shard.
  pub readonly zones: Zones,
}
  claim @retired.size == @shards.size and every shard in @shards { shard.is_sound() }

// The shards up to `due` are waiting to be repacked. Those from there up to `settled` have each
// city's hotels side by side. The rest have strays, which are hotels that changed since.
pub data Zones { due: Size = 0, settled: Size }

// One lane of one shard.
pub data Berth { shard: Size, lane: Lane }

// A hotel as an index has it. Its offers are in the berths, cheapest first.
pub data StoredHotel { profile: Profile, berths: List<Berth> }

// Returns the filters of the hotel in each berth, in the same order, and reads each shard only
// once. No berth may be there twice.
pub fn hotel_filters_in(shards: [Frozen<Shard>], berths: [Berth]) -> List<List<Filter>> {
  var found = List.filled(berths.size, List<Filter>())
  by_shard = List<Size>.filled_by(berths.size, at => at).group_by(at => berths[at].shard)
  for shard, positions in by_shard {
    var lanes = Lanes.empty()
    for at in positions { lanes.add(berths[at].lane) }
    var by_lane = shards[shard].hotel_filters(lanes)
    for at in positions { found[at] = by_lane[berths[at].lane].take() }
  }

  found
}

pub spec fn is_retired(retired: [Lanes], shard: Int, lane: Lane) -> Bool {
  retired.get(shard) is some(lanes) and lanes.has(lane)
}

pub fn Stock.new(
  take shards: List<Frozen<Shard>>,
  take retired: List<Lanes>,
  zones: Zones,
) -> Stock {
  proved require retired.size == shards.size, every shard in shards { shard.is_sound() }

  Stock { shards, retired, zones }
}

// Takes the shards of an index that's being built afresh.
pub fn Stock.of(take shards: List<Shard>) -> Stock {
  proved require every shard in shards { shard.is_sound() }

  var stock = Stock { shards: [], retired: [], zones: Zones { settled: shards.size } }
  stock.append(shards)
  stock
}

pub fn Stock.append(edit self, take shards: List<Shard>) {
  proved require every shard in shards { shard.is_sound() }

  @insert(@shards.size, shards)
}

fn Stock.insert(edit self, at: Size, take shards: List<Shard>) {
  proved require every shard in shards { shard.is_sound() }

  for k, shard in take shards {
    @shards.insert(at + k, Frozen.of(shard))
    @retired.insert(at + k, Lanes.empty())
  }
}

// Retires the lanes of some hotels, and returns the hotels that had any, by id.
pub fn Stock.retire(edit self, ids: Set<Int>) -> Map<Int, StoredHotel> {
  berths = @berths_of(ids)
  for berth in berths { @retired[berth.shard].add(berth.lane) }

  by_id = berths.group_by(berth => @hotel_in(berth).id)
  var filters = hotel_filters_in(@shards, by_id.map((_, own) => own[0]))
  var hotels = Map<Int, StoredHotel>()
  for id, own in take by_id {
    profile = Profile { hotel: @hotel_in(own[0]), filters: filters[hotels.size].take() }
    hotels[id] = StoredHotel { profile, berths: own }
  }

  hotels
}

inline fn Stock.hotel_in(self, berth: Berth) -> Hotel { @shards[berth.shard].hotels[berth.lane] }

// Returns the current lanes of some hotels, in order.
fn Stock.berths_of(self, ids: Set<Int>) -> List<Berth> {
  var found = List<Berth>()
  for number, shard in @shards {
    for lane, hotel in shard.hotels {
      if not ids.has(hotel.id) or @retired[number].has(lane) { continue }
      found.push(Berth { shard: number, lane })
    }
  }

  found
}

// Repacks enough to keep searches fast and memory low. Once there's some clutter, every shard is
// due. Repacking them all at once would double the memory in use, so each batch does an eighth,
// unless there's so much clutter that it can't wait for more batches.
pub fn Stock.tidy(edit self, catalog: Catalog, shorthand: Shorthand, layout: Layout) {
  @drop_empty()
  is_urgent = @is_cluttered(2)
  if is_urgent or (@zones.due == 0 and @is_cluttered(1)) {
    @zones = Zones { due: @shards.size, settled: @shards.size }
  }

  if @zones.due > 0 {
    most = if is_urgent { Int.max_value() } else { @shards.size.ceil_div(8) }
    packed = @move_out(0, @zones.due, most, catalog, shorthand, layout)
    at = @zones.settled
    @zones.settled += packed.size
    @insert(at, packed)
  }

  if @first_to_merge(layout) is some(first) {
    @append(@move_out(first, @shards.size, Int.max_value(), catalog, shorthand, layout))
  }

  @drop_empty()
}

// Fills about `most` new shards from those that go from `first` up to `end`, and retires the lanes
// that it took.
fn Stock.move_out(
  edit self,
  first: Size,
  end: Size,
  most: Int,
  catalog: Catalog,
  shorthand: Shorthand,
  layout: Layout,
) -> List<Shard> {
  claim every shard in result { shard.is_sound() }

  var berths = List<Berth>()
  for shard in first..end {
    @current_in(shard).each(lane => berths.push(Berth { shard, lane }))
  }

  plans = plan_repack(@shards, berths, most, layout)
  for plan in plans {
    for berth in plan.sources { @retired[berth.shard].add(berth.lane) }
  }

  repack(@shards, plans, catalog, shorthand)
}

fn Stock.drop_empty(edit self) {
  for number in reverse 0..@shards.size {
    if not @current_in(number).is_empty() { continue }
    _ = @shards.remove(number)
    _ = @retired.remove(number)
    if number < @zones.due { @zones.due -= 1 }
    if number < @zones.settled { @zones.settled -= 1 }
  }
}

// Says whether there's more than some times the clutter that's worth a repack. Retired lanes and
// strays cost searches time, and retired offers cost memory.
fn Stock.is_cluttered(self, times: Int) -> Bool {
  var current = Bulk {}, retired = Bulk {}, strays = 0
  for number, shard in @shards {
    bulk = bulk_of(shard, @current_in(number))
    current.add(bulk)
    retired.add(bulk_of(shard, @retired[number]))
    if number >= @zones.settled { strays += bulk.lanes }
  }

  retired.lanes + strays > times * current.lanes / 8 or retired.offers > times * current.offers / 4
}

// Returns the first of the last few shards, if they're small and worth merging. One is left alone
// until the later ones add up to half its size, so no offer is copied more than a few times.
fn Stock.first_to_merge(self, layout: Layout) -> Size? {
  var first: Size = @shards.size, offers = 0
  while first > @zones.settled {
    bulk = bulk_of(@shards[first - 1], @current_in(first - 1))
    is_half_full = layout.is_full(2 * bulk.lanes, 2 * bulk.offers)
    if is_half_full or (offers > 0 and bulk.offers > 2 * offers) { break }
    offers += bulk.offers
    first -= 1
  }

  if first + 1 < @shards.size { first } else { none }
}

fn Stock.current_in(self, number: Size) -> Lanes {
  @shards[number].whole.union(@shards[number].split).without(@retired[number])
}

data Bulk { lanes: Size = 0, offers: Size = 0 }

fn Bulk.add(edit self, other: Bulk) {
  @lanes += other.lanes
  @offers += other.offers
}

fn bulk_of(shard: Shard, lanes: Lanes) -> Bulk {
  var bulk = Bulk {}
  lanes.each(lane => bulk.add(Bulk { lanes: 1, offers: shard.offer_count(lane) }))
  bulk
}
