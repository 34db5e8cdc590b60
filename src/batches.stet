// Applies a batch of changes to an index. The hotels that it names are read back, changed and
// packed into new shards, and the new index shares all the other shards with the old one.

part of index

// Returns the index that some changes lead to, if they're made in order. This index stays as it is.
// If any change can't be made, the whole batch is refused for the first such.
pub fn Index.apply(self, changes: [Change]) -> Index fails Refusal {
  claim if succeeds { identical(result.catalog, @catalog) }

  var stock = Stock.new(copy @shards, copy @retired, @zones)
  var batch = Batch { index: self, changes }
  var outdated = HotelPrints.new(@shorthand)

  // No change affects two hotels, so only one's offers have to be unpacked at a time.
  positions = List<Size>.filled_by(changes.size, at => at).group_by(at => changes[at].hotel_id())
  ids = positions.keys()
  in_shards = stock.retire(Set.of(ids))
  for id, own in positions {
    var listing: Listing? = none
    if @read_back(id, in_shards) is some((profile, offers)) {
      outdated.add(profile.hotel, profile.filters, offers)
      listing = Listing.of(profile, offers)
    }

    batch.revise_hotel(listing, own)
  }

  if batch.refusal is some(refusal) { fail refusal }
  Packed { shards, vacant, shares: added } =
    take pack(batch.districts.take(), @catalog, @shorthand, @layout)
  stock.append(shards)
  stock.tidy(@catalog, @shorthand, @layout)

  var shares = @shares
  shares.remove(outdated.shares())
  shares.add(added)
  Index.new(@catalog, @shorthand, @layout, stock, @vacant_after(ids, vacant), shares)
}

// The hotels that a batch has changed so far, and the earliest of their changes that failed.
type Batch {
  index: read Index,
  changes: [Change],
  districts: List<District> = List.filled(district_count, District {}),
  refusal: Refusal? = none,
}

// Makes the changes at some positions, which are all those that are about one hotel.
fn Batch.revise_hotel(edit self, take current: Listing?, positions: [Size]) {
  for position in positions {
    if @refusal is some(earlier) and earlier.position < position { return }
    revise(edit current, @changes[position], @index.catalog) catch problem {
      @refusal = Refusal { position, problem }
      return
    }
  }

  listing = current else return
  plot = settle(listing.hotel, listing.filters, @index.catalog, edit @districts)
  edit district = @districts[plot.district]
  edit trail = district.hotels[plot.hotel].trail
  for id, offers in listing.offers {
    for offer in offers {
      filters = offer.filters_in(listing.longhand)
      if filters.is_empty() {
        district.journal.add(edit trail, id, offer.price, offer.codes)
      } else {
        district.journal.add_longhand(edit trail, id, offer.price, filters)
      }
    }
  }
}

// Returns a hotel and its offers, cheapest first, if this index has it. `in_shards` has to have the
// hotel if it has any offers.
fn Index.read_back(self, id: Int, in_shards: Map<Int, StoredHotel>) -> (Profile, LooseOffers)? {
  var loose = LooseOffers {}
  stored = in_shards.get(id) else return (try @vacant.get(id), loose)
  for berth in stored.berths {
    @shards[berth.shard].unpack(berth.lane, stored.profile.filters, @shorthand, edit loose)
  }

  (stored.profile, loose)
}

// Returns all the hotels with no offers, given the ids of those that changed, and the ones among
// them that have none now. Most batches don't affect them, and then they're shared.
fn Index.vacant_after(
  self,
  ids: [Int],
  take changed: Map<Int, Profile>,
) -> Frozen<Map<Int, Profile>> {
  if changed.is_empty() and not ids.any(id => @vacant.has(id)) { return @vacant }

  var vacant = copy @vacant.value
  for id in ids { vacant.swap_remove(id) }
  for id, profile in changed { vacant[id] = profile }
  Frozen.of(vacant)
}
