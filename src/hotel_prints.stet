// Takes the fingerprint of an index's hotels and offers. Cursors depend on these numbers, so any
// change to them would refuse all those that visitors hold.
//
// Twins are offers with the same hotel, id and price. They're taken in the order of their filters'
// shares, so it doesn't matter which was added first.

import ./catalog { Filter }
import ./fingerprint { Fingerprint, Fingerprints, shares_of }
import ./loose { LooseOffer, LooseOffers }
import ./shard { Hotel }
import ./shorthand { Shorthand, each_code }

// What some hotels add to the fingerprint. `former` takes twins as they were added, which earlier
// versions did, so that their cursors still work.
pub data Shares { current: u64 = 0, former: u64 = 0 }

pub fn Shares.add(edit self, other: Shares) {
  (@current, @former) = (@current +% other.current, @former +% other.former)
}

pub fn Shares.remove(edit self, other: Shares) {
  (@current, @former) = (@current -% other.current, @former -% other.former)
}

pub fn fingerprint_of(shares: u64) -> Fingerprint {
  var print = Fingerprint.new()
  print.add(Int.wrap(shares))
  print
}

pub type HotelPrints {
  shorthand: read Shorthand,
  common: Fingerprints = Fingerprints.new(),  // The hotels with no twins, which are hashed once.
  current: Fingerprints = Fingerprints.new(),
  former: Fingerprints = Fingerprints.new(),
}

pub fn HotelPrints.new(shorthand: Shorthand) -> HotelPrints { HotelPrints { shorthand } }

// Takes all of a hotel's offers, sorted by price and then by id.
pub fn HotelPrints.add(edit self, hotel: Hotel, filters: [Filter], sorted: LooseOffers) {
  shorthand = @shorthand
  if not has_twins(sorted.offers) {
    return @common.add((edit numbers) => write(hotel, filters, sorted, shorthand, edit numbers))
  }

  @former.add((edit numbers) => write(hotel, filters, sorted, shorthand, edit numbers))
  @current.add((edit numbers) => {
    write(hotel, filters, sorted, shorthand, edit numbers)
    sort_twins(sorted.offers, edit numbers[numbers.size - offer_size * sorted.offers.size..])
  })
}

pub fn HotelPrints.shares(take self) -> Shares {
  common = (take @common).sum_of_shares()
  Shares {
    current: common +% (take @current).sum_of_shares(),
    former: common +% (take @former).sum_of_shares(),
  }
}

// An offer's numbers are its id, its price and its filters' shares.
const offer_size = 3

fn write(
  hotel: Hotel,
  filters: [Filter],
  sorted: LooseOffers,
  shorthand: Shorthand,
  edit numbers: List<Int>,
) {
  numbers.extend([hotel.id, hotel.score, Int(hotel.chain is none)])
  if hotel.chain is some(chain) { numbers.push(chain) }
  numbers.push(Int.wrap(shares_of(filters)))
  for offer in sorted.offers {
    var shares = shares_of(offer.filters_in(sorted.longhand))
    each_code(offer.codes, code => { shares = shares +% shorthand.shares[code] })
    numbers.extend([offer.id, offer.price, Int.wrap(shares)])
  }
}

fn has_twins(offers: [LooseOffer]) -> Bool {
  for at in 1..offers.size {
    if are_twins(offers[at - 1], offers[at]) { return true }
  }

  false
}

inline fn are_twins(a: LooseOffer, b: LooseOffer) -> Bool { a.id == b.id and a.price == b.price }

// Sorts the shares of each run of twins, given the numbers of just these offers.
fn sort_twins(offers: [LooseOffer], edit numbers: [Int]) {
  var shares = List<Int>()
  for last, offer in offers {
    shares.push(numbers[shares_at(last)])
    if last + 1 < offers.size and are_twins(offer, offers[last + 1]) { continue }

    shares.sort()
    for k, share in shares { numbers[shares_at(last + 1 - shares.size + k)] = share }
    shares.clear()
  }
}

inline fn shares_at(offer: Int) -> Int { offer_size * offer + 2 }
