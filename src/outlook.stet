// Works out what a shard's sets of hotels say about a search, before any offer is read.

import cpu/simd512
import ./demands { Demands, Term }
import ./lanes { Lanes }
import ./shard { Shard }

// A term is settled by the hotel if the shard's offers have no say in it. Any other is a Test.
pub type Outlook {
  pub readonly eligible: Lanes = Lanes.empty(),  // The hotels that fail no settled term.
  pub readonly near: Lanes = Lanes.empty(),  // Those, and the ones that fail only one condition.
  pub readonly tests: List<Test> = [],
  tests_prices: Bool = false,
  // For each term, the hotels that have an accepted filter themselves.
  passed_by_hotel: List<Lanes>,
}

// `term` is a position in the Demands. No hotel outside `possible` has an offer that passes it.
pub data Test { term: Size, possible: Lanes }

pub fn Outlook.new(demands: Demands) -> Outlook {
  Outlook { passed_by_hotel: List.filled(demands.terms.size, Lanes.empty()) }
}

// Looks at some of a shard's hotels. It returns false, and stops, if none can count for anything.
pub simd fn Outlook.survey(edit self, shard: Shard, demands: Demands, among: Lanes) -> Bool {
  simd512.enable()
  var eligible = among, near = among
  @tests.clear()
  for number, term in demands.terms {
    passed = shard.sections[term.group.number].on_hotels.with_any(term.accepted)
    @passed_by_hotel[number] = passed
    if not is_settled_by_hotel(shard, term) {
      @tests.push(Test { term: number, possible: passed })
      continue
    }

    near = near.within(passed)
    if term.is_condition() { near = near.union(eligible) }
    eligible = eligible.within(passed)
    if near.is_empty() { return false }
  }

  for edit test in @tests {
    term = demands.terms[test.term]
    shard.sections[term.group.number].each_on_offers(term.accepted, (filters, slot) => {
      test.possible = test.possible.union(filters.summary.hotels(slot))
    })
  }

  (@eligible, @near) = (eligible, near)
  @tests_prices = not shard.prices.are_all_in(demands.prices)
  true
}

// Offers have a say in a condition if they have any of its group's filters, which could relax it.
inline fn is_settled_by_hotel(shard: Shard, term: Term) -> Bool {
  shard.sections[term.group.number].on_offers.all(filters => {
    not term.is_condition() and filters.column.slot_of(term.accepted[0]) is none
  })
}

pub inline fn Outlook.hotels_that_pass(self, term: Size) -> read Lanes { @passed_by_hotel[term] }

pub inline fn Outlook.is_tested(self, term: Size) -> Bool { @tests.any(test => test.term == term) }

// Some hotels, among which are all those that are wanted. If it's exact, there are no others.
pub data Bound { hotels: Lanes, is_exact: Bool }

// Bounds the hotels with an offer in the range of prices that passes the tests, apart from a term
// that's waived. Two tests can't give an exact bound, since different offers may pass each.
pub inline fn Outlook.bound(self, waived: Size?) -> Bound {
  var hotels = @near, count = 0
  for test in @tests {
    if test.term == waived { continue }
    hotels = hotels.within(test.possible)
    count += 1
  }

  Bound { hotels, is_exact: count <= 1 and not @tests_prices }
}

// Says whether every offer of an eligible hotel qualifies, once a term is waived.
pub inline fn Outlook.takes_any_offer(self, waived: Size?) -> Bool {
  not @tests_prices and @tests.all(test => test.term == waived)
}
