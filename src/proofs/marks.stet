// Says what the marks on a cohort's offers mean, and which offers they leave open.

part of marks

// An offer is open if it's in the range of prices and passes the tests, apart from one that's
// waived.
pub spec fn Tester.is_open(self, lane: Lane, offer: Int, waived: Size?) -> Bool {
  @outlook.passes_tests(@shard, @demands, lane, offer, waived)
}

pub spec fn Tester.has_open(self, lane: Lane, waived: Size?) -> Bool {
  any offer: Size { @is_open(lane, offer, waived) }
}

spec fn Tester.has_open_in(self, pieces: Pieces, lane: Lane, waived: Size?) -> Bool {
  any offer: Size { pieces.has(lane, offer) and @is_open(lane, offer, waived) }
}

// Says that some pieces have just the open offers of a cohort.
pub spec fn Tester.are_open(self, pieces: Pieces, cohort: [Lane], waived: Size?) -> Bool {
  are_seated(pieces.places(), cohort) and every lane: Lane {
    every offer: Size {
      pieces.has(lane, offer) == (cohort.has(lane) and @is_open(lane, offer, waived))
    }
  }
}

// Says that the first open offers of some hotels are noted if they're needed, and nothing else is.
pub spec fn Tester.has_noted(
  self,
  hotels: Lanes,
  waived: Size?,
  needed: Needed,
  before: OfferByLane,
  after: OfferByLane,
) -> Bool {
  every lane: Lane {
    if needed is :all and hotels.has(lane) {
      @is_open(lane, after[lane], waived) and every offer: Size {
        if @is_open(lane, offer, waived) { after[lane] <= offer }
      }
    } else {
      after[lane] == before[lane]
    }
  }
}

spec fn Tester.is_in_range(self, lane: Lane, offer: Int) -> Bool {
  rules.is_in_range(@shard, @demands, lane, offer)
}

spec fn Tester.passes(self, number: Int, lane: Lane, offer: Int) -> Bool {
  @demands.terms.get(number) is some(term) and rules.passes(@shard, term, lane, offer)
}

spec fn Tester.is_condition(self, number: Int) -> Bool {
  @demands.terms.get(number) is some(term) and term.is_condition()
}

pub spec fn Tester.is_tested_condition(self, number: Int) -> Bool {
  @is_condition(number) and any test in @outlook.tests { test.term == number }
}

pub spec fn Tester.can_read(self, lane: Lane) -> Bool {
  @outlook.knows_prices(@shard, @demands, lane)
}

spec fn Tester.can_sift(self, pieces: Pieces) -> Bool {
  pieces.is_tidy() and every lane: Lane {
    every offer: Size {
      if pieces.has(lane, offer) { @can_read(lane) and @shard.owns(lane, offer) }
    }
  }
}

spec fn Tester.are_passing(self, passed: [u64], number: Int, places: [Place]) -> Bool {
  passed.size == places.size and every at, place in places {
    every bit in 0..block_size {
      has_bit(passed[at], bit) == @passes(number, place.lane(), block_size * place.block() + bit)
    }
  }
}

// Says that the offers which fail some terms, among the first `count` tests, have been dropped.
spec fn Tester.are_sifted(self, before: Pieces, after: Pieces, terms: Terms, count: Int) -> Bool {
  after.is_tidy()
    and (every place in after.places() { before.places().has(place) })
    and every lane: Lane {
      every offer: Size {
        after.has(lane, offer)
          == (before.has(lane, offer) and @passes_all(terms, count, lane, offer))
      }
    }
}

spec fn Tester.passes_all(self, terms: Terms, count: Int, lane: Lane, offer: Int) -> Bool {
  every at, test in @outlook.tests {
    at >= count or @passes(test.term, lane, offer) or match terms {
      :required => @is_condition(test.term)
      :all_but(waived) => test.term == waived
    }
  }
}

// The number of conditions that an offer fails, among the first `count` tests.
spec fn Tester.failures(self, count: Int, lane: Lane, offer: Int) -> Int {
  opaque

  claim result >= 0

  @outlook.tests[..max(0, min(count, @outlook.tests.size))].count(
    test => @fails_condition(test.term, lane, offer)
  )
}

spec fn Tester.fails_condition(self, number: Int, lane: Lane, offer: Int) -> Bool {
  @is_condition(number) and not @passes(number, lane, offer)
}

// Says that the marks are right for the first `count` tests.
spec fn Marks.know_conditions(self, tester: Tester, count: Int) -> Bool {
  @flawless.size == @pieces.size
    and @near.size == @pieces.size
    and (every at, test in tester.outlook.tests {
      if at < count and tester.is_condition(test.term) {
        @passed.get(test.term) is some(passed)
          and tester.are_passing(passed, test.term, @pieces.places())
      }
    })
    and every at, place in @pieces.places() {
      every bit in 0..block_size {
        is_there = has_bit(@pieces.offers()[at], bit)
        failures = tester.failures(count, place.lane(), block_size * place.block() + bit)
        has_bit(@flawless[at], bit) == (is_there and failures == 0)
          and has_bit(@near[at], bit) == (is_there and failures <= 1)
      }
    }
}

pub spec fn Marks.are_for(self, tester: Tester, cohort: [Lane]) -> Bool {
  all = tester.outlook.tests.size
  @know_conditions(tester, all) and are_seated(@pieces.places(), cohort) and every lane: Lane {
    every offer: Size {
      @pieces.has(lane, offer)
        == (cohort.has(lane)
          and tester.is_in_range(lane, offer)
          and tester.passes_all(:required, all, lane, offer))
    }
  }
}

proof fn counts_failure(tester: Tester, done: Size) {
  require done < tester.outlook.tests.size
  claim every lane: Lane {
    every offer: Size {
      tester.failures(done + 1, lane, offer)
        == tester.failures(done, lane, offer)
          + Int(tester.fails_condition(tester.outlook.tests[done].term, lane, offer))
    }
  }
}

proof fn windows_have_the_range(tester: Tester, starts: [u32], ends: [u32]) {
  require tester.outlook.offers_in(tester.shard) == (starts, ends)
  claim every lane: Lane {
    if tester.can_read(lane) {
      lane < starts.size and lane < ends.size and every offer: Size {
        if starts[lane] <= offer < ends[lane] {
          tester.shard.owns(lane, offer)
        } else {
          not tester.is_in_range(lane, offer)
        }
      }
    }
  }
}

proof fn flawless_are_open(marks: Marks, tester: Tester, cohort: [Lane]) {
  require marks.are_for(tester, cohort)
  claim every at in 0..marks.pieces.size {
    every lane: Lane {
      every offer: Size {
        if marks.pieces.has_at(at, lane, offer) {
          has_bit(marks.flawless[at], offer % block_size) == tester.is_open(lane, offer, none)
        }
      }
    }
  } by {
    fails_none(tester, lane, offer)
  }
}

proof fn relaxed_are_open(marks: Marks, tester: Tester, cohort: [Lane], waived: Size) {
  require marks.are_for(tester, cohort), tester.is_tested_condition(waived)
  claim every at in 0..marks.pieces.size {
    every lane: Lane {
      every offer: Size {
        if marks.pieces.has_at(at, lane, offer) {
          has_bit(
            marks.flawless[at] | (marks.near[at] & ~marks.passed[waived][at]),
            offer % block_size,
          ) == tester.is_open(lane, offer, waived)
        }
      }
    }
  } by {
    fails_only(tester, lane, offer, waived)
  }
}

proof fn fails_none(tester: Tester, lane: Lane, offer: Size) {
  spec tests = tester.outlook.tests
  claim (tester.failures(tests.size, lane, offer) == 0)
    == every test in tests { not tester.fails_condition(test.term, lane, offer) }
}

proof fn fails_only(tester: Tester, lane: Lane, offer: Size, waived: Size) {
  spec tests = tester.outlook.tests
  spec others =
    tester.failures(tests.size, lane, offer) - Int(tester.fails_condition(waived, lane, offer))

  require tester.is_tested_condition(waived)

  claim others >= 0
    and (others == 0) == every test in tests {
      test.term == waived or not tester.fails_condition(test.term, lane, offer)
    }
}

spec fn Tester.is_vouched_for(self, pieces: Pieces, at: Int, needed: Needed) -> Bool {
  every lane: Lane {
    every offer: Size {
      if pieces.has_at(at, lane, offer) {
        any other: Size {
          (other == offer or needed is :any)
            and pieces.has(lane, other)
            and @is_in_range(lane, other)
        }
      }
    }
  }
}

proof fn sure_pieces_are_in_range(tester: Tester, pieces: Pieces, at: Size, needed: Needed) {
  spec place = pieces.places()[at]
  spec offers = pieces.offers()[at]

  require tester.outlook.tests_prices, tester.can_sift(pieces), at < pieces.size

  claim if tester.is_sure_of(place, offers, needed) { tester.is_vouched_for(pieces, at, needed) }

  ends_are_offers(place, offers)
  prove pieces.has(place.lane(), place.first_of(offers))
    and pieces.has(place.lane(), place.last_of(offers))
}
