// Says what an outlook knows about a shard, and shows that its bounds follow from that.

part of outlook

// Says that no offer has a say in a term.
pub spec fn is_settled(shard: Shard, term: Term) -> Bool {
  shard.sections.get(term.group.number) is some(section)
    and if term.is_condition() {
      section.on_offers.size == 0
    } else {
      every filter in term.accepted { section.position_of(filter) is none }
    }
}

pub spec fn hotel_passes(shard: Shard, term: Term, lane: Lane) -> Bool {
  any filter in term.accepted { shard.hotel_has(term.group.number, filter, lane) }
}

// Says that a hotel fails a term, whichever of its offers is chosen.
pub spec fn hotel_fails(shard: Shard, demands: Demands, number: Int, lane: Lane) -> Bool {
  demands.terms.get(number) is some(term)
    and is_settled(shard, term)
    and not hotel_passes(shard, term, lane)
}

// These three go by the first `count` terms.
pub spec fn is_eligible(shard: Shard, demands: Demands, count: Int, lane: Lane) -> Bool {
  every number in 0..count { not hotel_fails(shard, demands, number, lane) }
}

pub spec fn is_near(shard: Shard, demands: Demands, count: Int, lane: Lane) -> Bool {
  every number in 0..count {
    if hotel_fails(shard, demands, number, lane) {
      demands.terms[number].is_condition() and every other in 0..count {
        other == number or not hotel_fails(shard, demands, other, lane)
      }
    }
  }
}

spec fn are_left(
  eligible: Lanes,
  near: Lanes,
  shard: Shard,
  demands: Demands,
  count: Int,
  among: Lanes,
) -> Bool {
  every lane: Lane {
    eligible.has(lane) == (among.has(lane) and is_eligible(shard, demands, count, lane))
      and near.has(lane) == (among.has(lane) and is_near(shard, demands, count, lane))
  }
}

spec fn is_offered(shard: Shard, scope: (Int, Int)?, group: Int, filter: Int, lane: Lane) -> Bool {
  any offer: Size {
    shard.is_in(scope, lane, offer) and shard.offer_has(group, filter, offer)
  }
}

spec fn passes_in(shard: Shard, scope: (Int, Int)?, term: Term, lane: Lane) -> Bool {
  hotel_passes(shard, term, lane)
    or any filter in term.accepted { is_offered(shard, scope, term.group.number, filter, lane) }
}

pub spec fn Outlook.knows_hotels(self, shard: Shard, demands: Demands, number: Int) -> Bool {
  demands.terms.get(number) is some(term)
    and @passed_by_hotel.get(number) is some(passed)
    and every lane: Lane { passed.has(lane) == hotel_passes(shard, term, lane) }
}

// Each of the first `count` terms is either settled or tested, once.
spec fn Outlook.knows_terms(self, shard: Shard, demands: Demands, count: Int) -> Bool {
  count <= demands.terms.size
    and @tests.strictly_sorted((a, b) => a.term < b.term)
    and (every test in @tests {
      test.term < count and not is_settled(shard, demands.terms[test.term])
    })
    and every number in 0..count {
      @knows_hotels(shard, demands, number)
        and (is_settled(shard, demands.terms[number]) or any test in @tests { test.term == number })
    }
}

// The offers that the pivot's layer covers.
spec fn Outlook.scope(self, demands: Demands) -> (Size, Filter)? {
  pivot = try @pivot
  (try demands.terms.get(pivot.term)?.group.number, pivot.filter)
}

spec fn Outlook.knows_pivot(self, shard: Shard, demands: Demands) -> Bool {
  shard.has_layer(all_offers, none)
    and if @pivot is some(pivot) {
      demands.terms.get(pivot.term) is some(term)
        and term.accepted == [pivot.filter]
        and shard.has_layer(pivot.layer, @scope(demands))
        and any test in @tests { test.term == pivot.term }
    }
}

spec fn Outlook.knows_test(self, test: Test, shard: Shard, demands: Demands) -> Bool {
  demands.terms.get(test.term) is some(term) and every lane: Lane {
    if lane < shard.hotels.size {
      test.with_pivot.has(lane) == passes_in(shard, @scope(demands), term, lane)
        and if @eligible.has(lane) {
          test.without_pivot.has(lane) == passes_in(shard, none, term, lane)
        }
    }
  }
}

spec fn Outlook.knows_summaries(self, shard: Shard, demands: Demands) -> Bool {
  @knows_terms(shard, demands, demands.terms.size)
    and @knows_pivot(shard, demands)
    and every test in @tests { @knows_test(test, shard, demands) }
}

spec fn Outlook.may_pass(self, test: Test, lane: Lane, waived: Size?) -> Bool {
  test.term == waived
    or if @is_pivot(waived) { test.without_pivot.has(lane) } else { test.with_pivot.has(lane) }
}

spec fn Outlook.is_hopeful(self, lane: Lane, waived: Size?) -> Bool {
  @near.has(lane) and every test in @tests { @may_pass(test, lane, waived) }
}

// Says that an offer is in the range of prices and passes the tests, apart from a term that's
// waived.
pub spec fn Outlook.passes_tests(
  self,
  shard: Shard,
  demands: Demands,
  lane: Lane,
  offer: Int,
  waived: Size?,
) -> Bool {
  is_in_range(shard, demands, lane, offer) and every test in @tests {
    test.term == waived
      or (demands.terms.get(test.term) is some(term) and passes(shard, term, lane, offer))
  }
}

// Says that it knows where a lane's offers in the range of prices are.
pub spec fn Outlook.knows_prices(self, shard: Shard, demands: Demands, lane: Lane) -> Bool {
  lane + 1 < shard.starts.size
    and if @tests_prices {
      @windows.are_right(lane, demands.prices, shard.prices, shard.starts)
    } else {
      every offer: Size {
        if shard.owns(lane, offer) { is_in_range(shard, demands, lane, offer) }
      }
    }
}

// The bands may have ruled out an eligible or a near hotel, but only one that can't count.
spec fn Outlook.knows_lane(self, shard: Shard, demands: Demands, lane: Lane) -> Bool {
  eligible = @among.has(lane) and is_eligible(shard, demands, demands.terms.size, lane)
  near = @among.has(lane) and is_near(shard, demands, demands.terms.size, lane)
  (if @eligible.has(lane) {
    eligible and @near.has(lane)
  } else {
    every offer: Size { not (eligible and is_in_range(shard, demands, lane, offer)) }
  })
    and (if @near.has(lane) {
      near and lane < shard.hotels.size
    } else {
      every offer: Size {
        not (near and @passes_tests(shard, demands, lane, offer, none))
      }
    })
    and if @eligible.has(lane) or @is_hopeful(lane, none) { @knows_prices(shard, demands, lane) }
}

// Says that this is the outlook of a search in a shard.
pub spec fn Outlook.is_of(self, shard: Shard, demands: Demands) -> Bool {
  shard.is_sound()
    and @knows_summaries(shard, demands)
    and every lane: Lane { @knows_lane(shard, demands, lane) }
}

// A term is only ever waived for an eligible hotel.
pub spec fn Outlook.can_bound(self, lane: Lane, waived: Size?) -> Bool {
  @near.has(lane) and (waived is none or @eligible.has(lane))
}

proof fn summaries_rule_out_no_offer(
  outlook: Outlook,
  shard: Shard,
  demands: Demands,
  waived: Size?,
) {
  require outlook.knows_summaries(shard, demands), shard.starts.size == shard.hotels.size + 1
  claim every lane: Lane {
    every offer: Size {
      if outlook.can_bound(lane, waived)
          and outlook.passes_tests(shard, demands, lane, offer, waived) {
        outlook.is_hopeful(lane, waived)
      }
    }
  }
}

proof fn few_tests(outlook: Outlook, waived: Size?) {
  spec tests = outlook.tests
  claim if outlook.has_few_tests(0, waived) {
    every test in tests { test.term == waived or outlook.is_pivot(test.term) }
  }

  claim if outlook.has_few_tests(1, waived) {
    every j in 0..tests.size {
      every i in 0..j {
        tests[i].term == waived
          or outlook.is_pivot(tests[i].term)
          or tests[j].term == waived
          or outlook.is_pivot(tests[j].term)
      }
    }
  }
}

// A bound has every hotel with an offer that passes the tests, and is sure of no other.
pub proof fn bound_is_right(outlook: Outlook, shard: Shard, demands: Demands, waived: Size?) {
  spec bound = outlook.bound(waived)

  require outlook.is_of(shard, demands)

  claim every lane: Lane {
    if outlook.can_bound(lane, waived) {
      if any offer: Size { outlook.passes_tests(shard, demands, lane, offer, waived) } {
        bound.hotels.has(lane)
      } else {
        not bound.sure.has(lane)
      }
    }
  }

  claim every lane: Lane {
    if outlook.can_bound(lane, waived) and bound.hotels.has(lane) {
      outlook.knows_prices(shard, demands, lane)
    }
  }

  summaries_rule_out_no_offer(outlook, shard, demands, waived)
  prove every lane: Lane {
    if outlook.can_bound(lane, waived)
        and outlook.is_hopeful(lane, waived)
        and outlook.has_few_tests(1, waived) {
      any offer: Size { outlook.passes_tests(shard, demands, lane, offer, waived) }
    }
  } by {
    one_test_is_exact(outlook, shard, demands, lane, waived)
  }
}

proof fn one_test_is_exact(
  outlook: Outlook,
  shard: Shard,
  demands: Demands,
  lane: Lane,
  waived: Size?,
) {
  require outlook.is_of(shard, demands), outlook.has_few_tests(1, waived)
  require outlook.can_bound(lane, waived), outlook.is_hopeful(lane, waived)
  claim any offer: Size { outlook.passes_tests(shard, demands, lane, offer, waived) }

  few_tests(outlook, waived)
  scope = if outlook.is_pivot(waived) { none } else { outlook.scope(demands) }
  prove outlook.knows_prices(shard, demands, lane) and shard.owns(lane, shard.starts[lane])
  prove any offer: Size { shard.is_in(scope, lane, offer) }
  if outlook.tests.first_where(test => test.term != waived and not outlook.is_pivot(test.term))
      is some(other) {
    // The summary says that the hotel passes the one other test, on some offer with the pivot.
    prove outlook.knows_test(other, shard, demands) and outlook.may_pass(other, lane, waived)
    prove passes_in(shard, scope, demands.terms[other.term], lane)
    prove any offer: Size {
      shard.is_in(scope, lane, offer) and passes(shard, demands.terms[other.term], lane, offer)
    }
  }
}

// With no test but the pivot, the offers that pass are just those in its layer.
proof fn layer_is_exact(
  outlook: Outlook,
  shard: Shard,
  demands: Demands,
  group: Size,
  at: Size,
  slot: Size,
  waived: Size?,
) {
  spec filters = shard.sections[group].on_offers[at]

  require outlook.is_of(shard, demands),
    outlook.has_few_tests(0, waived),
    not outlook.is_pivot(waived)
  require group < shard.sections.size,
    at < shard.sections[group].on_offers.size,
    slot < filters.column.size

  claim every lane: Lane {
    if outlook.eligible.has(lane) {
      filters.summary.has(outlook.layer(), slot, lane) == any offer: Size {
        outlook.passes_tests(shard, demands, lane, offer, waived)
          and filters.column.has(slot, offer)
      }
    }
  }

  few_tests(outlook, waived)
  scope = outlook.scope(demands)
  prove shard.has_layer(outlook.layer(), scope)
  prove every lane: Lane {
    if outlook.eligible.has(lane) {
      lane < shard.hotels.size and outlook.knows_prices(shard, demands, lane)
    }
  }

  prove every lane: Lane {
    every offer: Size {
      if outlook.eligible.has(lane) {
        outlook.passes_tests(shard, demands, lane, offer, waived) == shard.is_in(scope, lane, offer)
      }
    }
  }
}

// An offer qualifies just if its hotel is eligible and it passes the tests.
pub proof fn tests_decide(outlook: Outlook, shard: Shard, demands: Demands, waived: Size?) {
  require outlook.is_of(shard, demands),
    waived is none or any test in outlook.tests { test.term == waived }
  claim every lane: Lane {
    every offer: Size {
      (outlook.among.has(lane) and qualifies(shard, demands, lane, offer, waived))
        == (outlook.eligible.has(lane)
          and outlook.passes_tests(shard, demands, lane, offer, waived))
    }
  } by {
    splits_terms(outlook, shard, demands, lane, offer, waived)
  }
}

proof fn splits_terms(
  outlook: Outlook,
  shard: Shard,
  demands: Demands,
  lane: Lane,
  offer: Size,
  waived: Size?,
) {
  require outlook.knows_terms(shard, demands, demands.terms.size)
  claim qualifies(shard, demands, lane, offer, waived)
    == (outlook.passes_tests(shard, demands, lane, offer, waived)
      and every number in 0..demands.terms.size {
        number == waived or not hotel_fails(shard, demands, number, lane)
      })
}

// A settled condition can be waived too. That only adds the near hotels which fail it.
pub proof fn near_hotels_decide(outlook: Outlook, shard: Shard, demands: Demands, waived: Size) {
  require outlook.is_of(shard, demands), every test in outlook.tests { test.term != waived }
  require waived < demands.terms.size, demands.terms[waived].is_condition()
  claim every lane: Lane {
    every offer: Size {
      (outlook.among.has(lane) and qualifies(shard, demands, lane, offer, waived))
        == (outlook.near.has(lane)
          and outlook.passes_tests(shard, demands, lane, offer, none)
          and (outlook.eligible.has(lane) or not outlook.hotels_that_pass(waived).has(lane)))
    }
  } by {
    splits_terms(outlook, shard, demands, lane, offer, waived)
  }
}

// Says that none of some hotels matches, or would with any one more choice.
pub spec fn are_out(hotels: Lanes, shard: Shard, demands: Demands) -> Bool {
  every lane: Lane {
    if hotels.has(lane) {
      not matches(shard, demands, lane, none)
        and every filter: Size { not would_match(shard, demands, lane, filter) }
    }
  }
}

proof fn only_near_hotels_count(hotels: Lanes, shard: Shard, demands: Demands) {
  claim if every lane: Lane {
    not (hotels.has(lane) and is_near(shard, demands, demands.terms.size, lane))
  } {
    are_out(hotels, shard, demands)
  }

  prove every number, term in demands.terms {
    every lane: Lane {
      every offer: Size {
        not (hotel_fails(shard, demands, number, lane) and passes(shard, term, lane, offer))
      }
    }
  }
}
