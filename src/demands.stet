// Lists what a search asks of an offer, in the form that a scan reads.

import ./catalog { Catalog, Choices, Filter, Span }
import ./prices { PriceRange }

// An offer qualifies if its price is in the range, and it passes every term.
pub type Demands {
  pub readonly terms: List<Term>,
  pub readonly prices: PriceRange,
  conditions: List<Size?>,  // For each group, the position of its condition among the terms.
}
  claim every group, condition in @conditions {
    if condition is some(at) {
      @terms.get(at) is some(term) and term.is_condition() and term.group.number == group
    }
  }

// An offer passes a term if it or its hotel has one of the accepted filters.
pub data Term { accepted: List<Filter>, group: Span }

// A condition is a term that the next choice in its group could relax. Any other is a required
// filter.
pub inline fn Term.is_condition(self) -> Bool { @group.kind is not :all_of }

// Says whether a further choice in the group is accepted as well as these, and not in their place.
pub inline fn Term.widens(self) -> Bool { @group.kind is :any_of }

pub inline fn Term.is_widened_by(self, filter: Int) -> Bool {
  @widens() and @group.start <= filter < @group.end
}

// Says that the terms ask for all that was chosen, and for nothing else.
pub spec fn Demands.follow(self, chosen: [Filter], groups: [Span]) -> Bool {
  (every at, term in @terms {
    groups.get(term.group.number) == term.group
      and term.group.asks_for(term.accepted, chosen)
      and if term.group.kind is not :all_of { @relaxed_by(term.group.number) == at }
  })
    and every group in groups {
      every filter in chosen {
        if group.has(filter) {
          any term in @terms {
            term.group == group and (group.kind is not :all_of or term.accepted.has(filter))
          }
        }
      }
    }
}

pub fn Demands.new(catalog: Catalog, take choices: Choices, prices: PriceRange) -> Demands {
  claim every chosen: List<Filter> {
    if (old choices).follow(chosen, catalog.groups) { result.follow(chosen, catalog.groups) }
  }

  var terms =
    choices.required.map(filter => Term { accepted: [filter], group: catalog.group_of(filter) })
  var conditions = List<Size?>.filled(catalog.group_count(), none)
  for condition in take choices.conditions {
    conditions[condition.group.number] = terms.size
    terms.push(Term { group: condition.group, accepted: condition.accepted })
  }

  Demands { terms, prices, conditions }
}

// Returns the position of the term that a choice in a group would relax.
pub inline fn Demands.condition_of(self, group: Size) -> Size? { @conditions[group] }

// Says whether a choice in a group would keep all the hotels that already qualify.
pub inline fn Demands.widens(self, group: Size) -> Bool {
  @conditions[group] is some(term) and @terms[term].widens()
}

// These two are `condition_of` and `widens` for claims, which may ask about any number.
pub spec fn Demands.relaxed_by(self, group: Int) -> Size? { try @conditions.get(group) }

pub spec fn Demands.is_widened_by(self, group: Int) -> Bool {
  @relaxed_by(group) is some(term) and @terms.get(term)?.group.kind == :any_of
}

pub spec fn Demands.would_widen(self, filter: Filter) -> Bool {
  any term in @terms { term.is_widened_by(filter) }
}

// How many of the `total` hotels that match are in a filter's count without being in its tally.
pub spec fn Demands.kept_by(self, filter: Filter, total: Int) -> Int {
  @terms.sum(term => if term.is_widened_by(filter) { total } else { 0 })
}
