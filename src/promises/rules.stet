// Says which of a shard's offers qualify, by reading them one at a time. The claims on a scan are
// stated in these terms, which use no summary, band or other shortcut.

part proofs/rules

import ../catalog { Catalog, Filter, Span }
import ../demands { Demands, Term }
import ../lanes { Lane }
import ../shard { Shard }

// Says that an offer, or its hotel, has one of the filters that a term accepts.
pub spec fn passes(shard: Shard, term: Term, lane: Lane, offer: Int) -> Bool {
  any filter in term.accepted { shard.has(term.group.number, filter, lane, offer) }
}

// Says that an offer is a lane's, and that its price is in the range.
pub spec fn is_in_range(shard: Shard, demands: Demands, lane: Lane, offer: Int) -> Bool {
  shard.owns(lane, offer) and demands.prices.has(shard.prices.at(offer))
}

// Says that an offer meets all the demands, apart from a term that's waived.
pub spec fn qualifies(
  shard: Shard,
  demands: Demands,
  lane: Lane,
  offer: Int,
  waived: Size?,
) -> Bool {
  is_in_range(shard, demands, lane, offer)
    and every number, term in demands.terms { number == waived or passes(shard, term, lane, offer) }
}

// Says that one of a lane's offers qualifies.
pub spec fn matches(shard: Shard, demands: Demands, lane: Lane, waived: Size?) -> Bool {
  any offer: Size { qualifies(shard, demands, lane, offer, waived) }
}

// Says that an offer is the first in its lane to qualify, and so the cheapest.
pub spec fn is_first(shard: Shard, demands: Demands, lane: Lane, offer: Int) -> Bool {
  qualifies(shard, demands, lane, offer, none) and every other: Size {
    if qualifies(shard, demands, lane, other, none) { offer <= other }
  }
}

// Says that a lane has an offer with a filter, and that the offer meets every demand but the
// condition which that filter would relax.
pub spec fn would_match(shard: Shard, demands: Demands, lane: Lane, filter: Int) -> Bool {
  shard.group_of(filter) is some(group) and any offer: Size {
    shard.has(group, filter, lane, offer)
      and qualifies(shard, demands, lane, offer, demands.relaxed_by(group))
  }
}

// Says that a lane belongs in a filter's tally. If the filter would widen the search, that leaves
// out the lanes which match already.
pub spec fn counts_for(shard: Shard, demands: Demands, lane: Lane, filter: Int) -> Bool {
  would_match(shard, demands, lane, filter)
    and not (shard.group_of(filter) is some(group)
      and demands.is_widened_by(group)
      and matches(shard, demands, lane, none))
}

// Says that an offer, with its hotel, has what a visitor chose in a group.
pub spec fn suits(shard: Shard, group: Span, chosen: [Filter], lane: Lane, offer: Int) -> Bool {
  latest = chosen.filter(filter => group.has(filter)).last() else return true
  match group.kind {
    :all_of => every filter in chosen {
      if group.has(filter) { shard.has(group.number, filter, lane, offer) }
    }
    :any_of => any filter in chosen {
      group.has(filter) and shard.has(group.number, filter, lane, offer)
    }
    :one_of => shard.has(group.number, latest, lane, offer)
  }
}

// An offer qualifies just if its price is in the range, and it suits the choices in every group.
pub proof fn terms_mean_the_choices(
  shard: Shard,
  catalog: Catalog,
  demands: Demands,
  chosen: [Filter],
  lane: Lane,
  offer: Int,
) {
  require demands.follow(chosen, catalog.groups)
  claim qualifies(shard, demands, lane, offer, none)
    == (is_in_range(shard, demands, lane, offer)
      and every group in catalog.groups { suits(shard, group, chosen, lane, offer) })

  prove every group in catalog.groups {
    suits(shard, group, chosen, lane, offer)
      == passes_group(shard, demands, group.number, lane, offer)
  } by {
    terms_mean_one_group(shard, catalog, demands, chosen, group, lane, offer)
  }
}

// Says that the lanes which match `after` a filter is chosen are those that counted for it
// `before`, along with those that matched already if it widens the search.
pub spec fn is_foretold(shard: Shard, before: Demands, after: Demands, filter: Filter) -> Bool {
  every lane: Lane {
    Int(matches(shard, after, lane, none))
      == Int(counts_for(shard, before, lane, filter))
        + Int(before.would_widen(filter) and matches(shard, before, lane, none))
  }
}
