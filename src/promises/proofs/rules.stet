// Shows what a search's terms mean, and how one more choice changes them.

part of rules

spec fn passes_group(shard: Shard, demands: Demands, group: Int, lane: Lane, offer: Int) -> Bool {
  every term in demands.terms {
    if term.group.number == group { passes(shard, term, lane, offer) }
  }
}

proof fn terms_mean_one_group(
  shard: Shard,
  catalog: Catalog,
  demands: Demands,
  chosen: [Filter],
  group: Span,
  lane: Lane,
  offer: Int,
) {
  require demands.follow(chosen, catalog.groups), catalog.groups.get(group.number) == group
  claim suits(shard, group, chosen, lane, offer)
      == passes_group(shard, demands, group.number, lane, offer) by {
    cases group.kind
  }
}

pub proof fn choosing_leaves_the_counted(
  catalog: Catalog,
  before: Demands,
  after: Demands,
  chosen: [Filter],
  group: Span,
  filter: Filter,
) {
  require before.follow(chosen, catalog.groups), after.follow(chosen + [filter], catalog.groups)
  require catalog.groups.get(group.number) == group,
    group.has(filter),
    before.prices == after.prices
  claim every shard: Shard {
    if shard.is_grouped_by(catalog.groups) { is_foretold(shard, before, after, filter) }
  }

  claim every total: Int {
    before.kept_by(filter, total) == if before.would_widen(filter) { total } else { 0 }
  }

  // A group has only one condition, so the total is added to a count only once.
  widens_one_term(catalog, before, chosen, group, filter)
  prove every shard: Shard {
    if shard.is_grouped_by(catalog.groups) { is_foretold(shard, before, after, filter) }
  } by {
    prove every lane: Lane {
      every offer: Size {
        changes_with(shard, before, after, group.number, filter, lane, offer)
      }
    } by {
      changes_one_group(shard, catalog, before, after, chosen, group, filter, lane, offer)
    }

    lanes_follow_offers(shard, before, after, group.number, filter)
  }
}

spec fn changes_with(
  shard: Shard,
  before: Demands,
  after: Demands,
  group: Size,
  filter: Filter,
  lane: Lane,
  offer: Size,
) -> Bool {
  qualifies(shard, after, lane, offer, none)
    == ((shard.has(group, filter, lane, offer)
        and qualifies(shard, before, lane, offer, before.relaxed_by(group)))
      or (before.is_widened_by(group) and qualifies(shard, before, lane, offer, none)))
}

proof fn lanes_follow_offers(
  shard: Shard,
  before: Demands,
  after: Demands,
  group: Size,
  filter: Filter,
) {
  require shard.group_of(filter) is none or shard.group_of(filter) == group
  require before.would_widen(filter) == before.is_widened_by(group)
  require every lane: Lane {
    every offer: Size {
      changes_with(shard, before, after, group, filter, lane, offer)
    }
  }

  claim is_foretold(shard, before, after, filter)
}

proof fn widens_one_term(
  catalog: Catalog,
  demands: Demands,
  chosen: [Filter],
  group: Span,
  filter: Filter,
) {
  require demands.follow(chosen, catalog.groups),
    catalog.groups.get(group.number) == group,
    group.has(filter)
  claim demands.would_widen(filter) == demands.is_widened_by(group.number)
  claim demands.is_widened_by(group.number)
    == (group.kind is :any_of and any other in chosen { group.has(other) })
  claim every total: Int {
    demands.kept_by(filter, total) == if demands.would_widen(filter) { total } else { 0 }
  }
}

proof fn changes_one_group(
  shard: Shard,
  catalog: Catalog,
  before: Demands,
  after: Demands,
  chosen: [Filter],
  group: Span,
  filter: Filter,
  lane: Lane,
  offer: Size,
) {
  require before.follow(chosen, catalog.groups), after.follow(chosen + [filter], catalog.groups)
  require catalog.groups.get(group.number) == group,
    group.has(filter),
    before.prices == after.prices
  claim changes_with(shard, before, after, group.number, filter, lane, offer)

  prove every other in catalog.groups {
    if other.number != group.number {
      passes_group(shard, after, other.number, lane, offer)
        == passes_group(shard, before, other.number, lane, offer)
    }
  } by {
    passes_one_more(shard, catalog, before, after, chosen, other, filter, lane, offer)
  }

  passes_one_more(shard, catalog, before, after, chosen, group, filter, lane, offer)
  widens_one_term(catalog, before, chosen, group, filter)
  waives_one_group(shard, catalog, before, chosen, group, lane, offer)
}

spec fn passes_others(
  shard: Shard,
  demands: Demands,
  groups: [Span],
  group: Int,
  lane: Lane,
  offer: Int,
) -> Bool {
  is_in_range(shard, demands, lane, offer) and every other in groups {
    other.number == group or passes_group(shard, demands, other.number, lane, offer)
  }
}

proof fn waives_one_group(
  shard: Shard,
  catalog: Catalog,
  demands: Demands,
  chosen: [Filter],
  group: Span,
  lane: Lane,
  offer: Size,
) {
  spec others = passes_others(shard, demands, catalog.groups, group.number, lane, offer)
  spec own = passes_group(shard, demands, group.number, lane, offer)

  require demands.follow(chosen, catalog.groups), catalog.groups.get(group.number) == group

  claim qualifies(shard, demands, lane, offer, none) == (others and own)
  claim qualifies(shard, demands, lane, offer, demands.relaxed_by(group.number))
    == (others and (own or group.kind is not :all_of))
}

proof fn passes_one_more(
  shard: Shard,
  catalog: Catalog,
  before: Demands,
  after: Demands,
  chosen: [Filter],
  group: Span,
  filter: Filter,
  lane: Lane,
  offer: Size,
) {
  spec passed = passes_group(shard, before, group.number, lane, offer)
  spec has_it = shard.has(group.number, filter, lane, offer)

  require before.follow(chosen, catalog.groups), after.follow(chosen + [filter], catalog.groups)
  require catalog.groups.get(group.number) == group

  claim passes_group(shard, after, group.number, lane, offer)
    == if not group.has(filter) {
      passed
    } else {
      match group.kind {
        :all_of => has_it and passed
        :any_of => has_it or (passed and any other in chosen { group.has(other) })
        :one_of => has_it
      }
    }

  terms_mean_one_group(shard, catalog, before, chosen, group, lane, offer)
  terms_mean_one_group(shard, catalog, after, chosen + [filter], group, lane, offer)
}
