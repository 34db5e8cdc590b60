// Lists a site's filters, and works out what a visitor's choices ask of an offer.

import xxh
import ./fingerprint { Fingerprint }
import ./names { Names }
import ./problem { Problem }

// Says what choosing a filter does when its group already has a choice.
pub type Kind =
  | all_of  // It narrows the search, as "pool" and "parking" do.
  | any_of  // It widens the search, as "4 stars" and "5 stars" do.
  | one_of  // It replaces the earlier choice, as a radio button does.

// Filters that a site shows under one heading. A name may be used only once among all the groups.
pub data Group { kind: Kind, filters: List<Text> }

// Filters are numbered from 0, in the order of their groups.
pub type Filter = u32

pub type Catalog {
  names: Names,
  pub readonly groups: List<Span>,
  pub readonly fingerprint: Fingerprint,  // Covers each group's kind and names.
}
  claim are_in_a_row(@groups)

// A group has the filters from `start` up to `end`. Groups are numbered from 0 too.
pub data Span { number: Size, kind: Kind, start: Filter, end: Filter }

pub fn Span.size(self) -> Size { @end - @start }

pub spec fn Span.has(self, filter: Int) -> Bool { @start <= filter < @end }

// Says that each group starts where the one before it ends, so that no filter is in two.
spec fn are_in_a_row(groups: [Span]) -> Bool {
  every k, group in groups {
    group.number == k
      and group.start <= group.end
      and group.start == (groups.get(k - 1)?.end else 0)
      and every j in 0..k { groups[j].end <= group.start }
  }
}

// Says that an offer needs one of the `accepted` filters, because of what's chosen in this group.
pub spec fn Span.asks_for(self, accepted: [Filter], chosen: [Filter]) -> Bool {
  accepted.size > 0 and match @kind {
    :all_of => accepted.size == 1 and @has(accepted[0]) and chosen.has(accepted[0])
    :any_of => every filter: Filter {
      accepted.has(filter) == (@has(filter) and chosen.has(filter))
    }
    :one_of => accepted.size == 1 and chosen.filter(filter => @has(filter)).last() == accepted[0]
  }
}

// An offer qualifies if it has all the required filters, and meets every condition. Each list is in
// the catalog's order, so two ways of making the same choices give equal values.
pub data Choices { required: List<Filter>, conditions: List<Condition> }

// The choices in one `any_of` or `one_of` group, of which an offer needs at least one. They're kept
// apart from the required filters because the visitor's next choice could relax them.
pub data Condition { accepted: List<Filter>, group: Span } where group.kind is not :all_of

pub fn Catalog.new(groups: [Group]) -> Catalog fails Problem {
  names = Names.of(groups.flat_map(group => group.filters))
  var spans = List<Span>(), next: Filter = 0
  for number, group in groups {
    invariant spans.size == number and are_in_a_row(spans) and next == (spans.last()?.end else 0)

    start = next
    for name in group.filters {
      if names.find(name) != next { fail :duplicate_filter(name) }
      next += 1
    }

    spans.push(Span { number, kind: group.kind, start, end: next })
  }

  Catalog { names, groups: spans, fingerprint: fingerprint_of(groups) }
}

fn fingerprint_of(groups: [Group]) -> Fingerprint {
  var print = Fingerprint.new()
  for group in groups {
    print.add(Int(group.kind))
    for name in group.filters { print.add(Int.wrap(xxh.xxh64(name))) }
  }

  print
}

pub fn Catalog.size(self) -> Size { @names.size() }

pub inline fn Catalog.find(self, name: Str) -> Filter? { @names.find(name) }

pub inline fn Catalog.filter(self, name: Str) -> Filter fails Problem {
  @find(name) else fail :unknown_filter(name)
}

pub spec fn Catalog.has_all(self, names: [Text]) -> Bool {
  every name in names { @find(name) is not none }
}

pub fn Catalog.numbers_of(self, names: [Text]) -> List<Filter> fails Problem {
  claim if succeeds {
    result.size == names.size and every at, name in names { @find(name) == result[at] }
  }

  names.map(name => @filter(name))
}

pub fn Catalog.group_count(self) -> Size { @groups.size }

// Returns the one of a hotel's filters that has the most alternatives, which is probably its city.
pub fn Catalog.home_among(self, filters: [Filter]) -> Filter? {
  filters.max_by(filter => {
    group = @group_of(filter)
    if group.kind is :all_of { 0 } else { group.size() }
  })
}

pub fn Catalog.group_of(self, filter: Filter) -> Span {
  claim result.has(filter) and @groups.get(result.number) == result

  @groups[@groups.partition_point(group => group.end <= filter)]
}

// Says that these ask for all that was chosen in the first few groups, and for nothing else.
pub spec fn Choices.follow(self, chosen: [Filter], groups: [Span]) -> Bool {
  (every filter: Filter {
    @required.has(filter)
      == (chosen.has(filter)
        and any group in groups { group.kind is :all_of and group.has(filter) })
  })
    and (every condition in @conditions {
      groups.get(condition.group.number) == condition.group
        and condition.group.asks_for(condition.accepted, chosen)
    })
    and @conditions.all_distinct(condition => condition.group.number)
    and every group in groups {
      if group.kind is not :all_of and any filter in chosen { group.has(filter) } {
        any condition in @conditions { condition.group == group }
      }
    }
}

// Takes the names of the chosen filters, in the order that they were chosen.
pub fn Catalog.choices(self, chosen: [Text]) -> Choices fails Problem {
  claim if @numbers_of(chosen) returns filters { succeeds and result.follow(filters, @groups) }

  @choices_of(@numbers_of(chosen))
}

fn Catalog.choices_of(self, filters: [Filter]) -> Choices {
  claim result.follow(filters, @groups)

  var choices = Choices { required: [], conditions: [] }
  for done, group in @groups {
    invariant choices.follow(filters, @groups[..done])

    var picked = filters.filter(filter => group.start <= filter < group.end)
    latest = picked.last() else continue
    picked.sort()
    picked.dedup()
    match group.kind {
      :all_of => choices.required.append(picked)
      :any_of => choices.conditions.push(Condition { accepted: picked, group })
      :one_of => choices.conditions.push(Condition { accepted: [latest], group })
    }
  }

  choices
}

// Adds each group's kind and size to a fingerprint.
pub fn Catalog.add_to(self, edit print: Fingerprint) {
  for group in @groups {
    print.add(Int(group.kind))
    print.add(group.size())
  }
}

// Adds the choices to a search's fingerprint.
pub fn Choices.add_to(self, edit print: Fingerprint) {
  print.add_unordered(@required)
  for condition in @conditions { print.add_unordered(condition.accepted) }
}
