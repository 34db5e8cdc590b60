// Lists a site's filters, and works out what a visitor's choices ask of an offer.

import ./fingerprint { Fingerprint }
import ./names { Names }
import ./problem { Problem }

// Says what choosing a filter does when its group already has a choice.
pub type Kind =
  | all_of  // It narrows the search, as "pool" and "parking" do.
  | any_of  // It widens the search, as "4 stars" and "5 stars" do.
  | one_of  // It replaces the earlier choice, as a radio button does.

// Filters that a site shows under one heading. A name may be used only once among all the groups.
pub data Group { kind: Kind, filters: List<Text> }

// Filters are numbered from 0, in the order of their groups.
pub type Filter = u32

pub type Catalog { names: Names, groups: List<Span> }

// A group has the filters from `start` up to `end`. Groups are numbered from 0 too.
pub data Span { number: Size, kind: Kind, start: Filter, end: Filter }

pub fn Span.size(self) -> Size { @end - @start }

// An offer qualifies if it has all the required filters, and meets every condition. Each list is in
// the catalog's order, so two ways of making the same choices give equal values.
pub data Choices { required: List<Filter>, conditions: List<Condition> }

// The choices in one `any_of` or `one_of` group, of which an offer needs at least one. They're kept
// apart from the required filters because the visitor's next choice could relax them.
pub data Condition { accepted: List<Filter>, group: Span } where group.kind is not :all_of

pub fn Catalog.new(groups: [Group]) -> Catalog fails Problem {
  var catalog = Catalog { names: Names.of(groups.flat_map(group => group.filters)), groups: [] }
  var next: Filter = 0
  for number, group in groups {
    start = next
    for name in group.filters {
      if catalog.names.find(name) != next { fail :duplicate_filter(name) }
      next += 1
    }

    catalog.groups.push(Span { number, kind: group.kind, start, end: next })
  }

  catalog
}

pub fn Catalog.size(self) -> Size { @names.size() }

pub inline fn Catalog.find(self, name: Str) -> Filter? { @names.find(name) }

pub inline fn Catalog.filter(self, name: Str) -> Filter fails Problem {
  @find(name) else fail :unknown_filter(name)
}

pub spec fn Catalog.has_all(self, names: [Text]) -> Bool {
  every name in names { @find(name) is not none }
}

pub fn Catalog.group_count(self) -> Size { @groups.size }

// Returns the one of a hotel's filters that has the most alternatives, which is probably its city.
pub fn Catalog.home_among(self, filters: [Filter]) -> Filter? {
  filters.max_by(filter => {
    group = @group_of(filter)
    if group.kind is :all_of { 0 } else { group.size() }
  })
}

pub fn Catalog.group_of(self, filter: Filter) -> Span {
  @groups[@groups.partition_point(group => group.end <= filter)]
}

// Takes the names of the chosen filters, in the order that they were chosen.
pub fn Catalog.choices(self, chosen: [Text]) -> Choices fails Problem {
  filters = chosen.map(name => @filter(name))
  var choices = Choices { required: [], conditions: [] }
  for group in @groups {
    var picked = filters.filter(filter => group.start <= filter < group.end)
    latest = picked.last() else continue
    picked.sort()
    picked.dedup()
    match group.kind {
      :all_of => choices.required.append(picked)
      :any_of => choices.conditions.push(Condition { accepted: picked, group })
      :one_of => choices.conditions.push(Condition { accepted: [latest], group })
    }
  }

  choices
}

// Adds each group's kind and size to a fingerprint.
pub fn Catalog.add_to(self, edit print: Fingerprint) {
  for group in @groups {
    print.add(Int(group.kind))
    print.add(group.size())
  }
}

// Adds the choices to a search's fingerprint.
pub fn Choices.add_to(self, edit print: Fingerprint) {
  print.add_unordered(@required)
  for condition in @conditions { print.add_unordered(condition.accepted) }
}
