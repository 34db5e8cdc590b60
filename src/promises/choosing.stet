// Proves that a filter's count is the number of hotels that choosing it returns.

part of search

// The two searches may differ in their order, limits, cursors and threads, so none of those changes
// a count. That a name's number is in one of the groups is only tested.
pub proof fn count_is_the_total_once_chosen(index: Index, query: Query, name: Text, next: Query) {
  require next.chosen == query.chosen + [name], next.prices == query.prices
  claim if search(index, query) returns page
      and page.count(name) returns count
      and search(index, next) returns later
      and index.catalog.find(name) returns some(filter)
      and index.catalog.group_of(filter) returns _ {
    count == later.total
  }

  if search(index, query) returns page
      and page.count(name) returns count
      and search(index, next) returns later
      and index.catalog.find(name) returns some(filter)
      and index.catalog.group_of(filter) returns group
      and Search.new(index, query) returns first
      and Search.new(index, next) returns second
      and index.catalog.numbers_of(query.chosen) returns chosen
      and index.catalog.numbers_of(next.chosen) returns more {
    prove more == chosen + [filter]
    prove page.counts.get(filter) == count
    rules.choosing_leaves_the_counted(
      index.catalog, first.demands, second.demands, chosen, group, filter,
    )
    count_is_the_total(first, second, page, later, filter)
  }
}
