// Shows that a count and a hotel's offer depend only on the index and the demands.

part of search

proof fn have_the_same_counts(first: Search, second: Search, a: Page, b: Page) {
  require first.asks_the_same_as(second), a.total == b.total
  require first.is_counted_by(a), second.is_counted_by(b)
  claim a.has_the_counts_of(b)

  prove every filter: Filter {
    if a.counts.get(filter) is some(x) and b.counts.get(filter) is some(y) { x == y }
  } by {
    kept = first.demands.kept_by(filter, a.total)
    have_one_tally(first, second, filter, a.counts[filter] - kept, b.counts[filter] - kept)
  }
}

proof fn have_one_tally(first: Search, second: Search, filter: Filter, a: Int, b: Int) {
  require first.asks_the_same_as(second), first.is_tally(filter, a), second.is_tally(filter, b)
  claim a == b

  prove every id: Int { first.is_split_match(id) == second.is_split_match(id) }
  prove every id: Int {
    first.is_split_counted(id, filter) == second.is_split_counted(id, filter)
  }

  prove every x: List<Int> {
    every y: List<Int> {
      if first.are_split_additions(x, filter) and second.are_split_additions(y, filter) {
        x.size == y.size
      }
    }
  } by {
    have_one_size(x, y)
  }
}

proof fn have_the_same_offers(first: Search, second: Search, a: Page, b: Page) {
  require first.asks_the_same_as(second), first.is_answered_by(a), second.is_answered_by(b)
  claim a.has_the_offers_of(b)

  prove every address: Address {
    first.qualifies(address) == second.qualifies(address)
      and first.hotel_at(address) == second.hotel_at(address)
  }
}
