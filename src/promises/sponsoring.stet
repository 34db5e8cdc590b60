// Proves that sponsoring changes no total, no count and no hotel's offer.

part of search

// The two searches may have any lists, and be at any of their pages.
pub proof fn sponsoring_changes_only_the_order(index: Index, query: Query, other: Query) {
  require other.chosen == query.chosen, other.prices == query.prices
  claim if search(index, query) returns a and search(index, other) returns b {
    a.total == b.total and a.has_the_counts_of(b) and a.has_the_offers_of(b)
  }

  if Search.new(index, query) returns first
      and Search.new(index, other) returns second
      and search(index, query) returns a
      and search(index, other) returns b {
    have_one_total(first, second, a.total, b.total)
    have_the_same_counts(first, second, a, b)
    have_the_same_offers(first, second, a, b)
  }
}

pub spec fn Page.has_the_counts_of(self, other: Page) -> Bool {
  every name: Text {
    if @count(name) returns a and other.count(name) returns b { a == b }
  }
}

// Says that a hotel that's on both pages shows the same offer, at the same price.
pub spec fn Page.has_the_offers_of(self, other: Page) -> Bool {
  every a in @hits {
    every b in other.hits {
      if a.hotel.id == b.hotel.id { a == b }
    }
  }
}
