// Searches millions of room offers on several threads, and returns a ranked page of hotels with an
// exact count for every filter.

pub module

import ./src/catalog
import ./src/changes
import ./src/index
import ./src/layout
import ./src/limits
import ./src/prices
import ./src/problem
import ./src/ranking
import ./src/search as searching
import ./src/shard

pub type Address = ranking.Address

pub type Group = catalog.Group
pub type Kind = catalog.Kind
pub type Hotel = shard.Hotel
pub type Price = prices.Price
pub type Offer = index.Offer
pub type Builder = index.Builder
pub type Layout = layout.Layout
pub type Index = index.Index
pub type Change = changes.Change
pub type Query = searching.Query
pub type Count = limits.Count
pub type PriceRange = prices.PriceRange
pub type Order = ranking.Order
pub type Page = searching.Page
pub type Hit = ranking.Hit
pub type Search = searching.Search
pub type Findings = searching.Findings
pub type Problem = problem.Problem
pub type Refusal = problem.Refusal

// Returns the best hotels for a query. It fails if the query names a filter that the index lacks,
// or has a cursor from another search.
pub fn search(offers: Index, query: Query) -> Page fails Problem {
  claim if succeeds { result.keeps_limits_of(query) }
  claim if succeeds { result.has_no_hotel_twice() and result.is_in_order(query) }

  // It fails only if the query is refused. Otherwise the page is right for the index's offers.
  // The files in src/promises/ prove what follows for its cursor and its counts.
  claim if Search.new(offers, query) returns prepared {
    succeeds
      and prepared.is_answered_by(result)
      and prepared.is_counted_by(result)
      and prepared.has_lowest_prices(result)
  }

  // The first page is empty only if no offer qualifies.
  claim if query.after is none
      and Search.new(offers, query) returns prepared
      and prepared.has_a_match() {
    succeeds and result.hits.size > 0
  }

  page = searching.search(offers, query)
  proof if Search.new(offers, query) returns prepared {
    searching.answer_keeps_promises(prepared, page)
  }

  page
}
