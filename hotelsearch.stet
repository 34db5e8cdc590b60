// Searches millions of room offers on several threads, and returns a ranked page of hotels with an
// exact count for every filter.

pub module

import ./src/catalog
import ./src/index
import ./src/problem
import ./src/shard

pub type Group = catalog.Group
pub type Kind = catalog.Kind
pub type Hotel = shard.Hotel
pub type Price = shard.Price
pub type Offer = index.Offer
pub type Builder = index.Builder
pub type Layout = index.Layout
pub type Index = index.Index
pub type Problem = problem.Problem
