// Searches millions of room offers on several threads, and returns a ranked page of hotels with an
// exact count for every filter.

pub module

import ./src/catalog
import ./src/problem

pub type Group = catalog.Group
pub type Kind = catalog.Kind
pub type Problem = problem.Problem
