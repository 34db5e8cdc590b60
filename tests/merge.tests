// Checks that `merge` takes only what its own search's threads found.

import hotelsearch {
  Builder, Findings, Group, Hotel, Index, Kind, Layout, Offer, Query, Search, search,
}
import sim
import tasks
import ./helpers { ids }

// Only hotel 1 has a pool.
data Sample {
  ids: List<Int> = [1, 2],
  price: Size = 50,
  kind: Kind = :any_of,
  filters: List<Text> = ["pool", "spa"],
  layout: Layout = Layout { hotels_per_shard: 1 },
}

fn Sample.index(self) -> Index {
  var builder = Builder.new([Group { kind: @kind, filters: @filters }])
  for id in @ids {
    filters: List<Text> = if id == 1 { ["pool"] } else { [] }
    builder.add_hotel(Hotel { id }, filters)
    for number in 0..4 {
      builder.add_offer(Offer { id: number, hotel: id, price: @price })
    }
  }

  builder.finish(@layout)
}

fn findings_of(index: Index, query: Query) -> List<Findings> {
  prepared = Search.new(index, query)
  prepared.threads().map(thread => prepared.scan(thread))
}

fn is_refused(index: Index, query: Query, findings: [Findings]) -> Bool {
  sim.allow_panics(1)
  _ = tasks.isolated(
    () => Search.new(index, query).merge(findings).total
  ) catch tasks.StopReport(_) {
    return true
  }

  false
}

test "the findings of another query are refused" {
  index = Sample {}.index()
  other = match each(0..8) {
    0 => Query { chosen: ["pool"] }
    1 => Query { prices: hotelsearch.PriceRange { max: 10 } }
    2 => Query { order: :lowest_price }
    3 => Query { page_size: 1 }
    4 => Query { chain_limit: 1 }
    5 => Query { live: true }
    6 => Query { sponsored: [2] }
    else => Query { after: search(index, Query { page_size: 1 }).next }
  }

  expect is_refused(index, other, findings_of(index, Query {}))
  expect is_refused(index, Query {}, [
    findings_of(index, Query {})[0],
    findings_of(index, other)[1],
  ])
}

// All but the first of these indexes would accept the search's cursors.
test "the findings from another index are refused, even if it has the same offers" {
  other = match each(0..5) {
    0 => Sample { price: 60 }
    1 => Sample { ids: [2, 1] }
    2 => Sample { kind: :one_of }
    3 => Sample { filters: ["pool"] }
    else => Sample { layout: Layout { hotels_per_shard: 2, offers_per_hotel: 2 } }
  }

  query = Query { chosen: ["pool"] }
  findings = findings_of(other.index(), query)
  expect findings.size == 2 and is_refused(Sample {}.index(), query, findings)
}

test "so are those from an index that splits its hotels at other offers" {
  halves = Sample { layout: Layout { offers_per_hotel: 2 } }.index()
  uneven = Sample { layout: Layout { offers_per_hotel: 3 } }.index()
  expect is_refused(halves, Query {}, findings_of(uneven, Query {}))
}

test "so are a live search's from before a batch, though its cursor would be accepted" {
  (before, query) = (Sample { ids: [1] }.index(), Query { live: true })
  after = before.apply([:reprice_offer(hotel: 1, id: 3, price: 60)])
  expect is_refused(after, query, findings_of(before, query))
}

test "so are a live search's with other sponsors" {
  (index, query) = (Sample {}.index(), Query { live: true, sponsored: [1, 2] })
  other = Query { live: true, sponsored: [2, 1][..each(0..=2)] }
  expect is_refused(index, query, findings_of(index, other))
}

test "findings that are missing, repeated, out of order or for more threads are refused" {
  index = Sample {}.index()
  findings = findings_of(index, Query {})
  expect is_refused(index, Query {}, findings[..1])
  expect is_refused(index, Query {}, [findings[0], findings[0]])
  expect is_refused(index, Query {}, findings.reversed())
  expect is_refused(index, Query { threads: 1 }, findings[..1])
}

test "the findings of the same search are accepted, though it was prepared again" {
  index = Sample {}.index()
  query = Query { chosen: ["pool"] }
  page = Search.new(index, query).merge(findings_of(Sample {}.index(), query))
  expect ids(page) == [1] and page.total == 1
}
