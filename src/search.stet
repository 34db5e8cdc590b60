// Splits a search among threads, and merges what they find into a page.

import parallel
import ./catalog { Catalog, Choices }
import ./counts { Rules, Tally }
import ./index { Index }
import ./limits { Count, Limits }
import ./marks { Marks, Selection }
import ./problem { Problem }
import ./ranking { Candidate, Hit, Order, rank_of }
import ./shard { Shard }
import ./shortlist { Shortlist }

pub data Query {
  chosen: List<Text> = [],  // The filters that the visitor chose, earliest first.
  order: Order = :best_score,
  page_size: Count = 20,
  // The most hotels of one chain on a page. The others wait for later pages.
  chain_limit: Count = 3,

  // The most threads to split the search among. It changes no answer. They take turns if there
  // aren't that many cores.
  threads: Count = 16,
}

fn Query.limits(self) -> Limits { Limits { page_size: @page_size, chain_limit: @chain_limit } }

pub type Page {
  pub readonly hits: List<Hit>,  // The best comes first.
  pub readonly total: Int,       // The number of hotels on all the pages together.
  counts: List<Int>,
  catalog: Frozen<Catalog>,
}

// Returns the `total` that the search would have if this filter were added to the end of `chosen`.
pub fn Page.count(self, filter: Str) -> Int fails Problem { @counts[@catalog.filter(filter)] }

type Search { index: read Index, query: read Query, choices: Choices, rules: Rules }

// What one thread found in its shards.
type Findings { tally: Tally, best: List<Candidate> }

pub fn search(index: Index, query: Query) -> Page fails Problem {
  choices = index.catalog.choices(query.chosen)
  prepared = Search { index, query, rules: Rules.new(index.catalog.size(), choices), choices }
  prepared.merge(parallel.filled_by(prepared.thread_count(), thread => prepared.scan(thread)))
}

fn Search.thread_count(self) -> Size { min(@query.threads, @index.shards.size) }

fn Search.scan(self, thread: Int) -> Findings {
  var marks = Marks.new(@choices), tally = Tally.new(@rules)
  var shortlist = Shortlist.new(@query.limits())

  // The largest shards come first, so dealing them out in turn gives each thread similar work.
  for number in thread..@index.shards.size by @thread_count() {
    shard = @index.shards[number]
    marks.note(shard, @choices)
    tally.add_shard(shard, marks, @rules)
    @nominate(shard, marks.qualifying(), edit shortlist)
  }

  Findings { tally, best: shortlist.page() }
}

// Puts each hotel up for the shortlist, with the first of its offers that qualifies.
simd fn Search.nominate(self, shard: Shard, qualifying: Selection, edit shortlist: Shortlist) {
  var waiting = qualifying.hotels
  for row, lanes in qualifying.rows {
    if waiting.is_empty() { break }
    lanes.within(waiting).each(lane => {
      (hotel, price) = (shard.hotels[lane], shard.price(row, lane))
      rank = rank_of(hotel, price, @query.order)
      if shortlist.has_room_for(rank, hotel.chain) {
        shortlist.add(Candidate {
          rank,
          hit: Hit { hotel, offer: shard.offer_id(row, lane), price },
        })
      }
    })

    waiting = waiting.without(lanes)
  }
}

fn Search.merge(self, findings: [Findings]) -> Page {
  var tally = Tally.new(@rules), shortlist = Shortlist.new(@query.limits())
  for found in findings {
    tally.merge(found.tally)
    for candidate in found.best { shortlist.add(candidate) }
  }

  hits = shortlist.page().map(candidate => candidate.hit)
  Page { hits, total: tally.total, counts: tally.counts(@rules), catalog: @index.catalog }
}
