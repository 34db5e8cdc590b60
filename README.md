# hotelsearch
A Stet package that searches millions of room offers on several threads. One pass returns a ranked page of hotels, the number that each filter would find, and a cursor for the next page. Each hotel shows its cheapest qualifying offer, and a page has only so many hotels from any one chain.

Add it to a project with `stet add PATH travel/hotelsearch`, and then:

```stet
import travel/hotelsearch { Builder, Group, Hotel, Offer, Query, search }

fn main() {
  var builder = Builder.new([
    Group { kind: :any_of, filters: ["4 stars", "5 stars"] },
    Group { kind: :all_of, filters: ["pool", "breakfast"] },
  ])

  builder.add_hotel(Hotel { id: 1, chain: 7, score: 88 }, ["4 stars", "pool"])
  builder.add_hotel(Hotel { id: 2, score: 93 }, ["5 stars"])
  builder.add_offer(Offer { id: 10, hotel: 1, price: 90 })
  builder.add_offer(Offer { id: 11, hotel: 1, price: 110 }, ["breakfast"])
  builder.add_offer(Offer { id: 12, hotel: 2, price: 240 }, ["breakfast"])
  index = builder.finish()  // Build it once, and share it among all your searches.

  var query = Query { chosen: ["breakfast"], order: :lowest_price, page_size: 1 }
  loop {
    page = search(index, query)
    for hit in page.hits { Console.print("hotel {hit.hotel.id} from {hit.price}") }
    Console.print("{page.total} in all, {page.count("pool")} with a pool")
    query.after = page.next else break
  }
}
```

That shows hotel 1 from 110, and then hotel 2 from 240. There's a longer demo, which `stet build demo/main.stet -o tmp/demo && tmp/demo` runs.

## Filters
A filter is a name that you put on hotels, on offers or on both, and there can be any number of them. One offer has to satisfy all the choices, with its own filters and its hotel's. Cities, dates and party sizes can be filters too.

| A group's `kind` | A second choice in the group | As with |
|-|-|-|
| `:all_of` | Narrows the search | Pool and parking |
| `:any_of` | Widens it | 4 stars or 5 stars |
| `:one_of` | Replaces the first | The city |

`page.count(name)` is the `total` that you'd get by adding `name` to the end of `chosen`.

## Queries
| Field | Default | Meaning |
|-|-|-|
| `chosen` | `[]` | The chosen filters, earliest first |
| `prices` | Any | `PriceRange { min, max }`, inclusive. Other offers are neither shown nor counted |
| `order` | `:best_score` | Or `:lowest_price` or `:highest_price`, by the price that each hotel shows |
| `after` | none | The last page's `next`, which is text that's safe in a URL |
| `page_size` | 20 | The most hotels on a page |
| `chain_limit` | 3 | The most from one chain on a page. Hotels with no chain have no limit |
| `threads` | 16 | The most threads to split the search among. They share the machine's cores, and a small index uses fewer |

The three counts have the type `Count`, so check one from a visitor with `Count.of(n)`, and a price with `Price.of(n)`.

A hotel that its chain's limit keeps off a page comes on a later one. So a page can be short without being the last, and only `next` tells you when to stop.

A cursor has 43 characters, and 32 more for each chain that has filled its places on a page. That's at most 235 by default, but can be 8,000 for a page of 250 with one hotel from each chain, which is too long for many servers' URLs.

An index never changes, so build a new one when offers do. `search` fails with `:wrong_cursor` if the offers, choices, prices or order aren't those that the cursor was made for, or if it's damaged. Start again from the first page then. Any process that indexed the same groups, hotels and offers accepts it, in whatever order the hotels and offers were added. It isn't signed, so a visitor could forge one, but only to move around their own results.

## In a server
Inside a request, `search` gets only one core. To use them all, `import cores` and run the threads yourself:

```stet
prepared = hotelsearch.Search.new(index, query)
page = prepared.merge(cores.map(prepared.threads(), thread => prepared.scan(thread)))
```

`merge` panics unless it gets each thread's findings, in order, from the same query on the same index.

## How it works
Hotels are sorted by city, or whichever of their filters has the most alternatives, and cut into shards of up to 1,024 (src/packing.stet). In a shard, each hotel's offers are side by side, cheapest first (src/shard.stet). A thread makes one pass over each of its shards (src/scan.stet):

1. It rules out most hotels without reading an offer. For that it has a bit for each hotel and filter, and rough positions of prices (src/outlook.stet). Those alone count the simplest searches.
2. For the hotels that are left, it notes which offers fail no choice and which fail only one, 64 at a time (src/marks.stet), and counts every filter from that.
3. It keeps the page that its own shards would make (src/shortlist.stet).

A hotel with over 8,192 offers is split, perhaps among shards, and the merge puts it together again (src/parts.stet).

## Speed and memory
`stet build src/load/main.stet -o tmp/load && tmp/load` indexes 5 million offers at 50,000 hotels, and answers 2,000 varied searches (2,446 pages), each counting 3,241 filters. On a shared 4-core Xeon, whose times vary by a third:

| | 4 cores | 1 core |
|-|-:|-:|
| Adding the offers | 170 ms | 170 ms |
| `finish` | 80 ms | 220 ms |
| A page, on average | 0.2 ms | 0.55 ms |
| Peak memory | 67 MB | 59 MB |

The slowest pages take about 1.5 ms on 4 cores. They're those that ask something of offers, and nothing of hotels. Ten times as many hotels take ten times as long, and 530 MB. src/bench times single searches of a site with another shape.

- Add each hotel's offers together if you can. In a random order, indexing takes four times as long and twice the memory.
- Leave `Layout` as it is. A low `offers_per_hotel` makes searches far slower, since each part of a split hotel is scanned by itself.
- Thousands of filters cost little on hotels. On offers, each can take a bit of every offer in the shard, unless it's in an `any_of` or `one_of` group of which no offer has two. With 3,000 `all_of` filters on 5 million offers, the index takes 2 GB, and a page up to 190 ms.
- `finish` holds all the split hotels' offers at once, in 40 bytes each. If every hotel is split, 5 million offers peak at 290 MB.

## What's proved, and what's tested
The proofs cover the calls that return, so they don't rule out a panic. They start from the offers that an index holds, and from the numbers that it finds for the filters' names. src/rules.stet says what it means for an offer to qualify, and src/answer.stet what a page has to be.

**Proved of `search`, for any index and layout:**
- A page has the best hotels that match and that its cursor hasn't passed, in order, and is as full as the limits allow. The first page is empty only if nothing matches.
- No page has more than `page_size` hotels, more than `chain_limit` from one chain, or a hotel twice.
- Each hotel shows its cheapest qualifying offer, and `total` counts it once, even if it's split among shards.
- An offer qualifies just if its price is in the range and it has what was chosen in each group, by that group's `kind`.
- A filter's count is the `total` that you get by choosing it (src/choosing.stet).
- Paging skips and repeats no hotel, even if the limits change between pages. A page has a cursor just if hotels are left, and it leads to just those (src/paging.stet).
- The number of threads changes no hit, total, count or cursor.

So the summaries, pivots, price bands and shortlists never change any of those.

**Proved in part:**

| | Proved | Only tested |
|-|-|-|
| Cursors | One that a search wrote is accepted by the same search, and reads back. | That a wrong or damaged one is refused. That one from another process or an earlier version is accepted. |
| Building an index | A hotel or an offer that's refused adds nothing. Sorting loses no offer. An id or a price reads back from its packed form, and a filter from the column that it was put in. | That the index as a whole has the offers and filters it was given, which takes the journal's pages, the shorthand's codes and the choice of columns. That the lower id wins a tie between offers. |
| Reading a query | A first page is refused only if a filter's name isn't found. | That each name is found, as the right filter in the group that it was declared in. |

The tests compare pages and counts with a plain search (tests/plain.stet), on random sites of many shapes, in tiny shards and full ones. src/packing.tests reads every offer back from an index. test/millions.sh compares the first pages and some counts on real threads and 5 million offers. test/load.sh checks that the load above gives the same hits, counts and cursors as it did before the package was tuned.

**Checked at run time,** with a panic if it's false:
- `finish` checks that a shard keeps each filter in one place, under its own group, and that a hotel is in two places only if it's split, with its cheaper offers first. The proofs rely on those.
- Every page is filled from candidates that are in order, with no rank twice.
- `merge` gets one result for each thread, in order, from the same search. It tells searches apart by a 64-bit hash.
- List indexes, sums and other bounds that the compiler couldn't prove.

Most lemmas are in src/proofs/. `stet doc FILE --code` prints a file without its proofs.
