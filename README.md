# hotelsearch
A Stet package that searches millions of room offers on several threads. One pass returns a ranked page of hotels, the number that each filter would find, and a cursor for the next page. Each hotel shows its cheapest qualifying offer, and a page has only so many hotels from any one chain.

Add it to a project with `stet add PATH travel/hotelsearch`, and then:

```stet
import travel/hotelsearch { Builder, Group, Hotel, Offer, Query, search }

fn main() {
  var builder = Builder.new([
    Group { kind: :any_of, filters: ["4 stars", "5 stars"] },
    Group { kind: :all_of, filters: ["pool", "breakfast"] },
  ])

  builder.add_hotel(Hotel { id: 1, chain: 7, score: 88 }, ["4 stars", "pool"])
  builder.add_hotel(Hotel { id: 2, score: 93 }, ["5 stars"])
  builder.add_offer(Offer { id: 10, hotel: 1, price: 90 })
  builder.add_offer(Offer { id: 11, hotel: 1, price: 110 }, ["breakfast"])
  builder.add_offer(Offer { id: 12, hotel: 2, price: 240 }, ["breakfast"])
  index = builder.finish()  // Build it once, and share it among all your searches.

  var query = Query { chosen: ["breakfast"], order: :lowest_price, page_size: 1 }
  loop {
    page = search(index, query)
    for hit in page.hits { Console.print("hotel {hit.hotel.id} from {hit.price}") }
    Console.print("{page.total} in all, {page.count("pool")} with a pool")
    query.after = page.next else break
  }
}
```

That shows hotel 1 from 110, and then hotel 2 from 240. There's a longer demo, which `stet build demo/main.stet -o tmp/demo && tmp/demo` runs.

## Filters
A filter is a name that you put on hotels, on offers or on both, and there can be any number of them. One offer has to satisfy all the choices, with its own filters and its hotel's. Cities, dates and party sizes can be filters too.

| A group's `kind` | A second choice in the group | As with |
|-|-|-|
| `:all_of` | Narrows the search | Pool and parking |
| `:any_of` | Widens it | 4 stars or 5 stars |
| `:one_of` | Replaces the first | The city |

`page.count(name)` is the `total` that you'd get by adding `name` to the end of `chosen`.

## Queries
| Field | Default | Meaning |
|-|-|-|
| `chosen` | `[]` | The chosen filters, earliest first |
| `prices` | Any | `PriceRange { min, max }`, inclusive. Other offers are neither shown nor counted |
| `order` | `:best_score` | Or `:lowest_price` or `:highest_price`, by the price that each hotel shows |
| `after` | none | The last page's `next`, which is text that's safe in a URL |
| `page_size` | 20 | The most hotels on a page |
| `chain_limit` | 3 | The most from one chain on a page. Hotels with no chain have no limit |
| `threads` | 16 | The most threads to split the search among. They share the machine's cores |

The three counts have the type `Count`, so check one from a visitor with `Count.of(n)`, and a price with `Price.of(n)`.

A hotel that its chain's limit keeps off a page comes on a later one. So a page can be short without being the last, and only `next` tells you when to stop.

An index never changes, so build a new one when offers do. `search` fails with `:wrong_cursor` if the offers, choices, prices or order aren't those that the cursor was made for, or if it's damaged. Start again from the first page then. Any process that indexed the same groups, hotels and offers accepts it. It isn't signed, so a visitor could forge one, but only to move around their own results.

## In a server
Inside a request, `search` gets only one core. To use them all, `import cores` and run the threads yourself:

```stet
prepared = hotelsearch.Search.new(index, query)
page = prepared.merge(cores.map(prepared.threads(), thread => prepared.scan(thread)))
```

## How it works
A shard is a table of 256 hotels, with each one's offers in a column, cheapest first. Each filter is a bit for each cell, so a vector instruction tests an offer of every hotel at once (src/shard.stet). A thread notes which offers fail no choice and which fail only one (src/marks.stet), counts every filter from that, and keeps the page that its own shards would make. A hotel with over 1,024 offers is split among shards, and the merge puts it together again (src/parts.stet).

`stet build src/bench/main.stet -o tmp/bench && tmp/bench` times searches of 5 million offers at 250,000 hotels, each counting 561 filters. On a 4-core Xeon with AVX-512:

| Search | 4 cores | 1 core |
|-|-:|-:|
| Nothing chosen | 1.0 ms | 5 ms |
| Five filters chosen | 1.7 ms | 7 ms |
| The same, with a range of prices | 3.1 ms | 13 ms |
| Page 1,000 | 1.3 ms | 5 ms |

With 50 million offers, those take 17 to 38 ms on 4 cores. Indexing 5 million takes about a second, and needs 550 MB at its peak.

## What's proved, and what's tested
**Proved:** no page has more than `page_size` hotels, or more than `chain_limit` from one chain.

**Only tested:** the counts, the cheapest offers, the ranking, that a page is as full as the limits allow, that paging neither skips nor repeats a hotel, that threads change no answer, and that a wrong cursor is refused. The tests compare every page and count with a plain search (tests/plain.stet), on random sites in tiny shards. test/millions.sh compares the first pages and some counts on real threads and 5 million offers.

**Checked at run time:** list indexes and sums that the compiler couldn't prove safe, and that `merge` gets one result for each thread, in order.
