# hotelsearch
A Stet package that searches millions of room offers on several threads. One pass returns a ranked page of hotels, the number that each filter would find, and a cursor for the next page. Each hotel shows its cheapest qualifying offer, and a page has only so many hotels from any one chain. A query can put sponsored hotels first. Offers can change in batches, even while visitors are paging.

Add it to a project with `stet add PATH travel/hotelsearch`, and then:

```stet
import travel/hotelsearch { Builder, Group, Hotel, Offer, Query, search }

fn main() {
  var builder = Builder.new([
    Group { kind: :any_of, filters: ["4 stars", "5 stars"] },
    Group { kind: :all_of, filters: ["pool", "breakfast"] },
  ])

  builder.add_hotel(Hotel { id: 1, chain: 7, score: 88 }, ["4 stars", "pool"])
  builder.add_hotel(Hotel { id: 2, score: 93 }, ["5 stars"])
  builder.add_offer(Offer { id: 10, hotel: 1, price: 90 })
  builder.add_offer(Offer { id: 11, hotel: 1, price: 110 }, ["breakfast"])
  builder.add_offer(Offer { id: 12, hotel: 2, price: 240 }, ["breakfast"])
  index = builder.finish()  // Build it once, and share it among all your searches.

  var query = Query { chosen: ["breakfast"], order: :lowest_price, page_size: 1 }
  loop {
    page = search(index, query)
    for hit in page.hits { Console.print("hotel {hit.hotel.id} from {hit.price}") }
    Console.print("{page.total} in all, {page.count("pool")} with a pool")
    query.after = page.next else break
  }
}
```

That shows hotel 1 from 110, and then hotel 2 from 240. There's a longer demo, which `stet build demo/main.stet -o tmp/demo && tmp/demo` runs.

## Filters
A filter is a name that you put on hotels, on offers or on both, and there can be any number of them. One offer has to satisfy all the choices, with its own filters and its hotel's. Cities, dates and party sizes can be filters too.

| A group's `kind` | A second choice in the group | As with |
|-|-|-|
| `:all_of` | Narrows the search | Pool and parking |
| `:any_of` | Widens it | 4 stars or 5 stars |
| `:one_of` | Replaces the first | The city |

`page.count(name)` is the `total` that you'd get by adding `name` to the end of `chosen`.

## Queries
| Field | Default | Meaning |
|-|-|-|
| `chosen` | `[]` | The chosen filters, earliest first |
| `prices` | Any | `PriceRange { min, max }`, inclusive. Other offers are neither shown nor counted |
| `order` | `:best_score` | Or `:lowest_price` or `:highest_price`, by the price that each hotel shows |
| `after` | none | The last page's `next`, which is text that's safe in a URL |
| `page_size` | 20 | The most hotels on a page |
| `chain_limit` | 3 | The most from one chain on a page. Hotels with no chain have no limit |
| `threads` | 16 | The most threads to split the search among. They share the machine's cores, and a small index uses fewer |
| `live` | `false` | Asks for live paging, whose cursors outlast changes to the offers |
| `sponsored` | `[]` | The ids of hotels to put first, in that order |

The three counts have the type `Count`, so check one from a visitor with `Count.of(n)`, and a price with `Price.of(n)`.

A hotel that its chain's limit keeps off a page comes on a later one. So a page can be short without being the last, and only `next` tells you when to stop.

An ordinary cursor has 43 characters, and 32 more for each chain that has filled its places on a page. That's at most 235 by default, but can be 8,000 for a page of 250 with one hotel from each chain, which is too long for many servers' URLs.

`search` fails with `:wrong_cursor` if the offers, choices, prices, order or sponsored list aren't those that an ordinary cursor was made for, or if it's damaged. Start again from the first page then. Any process that indexed the same groups, hotels and offers accepts it, in whatever order the hotels and offers were added. It isn't signed, so a visitor could forge one, but only to move around their own results.

## Sponsored hotels
`Query { sponsored: [5, 3] }` shows hotel 5, then hotel 3, and then the others in the query's `order`. The list can be of any length, and changes no total, count or price.

- An id is passed over if its hotel doesn't match, has no offers or isn't in the index. A repeated id counts at its first place.
- `page_size` and `chain_limit` still hold. Sponsored hotels take the places first, and those that don't fit lead the next page. So by default, the fourth of one chain is on page 2.
- An ordinary cursor needs the same ids in the same order, repeats aside. A live cursor works with any list, and each live page goes by its own.

## Changing offers
`apply` returns a new index, and the old one answers as before. They share most of their memory.

```stet
changed = index.apply([
  :reprice_offer(hotel: 1, id: 11, price: 95),
  :add_offer(Offer { id: 13, hotel: 2, price: 180 }, ["breakfast"]),
])
```

| A `Change` | What it does |
|-|-|
| `:add_hotel(hotel, filters)`, `:add_offer(offer, filters)` | The same as the builder's methods |
| `:replace_hotel(hotel, filters)` | Sets a hotel's chain, score and filters. Its offers keep their own filters |
| `:remove_hotel(id)` | Removes a hotel with its offers |
| `:reprice_offer(hotel, id, price)`, `:remove_offer(hotel, id)` | Acts on all of that hotel's offers with the id. A hotel that's left with none stays known |

Changes take effect in order. An unknown hotel, offer or filter, or a hotel that's already there, refuses the whole batch. `apply` then fails with `Refusal { position, problem }` for the first such change, counting from 0. To change the groups or their filters, build a new index.

A changed index and a fresh one with the same contents accept each other's ordinary cursors, unless a filter was ever given twice to one hotel or offer.

## Live paging
With `live: true`, any index with the same groups accepts the cursor, whatever its hotels and offers, and in any process.

- Each page has the best hotels that match now and that the visitor hasn't been shown. So one that's new, or has moved up, still comes.
- A hotel's id is never shown twice, even if it's removed and added again.
- `total` and the counts are those of the index that's searched, and include the hotels already shown.
- A page has a cursor just if it leaves unseen hotels that match. If they've gone by the next page, that's empty.
- `search` fails with `:wrong_cursor` if the cursor is damaged, or the choices, prices or order differ. Live and ordinary queries refuse each other's cursors.

A live cursor lists every hotel that has been shown, so its size, and the time to read it, grow with each page. It has 11 characters, and for each hotel from 1.3 (for ids that are close together) to 13.3. Ten pages of twenty, with ids up to ten million, take about 810 at most. Many servers limit a URL to 8,000 characters. In pages of twenty, a cursor passes that at about page 38 if the ids are 64-bit hashes, and page 300 if they're in a row. So send a deep cursor in the request's body, where you can also bound its size. With 50,000 hotels, numbered in a row, and nothing chosen:

| Page | 1 | 10 | 100 | 1,000 | 2,400 |
|-|-:|-:|-:|-:|-:|
| Its cursor's characters | 59 | 431 | 2,690 | 26,678 | 64,011 |
| Its time | 0.16 ms | 0.16 ms | 0.2 ms | 0.55 ms | 0.9 ms |

## In a server
Inside a request, `search` gets only one core. To use them all, `import cores` and run the threads yourself:

```stet
prepared = hotelsearch.Search.new(index, query)
page = prepared.merge(cores.map(prepared.threads(), thread => prepared.scan(thread)))
```

`merge` panics unless it gets each thread's findings, in order, from the same query on the same index.

## How it works
Hotels are sorted by city, or whichever of their filters has the most alternatives, and cut into shards of up to 1,024 (src/packing.stet). In a shard, each hotel's offers are side by side, cheapest first (src/shard.stet). A thread makes one pass over each of its shards (src/scan.stet):

1. It rules out most hotels without reading an offer. For that it has a bit for each hotel and filter, and rough positions of prices (src/outlook.stet). Those alone count the simplest searches.
2. For the hotels that are left, it notes which offers fail no choice and which fail only one, 64 at a time (src/marks.stet), and counts every filter from that.
3. It keeps the page that its own shards would make (src/shortlist.stet). A hotel's rank starts with its place among the sponsored ones (src/ranking.stet).

In a large `any_of` or `one_of` group, such as dates, an offer has one byte for every 252 filters (src/columns.stet). A second filter among those, or its hotel's, goes in a list of extras (src/extras.stet). Only where a shard has many extras does it change to a bit for each offer and filter.

A hotel with over 8,192 offers is split, perhaps among shards, and the merge puts it together again (src/parts.stet).

A batch reads back the hotels that it names, and packs them into a new shard (src/batches.stet). The new index shares the other shards, and passes over those hotels' old places. Once about a sixteenth of the hotels have changed, the next eight batches each repack an eighth of the index (src/stock.stet).

## Speed and memory
`stet build src/load/main.stet -o tmp/load && tmp/load` indexes 5 million offers at 50,000 hotels, and answers 2,000 varied searches (2,446 pages), each counting 3,241 filters. On a shared 4-core Xeon, whose times vary by a third:

| | 4 cores | 1 core |
|-|-:|-:|
| Adding the offers | 170 ms | 170 ms |
| `finish` | 80 ms | 220 ms |
| A page, on average | 0.2 ms | 0.55 ms |
| Peak memory | 67 MB | 59 MB |

The slowest pages take about 1.5 ms on 4 cores. They're those that ask something of offers, and nothing of hotels. Ten times as many hotels take ten times as long, and 530 MB. src/bench times single searches of a site with another shape.

- Add each hotel's offers together if you can. In a random order, indexing takes four times as long and twice the memory.
- With a `sponsored` list, every hotel that matches is looked up in it. On src/bench, where 250,000 match, that makes a 0.7 ms page take 1.5 ms. The list is also read for each page, and a page with a million ids takes 50 ms.
- Leave `Layout` as it is. A low `offers_per_hotel` makes searches far slower, since each part of a split hotel is scanned by itself.
- `finish` holds all the split hotels' offers at once, in 40 bytes each. If every hotel is split, 5 million offers peak at 290 MB.

`tmp/load --batches 1000` goes on to apply 1,000 batches, each repricing 1,000 offers at 100 scattered hotels, and then repeats the searches. These are from a slower day than the table above:

| | 4 cores | 1 core |
|-|-:|-:|
| Building afresh | 350 ms | 570 ms |
| A batch, on average | 8.7 ms | 15 ms |
| The median batch | 5.7 ms | 6 ms |
| The slowest batch | 37 ms | 70 ms |
| A page, before and after the batches | 0.20 and 0.20 ms | 0.69 and 0.66 ms |
| Peak memory, before and after | 70 and 87 MB | 60 and 75 MB |

- That peak includes holding both indexes during every batch. A single batch raised it by under 1 MB. About one in four repacks an eighth of the index, and the two indexes don't share that eighth.
- Just before a repack, the quickest searches, such as for one small city, take about 1.6 times as long as on a fresh index.
- A batch rewrites all the offers of each hotel that it names, and checks the list of all the hotels, so even one change takes 1 ms here. If it affects a hotel that has no offers, or is left with none, it copies the list of those too.
- On 4 cores, building afresh wins once a batch names about 25% of the hotels. On 1 core, it's about 15%. `tmp/load --percent 25` times such a batch. One that names every hotel takes 0.7 s and peaks at 160 MB. One that reprices all 5 million offers takes 0.8 s, and 450 MB with its own list.

### Thousands of filters on offers
`stet build src/costs/main.stet -o tmp/costs && tmp/costs dates` gives each of 5 million offers a date from one group. These are its peak memory, and the time for a page with just a range of prices, on 4 cores. They're much the same for `one_of` and `any_of`.

| Dates in the group | 365 | 3,000 | 10,950 |
|-|-:|-:|-:|
| One on each offer | 56 MB, 2.7 ms | 123 MB, 25 ms | 343 MB, 81 ms |
| A second on one offer in 1,000 | 59 MB, 2.9 ms | 143 MB, 25 ms | 418 MB, 83 ms |
| A date on one hotel in 100 instead | 58 MB, 2.6 ms | 137 MB, 25 ms | 375 MB, 88 ms |

- Second dates add as little if they come by batches.
- If most offers have several of thousands of filters, each filter can take a bit of every offer. It always can in an `all_of` group. With 3,000 filters on 5 million offers, the index then takes 2 GB. A page there has taken 0.23 s with one filter chosen, and 1.3 s with all 3,000. On the machine of this table, those are about 0.08 s and 0.4 s.
- Nothing limits `chosen`, so on such a site, bound how many filters a visitor may choose.

### Thousands of filters on hotels
`tmp/costs landmarks` gives each of 50,000 hotels up to 50 of 20,000 filters, and 100 offers.

| | 4 cores | 1 core |
|-|-:|-:|
| Building afresh | 180 ms | 370 ms |
| Repricing 1,000 offers at 100 scattered hotels, on average | 8 ms | 12 ms |
| Repricing an offer at a tenth of the hotels | 65 ms | 100 ms |
| The share of hotels at which building afresh wins | 20 to 25% | About 15% |

A batch reads all the hotel filters of each shard that it touches, once. Here and on the site above, one that names over an eighth of the hotels repacks the whole index, which doubles its time or more. So can one that names over a sixteenth, if earlier batches have left changes to repack.

Building afresh wins sooner if some offers have filters from the hotels' group. With 3,000 of them in an `any_of` group, it wins at just under a tenth of the hotels, on 4 cores.

## What's proved, and what's tested
The proofs cover the calls that return, so they don't rule out a panic. They start from what an index holds. That it holds just what you gave it, and takes each name for the right filter, is only tested. src/promises/rules.stet says what it means for an offer to qualify, and src/promises/answer.stet what a page has to be.

**Proved of `search`, for any index, whether fresh or changed:**
- A page has the best hotels that match and that earlier pages haven't shown, in order, and is as full as the limits allow. The first page is empty only if nothing matches.
- Sponsored hotels count as the best, so on every page they're above all the others, in the order that they were first listed.
- Sponsoring changes no total, no count and no hotel's offer or price (src/promises/sponsoring.stet).
- No page has more than `page_size` hotels, more than `chain_limit` from one chain, or a hotel twice.
- Each hotel shows the price of its cheapest qualifying offer, and `total` counts it once, even if it's split among shards. That `hit.offer` is that offer's id is only tested.
- An offer qualifies just if its price is in the range and it has what was chosen in each group, by that group's `kind`.
- A filter's count is the `total` that you get by choosing it (src/promises/choosing.stet).
- Ordinary paging through one index skips and repeats no hotel, even if the limits change between pages. A page has a cursor just if hotels are left, and it leads to just those (src/promises/paging.stet).
- Live paging repeats no hotel, and by its last page has shown all that then match, even if batches are applied or the sponsored list changes between pages. A page has a cursor just if it leaves a match that hasn't been shown (src/promises/live_paging.stet).
- The number of threads changes no hit, total, count or cursor.

So none of the shortcuts under "How it works" changes any of those.

**Proved in part:**

| | Proved | Only tested |
|-|-|-|
| Cursors | One that a search wrote is accepted by the same search, and reads back. | That a wrong or damaged one is refused, such as an ordinary one once the offers or the sponsored list have changed. That one is accepted if that list differs only in repeats. That either kind of paging carries on rightly in an index that was built separately, as by another process or a later version. How long one is. |
| Building an index | A hotel or an offer that's refused adds nothing. Sorting loses no offer. An id or a price reads back from its packed form, and a filter from the column that it was put in. | That the index as a whole has the hotels, offers and filters that it was given, whatever its `Layout`. That the lower id wins a tie between offers. |
| Applying a batch | The new index has the same groups, and all that's proved of `search` holds for the offers that it has. | That those are the right hotels and offers, so that it answers as a fresh index does and accepts its ordinary cursors. Which change is refused, and why. |
| Reading a query | A first page is refused only if a filter's name isn't found. | That each name is found, as the right filter in the group that it was declared in. |

The tests compare pages and counts with a plain search (tests/plain.stet), on random sites of many shapes, in tiny shards and full ones. src/packing.tests reads every offer back from an index. test/millions.sh compares the first pages and some counts on real threads and 5 million offers. test/load.sh checks that the load above, which sponsors nothing, gives the same hits, counts and cursors as it did before the package was tuned.

Random batches are compared with the plain site and with fresh indexes, and test/batches.sh compares 1,000 batches on 5 million offers with a fresh index. `apply` only reads its index, so the compiler doesn't let it change the old one's answers.

Time and memory are only tested. test/second_dates.sh checks that a few second dates at most double peak memory and a page's time, and test/landmarks.sh that batches beat building afresh. They go by processor time, which a busy machine disturbs less. The scripts in slow/ try more sizes and shapes, and are run by hand.

**Checked at run time,** with a panic if it's false:
- `finish` and `apply` check that a shard keeps each filter in one place, under its own group, and that a hotel is in two places only if it's split, with its cheaper offers first. The proofs rely on those.
- Every page is filled from candidates that are in order, with no rank twice.
- `merge` gets one result for each thread, in order, from the same search. It tells searches apart by a 64-bit hash.
- List indexes, sums and other bounds that the compiler couldn't prove.

Most lemmas are in src/proofs/. `stet doc FILE --code` prints a file without its proofs.
