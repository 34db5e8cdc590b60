# hotelsearch
hotelsearch is a Stet package for a travel site's results page. It searches millions of room offers on several threads, and returns a ranked page of hotels, the number of hotels that each filter would find, and a cursor for the next page. Each hotel shows its cheapest qualifying offer, and a page has only so many hotels from any one chain. A query can put sponsored hotels first. Offers can change in batches, even while visitors are paging.

## A first search
In your project, run `stet add PATH travel/hotelsearch`, where PATH is this package's folder. Then put this in src/main.stet:

```stet
import travel/hotelsearch { Builder, Group, Hotel, Offer, Query, search }

fn main() {
  var builder = Builder.new([
    Group { kind: :any_of, filters: ["4 stars", "5 stars"] },
    Group { kind: :all_of, filters: ["pool", "breakfast"] },
  ])

  builder.add_hotel(Hotel { id: 1, chain: 7, score: 88 }, ["4 stars", "pool"])
  builder.add_hotel(Hotel { id: 2, score: 93 }, ["5 stars"])
  builder.add_offer(Offer { id: 10, hotel: 1, price: 90 })
  builder.add_offer(Offer { id: 11, hotel: 1, price: 110 }, ["breakfast"])
  builder.add_offer(Offer { id: 12, hotel: 2, price: 240 }, ["breakfast"])
  index = builder.finish()  // Build it once, and share it among all your searches.

  var query = Query { chosen: ["breakfast"], order: :lowest_price, page_size: 1 }
  loop {
    page = search(index, query)
    for hit in page.hits { Console.print("hotel {hit.hotel.id} from {hit.price}") }
    Console.print("{page.total} in all, {page.count("pool")} with a pool")
    query.after = page.next else break
  }
}
```

`stet run src/main.stet` prints both pages:

```text
hotel 1 from 110
2 in all, 1 with a pool
hotel 2 from 240
2 in all, 1 with a pool
```

For a longer demo, run `stet run demo/main.stet` in this package's folder.

## What's proved, and what's only tested
The compiler proves these of every search that returns a page, for the offers that its index holds:

- An offer qualifies just if its price is in the range and it has what was chosen in each group of filters.
- Each hotel shows the price of its cheapest qualifying offer, and the total counts it once.
- A filter's count is the total that you get by choosing it.
- A page has the best hotels that match and that earlier pages haven't shown, in order, and is as full as its limits allow. The first page is empty only if nothing matches.
- No page has more hotels than you asked for, more than the limit from one chain, or a hotel twice.
- Sponsored hotels are above all the others on a page, in the order that they were first listed. Sponsoring changes no total, no count and no hotel's offer or price.
- Ordinary paging through one index comes to an end, and by then has shown each matching hotel once, even if the limits change between pages. A page has a cursor just if hotels are left, and the same search accepts that cursor.
- Live paging, which carries on while offers or sponsors change, repeats no hotel. By its last page it has shown all that then match, and a page has a cursor just if it leaves one that hasn't been shown.
- The number of threads changes no hotel, total, count or cursor.

It also proves that a hotel or an offer that the builder refuses adds nothing, that a batch leaves the groups of filters as they were, and that a first page is refused only if a filter's name isn't found. A batch can only read the index that it's applied to, so it can't change that one's answers.

These are only tested:

- An index holds just the hotels, offers and filters that you gave it, and takes each name for the right filter in the right group.
- A hit has the id of the offer whose price it shows, and the lower id wins a tie between offers.
- After batches, an index answers as a fresh one does, and accepts its cursors. A batch that's refused names the right change, and the right reason.
- A cursor that's damaged, or is for another search, is refused. One still works in another process, in a later version, or if the sponsored list differs only in repeats.
- An ordinary cursor grows only with the chains that fill their places on a page, and a live one is still short after ten pages.
- A few second dates on offers at most double memory and a page's time, and small batches beat building afresh. The other costs below were just measured.

The tests compare the package's answers with a slow, obvious search, on random sites of many shapes and on one with 5 million offers.

The proofs don't rule out a panic. They rely on a few checks that run on every call, such as that a new index has no hotel or filter in two places by mistake, and that a page's hotels are sorted. Those panic if they fail, and so does an overflow or a list index that's out of range.

## Filters
A filter is a name that you put on hotels, on offers or on both, and there can be any number of them. One offer has to satisfy all the choices, with its own filters and its hotel's. Cities, dates and party sizes can be filters too.

| A group's `kind` | A second choice in the group | As with |
|-|-|-|
| `:all_of` | Narrows the search | Pool and parking |
| `:any_of` | Widens it | 4 stars or 5 stars |
| `:one_of` | Replaces the first | The city |

`page.count(name)` is the `total` that you'd get by adding `name` to the end of `chosen`. So with "4 stars" chosen, "5 stars" counts the hotels with either, and a filter that's already in force counts the total.

## Queries
| Field | Default | Meaning |
|-|-|-|
| `chosen` | `[]` | The chosen filters, earliest first |
| `prices` | Any | `PriceRange { min, max }`, inclusive. Other offers are neither shown nor counted |
| `order` | `:best_score` | Or `:lowest_price` or `:highest_price`, by the price that each hotel shows |
| `after` | none | The last page's `next`, which is text that's safe in a URL |
| `page_size` | 20 | The most hotels on a page |
| `chain_limit` | 3 | The most from one chain on a page. Hotels with no chain have no limit |
| `threads` | 16 | The most threads to split the search among. They share the machine's cores, and a small index uses fewer |
| `live` | `false` | Asks for live paging, whose cursors outlast changes to the offers |
| `sponsored` | `[]` | The ids of hotels to put first, in that order |

`page_size`, `chain_limit` and `threads` may change between pages. They have the type `Count`, so check one from a visitor with `Count.of(n)`, and a price with `Price.of(n)`.

A hotel that its chain's limit keeps off a page comes on a later one. So a page can be short without being the last, and only `next` tells you when to stop.

An ordinary cursor has 43 characters, and 32 more for each chain that has filled its places on a page. That's at most 235 by default, but can be 8,000 for a page of 250 with one hotel from each chain, which is too long for many servers' URLs.

`search` fails with `:wrong_cursor` if the offers, choices, prices, order or sponsored list aren't those that an ordinary cursor was made for, or if it's damaged. Start again from the first page then. Any process that indexed the same groups, hotels and offers accepts it, in whatever order the hotels and offers were added. It isn't signed, so a visitor could forge one, but only to move around their own results.

## Sponsored hotels
`Query { sponsored: [5, 3] }` shows hotel 5, then hotel 3, and then the others in the query's `order`. The list can be of any length, and changes no total, count or price.

- An id is passed over if its hotel doesn't match, has no offers or isn't in the index. A repeated id counts at its first place.
- `page_size` and `chain_limit` still hold. Sponsored hotels take the places first, and those that don't fit lead the next page. So by default, the fourth of one chain is on page 2.
- An ordinary cursor needs the same ids in the same order, repeats aside. A live cursor works with any list, and each live page goes by its own.

## Changing offers
`apply` returns a new index, and the old one answers as before. They share most of their memory.

```stet
changed = index.apply([
  :reprice_offer(hotel: 1, id: 11, price: 95),
  :add_offer(Offer { id: 13, hotel: 2, price: 180 }, ["breakfast"]),
])
```

| A `Change` | What it does |
|-|-|
| `:add_hotel(hotel, filters)`, `:add_offer(offer, filters)` | The same as the builder's methods |
| `:replace_hotel(hotel, filters)` | Sets a hotel's chain, score and filters. Its offers keep their own filters |
| `:remove_hotel(id)` | Removes a hotel with its offers |
| `:reprice_offer(hotel, id, price)`, `:remove_offer(hotel, id)` | Acts on all of that hotel's offers with the id. A hotel that's left with none stays known |

Changes take effect in order. An unknown hotel, offer or filter, or a hotel that's already there, refuses the whole batch. `apply` then fails with `Refusal { position, problem }` for the first such change, counting from 0. To change the groups or their filters, build a new index.

A changed index and a fresh one with the same contents accept each other's ordinary cursors, unless a filter was ever given twice to one hotel or offer.

## Live paging
With `live: true`, any index with the same groups accepts the cursor, whatever its hotels and offers, and in any process.

- Each page has the best hotels that match now and that the visitor hasn't been shown. So one that's new, or has moved up, still comes.
- A hotel's id is never shown twice, even if it's removed and added again.
- `total` and the counts are those of the index that's searched, and include the hotels already shown.
- A page has a cursor just if it leaves unseen hotels that match. If they've gone by the next page, that's empty.
- `search` fails with `:wrong_cursor` if the cursor is damaged, or the choices, prices or order differ. Live and ordinary queries refuse each other's cursors.

A live cursor lists every hotel that has been shown, so its size, and the time to read it, grow with each page. It has 11 characters, and for each hotel from 1.3 (for ids that are close together) to 13.3. Ten pages of twenty, with ids up to ten million, take about 810 at most. Many servers limit a URL to 8,000 characters. In pages of twenty, a cursor passes that at about page 38 if the ids are 64-bit hashes, and page 300 if they're in a row. So send a deep cursor in the request's body, where you can also bound its size.

## In a server
Inside a request, `search` gets only one core. To use them all, `import cores` and run the threads yourself:

```stet
prepared = hotelsearch.Search.new(index, query)
page = prepared.merge(cores.map(prepared.threads(), thread => prepared.scan(thread)))
```

`merge` panics unless it gets each thread's findings, in order, from the same query on the same index.

## Speed and memory
Unless it says otherwise, each figure here was measured on 2027-01-08, on one shared machine with 4 cores, whose times vary by a third or more. Memory is the whole process's peak. Each site has about 5 million offers. A small batch reprices 1,000 of them, at 100 scattered hotels.

### An ordinary site
This has 50,000 hotels and 3,241 filters, including 3,000 cities and 180 dates. `stet build src/load/main.stet -o tmp/load && tmp/load --batches 1000` measures it.

| What | Cost |
|-|-:|
| Building the index | 0.4 s |
| A page with all its counts, on average | 0.25 ms |
| The same on one core | 0.75 ms |
| Memory | 73 MB |
| A small batch, on average | 11 ms |
| The slowest of 1,000 small batches | 90 ms |
| A batch that reprices one offer at every hotel | 0.9 s and 165 MB |

- With ten times as many hotels, it takes about ten times as long to build or search, and 560 MB.
- Add each hotel's offers together if you can. In a random order, building takes nearly three times as long, and twice the memory.
- Leave `Layout` as it is. A hotel with over 8,192 offers is split into parts, which take more memory to build and are far slower to search. A lower `offers_per_hotel` splits more hotels.
- Gather changes into batches. A batch rewrites all the offers of each hotel that it names, and even one change goes through the list of all the hotels.
- Build afresh once a batch would name about a quarter of the hotels, or 15% on one core. `tmp/load --percent 25` times such a batch.
- Leave some memory spare for batches. Some also rewrite an eighth of the index, to keep searches fast. One that names over an eighth of the hotels rewrites it all, and so can one that names over a sixteenth.

### Sponsored hotels
The site in src/bench has 250,000 hotels. When they all match, a page takes 0.6 ms with none sponsored, 1.3 ms with ten, and 40 ms with a list of a million ids.

### Thousands of filters on offers
These sites have 50,000 hotels with 100 offers each. In the first, each offer has one date from a `one_of` group, and the page has just a range of prices. `stet build src/costs/main.stet -o tmp/costs && tmp/costs dates --dates 3000` measures it.

| Dates in the group | 365 | 3,000 | 10,950 |
|-|-:|-:|-:|
| One on each offer | 56 MB, 4 ms | 124 MB, 32 ms | 342 MB, 120 ms |
| A second on one offer in 1,000 | 60 MB, 4 ms | 146 MB, 32 ms | 416 MB, 125 ms |

The second site has two of 3,000 `any_of` filters on every offer. As the package's owner measured it, that takes 227 MB, and a page takes 36 ms with one filter chosen and 0.41 s with all of them.

- Nothing limits `chosen`, so on such a site, bound how many filters a visitor may choose.
- At worst, each filter takes a bit of every offer, and the second site then needs 2.1 GB. That happens if the group is `all_of`, or if most offers' filters are near each other in the group's list, as consecutive dates are.

### Thousands of filters on hotels
`tmp/costs landmarks` gives each of 50,000 hotels 100 offers, and up to 50 of 20,000 filters. There, building takes 0.4 s, a small batch takes 20 ms, and repricing an offer at a tenth of the hotels takes 0.14 s. Building afresh wins at about a quarter of the hotels. It can win at just under a tenth if some offers also have filters from the hotels' large `any_of` group.

## Working on the package
[src/README.md](src/README.md) says how it works, and where the code, the proofs and the tests are.
