# Reviews
The owner has settled items 1 to 5 below. Items 1 to 3 stay as built, 4 and 5 were fixed, and README.md has today's costs.

## 2027-01-08, at b680a0b: no bug found
All of this ran from callers that aren't committed.

- **Random sites.** About 57,000 sites and 3.1 million pages, on the optimized build, agreed with a model of my own on hits, totals, sampled counts and whether there's a next page. Each site took 40 batches, and refused ones too. Live paging ran across the batches, and ordinary paging went back and forth between a changed index and a fresh one. Sponsors and layouts varied, and the limits and threads changed on every page.
- **Their edges.** Empty sites and groups, empty, long and non-ASCII names, the lowest and highest ids, scores, prices and limits, repeated offer ids, all prices tied, and hotels with up to 300,000 offers.
- **Cursors.** Those that were cut short, lengthened or altered were refused. So were those for another order, range, choice, sponsored list or kind of paging, and ordinary ones after a change. None of 100,000 forged ones with right checksums caused a panic.
- **Callers.** 32 jobs on 4 cores applied batches to one index and searched it at once, and got the same answers as in turn. README's three samples work from another project. I didn't run a real server.
- **Size.** A million hotels, all tied or all sponsored, one hotel with 5 million offers, 100,000 filters on hotels, and ids that are multiples of 2^40. Nothing took more than seconds.

### For the owner to decide
These are gaps that README.md or NOTES.md names, and that could hurt a user.

1. **A hotel that paid can be on page 2, after some that didn't.** With hotels 5 to 9 in one chain, the list 9, 8, 7, 6, 5 and pages of 5, page 1 has 9, 8, 7 and two unsponsored hotels. The default chain limit keeps 6 and 5 for page 2.
2. **A live cursor outgrows a URL early if hotel ids are 64-bit hashes.** In pages of twenty, it passed 8,000 characters at page 38. README's table has ids in a row, which take about 300 pages to get there.
3. **With thousands of filters on offers, a visitor's choices can make a page slower than README's 190 ms.** I put two of 3,000 `any_of` filters on each of 5 million offers, and set a range of prices. On 4 cores, a page took 80 ms with one chosen, 145 ms with 365 and 400 ms with all of them. Nothing limits `chosen`. With only 365 such filters, the slowest took 18 ms.

## 2027-01-08, at ef96884: no bug found
This looked where the review above didn't, again from callers that aren't committed.

- **A real server.** Two processes served 5 million offers on 4 cores, by `search` and by README's `cores.map` sample. Twelve visitors asked for 75,000 pages while one process applied 1,000 batches, and 2,000 other callers hung up early. Live cursors moved between the changed process and the unchanged one. No request failed, no visitor saw a hotel twice, and a sample of 5,700 pages agreed with a model in Python. Both kinds of cursor survived a restart.
- **Earlier versions.** I built 7c22cfe, a8cf478, 404672c, 88d50d3 and 2e226fe, and paged through 1,500 random sites with each, including sites with repeated filters, offers that share an id and a price, and split hotels. Today's code accepted all their cursors, and gave the same 33,735 pages. Its cursors are the same as those of 2e226fe, the last version without sponsors, and src/load is as fast, as far as a noisy machine shows.
- **Long runs of batches.** Five runs of 10,000 batches, at up to 20,000 hotels, with every kind of change: growing from an empty index, adding dates that no offer had, changing the same few hotels, removing every hotel and adding it again, and changing hotels that are just at the size for a split. At 125 points, each agreed with my model and with a fresh index, cursors included. Searches took at most 1.4 times as long as on the fresh one.
- **Misusing `merge`.** It panicked, as README says, when one thread's findings came twice, or came from another index or from a query that differed in any one field.
- **Other shapes.** 3,000 groups of one filter each, 14 dates on every offer, every hotel split among 100,000 filters, and the two below.

### For the owner to decide
These are two more gaps that README.md names, and that could hurt a user. This machine's times varied by a factor of two or three between runs.

4. **A few offers with two dates multiply the index's memory by up to 19.** I gave each of 5 million offers one filter from a `one_of` group, such as its date, and then gave one offer in 1,000 a second. Nothing warns the caller. With 10,950 filters, which is 365 dates times 30 lengths of stay, a page with just a range of prices goes from 56 to 280 ms. A filter from that group on a hotel has the same effect, though no offer was given two: with 3,000 filters, one on every hundredth hotel takes the peak to 1.2 GB.

   | Filters in the group | 365 | 3,000 | 10,950 |
   |-|-:|-:|-:|
   | Peak memory, with one on each offer | 63 MB | 125 MB | 340 MB |
   | With a second on one offer in 1,000 | 285 MB | 1.9 GB | 6.3 GB |

5. **A batch can be slower than building afresh long before "most hotels change".** With a million hotels, each with 5 offers and 30 of 100,000 filters, a batch of 150,000 new prices took 10 s, and building afresh took 3 s. With 50,000 hotels, each with 100 offers and 50 of 20,000 filters, 10,000 new prices took 0.86 s against 0.36 s. At a million hotels, even a batch of one change takes about 70 ms.
