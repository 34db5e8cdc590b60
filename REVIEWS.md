# Reviews

## 2027-01-08, at b680a0b: no bug found
All of this ran from callers that aren't committed.

- **Random sites.** About 57,000 sites and 3.1 million pages, on the optimized build, agreed with a model of my own on hits, totals, sampled counts and whether there's a next page. Each site took 40 batches, and refused ones too. Live paging ran across the batches, and ordinary paging went back and forth between a changed index and a fresh one. Sponsors and layouts varied, and the limits and threads changed on every page.
- **Their edges.** Empty sites and groups, empty, long and non-ASCII names, the lowest and highest ids, scores, prices and limits, repeated offer ids, all prices tied, and hotels with up to 300,000 offers.
- **Cursors.** Those that were cut short, lengthened or altered were refused. So were those for another order, range, choice, sponsored list or kind of paging, and ordinary ones after a change. None of 100,000 forged ones with right checksums caused a panic.
- **Callers.** 32 jobs on 4 cores applied batches to one index and searched it at once, and got the same answers as in turn. README's three samples work from another project. I didn't run a real server.
- **Size.** A million hotels, all tied or all sponsored, one hotel with 5 million offers, 100,000 filters on hotels, and ids that are multiples of 2^40. Nothing took more than seconds.

### For the owner to decide
These are gaps that README.md or NOTES.md names, and that could hurt a user.

1. **A hotel that paid can be on page 2, after some that didn't.** With hotels 5 to 9 in one chain, the list 9, 8, 7, 6, 5 and pages of 5, page 1 has 9, 8, 7 and two unsponsored hotels. The default chain limit keeps 6 and 5 for page 2.
2. **A live cursor outgrows a URL early if hotel ids are 64-bit hashes.** In pages of twenty, it passed 8,000 characters at page 38. README's table has ids in a row, which take about 300 pages to get there.
3. **With thousands of filters on offers, a visitor's choices can make a page slower than README's 190 ms.** I put two of 3,000 `any_of` filters on each of 5 million offers, and set a range of prices. On 4 cores, a page took 80 ms with one chosen, 145 ms with 365 and 400 ms with all of them. Nothing limits `chosen`. With only 365 such filters, the slowest took 18 ms.
