# Notes

## Rules that must always hold
1. A hotel is counted once and shown once, however many offers it has and whichever shards they're in.
2. A hotel shows the cheapest of its offers that passes every chosen filter.
3. The number beside a filter is the number of hotels that I get if I choose it.
4. No page has more hotels of one chain than the limit, sponsored or not.
5. Each page has the best hotels that I haven't been shown, as far as its limits allow. Sponsored hotels count as the best, so they're above all the others, in the order that I listed them.
6. Paging to the end shows me every hotel that matches, once. Whatever changes between live pages, none comes twice, and by the last I've been shown all that then match.
7. Sponsoring changes no total, no count and no hotel's price.
8. The number of threads changes no page, count or cursor.
9. A cursor from an earlier version of the package still works, if the offers and the query are the same.
10. After any batches, an index gives the same hits, totals and counts as one built afresh from the resulting hotels and offers.
11. A batch, accepted or refused, changes no answer of the index it was applied to.
12. A second date on one offer in 1,000, or a date on one hotel in 100, at most doubles my index's memory and a page's time. That holds in an `any_of` or a `one_of` group, and if batches bring them.
13. Repricing 100 of 50,000 hotels averages under a tenth of the time of building afresh, even with thousands of filters on hotels. If those are only on hotels, repricing an offer at a tenth of the hotels is faster than building afresh.

## Other rules
- Unsponsored hotels that tie are ranked by the lower id. Of a hotel's offers at the same price, it shows the one with the lower id.
- A hotel with no offers is never shown or counted.
- The total and the counts cover all the pages, so they ignore the chain limit, and are the same on each page from one index.
- Ordinary cursors go by the order of the groups and their filters, and by how often a filter is repeated on a hotel or an offer. An index that differs in those may refuse them.
- An ordinary cursor goes by every id in the sponsored list, even one that's passed over.
- Either kind of cursor goes by the choices that are in force, and not by their order, their repeats or a `one_of` choice that was replaced.
- A live cursor is refused by an index whose groups differ in any kind, name or order.
- A range of prices whose `min` is above its `max` matches nothing.
- An unknown filter name is refused wherever it's given. So are a filter or a hotel that's declared twice, and an offer whose hotel hasn't been added.
- A change that's wrong about both its hotel and a filter is refused for the hotel.
- Offer ids are the caller's, and aren't checked for duplicates, in a batch either.
