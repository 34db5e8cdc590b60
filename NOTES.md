# Notes

## Open questions about the spec
None.

## Rules that must always hold
1. A hotel is counted once and shown once, however many offers it has and whichever shards they're in.
2. A hotel shows the cheapest of its offers that passes every chosen filter.
3. The number beside a filter is the number of hotels that I get if I choose it.
4. No page has more hotels of one chain than the limit, sponsored or not.
5. Paging to the end shows me every hotel that matches, once, and each page has the best that the limit allows. Sponsored hotels count as the best.
6. The number of threads changes no page, count or cursor.
7. After any batches, an index gives the same hits, totals and counts as one built afresh from the resulting hotels and offers, at any thread count.
8. A batch, accepted or refused, changes no answer of the index it was applied to.
9. Whatever changes between pages, live paging never shows me a hotel twice, and by its last page has shown me every hotel that then matches.
10. On every page, the sponsored hotels are above all the others, in the order that I listed them.
11. Sponsoring changes no total, no count and no hotel's price.
12. A query with no sponsored hotels gives the pages and cursors that it did before there were any, and as fast.
13. A second date on one offer in 1,000, or a date on one hotel in 100, at most doubles my index's memory and a page's time. That holds in an `any_of` or a `one_of` group, and if batches bring them.
14. Repricing 100 of 50,000 hotels averages under a tenth of the time of building afresh, even with thousands of filters on hotels. If those are only on hotels, repricing an offer at a tenth of the hotels is faster than building afresh.

## Other rules
- Unsponsored hotels that tie are ranked by the lower id. Of a hotel's offers at the same price, it shows the one with the lower id.
- A hotel with no offers is never shown or counted.
- With "4 stars" chosen in an `any_of` group, "5 stars" counts the hotels with 4 or 5, since that's what choosing it would return.
- The total and the counts ignore the chain limit.
- Choosing a filter that's already in force changes nothing, so its count is the total.
- The total and the counts cover all the pages, and are the same on each page from one index.
- `page_size`, `chain_limit` and `threads` may change between pages.
- A cursor from an earlier version of the package still works, if the offers and the query are the same.
- Ordinary cursors go by the order of the groups and their filters, and by how often a filter is repeated on a hotel or an offer. An index that differs in those may refuse them. So may a fresh index refuse a changed one's, and the other way round, if a filter was ever repeated.
- An ordinary cursor goes by every id in the sponsored list, even one that's passed over.
- In live paging, a hotel that has been shown doesn't come again when it becomes sponsored.
- A live cursor is refused by an index whose groups differ in any kind, name or order.
- A range of prices whose `min` is above its `max` matches nothing.
- An unknown filter name is refused wherever it's given. So are a filter or a hotel that's declared twice, and an offer whose hotel hasn't been added. A call that's refused adds nothing.
- A change that's wrong about both its hotel and a filter is refused for the hotel.
- Offer ids are the caller's, and aren't checked for duplicates, in a batch either.
