# The package's source
hotelsearch.stet, at the project's top, has the public names. The checks that a change has to pass are in .ci/run.

## What runs, and what doesn't
| Where | What it has | Is it in a caller's program? |
|-|-|-|
| src/*.stet | The package's code, with each function's own claims | Yes |
| src/promises/ | What a search promises its caller | No, it's only proved |
| src/proofs/, src/promises/proofs/ | The lemmas that the claims and the promises need | No, they're only proved |
| src/*.tests, tests/ | Tests of single modules, and of the whole package | No |
| src/load/, src/bench/, src/costs/, share/ | Programs that measure the package, and what they share | No |
| test/, slow/ | Scripts that run those programs. Run the ones in slow/ by hand | No |

In src/promises/, start with rules.stet, which says when an offer qualifies, and answer.stet, which says what a page has to be. The other files there prove what follows for one page, for paging, for counts and for sponsors. `stet doc FILE --code` prints any file without its proofs.

The spec functions and tests/plain.stet say again, slowly, what the code does quickly. Keep them apart from the code, or one slip would change both.

## How it works
Hotels are sorted by city, or whichever of their filters has the most alternatives, and cut into shards of up to 1,024 (packing.stet). In a shard, each hotel's offers are side by side, cheapest first (shard.stet). A thread makes one pass over each of its shards (scan.stet):

1. It rules out most hotels without reading an offer. For that it has a bit for each hotel and filter, and rough positions of prices (outlook.stet). Those alone count the simplest searches.
2. For the hotels that are left, it notes which offers fail no choice and which fail only one, 64 at a time (marks.stet), and counts every filter from that.
3. It keeps the page that its own shards would make (shortlist.stet). A hotel's rank starts with its position among the sponsored ones (ranking.stet).

The threads' pages are then merged (merge.stet). Ordinary and live paging differ only in what they remember of the earlier pages (pager.stet).

In a large `any_of` or `one_of` group, such as dates, an offer has one byte for every 252 filters (columns.stet, which column_writer.stet fills). A second filter among those, or its hotel's, goes in a list of extras (extras.stet). Only where a shard has many extras does it change to a bit for each offer and filter.

A hotel with over 8,192 offers is split, perhaps among shards, and the merge puts it together again (parts.stet).

A batch reads back the hotels that it names, and packs them into a new shard (batches.stet). The new index shares the other shards, and passes over those hotels' old lanes. Once about a sixteenth of the hotels have changed, the next eight batches each repack an eighth of the index (stock.stet).

## Terms
| Term | Meaning |
|-|-|
| Batch | A caller's list of changes |
| Lane | A hotel's position in a shard. A berth is a shard and a lane |
| Block | 64 of a shard's offers in a row |
| Piece | One hotel's offers in one block. Its place says which hotel and block |
| Cohort | Up to 64 hotels that a scan takes together. Each has a seat in it |
| Column | Says which offers have a few of one group's filters. Each filter has a slot in it |
| Pivot | A filter from a small `one_of` group, which has its own layer in a shard's summaries |
| Billing | A hotel's position in the sponsored list |
