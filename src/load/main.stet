// Times a travel site's whole job: it indexes its offers, and then answers one search after
// another. The times go to standard error. Standard output has a digest of every answer, to compare
// builds by. With --batches, it then reprices offers, and searches again.

import cli
import /share/workloads { Percent }
import ./indexing { Built, build }
import ./repricing { apply_batches, final_prices, time_large_batch }
import ./searching { answer }
import ./site { Filters }

// Times the indexing and the searches of a made-up travel site.
data Load {
  hotels: Size = 50_000,
  searches: Size = 2000,
  shuffled: Bool,        // add the offers in a random order, instead of a hotel at a time
  batches: Size = 0,     // then apply this many batches, each repricing 1,000 offers at 100 hotels
  percent: Percent = 0,  // time a batch that reprices an offer at this share of the hotels
}

Load is cli.Cli {}

fn main() -> u8 {
  load = cli.read<Load>("load") catch e { return cli.report(e) }
  filters = Filters {}
  if (load.batches > 0 or load.percent > 0) and (load.shuffled or load.hotels == 0) {
    Log.line("a batch needs some hotels, whose offers aren't shuffled")
    return 2
  }

  Built { index, starts } = take build(load.hotels, load.shuffled, filters, Map())
  answer(load.searches, filters, index)
  if load.percent > 0 { time_large_batch(load.percent, starts, index) }
  if load.batches == 0 { return 0 }

  answer(load.searches, filters, apply_batches(load.batches, starts, index))

  // This should print the same digest again.
  fresh = build(load.hotels, load.shuffled, filters, final_prices(load.batches, starts))
  answer(load.searches, filters, fresh.index)
  0
}
