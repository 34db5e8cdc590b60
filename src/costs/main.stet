// Compares costs side by side, on sites of 5 million offers, and exits with 1 if one is too high.
// The costs go to standard error, and some answers to standard output.

import cli
import ./dates { Dates }
import ./landmarks { Landmarks }

// Compares costs on made-up travel sites.
type Costs =
  | dates(Dates)          // a few second dates, against none
  | landmarks(Landmarks)  // batches, against building afresh

Costs is cli.Cli {}

fn main() -> u8 {
  costs = cli.read<Costs>("costs") catch e { return cli.report(e) }
  is_cheap = match costs {
    :dates(options) => options.compare()
    :landmarks(options) => options.compare()
  }

  if is_cheap { return 0 }
  Log.line("that costs too much")
  1
}
