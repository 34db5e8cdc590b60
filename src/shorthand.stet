// Gives a one-byte code to each of the first 256 filters that offers use.

import ./catalog { Catalog, Filter }
import ./problem { Problem }

pub type Shorthand { codes: List<u16>, filters: [Filter; 256] = [0; 256], used: Size = 0 }

// No real code has this bit.
const no_code: u16 = 256

// The codes of an offer's filters, in the lowest `count` bytes.
pub data Brief { codes: u64, count: Int where 0 <= it <= 8 }

pub fn Shorthand.new(catalog: Catalog) -> Shorthand {
  Shorthand { codes: List.filled(catalog.size(), no_code) }
}

// Returns none if there are too many names, or one of them has no code.
pub inline fn Shorthand.abbreviate(self, names: [Text], catalog: Catalog) -> Brief? fails Problem {
  if names.size > 8 { return none }
  var codes: u64 = 0, seen: u16 = 0
  for name in names {
    code = @codes[catalog.filter(name)]
    codes = (codes <<% 8) | u64(code)
    seen |= code
  }

  if seen & no_code == 0 { Brief { codes, count: names.size } } else { none }
}

// Gives a filter a code, if it has none and there's one left.
pub fn Shorthand.learn(edit self, filter: Filter) {
  if @used >= @filters.size or @codes[filter] != no_code { return }
  @codes[filter] = u16(@used)
  @filters[@used] = filter
  @used += 1
}

// Appends the filters that some codes stand for.
pub inline fn Shorthand.expand(self, brief: Brief, edit filters: List<Filter>) {
  // Doing all eight saves a branch that's hard to predict.
  var all = [Filter(0); 8]
  for k in 0..8 { all[k] = @filters[u8.wrap(brief.codes >> (8 * k))] }
  size = filters.size + brief.count
  filters.extend(all)
  filters.truncate(size)
}
