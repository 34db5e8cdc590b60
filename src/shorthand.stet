// Gives a one-byte code to each of the first 255 filters that offers use. Most offers' filters then
// fit one u64, which has a code in each of its lowest bytes, and zeros above those.

import ./catalog { Catalog, Filter }
import ./fingerprint { share_of }
import ./names { Key, key_bytes, key_of, no_key }

pub type Shorthand {
  pub readonly filters: [Filter; 256] = [0; 256],  // The filter that each code stands for.
  pub readonly shares: [u64; 256] = [0; 256],      // That filter's share of a fingerprint.
  keys: [Key; 256] = [no_key; 256],
  used: u8 = 0,

  // These have 0 where there's no code. The first is a shortcut, which is so large that few names
  // lose their place in it to an earlier one.
  by_hash: List<u8> where it.size == 1 << 16 = List.filled(1 << 16, 0),
  by_filter: List<u8>,
}

pub fn Shorthand.new(catalog: Catalog) -> Shorthand {
  Shorthand { by_filter: List.filled(catalog.size(), 0) }
}

// Returns none if there are too many names, or one of them has no code.
pub inline fn Shorthand.abbreviate(self, names: [Text], catalog: Catalog) -> u64? {
  // Each name's code has a byte, and the other bytes are zero.
  claim if result is some(codes) {
    names.size <= 8 and every k in 0..8 {
      if k < names.size {
        @code_of(names[names.size - 1 - k], catalog) == code_at(codes, k)
      } else {
        code_at(codes, k) == 0
      }
    }
  }

  if names.size > 8 { return none }
  var codes: u64 = 0
  for at, name in names {
    invariant every k in 0..8 {
      if k < at {
        @code_of(names[at - 1 - k], catalog) == code_at(codes, k)
      } else {
        code_at(codes, k) == 0
      }
    }

    codes = (codes <<% 8) | u64(try @code_of(name, catalog))
  }

  codes
}

inline fn Shorthand.code_of(self, name: Str, catalog: Catalog) -> u8? {
  if name.size <= key_bytes {
    key = key_of(name)
    code = @by_hash[key.short_hash()]
    if @keys[code] == key { return code }
  }

  @look_up(name, catalog)
}

fn Shorthand.look_up(self, name: Str, catalog: Catalog) -> u8? { @code_for(try catalog.find(name)) }

pub inline fn Shorthand.code_for(self, filter: Filter) -> u8? {
  code = @by_filter[filter]
  if code == 0 { none } else { code }
}

// Gives a filter a code, if it has none and there's one left.
pub fn Shorthand.learn(edit self, name: Str, filter: Filter) {
  if @used == 255 or @by_filter[filter] != 0 { return }
  @used += 1
  @by_filter[filter] = @used
  @filters[@used] = filter
  @shares[@used] = share_of(filter)

  key = key_of(name)
  @keys[@used] = key
  if @by_hash[key.short_hash()] == 0 { @by_hash[key.short_hash()] = @used }
}

pub inline fn count_codes(codes: u64) -> Size {
  claim result <= 8 and every k in result..8 { code_at(codes, k) == 0 }

  (codes.bit_width() + 7) / 8
}

inline fn code_at(codes: u64, k: Int) -> u8 { u8.wrap(codes >> (8 * k)) }

// Visits an offer's codes, and perhaps some zeros, which saves a branch that's hard to predict.
pub inline fn each_code(codes: u64, visit: fn(u8)) {
  for k in 0..6 { visit(code_at(codes, k)) }
  if codes >> 48 == 0 { return }
  for k in 6..8 { visit(code_at(codes, k)) }
}
