import ./catalog { Group }

fn learned(names: [Text]) -> (Shorthand, Catalog) {
  catalog = Catalog.new([Group { kind: :all_of, filters: names }])
  var shorthand = Shorthand.new(catalog)
  for filter, name in names { shorthand.learn(name, Filter(filter)) }
  (shorthand, catalog)
}

test "the first 255 filters get codes, whatever their names' sizes" {
  prefix = each("", "day ", "check-in ", "check-in on day number ")
  names = List.filled_by(300, number => "{prefix}{number}")
  (shorthand, catalog) = learned(names)
  for filter, name in names {
    expect shorthand.abbreviate([name], catalog)
      == if filter < 255 { some(u64(filter + 1)) } else { none }
  }
}

test "names with the same hash keep their own codes" {
  expect key_of("aaaa").short_hash() == key_of("aaaaa").short_hash()
  (shorthand, catalog) = learned(["aaaa", "aaaaa"])
  expect shorthand.abbreviate(["aaaa", "aaaaa"], catalog) == 0x0102
  expect shorthand.abbreviate(["aaaa", each("aaaaaa", "")], catalog) is none
}

test "an offer's shorthand holds up to eight filters" {
  (shorthand, catalog) = learned(["twin"])
  count = each(0..=8)
  codes = shorthand.abbreviate(List<Text>.filled(count, "twin"), catalog) else panic("they fit")
  var sum = 0
  each_code(codes, code => { sum += code })
  expect count_codes(codes) == count and sum == count
  expect shorthand.abbreviate(List<Text>.filled(9, "twin"), catalog) is none
}

test "a long name isn't taken for another that has the same key" {
  (name, twin) = ("free cancellation to 6pm", "spsugfjhOkSBPSsTn to 6pm")
  expect key_of(name) == key_of(twin)

  (shorthand, catalog) = learned([name])
  expect catalog.find(twin) is none and shorthand.abbreviate([twin], catalog) is none

  (with_twin, both) = learned([name, twin])
  expect with_twin.abbreviate([name, twin], both) == 0x0102
}
