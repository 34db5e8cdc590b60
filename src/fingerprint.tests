test "fingerprints taken side by side are those taken one at a time" (
  lists: List<(Int, List<Int>)>,
) {
  var prints = Fingerprints.new(), expected: u64 = 0
  for (first, rest) in lists {
    given = [first] + rest
    prints.add((edit numbers) => numbers.extend(given))

    var print = Fingerprint.new()
    for number in given { print.add(number) }
    expected = expected +% share_of(print.value)
  }

  expect prints.sum_of_shares() == expected
}
