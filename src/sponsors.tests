fn print_of(listed: [Int]) -> Fingerprint {
  var print = Fingerprint.new()
  Sponsors.new(listed).add_to(edit print)
  print
}

test "a repeated id counts at its first place only" {
  sponsors = Sponsors.new([99, 3, 3, 2, 99])
  expect [99, 3, 2, 0].map(id => sponsors.billing_of(id)) == [0, 1, 2, unsponsored]
  expect sponsors.has(2) and not sponsors.has(0)
}

test "a fingerprint goes by the ids and their order, repeats aside" {
  expect print_of([]) == Fingerprint.new()
  expect print_of([3, 2, 3, 0, 0]) == print_of([3, 2, 0])
  others: List<List<Int>> = [[], [3, 2], [2, 3, 0], [3, 2, 1], [3, 2, 0, 1]]
  for other in others { expect print_of(other) != print_of([3, 2, 0]) }
}
