fn sample() -> Catalog {
  Catalog.new([
    Group { kind: :all_of, filters: ["pool", "parking"] },
    Group { kind: :any_of, filters: ["3 stars", "4 stars", "5 stars"] },
    Group { kind: :one_of, filters: ["Lisbon", "Porto"] },
  ])
}

fn accepted(chosen: [Text]) -> List<List<Filter>> {
  sample().choices(chosen).conditions.map(condition => condition.accepted)
}

test "every choice in an all_of group is required" {
  expect sample().choices(["parking", "pool"]) == Choices { required: [0, 1], conditions: [] }
}

test "the choices in an any_of group make one condition" {
  expect accepted(["5 stars", "3 stars", "5 stars"]) == [[2, 4]]
}

test "the latest choice in a one_of group replaces the others" {
  expect accepted(["Porto", "4 stars", "Lisbon"]) == [[3], [5]]
  expect accepted(["Lisbon", "Porto"]) == [[6]]
}

test "an unknown name is refused" {
  expect sample().choices(["pool", "moat"]) fails :unknown_filter("moat")
}

test "a name can't be used twice, even in different groups" {
  groups = [Group { kind: :all_of, filters: ["spa"] }, Group { kind: :any_of, filters: ["spa"] }]
  expect Catalog.new(groups) fails :duplicate_filter("spa")
}
