fn lanes_of(members: [Lane]) -> Lanes {
  var lanes = Lanes.empty()
  for lane in members { lanes.add(lane) }
  lanes
}

fn members_of(lanes: Lanes) -> List<Lane> {
  var members = List<Lane>()
  lanes.each(lane => members.push(lane))
  members
}

fn in_order(members: [Lane]) -> List<Lane> { Set.of(members).keys().sorted() }

test "lanes agree with a plain set" (a: List<Lane>, b: List<Lane>, lane: Lane) {
  (left, right) = (lanes_of(a), lanes_of(b))
  expect left.has(lane) == a.has(lane)
  expect left.is_empty() == a.is_empty()
  expect left.count() == Set.of(a).size
  expect members_of(left.union(right)) == in_order(a + b)
  expect members_of(left.within(right)) == in_order(a.filter(member => b.has(member)))
  expect members_of(left.without(right)) == in_order(a.filter(member => not b.has(member)))
}

test "every lane has a bit of its own" {
  lane = each(0..lane_count)
  expect members_of(lanes_of([lane])) == [lane]
}
