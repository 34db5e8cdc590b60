import ./lane_helpers { lanes_of }

fn members_of(lanes: Lanes) -> List<Lane> {
  var members = List<Lane>()
  lanes.each(lane => members.push(lane))
  members
}

fn in_order(members: [Lane]) -> List<Lane> { Set.of(members).keys().sorted() }

test "lanes agree with a plain set" (a: List<Lane>, b: List<Lane>, lane: Lane) {
  (left, right) = (lanes_of(a), lanes_of(b))
  expect left.has(lane) == a.has(lane)
  expect left.is_empty() == a.is_empty()
  expect left.count() == Set.of(a).size
  expect members_of(left.union(right)) == in_order(a + b)
  expect members_of(left.within(right)) == in_order(a.filter(member => b.has(member)))
  expect members_of(left.without(right)) == in_order(a.filter(member => not b.has(member)))
}

test "every lane has a bit of its own" {
  lane = each(0..lane_count)
  expect members_of(lanes_of([lane])) == [lane]
}

test "a list has a set's lanes in order, and keeps those that it's told to" (
  a: List<Lane>,
  b: List<Lane>,
) {
  var list = LaneList.new()
  for members in [a, List<Lane>.filled_by(lane_count, lane => lane), b] {
    list.set(lanes_of(members))
    expect list.all() == in_order(members)
  }

  list.retain(lane => lane % 2 == 0)
  expect list.all() == in_order(b).filter(lane => lane % 2 == 0)
}
