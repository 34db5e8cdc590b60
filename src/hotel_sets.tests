import ./lane_helpers { lanes_of }

test "sets give back, and count, the hotels that were added" (
  members: List<List<Lane>>,
  among: List<Lane>,
) {
  var sets = HotelSets.new()
  for filter, hotels in members { sets.add(Filter(filter), lanes_of(hotels)) }

  for filter, hotels in members {
    expect sets.with_any([Filter(filter)]) == lanes_of(hotels)
    expect sets.with_any([0, Filter(filter)]) == lanes_of(hotels + members[0])
  }

  expect sets.with_any([Filter(members.size)]).is_empty()

  var counts = List.filled(members.size, 0)
  sets.count(lanes_of(among), edit counts)
  expect counts == members.map(hotels => Set.of(hotels).count(lane => among.has(lane)))
}

test "sets visit each filter of just the hotels that are asked for, once" (
  members: List<List<Lane>>,
) {
  var sets = HotelSets.new(), wanted = Set<(Int, Int)>(), visited = List<(Int, Int)>()
  among = List<Lane>.filled_by(512, k => 2 * k)
  for filter, hotels in members {
    sets.add(Filter(filter), lanes_of(hotels))
    for lane in hotels.filter(each => each % 2 == 0) { wanted.add((lane, filter)) }
  }

  sets.each_filter(lanes_of(among), (lane, filter) => visited.push((lane, filter)))
  expect visited.sorted() == wanted.keys().sorted()
}

test "sets are within just the spans that have all their filters" {
  var sets = HotelSets.new()
  for filter in [3, 5] {
    sets.add(Filter(filter), lanes_of(List<Lane>.filled_by(each(1, 16), k => 64 * k)))
  }

  (start, end) = (Filter(each(2..5)), Filter(each(5..8)))
  expect sets.is_within(Span { number: 0, kind: :all_of, start, end }) == (start <= 3 and end > 5)
}
