fn lanes_of(members: [Lane]) -> Lanes {
  var hotels = Lanes.empty()
  for lane in members { hotels.add(lane) }
  hotels
}

test "sets give back, and count, the hotels that were added" (
  members: List<List<Lane>>,
  among: List<Lane>,
) {
  var sets = HotelSets.new()
  for filter, hotels in members { sets.add(Filter(filter), lanes_of(hotels)) }

  for filter, hotels in members {
    expect sets.with_any([Filter(filter)]) == lanes_of(hotels)
    expect sets.with_any([0, Filter(filter)]) == lanes_of(hotels + members[0])
  }

  expect sets.with_any([Filter(members.size)]).is_empty()

  var counts = List.filled(members.size, 0)
  sets.count(lanes_of(among), edit counts)
  expect counts == members.map(hotels => Set.of(hotels).count(lane => among.has(lane)))
}
