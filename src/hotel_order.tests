import ./index { Builder, Offer }
import ./layout { Layout }
import ./shard { Hotel }

fn shards_of_one_hotel(offers_per_hotel: Size) -> List<Frozen<Shard>> {
  var builder = Builder.new([])
  builder.add_hotel(Hotel { id: 1 })
  for price in [50, 60] { builder.add_offer(Offer { id: price, hotel: 1, price }) }
  builder.finish(Layout { hotels_per_shard: 1, offers_per_hotel }).shards
}

fn passes(shards: [Frozen<Shard>]) -> Bool { check_hotels(shards, shards.map(_ => Lanes.empty())) }

test "a hotel may be in two lanes only if it's split, with its cheaper offers first" {
  (split, whole) = (shards_of_one_hotel(1), shards_of_one_hotel(2))
  expect split.size == 2 and passes(split) and passes(whole)
  expect not passes(split.reversed())
  expect not passes(whole + whole)
  expect not passes(whole + split[1..]) and not passes(split[..1] + whole)
}

test "but it may be in any number of retired ones" {
  whole = shards_of_one_hotel(2)
  (kept, retired) = (Lanes.empty(), Lanes.only(0))
  expect check_hotels(whole + whole + whole, [retired, kept, retired])
  expect not check_hotels(whole + whole + whole, [kept, retired, kept])
}
