import ./index { Builder, Offer }
import ./packing { Layout }
import ./shard { Hotel }

fn shards_of_one_hotel(offers_per_hotel: Size) -> List<Shard> {
  var builder = Builder.new([])
  builder.add_hotel(Hotel { id: 1 })
  for price in [50, 60] { builder.add_offer(Offer { id: price, hotel: 1, price }) }
  builder.finish(Layout { hotels_per_shard: 1, offers_per_hotel }).shards
}

test "a hotel may be in two lanes only if it's split, with its cheaper offers first" {
  (split, whole) = (shards_of_one_hotel(1), shards_of_one_hotel(2))
  expect split.size == 2 and check_hotels(split) and check_hotels(whole)
  expect not check_hotels(split.reversed())
  expect not check_hotels(whole + whole)
  expect not check_hotels(whole + split[1..]) and not check_hotels(split[..1] + whole)
}
