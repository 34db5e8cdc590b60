// Compares batches with building afresh, on a site whose hotels have many of thousands of filters.

import hotelsearch { Builder, Group, Hotel, Index, Kind, PriceRange }
import random
import /share/workloads { Percent, large_batch, numbered, ordinary_batch }
import ./large_sites { hotel_count, offer, offer_starts, priced, print_page, scatter }
import ./meter

pub data Landmarks {
  landmarks: Int where it >= 1 = 20_000,
  per_hotel: Size = 50,
  widening: Bool,         // make the landmarks an any_of group, instead of an all_of
  on_offers: Bool,        // give one offer in 10,000 a landmark too
  percent: Percent = 10,  // the share of hotels that the large batch reprices
}

// Says whether the large batch is faster than building afresh, and an ordinary one ten times so.
pub fn Landmarks.compare(self) -> Bool {
  names = numbered("landmark", @landmarks)
  by_hotel = List.filled_by(hotel_count, id => {
    List<Text>.filled_by(@per_hotel, k => names[scatter(@per_hotel * id + k) % names.size])
  })

  first = @build(names, by_hotel)
  afresh = meter.time(3, () => { _ = @build(names, by_hotel) })

  starts = offer_starts()
  changes = large_batch(starts, @percent)
  large = meter.time(3, () => { _ = first.apply(changes) })
  print_page("new", first.apply(changes), priced(0, 500), names)
  print_page("old", first, priced(0, 500), names)

  var index = first, rng = random.new(1)
  ordinary = meter.time(200, () => {
    index = index.apply(ordinary_batch(edit rng, starts, PriceRange { max: 8999 }))
  })

  Log.line("building afresh: {afresh}")
  Log.line("repricing {@percent}% of the hotels: {large}")
  Log.line("an ordinary batch: {ordinary}")
  large.processor < afresh.processor and ordinary.processor * 10 < afresh.processor
}

fn Landmarks.build(self, names: [Text], by_hotel: [List<Text>]) -> Index {
  kind: Kind = if @widening { :any_of } else { :all_of }
  var builder = Builder.new([Group { kind, filters: names }])
  for id, filters in by_hotel {
    builder.add_hotel(Hotel { id }, filters)
    for n in 100 * id..100 * id + 100 {
      own = if @on_offers and n % 10_000 == 0 { names[scatter(n) % names.size..][..1] } else { [] }
      builder.add_offer(offer(n), own)
    }
  }

  builder.finish()
}
