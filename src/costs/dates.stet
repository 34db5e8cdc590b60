// Compares a site whose offers have one date each with one where a few have a second.

import hotelsearch { Builder, Change, Group, Hotel, Index, Offer, Query, search }
import /share/workloads { numbered }
import ./large_sites { hotel_count, offer, priced, print_page, scatter }
import ./meter { Time }

pub data Dates {
  dates: Int where it >= 1 = 3000,
  widening: Bool,   // make the dates an any_of group, instead of a one_of
  on_hotels: Bool,  // put the second dates on one hotel in 100, instead of one offer in 1,000
  batched: Bool,    // add the second dates by batches, of ten each
}

// Says whether the second dates at most double the peak memory, and the time for a page.
pub fn Dates.compare(self) -> Bool {
  plain = Site { options: self, dates: numbered("date", @dates), has_seconds: false }
  mixed = Site { ..plain, has_seconds: true }

  // The peak never falls, so the site that should be smaller goes first.
  plain.print_pages("without", plain.index())
  plain_peak = meter.peak_megabytes()
  mixed_index = mixed.index()
  mixed.print_pages("with", mixed_index)
  mixed_peak = meter.peak_megabytes()

  plain_index = plain.index()
  var plain_times = List<Time>(), mixed_times = List<Time>()
  for _ in 0..5 {
    plain_times.push(@time_page(plain_index))
    mixed_times.push(@time_page(mixed_index))
  }

  (plain_time, mixed_time) = (meter.best(plain_times), meter.best(mixed_times))
  Log.line("without second dates: {plain_peak} MB, and a page in {plain_time}")
  Log.line("with them: {mixed_peak} MB, and a page in {mixed_time}")
  mixed_peak <= 2 * plain_peak and mixed_time.processor <= plain_time.processor * 2
}

fn Dates.time_page(self, index: Index) -> Time {
  meter.time(1 + 15_000 / @dates, () => {
    if search(index, priced(2000, 9000)).total == 0 { panic("some offers have those prices") }
  })
}

data Site {
  options: Dates,
  cities: List<Text> = numbered("city", 4000),
  dates: List<Text>,
  has_seconds: Bool,
}

fn Site.print_pages(self, label: Str, index: Index) {
  any_price = Query { order: :lowest_price }
  print_page("{label}, in range", index, priced(2000, 9000), @dates)
  print_page("{label}, any price", index, any_price, @dates)
  print_page("{label}, date 1", index, Query { ..any_price, chosen: [@date(1)] }, @dates)
}

fn Site.index(self) -> Index {
  if not @options.batched { return @build() }

  var index = Site { ..self, has_seconds: false }.build()
  step = if @options.on_hotels { 100 } else { 10 }
  for hotels in List.filled_by(hotel_count / step, k => k * step).chunks(10) {
    index = index.apply(hotels.flat_map(id => @rewrite(id)))
  }

  index
}

// Gives a hotel, or its first offer, the filters that it has on this site.
fn Site.rewrite(self, id: Int) -> List<Change> {
  if @options.on_hotels { return [:replace_hotel(Hotel { id }, @of_hotel(id))] }
  [:remove_offer(id, 100 * id), :add_offer(offer(100 * id), @of_offer(100 * id))]
}

fn Site.build(self) -> Index {
  var builder = Builder.new([
    Group { kind: :one_of, filters: @cities },
    Group { kind: if @options.widening { :any_of } else { :one_of }, filters: @dates },
  ])

  for id in 0..hotel_count {
    builder.add_hotel(Hotel { id }, @of_hotel(id))
    for n in 100 * id..100 * id + 100 { builder.add_offer(offer(n), @of_offer(n)) }
  }

  builder.finish()
}

fn Site.of_hotel(self, id: Int) -> List<Text> {
  var names: List<Text> = [@cities[id % @cities.size]]
  if @has_seconds and @options.on_hotels and id % 100 == 0 { names.push(@date(scatter(id))) }
  names
}

fn Site.of_offer(self, n: Int) -> List<Text> {
  var names: List<Text> = [@date(scatter(n))]
  if @has_seconds and not @options.on_hotels and n % 1000 == 0 { names.push(@date(scatter(n) + 1)) }
  names
}

fn Site.date(self, n: Int) -> Str { @dates[n % @dates.size] }
