// Searches a few Lisbon hotels for breakfast, and prints each page and the filters' counts.

import hotelsearch { Builder, Group, Hotel, Index, Offer, Query, search }

const names: List<Text> = ["Sol Baixa", "Sol Belém", "Sol Chiado", "Casa Alfama", "Tejo Palace"]
const sol_chain = 1

fn lisbon() -> Index {
  var builder = Builder.new([
    Group { kind: :any_of, filters: ["3 stars", "4 stars", "5 stars"] },
    Group { kind: :all_of, filters: ["pool", "breakfast", "refundable"] },
  ])

  builder.add_hotel(Hotel { id: 0, chain: sol_chain }, ["3 stars"])
  builder.add_hotel(Hotel { id: 1, chain: sol_chain }, ["3 stars", "pool"])
  builder.add_hotel(Hotel { id: 2, chain: sol_chain }, ["4 stars"])
  builder.add_hotel(Hotel { id: 3 }, ["3 stars", "breakfast"])  // Every room here has breakfast.
  builder.add_hotel(Hotel { id: 4 }, ["5 stars", "pool"])

  builder.add_offer(Offer { id: 100, hotel: 0, price: 60 })
  builder.add_offer(Offer { id: 101, hotel: 0, price: 75 }, ["breakfast"])
  builder.add_offer(Offer { id: 102, hotel: 0, price: 90 }, ["breakfast", "refundable"])
  builder.add_offer(Offer { id: 103, hotel: 1, price: 80 }, ["breakfast"])
  builder.add_offer(Offer { id: 104, hotel: 2, price: 85 }, ["breakfast", "refundable"])
  builder.add_offer(Offer { id: 105, hotel: 3, price: 110 })
  builder.add_offer(Offer { id: 106, hotel: 4, price: 240 }, ["refundable"])
  builder.add_offer(Offer { id: 107, hotel: 4, price: 280 }, ["breakfast"])
  builder.finish()
}

fn main() {
  index = lisbon()
  var query = Query { chosen: ["breakfast"], order: :lowest_price, page_size: 3, chain_limit: 2 }

  first = search(index, query)
  Console.print("{first.total} hotels have breakfast. Choosing another filter would leave:")
  for filter in ["3 stars", "4 stars", "5 stars", "pool", "refundable"] {
    Console.print("  {filter} ({first.count(filter)})")
  }

  // Sol Chiado is the third cheapest, but its chain is full, so it waits for the second page.
  var number = 1
  loop {
    page = search(index, query)
    Console.print("Page {number}")
    for hit in page.hits { Console.print("  {names[hit.hotel.id]}, from €{hit.price}") }
    query.after = page.next else break
    number += 1
  }
}
