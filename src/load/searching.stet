// Times a run of visitors' searches, and prints a digest of all their answers.

import hotelsearch { Index, Page, search }
import random
import splitmix
import xxh
import ./site { Filters }

pub fn answer(searches: Size, filters: Filters, index: Index) {
  sidebar = filters.sidebar()
  everything = filters.groups().flat_map(group => group.filters)
  var rng = random.new(2), digest = Digest {}, pages = 0

  start = Clock.monotonic()
  for _ in 0..searches {
    var query = filters.query(edit rng)
    further_pages = if rng.below(5) == 0 { rng.between(1, 10) } else { 0 }
    for _ in 0..=further_pages {
      page = search(index, query)
      digest.add_page(page, if pages % 10 == 0 { everything } else { sidebar })
      pages += 1
      query.after = page.next else break
    }
  }

  Log.line("answered in {(Clock.monotonic() - start).ms()} ms")
  Console.print("{pages} pages, digest {digest.value.hex(16)}")
}

type Digest { value: u64 = 0 }

fn Digest.add(edit self, number: Int) {
  @value = (@value.rotate_left(5) ^ u64.wrap(number)) *% splitmix.increment
}

fn Digest.add_page(edit self, page: Page, names: [Text]) {
  for hit in page.hits {
    for number in [hit.hotel.id, hit.offer, hit.price] { @add(number) }
  }

  @add(page.total)
  for name in names { @add(page.count(name)) }
  if page.next is some(cursor) { @add(Int.wrap(xxh.xxh64(cursor))) }
}
