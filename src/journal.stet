// Holds offers, in about eight bytes each, from when they're added until they're packed into
// shards.
//
// A run is some offers that were added to one hotel in a row. It starts with a bookmark for that
// hotel's run before it, and ends with a zero byte. Each offer in it has four parts:
// - A byte with the widths of the next two parts, and the form of the last.
// - How far its id is from the one after the last offer's.
// - Its price.
// - A byte of shorthand for each filter, or failing that each one's number, and then `no_filter`.

import ./catalog { Filter }
import ./loose { LooseOffer, LooseOffers }
import ./prices { Price }
import ./shorthand { count_codes }

// The pages are separate lists, so that none is copied as the journal grows.
pub type Journal {
  full_pages: List<List<u8>> = [],
  page: List<u8> = [],
  used: Size = 0,
  open_run: Bookmark = nowhere,
  next_id: Int = 0,
}

// Leads to one hotel's offers.
pub type Trail { pub readonly offer_count: Size = 0, latest_run: Bookmark = nowhere }

// Says where a run starts.
data Bookmark { page: u32, at: u32 }

// No run is here, since page 0 is the empty one that a journal starts with.
const nowhere = Bookmark { page: 0, at: 0 }

const bookmark_size = 8
const largest_page = 1 << 17
const no_filter = Filter.max_value()

// A form from 1 to 9 is one more than the number of bytes of shorthand.
const longhand = 15

// Each part but the first is written as eight bytes, and the next part overwrites the spare zeros.
const room_for_offer = 1 + 3 * 8 + 1

pub fn Journal.new() -> Journal { Journal {} }

pub fn Trail.new() -> Trail { Trail {} }

pub inline fn Journal.add(edit self, edit trail: Trail, id: Int, price: Price, codes: u64) {
  at = @begin_offer(edit trail, id, price, u8(1 + count_codes(codes)), room_for_offer)
  @page.store_le64(at, codes)
  @used = at + count_codes(codes)
}

pub fn Journal.add_longhand(
  edit self,
  edit trail: Trail,
  id: Int,
  price: Price,
  filters: [Filter],
) {
  size = 4 * (filters.size + 1)
  at = @begin_offer(edit trail, id, price, longhand, room_for_offer + size)
  for k, filter in filters { @page.store_le32(at + 4 * k, filter) }
  @page.store_le32(at + size - 4, no_filter)
  @used = at + size
}

// Writes all but an offer's filters, and returns where those go.
inline fn Journal.begin_offer(
  edit self,
  edit trail: Trail,
  id: Int,
  price: Price,
  form: u8,
  room: Size,
) -> Size {
  if trail.latest_run != @open_run or @page.size - @used < room { @start_run(edit trail, room) }
  trail.offer_count += 1

  size = write_head(edit @page[@used..@used + room_for_offer], Head { form, id, price }, @next_id)
  @next_id = id +% 1
  @used + size
}

// All of an offer but its filters.
data Head { form: u8, id: Int, price: Price }

// Returns the head's size in bytes.
inline fn write_head(edit bytes: [u8], head: Head, next_id: Int) -> Size {
  require bytes.size == room_for_offer, 1 <= head.form <= longhand

  // It can't be taken for the end of a run, and it reads back whatever is written after it.
  claim bytes[0] != 0
  claim every later: List<u8> {
    if later.size == room_for_offer and later[..result] == bytes[..result] {
      read_head(later, next_id) == (head, result)
    }
  }

  step = zigzag(head.id -% next_id)
  (id_width, price_width) = (width_of(step), width_of(u64(head.price)))
  bytes[0] = (head.form << 4) | (id_width << 2) | price_width
  bytes.store_le64(1, step)
  bytes.store_le64(1 + size_of(id_width), u64(head.price))
  size = 1 + size_of(id_width) + size_of(price_width)
  prove bytes[0] >> 4 == head.form
    and (bytes[0] >> 2) & 3 == id_width
    and bytes[0] & 3 == price_width
  prove next_id +% unzigzag(step) == head.id
  prove spells(bytes, 1, id_width, step)
    and spells(bytes, 1 + size_of(id_width), price_width, u64(head.price))
  prove every later: List<u8> {
    if later.size == room_for_offer and later[..size] == bytes[..size] {
      later[0] == bytes[0]
        and number_at(later, 1, id_width) == step
        and number_at(later, 1 + size_of(id_width), price_width) == head.price
    }
  } by {
    reads_back(later, 1, id_width, step)
    reads_back(later, 1 + size_of(id_width), price_width, u64(head.price))
  }

  size
}

// Returns a head and its size.
inline fn read_head(bytes: [u8], next_id: Int) -> (Head, Size) {
  require bytes.size == room_for_offer

  (form, id_width, price_width) = (bytes[0] >> 4, (bytes[0] >> 2) & 3, bytes[0] & 3)
  price_at = 1 + size_of(id_width)
  id = next_id +% unzigzag(number_at(bytes, 1, id_width))
  price = Int(number_at(bytes, price_at, price_width))
  (Head { form, id, price }, price_at + size_of(price_width))
}

fn Journal.start_run(edit self, edit trail: Trail, room: Size) {
  var at = @used + 1
  if @page.size - at < bookmark_size + room {
    size = max(min(16 * @page.size, largest_page), bookmark_size + room)
    @full_pages.push(replace(edit @page, List.filled(size, 0)))
    at = 0
  }

  @page.store_le32(at, trail.latest_run.page)
  @page.store_le32(at + 4, trail.latest_run.at)
  trail.latest_run = Bookmark { page: u32(@full_pages.size), at: u32(at) }
  (@open_run, @used, @next_id) = (trail.latest_run, at + bookmark_size, 0)
}

// Sets `loose` to a hotel's offers, in the order that they were added.
pub fn Journal.read(self, trail: Trail, edit loose: LooseOffers) {
  loose.offers.clear()
  loose.longhand.clear()
  var runs = List<[u8]>(), run = trail.latest_run
  while run != nowhere {
    page = @page_of(run)
    runs.push(page[run.at + bookmark_size..])
    run = Bookmark { page: page.load_le32(run.at), at: page.load_le32(run.at + 4) }
  }

  for bytes in reverse runs { read_run(bytes, edit loose) }
}

// Asks for the start of what `read` will need.
pub inline fn Journal.prefetch(self, trail: Trail) {
  page = @page_of(trail.latest_run)
  for line in 0..12 { page.prefetch(trail.latest_run.at + 64 * line) }
}

inline fn Journal.page_of(self, run: Bookmark) -> [u8] {
  if run.page < @full_pages.size { @full_pages[run.page] } else { @page }
}

inline fn read_run(bytes: [u8], edit loose: LooseOffers) {
  var at: Size = 0, next_id = 0
  while bytes[at] != 0 {
    offer = bytes[at..at + room_for_offer]
    (Head { form, id, price }, filters_at) = read_head(offer, next_id)
    (at, next_id) = (at + filters_at, id +% 1)

    if form != longhand {
      count = Int(form - 1)
      loose.offers.push(LooseOffer {
        id,
        price,
        codes: offer.load_le64(filters_at) & low_bytes[count],
      })

      at += count
      continue
    }

    longhand_start = loose.longhand.size
    while bytes.load_le32(at) != no_filter {
      loose.longhand.push(bytes.load_le32(at))
      at += 4
    }

    at += 4
    loose.offers.push(LooseOffer { id, price, longhand_start, longhand_end: loose.longhand.size })
  }
}

const low_bytes: List<u64> = List.filled_by(9, count => u64((i128(1) << (8 * count)) - 1))

// A number takes 0, 2, 4 or 8 bytes.
type ByteWidth = u8 where it < 4

const mask_of: [u64; 4] = [0, 0xffff, 0xffff_ffff, u64.max_value()]

inline fn size_of(width: ByteWidth) -> Size { (1 << Int(width)) & 14 }

inline fn width_of(number: u64) -> ByteWidth {
  u8(number > mask_of[0]) + u8(number > mask_of[1]) + u8(number > mask_of[2])
}

inline fn number_at(bytes: [u8], at: Size, width: ByteWidth) -> u64 {
  bytes.load_le64(at) & mask_of[width]
}

spec fn spells(bytes: [u8], at: Size, width: ByteWidth, number: u64) -> Bool {
  at + 8 <= bytes.size
    and number <= mask_of[width]
    and every k in at..at + size_of(width) { bytes[k] == u8.wrap(number >> (8 * (k - at))) }
}

proof fn reads_back(bytes: [u8], at: Size, width: ByteWidth, number: u64) {
  require spells(bytes, at, width, number)
  claim number_at(bytes, at, width) == number
}

// Makes a small number of a small difference in either direction.
inline fn zigzag(difference: Int) -> u64 {
  claim unzigzag(result) == difference

  u64.wrap((difference <<% 1) ^ (difference >> 63))
}

inline fn unzigzag(number: u64) -> Int { Int(number >> 1) ^ -Int(number & 1) }
