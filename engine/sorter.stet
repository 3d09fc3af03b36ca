// Sorts a chain of messages. A counting sort, by where each stamp lies in the range of them all,
// gets them nearly in order, and an insertion sort settles the few that share a slot.
import sorted
import ./event { Envelope, Stamp }
import ./pool { Chain, Pool }
import ./scale { Bounds, Range, Scale }

pub const max_capacity = 1 << 13
pub type SorterCapacity = Int where 16 <= it <= max_capacity

// An insertion sort alone is quicker for this many.
const few = 8

// So few messages have to share a slot.
const slots_per_message = 4

const each_quarter: u64 = 0x0001_0001_0001_0001

// A message's slot, and how many of the later ones in its chain are there too.
data Place { slot: u16, later: u16 }

pub type Sorter {
  places: List<Place>,  // For each message.
  ends: List<u8>,       // A u16 for each slot. They're bytes so that four can be read as one word.
  unsettled: List<u16>,
}

pub fn Sorter.new(capacity: SorterCapacity) -> Sorter {
  Sorter {
    places: List.filled(capacity, Place { slot: 0, later: 0 }),
    ends: List.filled(2 * slots_per_message * capacity, 0),
    unsettled: List.filled(capacity, 0),
  }
}

pub simd fn Sorter.sort<Message: Plain>(
  edit self,
  pool: Pool<Message>,
  chain: Chain,
  bounds: Bounds?,
  edit items: [Envelope<Message>],
) {
  if items.size <= few {
    pool.each_page(chain, false, (_, page) => items.copy_from(page))
    for at in reverse 0..items.size - 1 { _ = settle(edit items, at) }
    return
  }

  edit places = @places[..items.size]
  edit ends = @ends[..2 * slots_per_message * items.size]
  count(pool, chain, bounds else measure(pool, chain), edit places, edit ends)
  add_up(edit ends)
  unsettled_count = scatter(pool, chain, places, ends, edit items, edit @unsettled)
  finish(edit items, @unsettled[..unsettled_count])
}

fn measure<Message: Plain>(pool: Pool<Message>, chain: Chain) -> Bounds {
  var times = Range {}, depths = Range {}, origins = Range {}
  pool.each_page(
    chain,
    true,
    (_, page) => for envelope in page {
      times.include(envelope.stamp.time)
      depths.include(envelope.stamp.depth())
      origins.include(envelope.stamp.origin())
    },
  )

  Bounds { times, depths, origins }
}

// Finds each message's place, and counts those in each slot.
simd fn count<Message: Plain>(
  pool: Pool<Message>,
  chain: Chain,
  bounds: Bounds,
  edit places: [Place],
  edit ends: [u8],
) {
  scale = Scale.new(bounds, ends.size / 2)
  ends.fill(0)
  pool.each_page(chain, true, (start, page) => {
    edit page_places = places[start..start + page.size]
    for i, envelope in reverse page {
      slot = scale.slot(envelope.stamp)
      later = ends.load_le16(2 * Int(slot))
      page_places[i] = Place { slot, later }
      ends.store_le16(2 * Int(slot), later + 1)
    }
  })
}

// Turns counts into running totals, four at a time.
fn add_up(edit ends: [u8]) {
  var total: u64 = 0
  for word in 0..ends.size / 8 {
    sums = ends.load_le64(8 * word) *% each_quarter
    ends.store_le64(8 * word, sums +% total *% each_quarter)
    total +%= sums >> 48
  }
}

// Puts each message in its slot, where they stay in the order that they were sent. It lists the
// positions of all but the last in each slot, from back to front, and returns how many those are.
simd fn scatter<Message: Plain>(
  pool: Pool<Message>,
  chain: Chain,
  places: [Place],
  ends: [u8],
  edit items: [Envelope<Message>],
  edit unsettled: [u16],
) -> Size {
  var unsettled_count = 0
  pool.each_page(chain, false, (start, page) => {
    page_places = places[start..start + page.size]
    for i, envelope in reverse page {
      Place { slot, later } = page_places[i]
      at = Int(ends.load_le16(2 * Int(slot))) - 1 - later
      items.prefetch(at)  // Stores wait for each other, and fetches don't.
      items[at] = envelope
      unsettled[unsettled_count] = u16(at)
      unsettled_count += Int(later > 0)
    }
  })

  unsettled_count
}

// This is an insertion sort, which gives way to a general one if the items are far from in order.
simd fn finish<Message: Plain>(edit items: [Envelope<Message>], unsettled: [u16]) {
  var moves_left = 8 * items.size
  for at in unsettled {
    moves_left -= settle(edit items, at)
    if moves_left < 0 {
      sorted.sort_unstable(edit items, (a, b) => a.stamp.is_before(b.stamp))
      return
    }
  }
}

// Moves an item past the earlier ones that follow it, and returns how many there were.
inline fn settle<Message: Plain>(edit items: [Envelope<Message>], from: Int) -> Int {
  if not items[from + 1].stamp.is_before(items[from].stamp) { return 0 }

  item = copy items[from]
  var at = from
  loop {
    items[at] = items[at + 1]
    at += 1
    if at + 1 == items.size or not items[at + 1].stamp.is_before(item.stamp) { break }
  }

  items[at] = item
  at - from
}
