// Sorts a chain of messages. A counting sort, by where each stamp lies in the range of them all,
// gets them nearly in order, and an insertion sort does the rest.
import sorted
import ./event { Envelope }
import ./pool { Chain, Pool }

pub const max_capacity = 1 << 13
pub type SorterCapacity = Int where 16 <= it <= max_capacity

// An insertion sort alone is quicker for this many.
const few = 8

// So few messages have to share a slot.
const slots_per_message = 4

const fraction_bits = 48

// The least and the greatest of some numbers.
pub data Range { low: Int = Int.max_value(), high: Int = 0 }

inline fn Range.include(edit self, n: Int) { (@low, @high) = (min(@low, n), max(@high, n)) }

inline fn Range.size(self) -> u64 { u64(@high - @low) + 1 }

// The range of some stamps. A few may be deeper than it says, which only costs time.
pub data Bounds { times: Range, depths: Range, origins: Range }

pub type Sorter {
  slots: List<u16>,  // For each message.
  ends: List<u8>,    // A u16 for each slot. They're bytes so that four can be read as one word.
}

pub fn Sorter.new(capacity: SorterCapacity) -> Sorter {
  Sorter { slots: List.filled(capacity, 0), ends: List.filled(2 * slots_per_message * capacity, 0) }
}

pub simd fn Sorter.sort<Message: Plain>(
  edit self,
  pool: Pool<Message>,
  chain: Chain,
  bounds: Bounds?,
  edit items: [Envelope<Message>],
) {
  if items.size <= few {
    pool.each_page(chain, false, (_, page) => items.copy_from(page))
  } else {
    edit slots = @slots[..items.size]
    edit ends = @ends[..2 * slots_per_message * items.size]
    count(pool, chain, bounds else measure(pool, chain), edit slots, edit ends)
    add_up(edit ends)
    scatter(pool, chain, slots, edit ends, edit items)
  }

  finish(edit items)
}

fn measure<Message: Plain>(pool: Pool<Message>, chain: Chain) -> Bounds {
  var times = Range {}, depths = Range {}, origins = Range {}
  pool.each_page(
    chain,
    true,
    (_, page) => for envelope in page {
      times.include(envelope.stamp.time)
      depths.include(envelope.stamp.depth())
      origins.include(envelope.stamp.origin())
    },
  )

  Bounds { times, depths, origins }
}

// Finds each message's slot, and counts those in each.
simd fn count<Message: Plain>(
  pool: Pool<Message>,
  chain: Chain,
  bounds: Bounds,
  edit slots: [u16],
  edit ends: [u8],
) {
  Bounds { times, depths, origins } = bounds
  per_time = (u64(ends.size / 2) << fraction_bits) / times.size()
  per_depth = per_time / depths.size()
  per_origin = per_depth / origins.size()

  // The products wrap around, but what's left after taking this away is less than 2^63.
  least =
    u64(times.low) *% per_time +% u64(depths.low) *% per_depth +% u64(origins.low) *% per_origin
  deepest = u32(depths.high)

  ends.fill(0)
  pool.each_page(chain, true, (start, page) => {
    edit page_slots = slots[start..start + page.size]
    for i, envelope in page {
      stamp = envelope.stamp
      place = u64(stamp.time) *% per_time
        +% u64(min(stamp.depth(), deepest)) *% per_depth
        +% u64(stamp.origin()) *% per_origin
        -% least
      slot = u16(place >> fraction_bits)
      page_slots[i] = slot
      ends.store_le16(2 * Int(slot), ends.load_le16(2 * Int(slot)) + 1)
    }
  })
}

// Turns counts into running totals, four at a time.
fn add_up(edit ends: [u8]) {
  var total: u64 = 0
  for word in 0..ends.size / 8 {
    totals = (ends.load_le64(8 * word) + total) *% 0x0001_0001_0001_0001
    ends.store_le64(8 * word, totals)
    total = totals >> 48
  }
}

// It goes backward, so that those in one slot stay in the order that they were sent.
simd fn scatter<Message: Plain>(
  pool: Pool<Message>,
  chain: Chain,
  slots: [u16],
  edit ends: [u8],
  edit items: [Envelope<Message>],
) {
  pool.each_page(chain, false, (start, page) => {
    page_slots = slots[start..start + page.size]
    for i, envelope in reverse page {
      at = ends.load_le16(2 * Int(page_slots[i])) - 1
      ends.store_le16(2 * Int(page_slots[i]), at)
      items[at] = envelope
    }
  })
}

// This is an insertion sort, which gives way to a general one if the items are far from in order.
simd fn finish<Message: Plain>(edit items: [Envelope<Message>]) {
  var moves_left = 8 * items.size
  var latest = items[0].stamp
  for i in 1..items.size {
    if not items[i].stamp.is_before(latest) {
      latest = items[i].stamp
      continue
    }

    item = copy items[i]
    var at = i
    loop {
      items[at] = items[at - 1]
      at -= 1
      if at == 0 or not item.stamp.is_before(items[at - 1].stamp) { break }
    }

    items[at] = item
    moves_left -= i - at
    if moves_left < 0 { break }
  }

  if moves_left < 0 {
    sorted.sort_unstable(edit items, (a, b) => a.stamp.is_before(b.stamp))
  }
}
