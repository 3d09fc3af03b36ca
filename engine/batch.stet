// The front of a queue: a few thousand messages that were sorted together, and a small heap of
// *latecomers* that have been added among them since.
import sorted
import ./event { Envelope, Stamp, Time }
import ./pool { Chain, Pool }

pub const max_capacity = 1 << 13
pub type BatchCapacity = Int where 16 <= it <= max_capacity

const lookahead = 8

// An insertion sort alone is quicker for this many.
const few = 8

pub type Batch<Message: Plain> {
  pub readonly capacity: BatchCapacity,
  items: List<Envelope<Message>>,  // Those from `next` up to `end` are waiting, in order.
  next: Size = 0,
  end: Size = 0,
  latecomers: List<Envelope<Message>>,
  late_count: Size = 0,
  slots: List<u16>,  // Scratch space for sorting.
  slot_ends: List<u16>,
  // A message belongs here if it's before this, which is the last of `items` while there are any.
  pub readonly boundary: Stamp = Stamp.first(),
}

pub fn Batch.new(capacity: BatchCapacity, filler: Envelope<Message>) -> Batch<Message> {
  Batch {
    capacity,
    items: List.filled(capacity + lookahead, filler),
    latecomers: List.filled(capacity / 16, filler),
    slots: List.filled(capacity, 0),
    slot_ends: List.filled(2 * capacity, 0),
  }
}

// A latecomer is always before the last item, so there are none without items.
pub inline fn Batch.is_empty(self) -> Bool { @next == @end }

pub inline fn Batch.first(self) -> read Envelope<Message> {
  if @is_latecomer_first() { @latecomers[0] } else { @items[@next] }
}

pub inline fn Batch.take_first(edit self) -> Envelope<Message> {
  if @is_latecomer_first() {
    latecomer = copy @latecomers[0]
    @remove_latecomer(0)
    return latecomer
  }

  @next += 1
  @items[@next - 1]
}

// A guess at a process that will be needed soon, so that its state can be fetched in time.
pub inline fn Batch.upcoming(self) -> u32 { @items[@next + lookahead - 1].to }

pub inline fn Batch.holds(self, stamp: Stamp) -> Bool {
  not @is_empty() and not @boundary.is_before(stamp)
}

// A message that one of its events sends for this time or later is sure not to belong in it.
pub inline fn Batch.horizon(self) -> Time {
  first = @first().stamp
  is_one_depth = first.time == @boundary.time and first.depth == @boundary.depth
  if is_one_depth { 0 } else { @boundary.time + 1 }
}

pub inline fn Batch.has_room(self) -> Bool { @late_count < @latecomers.size }

pub fn Batch.insert(edit self, envelope: Envelope<Message>) {
  require @has_room(), @holds(envelope.stamp)

  @late_count += 1
  @sift_up(@late_count - 1, envelope)
}

// Removes the message that has this stamp, and returns false if there's none. It can't remove the
// last item.
pub fn Batch.remove(edit self, stamp: Stamp) -> Bool {
  require stamp.is_before(@boundary)

  before = @items[@next..@end].partition_point(each => each.stamp.is_before(stamp))
  if @items[@next + before].stamp == stamp {
    @items.copy_items(@next, @next + 1, before)
    @next += 1
    return true
  }

  at = @latecomers[..@late_count].find_where(each => each.stamp == stamp) else return false
  @remove_latecomer(at)
  true
}

// Gives up all of its messages.
pub inline fn Batch.drain(edit self, visit: fn(Envelope<Message>)) {
  for envelope in @latecomers[..@late_count] { visit(envelope) }
  for envelope in @items[@next..@end] { visit(envelope) }
  (@next, @late_count) = (@end, 0)
}

// Sorts a copy of a chain's messages into an empty batch.
pub fn Batch.load(edit self, pool: Pool<Message>, chain: Chain) {
  require @is_empty(), 0 < chain.size <= @capacity

  edit items = @items[..chain.size]
  if items.size <= few {
    var at = items.size
    pool.each(chain, envelope => {
      at -= 1
      items[at] = envelope
    })
  } else {
    spread(pool, chain, edit items, edit @slots[..items.size], edit @slot_ends[..2 * items.size])
  }

  finish_sorting(edit items)
  @boundary = items[items.size - 1].stamp
  (@next, @end) = (0, chain.size)
}

// The least and the greatest of some numbers.
data Range { low: Int = Int.max_value(), high: Int = 0 }

inline fn Range.include(edit self, n: Int) { (@low, @high) = (min(@low, n), max(@high, n)) }

inline fn Range.size(self) -> u64 { u64(@high - @low) + 1 }

const fraction_bits = 49

// Copies a chain into `items`, nearly in order. It's a counting sort, by where each stamp lies in
// the range of them all. There are two slots for each message, so few have to share one.
fn spread<Message: Plain>(
  pool: Pool<Message>,
  chain: Chain,
  edit items: [Envelope<Message>],
  edit slots: [u16],
  edit slot_ends: [u16],
) {
  var times = Range {}, depths = Range {}, origins = Range {}
  pool.each(chain, envelope => {
    times.include(envelope.stamp.time)
    depths.include(envelope.stamp.depth)
    origins.include(envelope.stamp.origin)
  })

  per_time = (u64(slot_ends.size) << fraction_bits) / times.size()
  per_depth = per_time / depths.size()
  per_origin = per_depth / origins.size()

  slot_ends.fill(0)
  var at = 0
  pool.each(chain, envelope => {
    stamp = envelope.stamp
    place = u64(stamp.time - times.low) * per_time
      + u64(stamp.depth - depths.low) * per_depth
      + u64(stamp.origin - origins.low) * per_origin
    slot = u16(place >> fraction_bits)
    slot_ends[slot] += 1
    slots[at] = slot
    at += 1
  })

  var total = 0
  for edit end in slot_ends {
    total += end
    end = u16(total)
  }

  at = 0
  pool.each(chain, envelope => {
    edit end = slot_ends[slots[at]]
    end -= 1
    items[end] = envelope
    at += 1
  })
}

// This is an insertion sort, which gives way to a general one if the items are far from in order.
fn finish_sorting<Message: Plain>(edit items: [Envelope<Message>]) {
  var moves_left = 8 * items.size
  for i in 1..items.size {
    if not items[i].stamp.is_before(items[i - 1].stamp) { continue }
    item = copy items[i]
    var at = i
    loop {
      items[at] = items[at - 1]
      at -= 1
      if at == 0 or not item.stamp.is_before(items[at - 1].stamp) { break }
    }

    items[at] = item
    moves_left -= i - at
    if moves_left < 0 {
      sorted.sort_unstable(edit items, (a, b) => a.stamp.is_before(b.stamp))
      return
    }
  }
}

inline fn Batch.is_latecomer_first(self) -> Bool {
  @late_count > 0 and @latecomers[0].stamp.is_before(@items[@next].stamp)
}

// Sinks the gap to the bottom of the heap, and fills it with the last latecomer.
fn Batch.remove_latecomer(edit self, at: Size) {
  @late_count -= 1
  if at == @late_count { return }

  var gap = at
  while 2 * gap + 1 < @late_count {
    left = 2 * gap + 1
    right = min(left + 1, @late_count - 1)
    child = left + Int(@latecomers[right].stamp.is_before(@latecomers[left].stamp))
    @latecomers[gap] = @latecomers[child]
    gap = child
  }

  @sift_up(gap, copy @latecomers[@late_count])
}

inline fn Batch.sift_up(edit self, from: Size, envelope: Envelope<Message>) {
  var gap = from
  while gap > 0 and envelope.stamp.is_before(@latecomers[(gap - 1) / 2].stamp) {
    @latecomers[gap] = @latecomers[(gap - 1) / 2]
    gap = (gap - 1) / 2
  }

  @latecomers[gap] = envelope
}
