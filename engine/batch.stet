// The front of a queue: a few thousand messages that were sorted together, and a small heap of
// *latecomers* that have been added among them since.
import ./event { Envelope, Stamp }
import ./pool { Chain, Pool }
import ./scale { Bounds }
import ./sorter { Sorter, SorterCapacity }

// The most events in a burst. This many messages still fit in the fastest cache.
pub const max_burst = 192

// A burst skips its bookkeeping for an event that sends the usual count of messages, which is 1. If
// even those need it, the usual count is this instead. No event matches it, so one comparison does
// for both cases.
pub const no_usual_count = -1

// How many events ahead a process's state is fetched.
const fetch_ahead = 8

pub type Batch<Message: Plain> {
  pub readonly capacity: SorterCapacity,
  // The heap is at the start, and the sorted messages are from `next` up to `end`.
  items: List<Envelope<Message>>,
  late_count: Int = 0,
  next: Int = 0,
  end: Int = 0,
  sorter: Sorter,
  // The last of the sorted messages, while there are any. All the latecomers are before it.
  pub readonly boundary: Stamp = Stamp.first(),
}

// Events that can be handled one after another, with no need to look at the queue in between.
pub data Burst<Message: Plain> {
  events: [Envelope<Message>],
  upcoming: [Envelope<Message>],  // For each, a guess at an event that comes a little later.
  fence: i128,  // It ends at the first event whose stamp's prefix is this or more, but not at once.
  horizon: Int,  // It also ends once an event has sent a message for this time or earlier.
}

pub fn Batch.new(capacity: SorterCapacity, filler: Envelope<Message>) -> Batch<Message> {
  items = List.filled(headroom(capacity) + capacity + fetch_ahead, filler)
  Batch { capacity, items, sorter: Sorter.new(capacity) }
}

fn headroom(capacity: SorterCapacity) -> Size { capacity / 16 }

pub inline fn Batch.is_empty(self) -> Bool { @next == @end }

pub inline fn Batch.first(self) -> read Envelope<Message> {
  @items[if @is_latecomer_first() { 0 } else { @next }]
}

// Puts the first message among the sorted ones, as `burst` and `skip` require.
pub inline fn Batch.settle(edit self) {
  if @is_latecomer_first() {
    first = copy @items[0]
    @remove_latecomer(0)
    @next -= 1
    @items[@next] = first
  }
}

// Returns up to `most` events, starting with the first.
pub inline fn Batch.burst(self, most: Int) -> Burst<Message> {
  spec head = @items[@next].stamp
  spec is_settled = @late_count == 0 or head.is_before(@items[0].stamp)

  claim identical(result.events, @items[@next..@next + result.events.size])
  claim if most > 0 and @next < @end { result.events.size <= min(most, @end - @next) }

  // It stops before the first latecomer, but always has its first event.
  claim if @late_count > 0 and is_settled {
    every event in result.events {
      if event.stamp.prefix() < result.fence { event.stamp.is_before(@items[0].stamp) }
    }
  }

  claim if is_settled and most > 0 and @next < @end and head.time < Int.max_value() {
    result.events.size > 0 and head.prefix() < result.fence
  }

  // A message that its events send, and that doesn't end it, comes after the whole batch.
  claim every sent: Stamp {
    if (head.time, head.depth()) < (sent.time, sent.depth()) and sent.time > result.horizon {
      @boundary.is_before(sent)
    }
  }

  first = @items[@next].stamp
  var count = min(most, @end - @next), fence = Stamp.last().prefix()
  if @late_count > 0 {
    fence = @items[0].stamp.prefix()
    if fence == first.prefix() { (count, fence) = (1, fence + 1) }
  }

  // Events of one instant and depth can only send what comes after them all.
  is_one_depth = first.time == @boundary.time and first.depth() == @boundary.depth()
  Burst {
    events: @items[@next..@next + count],
    upcoming: @items[@next + fetch_ahead..@next + fetch_ahead + count],
    fence,
    horizon: if is_one_depth { -1 } else { @boundary.time },
  }
}

// Removes the first `count` events of a burst.
pub inline fn Batch.skip(edit self, count: Int) { @next += count }

pub inline fn Batch.holds(self, stamp: Stamp) -> Bool {
  not @is_empty() and not @boundary.is_before(stamp)
}

// How many of the sorted messages are before `stamp`.
pub fn Batch.count_before(self, stamp: Stamp) -> Size {
  @items[@next..@end].partition_point(each => each.stamp.is_before(stamp))
}

pub inline fn Batch.has_room(self) -> Bool { @late_count < @next }

pub fn Batch.insert(edit self, envelope: Envelope<Message>) {
  require @has_room()

  @late_count += 1
  @sift_up(@late_count - 1, envelope)
}

// Removes the message that has this stamp, and returns false if there's none. It can't remove the
// one at the boundary.
pub fn Batch.remove(edit self, stamp: Stamp) -> Bool {
  require stamp.is_before(@boundary)

  before = @count_before(stamp)
  if @items[@next + before].stamp == stamp {
    @items.copy_items(@next, @next + 1, before)
    @next += 1
    return true
  }

  at = @items[..@late_count].find_where(each => each.stamp == stamp) else return false
  @remove_latecomer(at)
  true
}

// Gives up all of its messages.
pub inline fn Batch.drain(edit self, visit: fn(Envelope<Message>)) {
  for envelope in @items[..@late_count] { visit(envelope) }
  for envelope in @items[@next..@end] { visit(envelope) }
  (@next, @late_count) = (@end, 0)
}

// Sorts a copy of a chain's messages into an empty batch. That's quicker if `bounds` are known.
pub fn Batch.load(edit self, pool: Pool<Message>, chain: Chain, bounds: Bounds?) {
  require @is_empty(), 0 < chain.size() <= @capacity

  @next = headroom(@capacity)
  @end = @next + chain.size()
  @sorter.sort(pool, chain, bounds, edit @items[@next..@end])
  @boundary = @items[@end - 1].stamp
}

inline fn Batch.is_latecomer_first(self) -> Bool {
  @late_count > 0 and @items[0].stamp.is_before(@items[@next].stamp)
}

// Sinks the gap to the bottom of the heap, and fills it with the last latecomer.
fn Batch.remove_latecomer(edit self, at: Size) {
  @late_count -= 1
  if at == @late_count { return }

  var gap = at
  while 2 * gap + 1 < @late_count {
    left = 2 * gap + 1
    right = min(left + 1, @late_count - 1)
    child = left + Int(@items[right].stamp.is_before(@items[left].stamp))
    @items[gap] = @items[child]
    gap = child
  }

  @sift_up(gap, copy @items[@late_count])
}

inline fn Batch.sift_up(edit self, from: Size, envelope: Envelope<Message>) {
  var gap = from
  while gap > 0 and envelope.stamp.is_before(@items[(gap - 1) / 2].stamp) {
    @items[gap] = @items[(gap - 1) / 2]
    gap = (gap - 1) / 2
  }

  @items[gap] = envelope
}
