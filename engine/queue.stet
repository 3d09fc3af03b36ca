// One worker's pending messages, in order.
//
// It's a calendar queue. Time is cut into *days*, which are dealt out in turn to a ring of buckets,
// and the length of a day is tuned so that a bucket has about one message. So a message is added,
// taken or found by its stamp in constant time. Each bucket is a treap, which keeps that to
// logarithmic time when many messages share an instant.
//
// The nodes live in pages that the queue only borrows, so that memory can follow the load from one
// worker to another.
import ./event { Envelope, Stamp }

pub const page_size = 64

// More buckets than this would miss the cache more often than they'd save a comparison.
const max_buckets = 1 << 18

const nowhere: u32 = 0xffff_ffff
const left = 0
const right = 1

// No node has a higher priority than its parent. A vacant one has priority 0, and its `parent` is
// the next vacant one.
data Node<Message: Plain> {
  envelope: Envelope<Message>,
  children: [u32; 2] = [nowhere, nowhere],
  parent: u32 = nowhere,
  priority: u32 = 0,
}

pub type Page<Message: Plain> { nodes: Box<[Node<Message>; page_size]> }

pub fn Page.new(filler: Envelope<Message>) -> Page<Message> {
  Page { nodes: Box.of([Node { envelope: filler }; page_size]) }
}

// The work that a queue has done since it was last tuned.
data Effort {
  operations: Int = 0,
  comparisons: Int = 0,   // These mount up if days are too long.
  skipped_days: Int = 0,  // These mount up if days are too short.
}

pub type Queue<Message: Plain> {
  pages: List<Page<Message>>,
  roots: List<u32>,  // One for each bucket. Their number is a power of two.
  day_bits: Int where 0 <= it <= 62 = 0,
  effort: Effort = Effort {},
  earliest: u32 = nowhere,
  vacant: u32 = nowhere,
  noise: u64 = 0,
  pub readonly size: Size = 0,
}

// Returns an empty queue, which has no room until it's given pages.
pub fn Queue.new(max_pages: Size, usual_size: Size) -> Queue<Message> {
  var pages = List<Page<Message>>(), buckets = 1
  pages.reserve(max_pages)
  while buckets < min(usual_size, max_buckets) { buckets *= 2 }
  Queue { pages, roots: List.filled(buckets, nowhere) }
}

pub fn Queue.page_count(self) -> Size { @pages.size }

pub inline fn Queue.first(self) -> Envelope<Message>? {
  if @earliest == nowhere { none } else { @node(@earliest).envelope }
}

pub fn Queue.insert(edit self, envelope: Envelope<Message>) {
  require @vacant != nowhere

  slot = @vacant
  @vacant = @node(slot).parent
  @noise = @noise *% 6364136223846793005 +% 1442695040888963407
  @node(slot) = Node { envelope, priority: u32(@noise >> 32) | 1 }
  @link(slot)
  if @size == 0 or envelope.stamp.is_before(@node(@earliest).envelope.stamp) { @earliest = slot }
  @size += 1
  @count_operation()
}

pub fn Queue.remove_first(edit self) {
  require @size > 0

  slot = @earliest
  day = @day_of(slot)
  @replace_child(@node(slot).parent, slot, @node(slot).children[right])
  @vacate(slot)
  @size -= 1
  @earliest = if @size == 0 { nowhere } else { @find_earliest(day) }
  @count_operation()
}

// Removes the message that has this stamp. Returns false if there's none.
pub fn Queue.remove(edit self, stamp: Stamp) -> Bool {
  var slot = @root(stamp.time >> @day_bits)
  while slot != nowhere and @node(slot).envelope.stamp != stamp {
    slot = @node(slot).children[Int(@node(slot).envelope.stamp.is_before(stamp))]
  }

  if slot == nowhere { return false }
  if slot == @earliest {
    @remove_first()
    return true
  }

  // The node sinks until it has at most one child, which then takes its place.
  loop {
    [a, b] = @node(slot).children
    if a == nowhere or b == nowhere {
      @replace_child(@node(slot).parent, slot, if a == nowhere { b } else { a })
      break
    }

    @rotate_up(if @node(a).priority > @node(b).priority { a } else { b })
  }

  @vacate(slot)
  @size -= 1
  true
}

// Takes pages from `spare` until it can hold `room` messages.
pub fn Queue.grow_to(edit self, room: Size, edit spare: List<Page<Message>>) {
  while @pages.size * page_size < room {
    start = @pages.size * page_size
    @pages.push(spare.pop() else panic("there are pages for all the buffers"))
    for slot in reverse start..start + page_size { @vacate(u32(slot)) }
  }
}

// Gives `spare` the pages that it doesn't need for `room` messages, after emptying them.
pub fn Queue.shrink_to(edit self, room: Size, edit spare: List<Page<Message>>) {
  require @size <= room

  keep = room.ceil_div(page_size)
  if keep >= @pages.size { return }

  limit = keep * page_size
  var next = replace(edit @vacant, nowhere)
  while next != nowhere {
    slot = replace(edit next, @node(next).parent)
    if slot < limit { @vacate(slot) }
  }

  for slot in limit..@pages.size * page_size {
    if @node(u32(slot)).priority != 0 { @relocate(u32(slot)) }
  }

  while @pages.size > keep and @pages.pop() is some(page) { spare.push(page) }
}

inline fn Queue.node(self, slot: u32) -> edit Node<Message> {
  @pages[slot / page_size].nodes.value[slot % page_size]
}

inline fn Queue.day_of(self, slot: u32) -> Int { @node(slot).envelope.stamp.time >> @day_bits }

inline fn Queue.root(self, day: Int) -> edit u32 { @roots[day & (@roots.size - 1)] }

// Adds a node that has no links to its bucket's treap.
inline fn Queue.link(edit self, slot: u32) {
  stamp = copy @node(slot).envelope.stamp
  day = stamp.time >> @day_bits
  var parent = nowhere, side = left, at = @root(day)
  if at == nowhere {
    @root(day) = slot
    return
  }

  while at != nowhere {
    parent = at
    side = Int(@node(parent).envelope.stamp.is_before(stamp))
    at = @node(parent).children[side]
    @effort.comparisons += 1
  }

  @node(parent).children[side] = slot
  @node(slot).parent = parent
  while parent != nowhere and @node(parent).priority < @node(slot).priority {
    @rotate_up(slot)
    parent = @node(slot).parent
  }
}

// Returns the earliest node, given that there is one and that none is before the day `today`.
inline fn Queue.find_earliest(edit self, today: Int) -> u32 {
  var best = nowhere, best_wait = Int.max_value()
  for wait in 0..@roots.size {
    var slot = @root(today +% wait)
    if slot == nowhere { continue }
    while @node(slot).children[left] != nowhere { slot = @node(slot).children[left] }

    // A bucket also has the days of later laps around the ring.
    slot_wait = @day_of(slot) - today
    if slot_wait == wait {
      @effort.skipped_days += wait
      return slot
    }

    if slot_wait <= best_wait { (best, best_wait) = (slot, slot_wait) }
  }

  @effort.skipped_days += @roots.size
  best
}

// Tunes the queue once there's been enough effort to pay for relinking every node.
inline fn Queue.count_operation(edit self) {
  @effort.operations += 1
  if @effort.comparisons + @effort.skipped_days > 8 * (@size + @roots.size) { @tune() }
}

// Changes the length of a day if one kind of effort far outweighs the other.
fn Queue.tune(edit self) {
  Effort { operations, comparisons, skipped_days } = replace(edit @effort, Effort {})
  if skipped_days > 2 * comparisons + operations and @day_bits < 62 {
    @day_bits = min(@day_bits + max(u64(skipped_days / operations).bit_width() - 1, 1), 62)
  } else if comparisons > operations / 2 + 2 * skipped_days and @day_bits > 0 {
    @day_bits -= 1
  } else {
    return
  }

  @roots.fill(nowhere)
  for slot in 0..u32(@pages.size * page_size) {
    if @node(slot).priority == 0 { continue }
    @node(slot).parent = nowhere
    @node(slot).children = [nowhere, nowhere]
    @link(slot)
  }

  @effort = Effort {}
}

inline fn Queue.vacate(edit self, slot: u32) {
  @node(slot).priority = 0
  @node(slot).parent = @vacant
  @vacant = slot
}

// Puts `heir`, which may be nowhere, in the place that `child` has below `parent`.
inline fn Queue.replace_child(edit self, parent: u32, child: u32, heir: u32) {
  if heir != nowhere { @node(heir).parent = parent }
  if parent == nowhere {
    day = @day_of(child)
    @root(day) = heir
  } else {
    side = Int(@node(parent).children[right] == child)
    @node(parent).children[side] = heir
  }
}

// Makes a node its parent's parent, and keeps the order.
inline fn Queue.rotate_up(edit self, slot: u32) {
  parent = @node(slot).parent
  side = Int(@node(parent).children[right] == slot)
  between = @node(slot).children[1 - side]
  @replace_child(@node(parent).parent, parent, slot)
  @node(parent).children[side] = between
  if between != nowhere { @node(between).parent = parent }
  @node(slot).children[1 - side] = parent
  @node(parent).parent = slot
}

// Moves a node to a vacant slot. The slot that it leaves doesn't become vacant.
fn Queue.relocate(edit self, slot: u32) {
  moved = copy @node(slot)
  home = @vacant
  @vacant = @node(home).parent
  @node(home) = moved
  @replace_child(moved.parent, slot, home)
  for child in moved.children {
    if child != nowhere { @node(child).parent = home }
  }

  if @earliest == slot { @earliest = home }
}
