// Pending messages, which are only sorted when they're nearly due. From the latest to the earliest,
// they wait in:
// - the *far* chain, which is searched once for each lap of the ring;
// - a ring with a chain for each of the coming *days*, whose length is tuned as it runs;
// - today's *segments*, of which there's one unless it's had to be split to fit the batch;
// - the batch, in order.
import sorted
import ./batch { Batch }
import ./chains { Chains, far, first_day, max_segments }
import ./day_set { max_days }
import ./event { Envelope, Stamp, Time }
import ./pool { Pool, Shelf, Slab, page_size, slab_size }
import ./scale { Bounds, Range }
import ./sorter { SorterCapacity, max_capacity }

const max_day_bits = 50  // So the end of the ring fits in a u64.

type DayBits = Int where 0 <= it <= max_day_bits

// Rough costs, in nanoseconds.
const day_cost = 150
const latecomer_cost = 40
const move_cost = 5

// The time that's been lost since the last tuning, because days are too long or too short.
data Waste { long_days: Int = 0, short_days: Int = 0 }

// The days that the ring covers, numbered from time 0. A hot loop takes a copy, which can stay in
// registers while it writes to the calendar.
data Ring { first: Int, day_bits: DayBits, day_count: Size }

// Returns the place of the chain for `time`, unless that's before the ring or beyond it.
inline fn Ring.place_for(self, time: Time) -> Int? {
  day = time >> @day_bits
  if 0 <= day - @first < @day_count { first_day + @position(day) } else { none }
}

inline fn Ring.position(self, day: Int) -> Int { day & (@day_count - 1) }

pub type Calendar<Message: Plain> {
  internal batch: Batch<Message>,
  pool: Pool<Message>,
  usual_size: Size,
  process_count: u32,
  // Nothing in a segment is before its floor, and everything in the earlier ones is.
  floors: [Stamp; max_segments],
  earliest_segment: Int where 0 <= it < max_segments = 0,
  day_count: Size,  // A power of two.
  day_bits: DayBits = 0,
  tomorrow: u64 = 0,  // When the ring starts.
  far_floor: Time = Int.max_value(),
  waste: Waste = Waste {},
  pub readonly size: Int = 0,
  chains: Chains,
}

// Returns an empty calendar, which has no room until it's given slabs.
pub fn Calendar.new(
  process_count: u32,
  usual_size: Size,
  max_slabs: Size,
  filler: Envelope<Message>,
) -> Calendar<Message> {
  day_count = days_for(usual_size)
  Calendar {
    batch: Batch.new(batch_for(usual_size), filler),
    pool: Pool.new(max_slabs),
    chains: Chains.new(day_count),
    usual_size,
    process_count,
    floors: [Stamp.last(); max_segments],
    day_count,
  }
}

// The room that a calendar needs beyond its messages, for pages that are only partly used.
pub fn overhead(usual_size: Size) -> Size { (first_day + days_for(usual_size) + 1) * page_size }

fn batch_for(usual_size: Size) -> SorterCapacity { (usual_size / 2).clamp(16, max_capacity) }

// A lap should have more events than the far chain has messages, or searching it would dominate.
fn days_for(usual_size: Size) -> Size {
  var days = 16
  while days < max_days and days * (if days < 256 { 32 } else { 256 }) < usual_size { days *= 2 }
  days
}

// Allocates whatever it needs to hold `size` messages, for a calendar that shares no slabs. It's
// only reshaped each time that the size doubles.
pub fn Calendar.make_room(edit self, size: Size, filler: Envelope<Message>) {
  if size > @usual_size {
    if not @batch.is_empty() { @spill() }
    @start_over(@day_bits)
    @usual_size = max(size, 2 * @usual_size)
    @day_count = days_for(@usual_size)
    @chains.grow_to(@day_count)
    @batch = Batch.new(batch_for(@usual_size), filler)
  }

  @pool.grow_to((size + overhead(@usual_size)).ceil_div(slab_size), filler)
}

pub inline fn Calendar.slab_count(self) -> Size { @pool.slab_count() }

pub fn Calendar.add(edit self, take slab: Slab<Message>) { @pool.add(slab) }

// Gives all but `keep` slabs to `spare`.
pub fn Calendar.shrink_to(edit self, keep: Size, edit spare: Shelf<Message>) {
  @chains.pack(edit @pool, keep, edit spare)
}

pub fn Calendar.insert(edit self, envelope: Envelope<Message>) {
  claim @size == old @size + 1

  @insert_each(1, _ => envelope)
}

// Inserts `envelope_at(i)` for each `i` up to `count`.
pub inline fn Calendar.insert_each(
  edit self,
  count: Int,
  envelope_at: fn(Int) -> read Envelope<Message>,
) {
  @insert_each_if(count, envelope_at, (_, _) => true)
}

pub inline fn Calendar.insert_each_if(
  edit self,
  count: Int,
  envelope_at: fn(Int) -> read Envelope<Message>,
  is_wanted: fn(Int, Envelope<Message>) -> Bool,
) {
  @size += count
  ring = @ring()
  for i in 0..count {
    envelope = envelope_at(i)
    if not is_wanted(i, envelope) {
      @size -= 1
      continue
    }

    if ring.place_for(envelope.stamp.time) is some(place) {
      @chains.append(edit @pool, place, envelope)
    } else {
      @insert_outside_ring(envelope)
    }
  }
}

// Sorts more messages into the batch if it's empty, unless they're all sure to be `end` or later.
// Returns whether the batch has any, and so is ready for a burst.
pub inline fn Calendar.prepare(edit self, end: Stamp) -> Bool {
  if @batch.is_empty() { @refill(end) } else { @batch.settle() }
  not @batch.is_empty()
}

// Removes the first `count` events of a burst.
pub inline fn Calendar.skip(edit self, count: Int) {
  @size -= count
  @batch.skip(count)
}

// No message is before this. It's the first one's stamp if the batch has any.
pub fn Calendar.floor(self) -> Stamp {
  if not @batch.is_empty() { return @batch.first().stamp }
  for segment in reverse 0..=@earliest_segment {
    if not @chains.at(segment).is_empty() { return @floors[segment] }
  }

  if @size == 0 { return Stamp.last() }
  ring = @ring()
  start = ring.position(ring.first)
  busy =
    @chains.first_busy_day(start) else @chains.first_busy_day(0) else return Stamp.at(@far_floor)
  day = ring.first + ring.position(busy - start)
  Stamp.at(min(day << @day_bits, @far_floor))
}

// Removes the messages whose stamps are `stamp_at(i)` for each `i` up to `count`, and returns how
// many it found. The stamps have to be in order, so that each chain is only searched once.
pub fn Calendar.remove_each(edit self, count: Int, stamp_at: fn(Int) -> Stamp) -> Int {
  var start = 0, removed = 0
  while start < count {
    stamp = stamp_at(start)
    if not @batch.is_empty() and stamp == @batch.boundary { @spill() }

    var end = start + 1
    if @batch.holds(stamp) {
      removed += Int(@batch.remove(stamp))
    } else if @near_chain(stamp) is some(at) {
      while end < count and @near_chain(stamp_at(end)) == at { end += 1 }
      removed += @chains.remove_where(edit @pool, at, end - start, each => {
        is_among(each, start, end, stamp_at)
      })
    }

    start = end
  }

  // A message stays in the far chain for a while after the ring has reached it.
  removed += @chains.remove_where(edit @pool, far, count - removed, each => {
    is_among(each, 0, count, stamp_at)
  })

  @size -= removed
  removed
}

// Whether `stamp` is one of the sorted stamps from `start` up to `end`, of which there are some.
inline fn is_among(stamp: Stamp, start: Int, end: Int, stamp_at: fn(Int) -> Stamp) -> Bool {
  var low = start, high = end
  while high - low > 1 {
    middle = (low + high) / 2
    if stamp.is_before(stamp_at(middle)) { high = middle } else { low = middle }
  }

  stamp == stamp_at(low)
}

// Moves up to `most` of the messages that are for `processes` to another calendar. Returns whether
// that was all of them.
pub fn Calendar.hand_over(
  edit self,
  edit other: Calendar<Message>,
  processes: Range,
  most: Int,
) -> Bool {
  if not @batch.is_empty() { @spill() }
  var left = most
  var next: Int? = 0
  while next is some(at) {
    @pool.drain(@chains.detach(at), (edit pool, envelope) => {
      is_leaving = processes.low <= envelope.to <= processes.high
      left -= Int(is_leaving)
      if is_leaving and left >= 0 {
        other.insert(envelope)
      } else {
        @chains.append(edit pool, at, envelope)
      }
    })

    next = @chains.place_after(at)
  }

  @size -= most - max(left, 0)
  left >= 0
}

// Moves all of its messages to the end of a list, in no particular order.
pub fn Calendar.empty_into(edit self, edit envelopes: List<Envelope<Message>>) {
  if not @batch.is_empty() { @spill() }
  for at in 0..@chains.count() {
    @pool.drain(@chains.detach(at), (edit _, envelope) => envelopes.push(envelope))
  }

  @size = 0
}

inline fn Calendar.ring(self) -> Ring {
  Ring { first: Int(@tomorrow >> @day_bits), day_bits: @day_bits, day_count: @day_count }
}

// The segment or the day that a stamp belongs in, unless it's beyond the ring.
inline fn Calendar.near_chain(self, stamp: Stamp) -> Int? {
  if u64(stamp.time) < @tomorrow { @segment_for(stamp) } else { @ring().place_for(stamp.time) }
}

inline fn Calendar.segment_for(self, stamp: Stamp) -> Int {
  var segment = @earliest_segment
  while segment > 0 and not stamp.is_before(@floors[segment - 1]) { segment -= 1 }
  segment
}

inline fn Calendar.insert_outside_ring(edit self, envelope: Envelope<Message>) {
  stamp = envelope.stamp
  if u64(stamp.time) >= @tomorrow {
    @far_floor = min(@far_floor, stamp.time)
    @chains.append(edit @pool, far, envelope)
    return
  }

  // Shorter days wouldn't help a message that had no delay, or one that came between batches.
  if stamp.depth() == 0 and not @batch.is_empty() { @waste.long_days += latecomer_cost }
  if @batch.holds(stamp) {
    if @batch.has_room() {
      @batch.insert(envelope)
      return
    }

    @spill()
  }

  segment = @segment_for(stamp)
  if stamp.is_before(@floors[segment]) { @floors[segment] = stamp }
  @chains.append(edit @pool, segment, envelope)
}

// Puts the batch's messages back, to be sorted again.
fn Calendar.spill(edit self) {
  @floors[@earliest_segment] = @batch.first().stamp
  @batch.drain(envelope => @chains.append(edit @pool, @earliest_segment, envelope))
}

fn Calendar.refill(edit self, end: Stamp) {
  if @waste.long_days + @waste.short_days > 4 * move_cost * (@size + @chains.count()) { @tune() }

  var bounds: Bounds? = none
  loop {
    while @earliest_segment > 0 and @chains.at(@earliest_segment).is_empty() {
      @earliest_segment -= 1
    }

    floor = @floor()
    if not floor.is_before(end) { return }

    chain = @chains.at(@earliest_segment)
    if chain.is_empty() {
      bounds = @start_day(floor.time)
    } else if chain.size() > @batch.capacity {
      @split()
      bounds = none
    } else {
      @batch.load(@pool, chain, bounds)
      @pool.free(@chains.detach(@earliest_segment))
      @floors[@earliest_segment] = Stamp.last()
      return
    }
  }
}

// Moves on to the day that has `time`, given that no message is earlier.
fn Calendar.start_day(edit self, time: Time) -> Bounds {
  day = time >> @day_bits
  @waste.short_days += day_cost + min(day - @ring().first, @day_count)
  @tomorrow = u64(day) << @day_bits
  if @far_floor >> @day_bits == day { @search_far() }

  @chains.make_segment(first_day + @ring().position(day), 0)
  @floors[0] = Stamp.at(time)
  @tomorrow += u64(1) << @day_bits

  // Nearly all of a new day's messages had a delay, and so have no depth.
  Bounds {
    times: Range { low: time, high: Int(@tomorrow - 1) },
    depths: Range { low: 0, high: 0 },
    origins: Range { low: 0, high: @process_count },
  }
}

// Moves the far messages that the ring now reaches into it.
fn Calendar.search_far(edit self) {
  searched = @chains.detach(far)
  @waste.short_days += move_cost * searched.size()
  @far_floor = Int.max_value()
  ring = @ring()
  @pool.drain(searched, (edit pool, envelope) => {
    at = ring.place_for(envelope.stamp.time) else far
    @far_floor = min(@far_floor, if at == far { envelope.stamp.time } else { Int.max_value() })
    @chains.append(edit pool, at, envelope)
  })
}

// Divides the earliest segment in two, near its median.
fn Calendar.split(edit self) {
  if @earliest_segment == max_segments - 1 {
    @move_chain(1, 0)
    for segment in 2..max_segments { @chains.make_segment(segment, segment - 1) }
    @floors.copy_items(1, 0, max_segments - 1)
    @earliest_segment -= 1
  }

  later = @earliest_segment
  whole = @chains.detach(later)
  var samples = [Stamp.first(); 15]
  @pool.sample(whole, edit samples)
  sorted.sort_unstable(edit samples, (a, b) => a.is_before(b))
  median = samples[7]
  @pool.drain(whole, (edit pool, envelope) => {
    @chains.append(edit pool, later + Int(envelope.stamp.is_before(median)), envelope)
  })

  @floors[later + 1] = replace(edit @floors[later], median)
  @earliest_segment += 1
  @waste.long_days += move_cost * whole.size()
}

fn Calendar.move_chain(edit self, from: Int, to: Int) {
  moved = @chains.detach(from)
  @pool.drain(moved, (edit pool, envelope) => @chains.append(edit pool, to, envelope))
}

// Changes the length of a day if one kind of waste far outweighs the other. The batch is empty.
fn Calendar.tune(edit self) {
  Waste { long_days, short_days } = replace(edit @waste, Waste {})
  day_bits = if short_days > 3 * long_days {
    min(@day_bits + 1, max_day_bits)
  } else if long_days > 3 * short_days {
    max(@day_bits - 1, 0)
  } else {
    @day_bits
  }

  if day_bits != @day_bits { @start_over(day_bits) }
}

// Moves every message to the far chain, from which the ring will be filled. The batch is empty.
fn Calendar.start_over(edit self, day_bits: Int) {
  if @size == 0 { return }
  @far_floor = @floor().time
  for at in 0..@chains.count() {
    if at != far { @move_chain(at, far) }
  }

  @earliest_segment = 0
  @day_bits = day_bits
  @tomorrow = u64(@far_floor) >> day_bits << day_bits
}
