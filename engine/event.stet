// Events, and the one order in which they all happen.

// Virtual time, in whatever unit the model chooses.
pub type Time = Int where it >= 0

// A stamp holds a process's number plus 1 in a u32.
pub const max_processes = 0xffff_ffff

// The time of the earliest dropped message, if there's none that any end could take in.
pub const none_dropped: Time = Int.max_value()

// What a handler is given: `message` has reached `process`, at `time`.
pub data Event<Message: Plain> { time: Time, process: Int, message: Message }

// An event's place in the order, which also identifies it. The fields are compared in turn, and the
// outcome doesn't depend on when, or on which thread, the senders really ran.
pub data Stamp {
  time: Time,
  rank: u64,    // Its depth and then its origin, in one word for speed.
  serial: Int,  // It grows with each message from that origin, even one that's withdrawn.
}

pub inline fn Stamp.new(time: Time, depth: u32, origin: u32, serial: Int) -> Stamp {
  claim result.depth() == depth, result.origin() == origin

  Stamp { time, rank: (u64(depth) << 32) + origin, serial }
}

// The length of the chain of sends with no delay that led to it.
pub inline fn Stamp.depth(self) -> u32 { u32(@rank >> 32) }

// This is 0 for a starting event, and otherwise the sender's number plus 1.
pub inline fn Stamp.origin(self) -> u32 { u32.wrap(@rank) }

// No event at `time` is before this.
pub inline fn Stamp.at(time: Time) -> Stamp { Stamp { time, rank: 0, serial: 0 } }

pub inline fn Stamp.first() -> Stamp { Stamp.at(0) }

// Every event is before this, since a simulation ends before the largest time.
pub inline fn Stamp.last() -> Stamp { Stamp.at(Int.max_value()) }

pub inline fn Stamp.is_before(self, other: Stamp) -> Bool {
  claim result
    == ((@time, @depth(), @origin(), @serial)
      < (other.time, other.depth(), other.origin(), other.serial))

  // Ties are common and hard to predict. So this subtracts, where comparing i128s would branch.
  Int((@prefix() - other.prefix() - Int(@serial < other.serial)) >> 64) < 0
}

// The same, but quicker if this one nearly always has a later time.
pub inline fn Stamp.is_seldom_before(self, other: Stamp) -> Bool {
  claim result == @is_before(other)

  @time <= other.time and @is_before(other)
}

// All but the serial, as one number.
pub inline fn Stamp.prefix(self) -> i128 { (i128(@time) << 64) + @rank }

// A burst compares prefixes in place of stamps. That never disagrees with the order, and it gives
// the very same answer at the end of a round, which has no serial.
claim every a: Stamp, b: Stamp {
  if a.prefix() < b.prefix() { a.is_before(b) }
}

claim every a: Stamp, end: Stamp {
  if end.serial == 0 and a.serial >= 0 { (a.prefix() < end.prefix()) == a.is_before(end) }
}

// Any two different stamps are ordered, and in only one way.
claim every a: Stamp, b: Stamp { a == b or a.is_before(b) != b.is_before(a) }
claim every a: Stamp { not a.is_before(a) }

claim every a: Stamp, b: Stamp, c: Stamp {
  if a.is_before(b) and b.is_before(c) { a.is_before(c) }
}

// Returns the stamp of a message that's sent by the event with this stamp.
pub inline fn Stamp.after(self, delay: Time, origin: u32, serial: Int) -> Stamp {
  require delay <= Int.max_value() - @time, delay > 0 or @depth() < u32.max_value()

  claim @is_before(result)
  claim result.time == @time + delay, result.origin() == origin, result.serial == serial

  Stamp.new(@time + delay, if delay == 0 { @depth() + 1 } else { 0 }, origin, serial)
}

// A message with its address. Each one takes up a buffer from its sending until it's handled.
pub data Envelope<Message: Plain> { stamp: Stamp, to: u32, message: Message }

pub inline fn Envelope.event(self) -> Event<Message> {
  Event { time: @stamp.time, process: @to, message: @message }
}

// All that it takes to find a message again. An anti-message is just this.
pub data Label { stamp: Stamp, to: u32 }

pub inline fn Envelope.label(self) -> Label { Label { stamp: @stamp, to: @to } }

pub inline fn earlier(a: Stamp, b: Stamp) -> Stamp {
  claim result == a or result == b
  claim not a.is_before(result), not b.is_before(result)

  if b.is_before(a) { b } else { a }
}
