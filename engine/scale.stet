// Spreads a range of stamps over the slots of a counting sort.
import ./event { Stamp }

const fraction_bits = 48

pub type SlotCount = Int where 1 <= it <= 1 << 15

// The least and the greatest of some numbers.
pub data Range { low: Int = Int.max_value(), high: Int = 0 }

pub inline fn Range.include(edit self, n: Int) { (@low, @high) = (min(@low, n), max(@high, n)) }

inline fn Range.size(self) -> u64 { u64(@high - @low) + 1 }

// The range of some stamps. A few may be deeper than it says, which only costs time.
pub data Bounds { times: Range, depths: Range, origins: Range }

pub spec fn Bounds.covers(self, stamp: Stamp) -> Bool {
  @times.low <= stamp.time <= @times.high
    and @depths.low <= stamp.depth()
    and @origins.low <= stamp.origin() <= @origins.high
}

// How far one unit of each field moves a stamp, in fractions of a slot.
pub type Scale { per_time: u64, per_depth: u64, per_origin: u64, least: u64, last_rank: u64 }

pub inline fn Scale.new(bounds: Bounds, slots: SlotCount) -> Scale {
  Bounds { times, depths, origins } = bounds
  per_time = (u64(slots) << fraction_bits) / times.size()
  per_depth = per_time / depths.size()
  per_origin = per_depth / origins.size()

  // The products wrap around, but what's left after taking this away is less than 2^63.
  least =
    u64(times.low) *% per_time +% u64(depths.low) *% per_depth +% u64(origins.low) *% per_origin
  last_rank = Stamp.new(0, u32(depths.high), u32(origins.high), 0).rank
  Scale { per_time, per_depth, per_origin, least, last_rank }
}

pub inline fn Scale.slot(self, stamp: Stamp) -> u16 { u16(@position(stamp) >> fraction_bits) }

inline fn Scale.position(self, stamp: Stamp) -> u64 {
  capped = @capped(stamp)
  u64(capped.time) *% @per_time
    +% u64(capped.depth()) *% @per_depth
    +% u64(capped.origin()) *% @per_origin
    -% @least
}

inline fn Scale.capped(self, stamp: Stamp) -> Stamp {
  Stamp { ..stamp, rank: min(stamp.rank, @last_rank) }
}

// The sort only compares stamps that share a slot. So a later stamp must never have an earlier one.
pub proof fn slots_keep_the_order(bounds: Bounds, slots: SlotCount, a: Stamp, b: Stamp) {
  require bounds.is_valid(), bounds.covers(a), bounds.covers(b), not b.is_before(a)

  claim Scale.new(bounds, slots).slot(a) <= Scale.new(bounds, slots).slot(b) < slots

  scale = Scale.new(bounds, slots)
  (x, y) = (scale.capped(a), scale.capped(b))
  (times, depths, origins) = (bounds.times, bounds.depths, bounds.origins)
  prove (x.time, x.depth(), x.origin()) <= (y.time, y.depth(), y.origin())
  position_is_exact(bounds, slots, a)
  position_is_exact(bounds, slots, b)
  digits_keep_the_order(
    x.depth() - depths.low,
    (x.origin() - origins.low) * scale.per_origin,
    y.depth() - depths.low,
    (y.origin() - origins.low) * scale.per_origin,
    scale.per_depth,
  )
}

spec fn Bounds.is_valid(self) -> Bool {
  0 <= @times.low <= @times.high
    and 0 <= @depths.low <= @depths.high <= u32.max_value()
    and 0 <= @origins.low <= @origins.high <= u32.max_value()
}

spec fn Scale.within_time(self, bounds: Bounds, stamp: Stamp) -> Int {
  (stamp.depth() - bounds.depths.low) * @per_depth
    + (stamp.origin() - bounds.origins.low) * @per_origin
}

// A position is what it would be if nothing wrapped, and no field spills into the one above it.
proof fn position_is_exact(bounds: Bounds, slots: SlotCount, stamp: Stamp) {
  require bounds.is_valid(), bounds.covers(stamp)

  spec scale = Scale.new(bounds, slots)
  spec capped = scale.capped(stamp)
  claim 0 <= (capped.origin() - bounds.origins.low) * scale.per_origin <= scale.per_depth
  claim 0 <= scale.within_time(bounds, capped) <= scale.per_time
  claim scale.position(stamp)
    == (stamp.time - bounds.times.low) * scale.per_time + scale.within_time(bounds, capped)
  claim scale.position(stamp) < slots << fraction_bits

  (times, depths, origins) = (bounds.times, bounds.depths, bounds.origins)
  prove depths.low <= capped.depth() <= depths.high
  (time, depth, origin) =
    (stamp.time - times.low, capped.depth() - depths.low, capped.origin() - origins.low)

  // Each field, with all that's below it, fits in one unit of the field above. The prover needs no
  // help with the depth.
  digit_fits(origin, 0, origins.high - origins.low + 1, scale.per_depth)
  digit_fits(
    time,
    scale.within_time(bounds, capped),
    times.high - times.low + 1,
    slots << fraction_bits,
  )
}

// If `whole` is divided among `count` digits, each of them and what's below it stays within that.
proof fn digit_fits(digit: Int, below: Int, count: Int, whole: Int) {
  require 0 <= digit < count, whole >= 0, 0 <= below < max(whole / count, 1)

  claim 0 <= digit * (whole / count) + below < max(whole, 1)
}

proof fn digits_keep_the_order(a: Int, below_a: Int, b: Int, below_b: Int, weight: Int) {
  claim if 0 <= below_a <= weight and below_b >= 0 and (a < b or (a == b and below_a <= below_b)) {
    a * weight + below_a <= b * weight + below_b
  }
}
