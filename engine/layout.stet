// How the stamps that become final in one round are packed into one-word keys.
import ./event { Stamp, Time }

// Limits on all the stamps that become final in one round.
pub data Extent { first_time: Time, last_time: Time, depth: u32, origin: u32, serial: Int }

pub spec fn Extent.covers(self, stamp: Stamp) -> Bool {
  @first_time <= stamp.time <= @last_time
    and stamp.depth() <= @depth
    and stamp.origin() <= @origin
    and 0 <= stamp.serial <= @serial
}

type Bits = Int where 0 <= it < 64
type AddressBits = Int where 0 <= it <= 40

// How a field of the stamp goes in a key. If its low bits don't fit, they're dropped.
data Field { dropped: Bits, weight: Int, bits_left: Bits }

// Returns a field for numbers up to `largest`, at the top of `bits` bits.
fn Field.new(largest: Int, bits: Bits) -> Field {
  width = u64(largest).bit_width()
  kept = min(width, bits)
  weight = if kept > 0 { 1 << (bits - kept) } else { 0 }
  Field { dropped: width - kept, weight, bits_left: bits - kept }
}

inline fn Field.place(self, value: Int) -> Int { (value >> @dropped) * @weight }

// From the top, a key has as much of a stamp as fits, and then the output's *address*. Each worker
// has its own range of those.
pub type Layout {
  first_time: Time,
  time: Field,
  depth: Field,
  origin: Field,
  serial: Field,
  address_bits: AddressBits,
  pub readonly is_exact: Bool,
}

pub fn Layout.new(extent: Extent, addresses: Size) -> Layout {
  address_bits = u64(addresses - 1).bit_width()
  time = Field.new(extent.last_time - extent.first_time, 63 - address_bits)
  depth = Field.new(extent.depth, time.bits_left)
  origin = Field.new(extent.origin, depth.bits_left)
  serial = Field.new(extent.serial, origin.bits_left)
  is_exact = time.dropped + depth.dropped + origin.dropped + serial.dropped == 0
  Layout { first_time: extent.first_time, time, depth, origin, serial, address_bits, is_exact }
}

pub inline fn Layout.key(self, stamp: Stamp, address: Int) -> Int {
  claim result == (@exact_packed(stamp) << @address_bits) + address

  (@packed(stamp) << @address_bits) + address
}

pub inline fn Layout.address(self, key: Int) -> Int { key & ((1 << @address_bits) - 1) }

// Whether two keys differ only in their addresses.
pub inline fn Layout.is_tie(self, a: Int, b: Int) -> Bool {
  a >> @address_bits == b >> @address_bits
}

inline fn Layout.packed(self, stamp: Stamp) -> Int {
  @time.place(stamp.time - @first_time)
    + @depth.place(stamp.depth())
    + @origin.place(stamp.origin())
    + @serial.place(stamp.serial)
}

pub data Keyed { stamp: Stamp, address: Int, key: Int }

// Keys are in the order of their stamps, or else tie in a layout that's known not to be exact. A
// key also gives back its address.
pub proof fn keys_keep_the_order(
  layout: Layout,
  extent: Extent,
  addresses: Size,
  a: Keyed,
  b: Keyed,
) {
  require 0 <= a.address < addresses, 0 <= b.address < addresses, addresses <= 1 << 40
  require extent.covers(a.stamp), extent.covers(b.stamp), a.stamp.is_before(b.stamp)
  require Layout.new(extent, addresses) returns _, layout == Layout.new(extent, addresses)
  require layout.key(a.stamp, a.address) returns _, a.key == layout.key(a.stamp, a.address)
  require layout.key(b.stamp, b.address) returns _, b.key == layout.key(b.stamp, b.address)

  claim if layout.is_tie(a.key, b.key) { not layout.is_exact } else { a.key < b.key }
  claim layout.address(a.key) == a.address, layout.address(b.key) == b.address

  packing_keeps_the_order(layout, extent, a.stamp, b.stamp)
  key_comes_apart(layout.exact_packed(a.stamp), a.address, layout.address_bits)
  key_comes_apart(layout.exact_packed(b.stamp), b.address, layout.address_bits)
}

spec fn Layout.is_for(self, extent: Extent) -> Bool {
  extent.first_time <= extent.last_time
    and extent.serial >= 0
    and @first_time == extent.first_time
    and @time == Field.new(extent.last_time - extent.first_time, 63 - @address_bits)
    and @depth == Field.new(extent.depth, @time.bits_left)
    and @origin == Field.new(extent.origin, @depth.bits_left)
    and @serial == Field.new(extent.serial, @origin.bits_left)
    and @is_exact == (@time.dropped + @depth.dropped + @origin.dropped + @serial.dropped == 0)
}

proof fn packing_keeps_the_order(layout: Layout, extent: Extent, a: Stamp, b: Stamp) {
  require layout.is_for(extent), extent.covers(a), extent.covers(b), a.is_before(b)

  claim 0 <= layout.exact_packed(a) <= layout.exact_packed(b) < 1 << (63 - layout.address_bits)
  claim if layout.is_exact { layout.exact_packed(a) < layout.exact_packed(b) }

  (start, bits) = (extent.first_time, 63 - layout.address_bits)
  fields_keep_the_order(layout.time, extent.last_time - start, bits, a.time - start, b.time - start)
  fields_keep_the_order(layout.depth, extent.depth, layout.time.bits_left, a.depth(), b.depth())
  fields_keep_the_order(
    layout.origin,
    extent.origin,
    layout.depth.bits_left,
    a.origin(),
    b.origin(),
  )
  fields_keep_the_order(layout.serial, extent.serial, layout.origin.bits_left, a.serial, b.serial)
}

spec fn Field.exact_place(self, value: Int) -> Int {
  opaque

  (value >> @dropped) * @weight
}

spec fn Layout.exact_packed(self, stamp: Stamp) -> Int {
  @time.exact_place(stamp.time - @first_time)
    + @depth.exact_place(stamp.depth())
    + @origin.exact_place(stamp.origin())
    + @serial.exact_place(stamp.serial)
}

proof fn fields_keep_the_order(field: Field, largest: Int, bits: Bits, a: Int, b: Int) {
  require 0 <= a <= largest <= Int.max_value(), 0 <= b <= largest
  require field == Field.new(largest, bits)

  spec step = 1 << field.bits_left
  claim 0 <= field.exact_place(a) <= (1 << bits) - step,
    0 <= field.exact_place(b) <= (1 << bits) - step
  claim if a < b {
    field.exact_place(a) + step <= field.exact_place(b)
      or (field.dropped > 0 and field.exact_place(a) == field.exact_place(b))
  }

  claim if field.dropped > 0 { field.bits_left == 0 }
  claim field.bits_left <= bits,
    if bits == 0 { field.exact_place(a) == 0 and field.exact_place(b) == 0 }

  width_is_enough(largest)
  kept = bits - field.bits_left
  prove (a >> field.dropped) < 1 << kept and (b >> field.dropped) < 1 << kept
}

proof fn width_is_enough(n: Int) {
  require 0 <= n <= Int.max_value()

  claim n < 1 << u64(n).bit_width(), u64(n).bit_width() <= 63
  claim if n < 1 << 40 { u64(n).bit_width() <= 40 }
}

proof fn key_comes_apart(packed: Int, address: Int, bits: AddressBits) {
  require 0 <= packed < 1 << (63 - bits), 0 <= address < 1 << bits

  spec key = (packed << bits) + address
  claim key <= Int.max_value(), key >> bits == packed, key & ((1 << bits) - 1) == address
}
