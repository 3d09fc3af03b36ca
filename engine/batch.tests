import random
import ./pool { Slab }
import ./scale { Range }

type Bits = Int where 0 <= it <= 62

// Most stamps are within `bits` bits of 0, and a few are outliers.
fn any_envelope(edit rng: random.Rng, bits: Int, serial: Int) -> Envelope<Int> {
  time = rng.below(if rng.below(100) == 0 { Int.max_value() } else { 1 << bits })
  depth = u32(rng.below(if rng.below(100) == 0 { 1 << 32 } else { 2 }))
  stamp = Stamp.new(time, depth, u32(rng.below(1 << (bits / 2))), serial)
  Envelope { stamp, to: 0, message: serial }
}

fn in_order(envelopes: List<Envelope<Int>>) -> List<Envelope<Int>> {
  envelopes.sorted_by(
    each => (each.stamp.time, each.stamp.depth(), each.stamp.origin(), each.message)
  )
}

test "a batch agrees with a sorted list" (seed: u32, size: u8, bits: Bits) {
  var rng = random.new(seed), model = List<Envelope<Int>>(), chain = Chain {}
  filler = any_envelope(edit rng, bits, 0)
  var pool = Pool<Int>.new(1), batch = Batch<Int>.new(256, filler)
  pool.add(Slab.new(filler))
  for serial in reverse 0..=Int(size) { model.push(any_envelope(edit rng, bits, serial)) }
  for envelope in model {
    pool.append(edit chain, envelope, () => {})
  }

  batch.load(pool, chain, none)
  model = in_order(model)

  for serial in 1000..1600 {
    if model.is_empty() { break }
    expect batch.first() == model[0]
    added = any_envelope(edit rng, bits, serial)
    expect batch.holds(added.stamp) == added.stamp.is_before(model[model.size - 1].stamp)
    if rng.chance(0.5) and batch.holds(added.stamp) and batch.has_room() {
      batch.insert(added)
      model.insert(model.partition_point(each => each.stamp.is_before(added.stamp)), added)
    } else if rng.chance(0.5) and model.size > 1 {
      stamp = model.remove(rng.below(model.size - 1)).stamp
      expect batch.remove(stamp) and not batch.remove(stamp)
    } else if rng.chance(0.5) {
      batch.settle()
      burst = batch.burst(rng.between(1, 4))
      count = burst.events.count(each => each.stamp.prefix() < burst.fence)
      expect count > 0 and burst.events[..count] == model[..count]
      batch.skip(count)
      model.remove_range(0, count)
    }
  }

  var rest = List<Envelope<Int>>()
  batch.drain(envelope => rest.push(envelope))
  expect in_order(rest) == model and batch.is_empty()
}

test "a batch is sorted even if some messages are deeper than its bounds say" (
  seed: u32,
  size: u8,
) {
  var rng = random.new(seed), model = List<Envelope<Int>>(), chain = Chain {}
  for serial in 0..=Int(size) {
    stamp = Stamp.new(rng.below(4), u32(rng.below(3)), u32(rng.below(50)), serial)
    model.push(Envelope { stamp, to: 0, message: serial })
  }

  var pool = Pool<Int>.new(1), batch = Batch<Int>.new(256, model[0])
  pool.add(Slab.new(model[0]))
  for envelope in model {
    pool.append(edit chain, envelope, () => {})
  }

  batch.load(pool, chain, Bounds {
    times: Range { low: 0, high: 3 },
    depths: Range { low: 0, high: 0 },
    origins: Range { low: 0, high: 49 },
  })

  expect batch.burst(256).events == in_order(model)
}
