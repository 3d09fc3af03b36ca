import random
import ./layout { Extent }

type Workers = Int where 1 <= it <= 9

// Returns a number of up to `bits` bits. Many are close together, so that their keys may tie.
fn any_field(edit rng: random.Rng, bits: Int) -> Int {
  largest = Int.max_value() >> (63 - bits)
  largest - rng.below(max(if rng.chance(0.7) { min(largest, 3) } else { largest }, 1))
}

test "output is released in order, however much of its stamps fits in a key" (
  seed: u32,
  workers: Workers,
) {
  var rng = random.new(seed), merger = Merger<Stamp>.new(workers, 100), all = List<Stamp>()
  bits = [rng.below(63), rng.below(33), rng.below(33), rng.below(64)].map(n => n >> rng.below(3))
  first_time = rng.below(1 << 62)
  extent = Extent {
    first_time,
    last_time: first_time + (Int.max_value() >> (63 - bits[0])),
    depth: u32(Int.max_value() >> (63 - bits[1])),
    origin: u32(Int.max_value() >> (63 - bits[2])),
    serial: Int.max_value() >> (63 - bits[3]),
  }

  layout = Layout.new(extent, workers * 100)
  for worker in 0..workers {
    var finals = Finals<Stamp>.new(worker, 100)
    for _ in 0..rng.below(5) {
      var stint = List<Stamp>()
      for _ in 0..rng.below(26) {
        stamp = Stamp.new(
          time: first_time + any_field(edit rng, bits[0]),
          depth: u32(any_field(edit rng, bits[1])),
          origin: u32(any_field(edit rng, bits[2])),
          serial: any_field(edit rng, bits[3]),
        )

        if not all.has(stamp) {
          stint.push(stamp)
          all.push(stamp)
        }
      }

      for stamp in in_order(stint) { finals.add(layout, stamp, stamp) }
      finals.merge_new_keys()
    }

    merger.sources[worker] = finals
  }

  var released = List<Stamp>()
  merger.release_all(layout, stamp => released.push(stamp))
  expect released == in_order(all)
}

fn in_order(stamps: List<Stamp>) -> List<Stamp> {
  stamps.sorted_by(each => (each.time, each.depth(), each.origin(), each.serial))
}
