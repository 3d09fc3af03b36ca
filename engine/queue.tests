import random

fn envelope_at(time: Int, serial: Int) -> Envelope<Int> {
  Envelope { stamp: Stamp { time, depth: 0, origin: 0, serial }, to: 0, message: serial }
}

fn Queue.height(self, slot: u32) -> Int {
  if slot == nowhere { return 0 }
  [a, b] = @node(slot).children
  1 + max(@height(a), @height(b))
}

test "a queue agrees with a sorted list while its pages come and go" (seed: u32, buckets: u8) {
  var rng = random.new(seed), queue = Queue<Int>.new(8, buckets), model = List<Envelope<Int>>()
  var latest = 0
  var spare = List.filled(8, Page.new(envelope_at(0, 0)))
  for step in 0..800 {
    if step % 150 == 0 { latest = Int.max_value() >> rng.below(64) }
    is_growing = step / 200 % 2 == 0
    if model.is_empty() or rng.below(8) < (if is_growing { 7 } else { 1 }) {
      queue.grow_to(model.size + 1, edit spare)
      added = envelope_at(latest - rng.below(max(latest, 1)), step)
      queue.insert(added)
      model.insert(model.partition_point(each => each.stamp.time <= added.stamp.time), added)
    } else if rng.chance(0.5) {
      queue.remove_first()
      _ = model.remove(0)
    } else {
      removed = model.remove(rng.below(model.size))
      expect queue.remove(removed.stamp)
      expect not queue.remove(removed.stamp)
    }

    if rng.below(10) == 0 { queue.shrink_to(model.size, edit spare) }

    expect queue.size == model.size and queue.first() == model.first()
    expect queue.page_count() + spare.size == 8
  }
}

test "messages that arrive in order don't make the tree deep" {
  var queue = Queue<Int>.new(64, 1)
  step = each(1, -1, 0)
  var spare = List.filled(64, Page.new(envelope_at(0, 0)))
  queue.grow_to(4096, edit spare)
  for i in 0..4096 { queue.insert(envelope_at(5000 + i * step, i)) }
  expect queue.height(queue.roots[0]) <= 40
}

test "days are tuned to the spacing of the messages, and again when it changes" {
  var rng = random.new(1), queue = Queue<Int>.new(4, 256)
  var spare = List.filled(4, Page.new(envelope_at(0, 0)))
  queue.grow_to(200, edit spare)
  for spacing_bits in [20, 4] {
    for serial in 0..200 { queue.insert(envelope_at(0, serial)) }
    for serial in 200..20_000 {
      now = queue.first()?.stamp.time else panic("the queue keeps its size")
      queue.remove_first()
      queue.insert(envelope_at(now + rng.below(400 << spacing_bits), serial))
    }

    expect (queue.day_bits - spacing_bits).abs() <= 3
    while queue.size > 0 { queue.remove_first() }
  }
}

test "days are tuned even if messages are only being taken" {
  var queue = Queue<Int>.new(4, 256), spare = List.filled(4, Page.new(envelope_at(0, 0)))
  queue.grow_to(200, edit spare)
  for i in 0..200 { queue.insert(envelope_at(i * 1_000_003, i)) }
  while queue.size > 0 { queue.remove_first() }
  expect (queue.day_bits - 20).abs() <= 3
}
