import random
import ./pool { slab_size }

fn envelope_at(time: Int, serial: Int) -> Envelope<Int> {
  Envelope { stamp: Stamp.new(time, 0, 0, serial), to: 0, message: serial }
}

// Returns a calendar with room for `most` messages and no more.
fn calendar_for(usual_size: Size, most: Size) -> Calendar<Int> {
  slabs = (most + overhead(usual_size)).ceil_div(slab_size)
  var calendar = Calendar<Int>.new(1, usual_size, slabs, envelope_at(0, 0))
  for _ in 0..slabs { calendar.add(Slab.new(envelope_at(0, 0))) }
  calendar
}

fn Calendar.pop(edit self) -> Envelope<Message> {
  expect @prepare(Stamp.last())
  first = copy @batch.burst(1).events[0]
  @skip(1)
  first
}

test "a calendar agrees with a sorted list while its slabs come and go" (seed: u32, usual: u8) {
  var rng = random.new(seed), calendar = Calendar<Int>.new(1, usual, 8, envelope_at(0, 0))
  var model = List<Envelope<Int>>(), latest = 0
  var spare = Shelf<Int>.full(8, envelope_at(0, 0))
  for step in 0..800 {
    slabs = (model.size + 1 + overhead(usual)).ceil_div(slab_size)
    calendar.shrink_to(slabs, edit spare)
    while calendar.slab_count() < slabs { calendar.add(spare.pop() else panic("8 are enough")) }

    if step % 150 == 0 { latest = (Int.max_value() - 1) >> rng.below(64) }
    is_growing = step / 200 % 2 == 0
    if model.is_empty() or rng.below(8) < (if is_growing { 7 } else { 1 }) {
      added = envelope_at(latest - rng.below(max(latest, 1)), step)
      calendar.insert(added)
      model.insert(model.partition_point(each => each.stamp.time <= added.stamp.time), added)
    } else if rng.chance(0.5) {
      expect calendar.pop() == model.remove(0)
    } else {
      removed = model.remove(rng.below(model.size))
      for found in [1, 0] { expect calendar.remove_each(1, _ => removed.stamp) == found }
    }

    first = model.first()?.stamp else Stamp.last()
    expect calendar.size == model.size and not first.is_before(calendar.floor())
    end = Stamp.at(rng.below(latest + 1))
    if rng.below(4) > 0 { continue }
    expect if calendar.prepare(end) {
      calendar.floor() == first
    } else {
      not calendar.floor().is_before(end)
    }
  }
}

test "messages are removed together, wherever they're waiting" (seed: u32, usual: u8) {
  var rng = random.new(seed), calendar = calendar_for(usual, 600), model = List<Envelope<Int>>()
  for wave in 0..6 {
    for i in 0..100 {
      added = envelope_at(wave + rng.below(1 << rng.below(8)), wave * 100 + i)
      calendar.insert(added)
      model.push(added)
    }

    model.sort_by(each => each.stamp.time)
    for _ in 0..rng.below(80) { expect calendar.pop() == model.remove(0) }
    share = rng.float()
    gone = model.filter(_ => rng.chance(share))
    model.retain(each => not gone.has(each))
    for found in [gone.size, 0] {
      expect calendar.remove_each(gone.size, i => gone[i].stamp) == found
    }
  }

  expect calendar.size == model.size
  for envelope in model { expect calendar.pop() == envelope }
}

test "an instant can have far more messages than the batch, in any order" {
  var calendar = calendar_for(32, 4096)
  stride = each(1, 4095, 1237)
  for i in 0..4096 { calendar.insert(envelope_at(5000, i * stride % 4096)) }
  for serial in 0..4096 { expect calendar.pop().message == serial }
}

test "ever earlier messages can't use up the segments" {
  var calendar = calendar_for(32, 2000), most_segments = 0
  for wave in reverse 0..50 {
    for i in 0..40 { calendar.insert(envelope_at(0, wave * 40 + i)) }
    expect calendar.prepare(Stamp.last())
    most_segments = max(most_segments, calendar.earliest_segment + 1)
  }

  expect most_segments == max_segments
  for serial in 0..2000 { expect calendar.pop().message == serial }
}

test "days are tuned to the spacing of the messages, and again when it changes" {
  var rng = random.new(1), calendar = calendar_for(256, 200)
  for spacing_bits in [20, 4] {
    for serial in 0..200 { calendar.insert(envelope_at(0, serial)) }
    for serial in 200..20_000 {
      now = calendar.pop().stamp.time
      calendar.insert(envelope_at(now + rng.below(400 << spacing_bits), serial))
    }

    // A day should have some 32 messages.
    expect (calendar.day_bits - 5 - spacing_bits).abs() <= 2
    while calendar.size > 0 { _ = calendar.pop() }
  }
}

test "days are tuned even if messages are only being taken" {
  var calendar = calendar_for(256, 200)
  for i in 0..200 { calendar.insert(envelope_at(i * 1_000_003, i)) }
  while calendar.size > 0 { _ = calendar.pop() }
  expect calendar.day_bits >= 17
}

test "a long ring gives up its messages in order, also once some have gone to another" (seed: u32) {
  var rng = random.new(seed), calendars = List.filled_by(2, _ => calendar_for(1 << 20, 400))
  var models = [List<Envelope<Int>>(), List<Envelope<Int>>()], now = 0
  for serial in 0..400 {
    (at, to) = (rng.below(2), u32(rng.below(3)))
    added = Envelope { ..envelope_at(now + rng.below(1 << rng.below(14)), serial), to }
    calendars[at].insert(added)
    models[at].push(added)
    if rng.below(8) == 0 {
      calendars.edit_two(at, 1 - at, (edit giver, edit taker) => {
        expect giver.hand_over(edit taker, Range { low: to, high: to }, 400)
      })

      models[1 - at] += models[at].filter(each => each.to == to)
      models[at].retain(each => each.to != to)
    }

    models[at].sort_by(each => (each.stamp.time, each.stamp.serial))
    while not models[at].is_empty() and rng.chance(0.4) {
      now = models[at][0].stamp.time
      expect calendars[at].pop() == models[at].remove(0)
    }

    expect calendars[at].size == models[at].size
  }
}
