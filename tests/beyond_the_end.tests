// Events that are scheduled for the end or later, which are kept for a later end.
import timewarp { Limits, Shortage, UntilError }
import ./kinds { all_kinds, all_limits }
import ./ring { Barge, Passage, Ring, new_ring, sail, third_barge, usual_passages }

// The ring, with a third barge at lock 1.
fn ring_with_barge_at(minute: Int) -> Ring {
  var simulation = new_ring()
  simulation.schedule(1, minute, third_barge)
  simulation
}

test "an event that's scheduled beyond the end isn't waiting, and needs no buffer" {
  var passages = List<Passage>()
  simulation = ring_with_barge_at(each(60, 70))
  expect simulation.waiting() == new_ring().waiting()
  expect each(all_kinds).with_buffers(3).finish(simulation, sail, edit passages)
    == (6, [2, 1, 2, 1])
  expect passages == usual_passages
}

test "a later end takes in an event that was scheduled beyond the end, after any legs" {
  var simulation = ring_with_barge_at(70), passages = List<Passage>()
  kind = each(all_kinds)
  for time in [0, 3, 25].last_items(each(0, 1, 3)) {
    simulation = kind.pause(simulation, time, sail, edit passages)
  }

  simulation.set_until(80)
  expect each(all_kinds).finish(simulation, sail, edit passages).1 == [2, 3, 2, 2]
  expect passages == usual_passages + [(65, 2, 1), (70, 3, 1), (75, 1, 3)]
}

test "an event that was scheduled beyond the end outlasts a pause at a shortage" {
  var passages = List<Passage>()
  (buffers, needed) = each((1, 2), (2, 3))
  var leg = timewarp.run_leg(
    ring_with_barge_at(70),
    Limits { ..each(all_limits), buffers },
    60,
    sail,
    passage => passages.push(passage),
    pause_at_shortage: true,
  )

  expect leg.shortage == Shortage { time: 0, needed, buffers }
  leg.paused.set_until(80)
  expect each(all_kinds).with_buffers(4).finish(leg.paused, sail, edit passages).1 == [2, 3, 2, 2]
  expect passages == usual_passages + [(65, 2, 1), (70, 3, 1), (75, 1, 3)]
}

test "an event that was scheduled beyond the end comes before one that's scheduled later" {
  var passages = List<Passage>()
  var paused = each(all_kinds).pause(ring_with_barge_at(65), 25, sail, edit passages)
  paused.set_until(80)
  paused.schedule(1, 65, Barge { number: 4, minutes_per_leg: 30 })
  expect each(all_kinds).finish(paused, sail, edit passages).1 == [2, 4, 2, 2]
  expect passages == usual_passages + [(65, 3, 1), (65, 4, 1), (65, 2, 1), (75, 1, 3)]
}

test "only a message that a handler sent limits the end, and not an earlier scheduled one" {
  var passages = List<Passage>()
  var paused = each(all_kinds).pause(ring_with_barge_at(62), 50, sail, edit passages)
  expect paused.set_until(80) fails UntilError.too_late(80, 65)
  paused.set_until(65)
  passages.clear()
  expect each(all_kinds).finish(paused, sail, edit passages) == (2, [2, 2, 2, 1])
  expect passages == [(50, 1, 2), (62, 3, 1)]
}

// A ring whose only barges are beyond the end.
fn ring_with_timetable(count: Size) -> Ring {
  var simulation = Ring.new([0, 0, 0, 0], until: 60)
  for number in 0..count {
    simulation.schedule(number % 4, 70, Barge { number, minutes_per_leg: 30 })
  }

  simulation
}

fn numbers_waiting_by_80(take simulation: Ring) -> List<Int> {
  simulation.set_until(80)
  simulation.waiting().map(event => event.message.number)
}

test "branches of a run each keep their own events beyond the end, however many they share" {
  var passages = List<Passage>()
  (count, kind) = (each(3, 3000), each(all_kinds))
  paused = kind.pause(ring_with_timetable(count), 10, sail, edit passages)
  var branch = kind.pause(paused, 20, sail, edit passages)
  branch.schedule(0, 70, Barge { number: count, minutes_per_leg: 30 })
  branch = kind.pause(branch, 30, sail, edit passages)
  expect numbers_waiting_by_80(branch) == List.filled_by(count + 1, number => number)
  expect numbers_waiting_by_80(paused) == List.filled_by(count, number => number)
}

test "a long timetable is taken in a part at a time, and only that part needs buffers" {
  var ring = Ring.new([0, 0, 0, 0], until: 60), passages = List<Passage>()
  for number in 0..3000 {
    ring.schedule(number % 4, 60 + number, Barge { number, minutes_per_leg: 10_000 })
  }

  kind = each(all_kinds)
  ring = kind.with_buffers(0).pause(ring, 10, sail, edit passages)
  for (until, waiting, seen) in [(1060, 1000, 250), (3060, 2000, 750)] {
    ring.set_until(until)
    expect ring.waiting().size == waiting
    ring = kind.with_buffers(waiting).pause(ring, until, sail, edit passages)
    expect ring.states == [seen, seen, seen, seen]
  }

  expect ring.set_until(20_000) fails UntilError.too_late(20_000, 10_060)
}

const long_timetable = ring_with_timetable(1100)

test "a constant can have many events beyond the end" {
  expect numbers_waiting_by_80(long_timetable).size == 1100
}
