// `set_until`, on new and paused runs. legs.tests does the same with generated runs.
import timewarp { Event, SendError, UntilError }
import ./kinds { Kind, all_kinds }
import ./ring { Barge, Passage, Ring, first_barge, new_ring, sail, third_barge, usual_passages }

fn paused_ring(kind: Kind, at: Int) -> Ring {
  var passages = List<Passage>()
  kind.pause(new_ring(), at, sail, edit passages)
}

// What the ring gives from minute 25 on, if it ends at 80.
const passages_to_80: List<Passage> = usual_passages[2..] + [(65, 2, 1), (75, 1, 3)]

test "a paused ring carries on to a later end, and a copy of it keeps the old one" {
  paused = paused_ring(each(all_kinds), 25)
  var longer = copy paused, passages = List<Passage>()
  longer.set_until(80)
  expect longer.until == 80 and longer.time == 25 and longer.states == [1, 0, 1, 0]
  expect longer.waiting() == paused.waiting() and longer.waiting().size == 2

  kind = each(all_kinds)
  expect kind.finish(longer, sail, edit passages) == (6, [2, 2, 2, 2])
  expect passages == passages_to_80
  expect kind.finish(paused, sail, edit passages) == (4, [2, 1, 2, 1])
}

test "scheduling and pausing go by the new end" {
  var paused = paused_ring(each(all_kinds), 25), passages = List<Passage>()
  paused.set_until(80)
  paused.schedule(1, 70, third_barge)
  ended = each(all_kinds).pause(paused, 1000, sail, edit passages)
  expect passages == passages_to_80[..5] + [(70, 3, 1), (75, 1, 3)]
  expect ended.time == 80 and ended.states == [2, 3, 2, 2]
}

test "a paused ring carries on to an earlier end" {
  var paused = paused_ring(each(all_kinds), 25), passages = List<Passage>()
  paused.set_until(46)
  expect each(all_kinds).finish(paused, sail, edit passages) == (3, [2, 1, 1, 1])
  expect passages == [(25, 1, 1), (25, 2, 3), (45, 2, 0)]
}

test "the earliest end is the run's own time, which leaves nothing waiting" {
  before = paused_ring(each(all_kinds), 25)
  var paused = copy before, passages = List<Passage>()
  for until in [24, -1, Int.min_value()] {
    expect paused.set_until(until) fails UntilError.too_early(until, 25)
  }

  paused.set_until(60)
  expect paused.until == 60 and paused.waiting() == before.waiting()

  paused.set_until(25)
  expect paused.waiting().is_empty()
  expect each(all_kinds).with_buffers(0).finish(paused, sail, edit passages) == (0, [1, 0, 1, 0])
  expect passages.is_empty()
}

test "a new ring with an earlier end needs no buffer for the barge that's cut off" {
  var short = new_ring(), passages = List<Passage>()
  short.set_until(5)
  expect short.waiting() == [Event { time: 0, process: 0, message: first_barge }]
  expect each(all_kinds).with_buffers(1).finish(short, sail, edit passages) == (1, [1, 0, 0, 0])
  expect passages == [(0, 1, 0)]
}

test "the end can move up to a message that was dropped, but not past it" {
  // At minute 45, barge 2 was sent on for minute 65. A leg with no events doesn't forget that.
  var passages = List<Passage>()
  var paused =
    each(all_kinds).pause(paused_ring(each(all_kinds), 46), each(47, 1000), sail, edit passages)
  expect paused.set_until(66) fails UntilError.too_late(66, 65)
  expect paused.until == 60
  paused.set_until(65)
  expect paused.set_until(66) fails UntilError.too_late(66, 65)
}

test "a message that's dropped limits the end, but doesn't count toward max_sends" {
  var passages = List<Passage>()
  kind = each(all_kinds)
  var ended = kind.pause(new_ring(until: 25, max_sends: 0), 25, sail, edit passages)
  expect passages == [(0, 1, 0), (5, 2, 2)] and ended.states == [1, 0, 1, 0]
  expect ended.set_until(26) fails UntilError.too_late(26, 25)

  passages.clear()
  longer = new_ring(until: 26, max_sends: 0)
  expect kind.finish(longer, sail, edit passages) fails SendError.too_many_sends(0)
  expect passages.is_empty()
}

test "a message that's due beyond the largest time doesn't limit the end" {
  var simulation = Ring.new([0, 0, 0, 0], until: 60), passages = List<Passage>()
  simulation.schedule(0, 5, Barge { number: 1, minutes_per_leg: Int.max_value() })
  var paused = each(all_kinds).pause(simulation, 60, sail, edit passages)
  paused.set_until(Int.max_value())
  paused.schedule(0, Int.max_value() - 1, first_barge)
  var ended = each(all_kinds).pause(paused, Int.max_value(), sail, edit passages)
  expect passages == [(5, 1, 0), (Int.max_value() - 1, 1, 0)]
  expect ended.set_until(Int.max_value()) succeeds
}

const empty_ring = Ring.new([0, 0, 0, 0], until: 60)

test "a simulation can be a constant" {
  var longer = copy empty_ring
  longer.set_until(80)
  expect (empty_ring.until, longer.until) == (60, 80)
}

test "a move that fails says why" {
  expect "{UntilError.too_early(24, 25)}"
    == "the end can't be moved to 24, since times before 25 are in the run's past"
  expect "{UntilError.too_late(80, 65)}"
    == "the end can't be moved to 80, since a message that was due at 65 has been dropped, "
      + "so 65 is the latest that it can be"
}
