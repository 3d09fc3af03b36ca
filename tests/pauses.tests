// Pausing a run, changing it and carrying on. legs.tests does the same with generated runs.
import timewarp { Event, Limits, SendError, Shortage }
import ./kinds { Kind, all_kinds }
import ./ring { Passage, Ring, first_barge, new_ring, sail, second_barge, third_barge }

test "the ring pauses at 25, and carries on from there as often as it's asked to" {
  var passages = List<Passage>()
  paused = each(all_kinds).pause(new_ring(), 25, sail, edit passages)
  expect passages == [(0, 1, 0), (5, 2, 2)]
  expect paused.time == 25 and paused.states == [1, 0, 1, 0]
  expect paused.waiting() == [
    Event { time: 25, process: 1, message: first_barge },
    Event { time: 25, process: 3, message: second_barge },
  ]

  kind = each(all_kinds)
  for _ in 0..2 {
    passages.clear()
    expect kind.finish(paused, sail, edit passages) == (4, [2, 1, 2, 1])
    expect passages == [(25, 1, 1), (25, 2, 3), (45, 2, 0), (50, 1, 2)]
  }
}

test "a pause at or before a run's own time handles nothing" {
  var passages = List<Passage>()
  paused = each(all_kinds).pause(new_ring(), 25, sail, edit passages)
  again = each(all_kinds).pause(paused, each(25, 10, 0, Int.min_value()), sail, edit passages)
  expect passages.size == 2 and again.time == 25
  expect again.states == paused.states and again.waiting() == paused.waiting()
}

test "a pause beyond the end is at the end" {
  var passages = List<Passage>()
  paused = each(all_kinds).pause(new_ring(), each(60, 1000, Int.max_value()), sail, edit passages)
  expect passages.size == 6 and paused.time == 60 and paused.waiting().is_empty()
  expect each(all_kinds).pause(Ring.new([0], until: 60), 1000, sail, edit passages).time == 60
}

test "a simulation with no processes can be paused, in no buffers" {
  var empty = Ring.new([], until: 60), passages = List<Passage>()
  expect empty.schedule(0, 0, first_barge) fails SendError.no_such_process(0)
  (pause_at, time) = each((25, 25), (1000, 60))
  paused = each(all_kinds).with_buffers(0).pause(empty, pause_at, sail, edit passages)
  expect paused.time == time and paused.states.is_empty() and paused.waiting().is_empty()
  expect passages.is_empty()
}

data Enough {}

test "a leg whose `release` fails leaves the paused run as it was" {
  var passages = List<Passage>()
  paused = each(all_kinds).pause(new_ring(), 25, sail, edit passages)
  passages.clear()
  expect each(all_kinds).pause_releasing(paused, 60, sail, passage => {
    if passage.0 == 45 { fail Enough {} }
    passages.push(passage)
  }) fails Enough {}

  expect passages == [(25, 1, 1), (25, 2, 3)]
  passages.clear()
  expect each(all_kinds).finish(paused, sail, edit passages) == (4, [2, 1, 2, 1])
  expect passages == [(25, 1, 1), (25, 2, 3), (45, 2, 0), (50, 1, 2)]
}

test "a leg can be turned into a run, which has just its states and its counts" {
  leg = timewarp.run_leg(new_ring(), Limits { threads: 2, buffers: 3 }, 25, sail, _ => {})
  expect leg.into_run() == timewarp.Run<Int> { states: [1, 0, 1, 0], statistics: leg.statistics }
  expect timewarp.run_leg_sequentially(new_ring(), 25, sail, _ => {}).into_run()
    == timewarp.SequentialRun<Int> { states: [1, 0, 1, 0], events: 2, peak_buffers: 3 }
}

test "an event after the pause only fails once the run carries on" {
  var passages = List<Passage>()
  paused = each(all_kinds).pause(new_ring(lookahead: 21), 5, sail, edit passages)
  expect passages == [(0, 1, 0)]
  expect each(all_kinds).finish(paused, sail, edit passages) fails SendError.too_soon(20, 21)
  expect passages.size == 1
}

test "if the waiting messages don't fit, the shortage is at the time that the leg began" {
  var passages = List<Passage>()
  paused = each(all_kinds).pause(new_ring(), 20, sail, edit passages)
  limits = Limits { threads: each(1, 2), buffers: 1 }
  expect Kind.limited(limits).finish(paused, sail, edit passages) fails Shortage {
    time: 20,
    needed: 2,
    buffers: 1,
  }
}

test "a branch of the ring gets a new count and a third barge, and the other branch doesn't" {
  var passages = List<Passage>()
  paused = each(all_kinds).pause(new_ring(), 25, sail, edit passages)
  var changed = copy paused
  expect changed.schedule(3, 24, third_barge) fails :in_the_past
  changed.set_state(1, 100)
  changed.schedule(3, 25, third_barge)

  kind = each(all_kinds)
  passages.clear()
  expect kind.finish(changed, sail, edit passages) == (6, [3, 101, 2, 2])
  expect passages == [(25, 3, 3), (25, 1, 1), (25, 2, 3), (45, 2, 0), (50, 1, 2), (55, 3, 0)]
  expect kind.finish(paused, sail, edit passages) == (4, [2, 1, 2, 1])
}

test "a change to a process that doesn't exist is refused, and an event at the end doesn't wait" {
  var passages = List<Passage>()
  var paused = Kind.sequential.pause(new_ring(), 25, sail, edit passages)
  process = each(-1, 4)
  expect paused.set_state(process, 9) fails timewarp.NoSuchProcess { process }
  expect paused.schedule(process, 24, first_barge) fails SendError.no_such_process(process)
  paused.schedule(0, 60, first_barge)
  expect paused.states == [1, 0, 1, 0] and paused.waiting().size == 2
}

test "a leg takes no more rounds for starting later" {
  limits = Limits { threads: 2, buffers: 100, cautious: each(false, true) }
  var rounds = List<Int>()
  for start in [0, 1 << 60] {
    var simulation = Ring.new([0, 0, 0, 0], until: start + 2000)
    simulation.schedule(0, start, first_barge)
    simulation.schedule(2, start + 5, second_barge)
    paused = timewarp.run_leg(simulation, limits, start + 500, sail, _ => {}).paused
    rounds.push(timewarp.run_leg(paused, limits, start + 1000, sail, _ => {}).statistics.rounds)
  }

  expect 0 < rounds[1] <= rounds[0]
}
