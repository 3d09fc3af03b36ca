import timewarp { Event, Limits, Outbox, SendError, Shortage, Simulation, UntilError }
import ./kinds { Kind, all_kinds }
import ./ring {
  Barge, Passage, Ring, first_barge, new_ring, sail, second_barge, third_barge, usual_passages,
}

test "the ring pauses at 25, and carries on from there as often as it's asked to" {
  var passages = List<Passage>()
  paused = each(all_kinds).pause(new_ring(), 25, sail, edit passages)
  expect passages == [(0, 1, 0), (5, 2, 2)]
  expect paused.time == 25 and paused.states == [1, 0, 1, 0]
  expect paused.waiting() == [
    Event { time: 25, process: 1, message: first_barge },
    Event { time: 25, process: 3, message: second_barge },
  ]

  kind = each(all_kinds)
  for _ in 0..2 {
    passages.clear()
    expect kind.finish(paused, sail, edit passages) == (4, [2, 1, 2, 1])
    expect passages == [(25, 1, 1), (25, 2, 3), (45, 2, 0), (50, 1, 2)]
  }
}

test "a pause at or before a run's own time handles nothing" {
  var passages = List<Passage>()
  paused = each(all_kinds).pause(new_ring(), 25, sail, edit passages)
  again = each(all_kinds).pause(paused, each(25, 10, 0, Int.min_value()), sail, edit passages)
  expect passages.size == 2 and again.time == 25
  expect again.states == paused.states and again.waiting() == paused.waiting()
}

test "a pause beyond the end is at the end" {
  var passages = List<Passage>()
  paused = each(all_kinds).pause(new_ring(), each(60, 1000, Int.max_value()), sail, edit passages)
  expect passages.size == 6 and paused.time == 60 and paused.waiting().is_empty()
  expect each(all_kinds).pause(Ring.new([0], until: 60), 1000, sail, edit passages).time == 60
}

test "an event after the pause only fails once the run carries on" {
  var passages = List<Passage>()
  paused = each(all_kinds).pause(new_ring(lookahead: 21), 5, sail, edit passages)
  expect passages == [(0, 1, 0)]
  expect each(all_kinds).finish(paused, sail, edit passages) fails SendError.too_soon(20, 21)
  expect passages.size == 1
}

test "if the waiting messages don't fit, the shortage is at the time that the leg began" {
  var passages = List<Passage>()
  paused = each(all_kinds).pause(new_ring(), 20, sail, edit passages)
  limits = Limits { threads: each(1, 2), buffers: 1 }
  expect Kind.limited(limits).finish(paused, sail, edit passages) fails Shortage {
    time: 20,
    needed: 2,
    buffers: 1,
  }
}

test "a branch of the ring gets a new count and a third barge, and the other branch doesn't" {
  var passages = List<Passage>()
  paused = each(all_kinds).pause(new_ring(), 25, sail, edit passages)
  var changed = copy paused
  expect changed.schedule(3, 24, third_barge) fails :in_the_past
  changed.set_state(1, 100)
  changed.schedule(3, 25, third_barge)

  kind = each(all_kinds)
  passages.clear()
  expect kind.finish(changed, sail, edit passages) == (6, [3, 101, 2, 2])
  expect passages == [(25, 3, 3), (25, 1, 1), (25, 2, 3), (45, 2, 0), (50, 1, 2), (55, 3, 0)]
  expect kind.finish(paused, sail, edit passages) == (4, [2, 1, 2, 1])
}

test "a change to a process that doesn't exist is refused, and an event at the end doesn't wait" {
  var passages = List<Passage>()
  var paused = Kind.sequential.pause(new_ring(), 25, sail, edit passages)
  process = each(-1, 4)
  expect paused.set_state(process, 9) fails timewarp.NoSuchProcess { process }
  expect paused.schedule(process, 24, first_barge) fails SendError.no_such_process(process)
  paused.schedule(0, 60, first_barge)
  expect paused.states == [1, 0, 1, 0] and paused.waiting().size == 2
}

fn write_letters(edit _state: Int, event: Event<Char>, edit outbox: Outbox<Char>) -> Char? {
  if event.process == 1 { return event.message }
  for letter in (if event.time == 1 { "AB" } else { "C" }).chars {
    outbox.send(1, 10 - event.time, letter)
  }

  none
}

test "a new event comes after the starting events, and later messages after the waiting ones" {
  var simulation = Simulation<Int, Char>.new([0, 0], until: 100), letters = List<Char>()
  for time in [1, 6] { simulation.schedule(0, time, '-') }
  simulation.schedule(1, 10, 'S')
  var paused = each(all_kinds).pause(simulation, 5, write_letters, edit letters)
  paused.schedule(1, 10, 'T')
  expect paused.waiting().map(event => event.message) == "-STAB".char_list()
  _ = each(all_kinds).pause(paused, 100, write_letters, edit letters)
  expect letters == "STABC".char_list()
}

test "a leg takes no more rounds for starting later" {
  limits = Limits { threads: 2, buffers: 100, cautious: each(false, true) }
  var rounds = List<Int>()
  for start in [0, 1 << 60] {
    var simulation = Ring.new([0, 0, 0, 0], until: start + 2000)
    simulation.schedule(0, start, first_barge)
    simulation.schedule(2, start + 5, second_barge)
    paused = timewarp.run_leg(simulation, limits, start + 500, sail, _ => {}).paused
    rounds.push(timewarp.run_leg(paused, limits, start + 1000, sail, _ => {}).statistics.rounds)
  }

  expect 0 < rounds[1] <= rounds[0]
}

fn paused_ring(kind: Kind, at: Int) -> Ring {
  var passages = List<Passage>()
  kind.pause(new_ring(), at, sail, edit passages)
}

// What the ring gives from minute 25 on, if it ends at 80.
const passages_to_80: List<Passage> = usual_passages[2..] + [(65, 2, 1), (75, 1, 3)]

test "a paused ring carries on to a later end, and a copy of it keeps the old one" {
  paused = paused_ring(each(all_kinds), 25)
  var longer = copy paused, passages = List<Passage>()
  longer.set_until(80)
  expect longer.until == 80 and longer.time == 25 and longer.states == [1, 0, 1, 0]
  expect longer.waiting() == paused.waiting() and longer.waiting().size == 2

  kind = each(all_kinds)
  expect kind.finish(longer, sail, edit passages) == (6, [2, 2, 2, 2])
  expect passages == passages_to_80
  expect kind.finish(paused, sail, edit passages) == (4, [2, 1, 2, 1])
}

test "scheduling and pausing go by the new end" {
  var paused = paused_ring(each(all_kinds), 25), passages = List<Passage>()
  paused.set_until(80)
  paused.schedule(1, 70, third_barge)
  ended = each(all_kinds).pause(paused, 1000, sail, edit passages)
  expect passages == passages_to_80[..5] + [(70, 3, 1), (75, 1, 3)]
  expect ended.time == 80 and ended.states == [2, 3, 2, 2]
}

test "a paused ring carries on to an earlier end" {
  var paused = paused_ring(each(all_kinds), 25), passages = List<Passage>()
  paused.set_until(46)
  expect each(all_kinds).finish(paused, sail, edit passages) == (3, [2, 1, 1, 1])
  expect passages == [(25, 1, 1), (25, 2, 3), (45, 2, 0)]
}

test "the earliest end is the run's own time, which leaves nothing waiting" {
  before = paused_ring(each(all_kinds), 25)
  var paused = copy before, passages = List<Passage>()
  for until in [24, -1, Int.min_value()] {
    expect paused.set_until(until) fails UntilError.too_early(until, 25)
  }

  paused.set_until(60)
  expect paused.until == 60 and paused.waiting() == before.waiting()

  paused.set_until(25)
  expect paused.waiting().is_empty()
  expect each(all_kinds).with_buffers(0).finish(paused, sail, edit passages) == (0, [1, 0, 1, 0])
  expect passages.is_empty()
}

test "a new ring with an earlier end needs no buffer for the barge that's cut off" {
  var short = new_ring(), passages = List<Passage>()
  short.set_until(5)
  expect short.waiting() == [Event { time: 0, process: 0, message: first_barge }]
  expect each(all_kinds).with_buffers(1).finish(short, sail, edit passages) == (1, [1, 0, 0, 0])
  expect passages == [(0, 1, 0)]
}

test "the end can move up to a message that was dropped, but not past it" {
  // At minute 45, barge 2 was sent on for minute 65. A leg with no events doesn't forget that.
  var passages = List<Passage>()
  var paused =
    each(all_kinds).pause(paused_ring(each(all_kinds), 46), each(47, 1000), sail, edit passages)
  expect paused.set_until(66) fails UntilError.too_late(66, 65)
  expect paused.until == 60
  paused.set_until(65)
  expect paused.set_until(66) fails UntilError.too_late(66, 65)
}

test "a message that's due beyond the largest time doesn't limit the end" {
  var simulation = Ring.new([0, 0, 0, 0], until: 60), passages = List<Passage>()
  simulation.schedule(0, 5, Barge { number: 1, minutes_per_leg: Int.max_value() })
  var paused = each(all_kinds).pause(simulation, 60, sail, edit passages)
  paused.set_until(Int.max_value())
  paused.schedule(0, Int.max_value() - 1, first_barge)
  var ended = each(all_kinds).pause(paused, Int.max_value(), sail, edit passages)
  expect passages == [(5, 1, 0), (Int.max_value() - 1, 1, 0)]
  expect ended.set_until(Int.max_value()) succeeds
}

test "a later end brings back what an earlier one cut off, in its order" {
  var simulation = Simulation<Int, Char>.new([0, 0], until: 100), letters = List<Char>()
  simulation.schedule(0, 1, '-')
  for letter in "ST".chars { simulation.schedule(1, 10, letter) }
  var paused = each(all_kinds).pause(simulation, 5, write_letters, edit letters)
  paused.set_until(10)
  paused = each(all_kinds).pause(paused, 6, write_letters, edit letters)
  expect paused.waiting().is_empty()

  paused.set_until(101)
  paused.schedule(1, 10, 'U')
  paused.schedule(0, 6, '-')
  _ = each(all_kinds).pause(paused, 1000, write_letters, edit letters)
  expect letters == "STUABC".char_list()
}

// The ring, with a third barge at lock 1.
fn ring_with_barge_at(minute: Int) -> Ring {
  var simulation = new_ring()
  simulation.schedule(1, minute, third_barge)
  simulation
}

test "an event that's scheduled beyond the end isn't waiting, and needs no buffer" {
  var passages = List<Passage>()
  simulation = ring_with_barge_at(each(60, 70))
  expect simulation.waiting() == new_ring().waiting()
  expect each(all_kinds).with_buffers(3).finish(simulation, sail, edit passages)
    == (6, [2, 1, 2, 1])
  expect passages == usual_passages
}

test "a later end takes in an event that was scheduled beyond the end, after any legs" {
  var simulation = ring_with_barge_at(70), passages = List<Passage>()
  kind = each(all_kinds)
  for time in [0, 3, 25].last_items(each(0, 1, 3)) {
    simulation = kind.pause(simulation, time, sail, edit passages)
  }

  simulation.set_until(80)
  expect each(all_kinds).finish(simulation, sail, edit passages).1 == [2, 3, 2, 2]
  expect passages == usual_passages + [(65, 2, 1), (70, 3, 1), (75, 1, 3)]
}

test "an event that was scheduled beyond the end comes before one that's scheduled later" {
  var passages = List<Passage>()
  var paused = each(all_kinds).pause(ring_with_barge_at(65), 25, sail, edit passages)
  paused.set_until(80)
  paused.schedule(1, 65, Barge { number: 4, minutes_per_leg: 30 })
  expect each(all_kinds).finish(paused, sail, edit passages).1 == [2, 4, 2, 2]
  expect passages == usual_passages + [(65, 3, 1), (65, 4, 1), (65, 2, 1), (75, 1, 3)]
}

test "only a message that a handler sent limits the end, and not an earlier scheduled one" {
  var passages = List<Passage>()
  var paused = each(all_kinds).pause(ring_with_barge_at(62), 50, sail, edit passages)
  expect paused.set_until(80) fails UntilError.too_late(80, 65)
  paused.set_until(65)
  passages.clear()
  expect each(all_kinds).finish(paused, sail, edit passages) == (2, [2, 2, 2, 1])
  expect passages == [(50, 1, 2), (62, 3, 1)]
}

// A ring whose only barges are beyond the end.
fn ring_with_timetable(count: Size) -> Ring {
  var simulation = Ring.new([0, 0, 0, 0], until: 60)
  for number in 0..count {
    simulation.schedule(number % 4, 70, Barge { number, minutes_per_leg: 30 })
  }

  simulation
}

fn numbers_waiting_by_80(take simulation: Ring) -> List<Int> {
  simulation.set_until(80)
  simulation.waiting().map(event => event.message.number)
}

test "branches of a run each keep their own events beyond the end, however many they share" {
  var passages = List<Passage>()
  (count, kind) = (each(3, 3000), each(all_kinds))
  paused = kind.pause(ring_with_timetable(count), 10, sail, edit passages)
  var branch = kind.pause(paused, 20, sail, edit passages)
  branch.schedule(0, 70, Barge { number: count, minutes_per_leg: 30 })
  branch = kind.pause(branch, 30, sail, edit passages)
  expect numbers_waiting_by_80(branch) == List.filled_by(count + 1, number => number)
  expect numbers_waiting_by_80(paused) == List.filled_by(count, number => number)
}

const long_timetable = ring_with_timetable(1100)

test "a constant can have many events beyond the end" {
  expect numbers_waiting_by_80(long_timetable).size == 1100
}

const empty_ring = Ring.new([0, 0, 0, 0], until: 60)

test "a simulation can be a constant" {
  var longer = copy empty_ring
  longer.set_until(80)
  expect (empty_ring.until, longer.until) == (60, 80)
}

test "a move that fails says why" {
  expect "{UntilError.too_early(24, 25)}"
    == "the end can't be moved to 24, since times before 25 are in the run's past"
  expect "{UntilError.too_late(80, 65)}"
    == "the end can't be moved to 80, since a message that was due at 65 has been dropped, "
      + "so 65 is the latest that it can be"
}
