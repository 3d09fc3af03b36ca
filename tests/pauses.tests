import timewarp { Event, Limits, Outbox, SendError, Shortage, Simulation, UntilError }

// README.md's ring. A passage is a minute, a barge and a lock.
data Barge { number: Int, minutes_per_leg: Int }
type Ring = Simulation<Int, Barge>
type Passage = (Int, Int, Int)

const first_barge = Barge { number: 1, minutes_per_leg: 25 }
const second_barge = Barge { number: 2, minutes_per_leg: 20 }

fn ring(lookahead: timewarp.Time = 0) -> Ring {
  var simulation = Ring.new([0, 0, 0, 0], until: 60, lookahead: lookahead)
  simulation.schedule(0, 0, first_barge)
  simulation.schedule(2, 5, second_barge)
  simulation
}

fn sail(edit seen: Int, event: Event<Barge>, edit outbox: Outbox<Barge>) -> Passage? {
  seen += 1
  outbox.send((event.process + 1) % 4, event.message.minutes_per_leg, event.message)
  (event.time, event.message.number, event.process)
}

// Each kind of run has its limits, which are none for a sequential one.
fn each_kind() -> Limits? {
  each(
    none,
    Limits { threads: 1, buffers: 100 },
    Limits { threads: 2, buffers: 100 },
    Limits { threads: 4, buffers: 100, saved_states: 1 },
    Limits { threads: 4, buffers: 100, cautious: true },
  )
}

fn pause<Message: Plain, Output: Plain, E>(
  from: Simulation<Int, Message>,
  kind: Limits?,
  at: Int,
  handle: pure fn(edit Int, Event<Message>, edit Outbox<Message>) -> Output? fails E,
  edit outputs: List<Output>,
) -> Simulation<Int, Message> fails Shortage | E {
  if kind is some(limits) {
    return timewarp.run_leg(from, limits, at, handle, output => outputs.push(output)).paused
  }

  timewarp.run_leg_sequentially(from, at, handle, output => outputs.push(output)).paused
}

fn pause_ring(from: Ring, kind: Limits?, at: Int, edit passages: List<Passage>) -> Ring {
  pause(from, kind, at, sail, edit passages)
}

// Returns the number of events and the final states.
fn finish_ring(from: Ring, kind: Limits?, edit passages: List<Passage>) -> (Int, List<Int>) {
  if kind is some(limits) {
    run = timewarp.run(from, limits, sail, passage => passages.push(passage))
    return (run.statistics.events, run.states)
  }

  run = timewarp.run_sequentially(from, sail, passage => passages.push(passage))
  (run.events, run.states)
}

test "the ring pauses at 25, and carries on from there as often as it's asked to" {
  var passages = List<Passage>()
  paused = pause_ring(ring(), each_kind(), 25, edit passages)
  expect passages == [(0, 1, 0), (5, 2, 2)]
  expect paused.time == 25 and paused.states == [1, 0, 1, 0]
  expect paused.waiting() == [
    Event { time: 25, process: 1, message: first_barge },
    Event { time: 25, process: 3, message: second_barge },
  ]

  kind = each_kind()
  for _ in 0..2 {
    passages.clear()
    expect finish_ring(paused, kind, edit passages) == (4, [2, 1, 2, 1])
    expect passages == [(25, 1, 1), (25, 2, 3), (45, 2, 0), (50, 1, 2)]
  }
}

test "a pause at or before a run's own time handles nothing" {
  var passages = List<Passage>()
  paused = pause_ring(ring(), each_kind(), 25, edit passages)
  again = pause_ring(paused, each_kind(), each(25, 10, 0, Int.min_value()), edit passages)
  expect passages.size == 2 and again.time == 25
  expect again.states == paused.states and again.waiting() == paused.waiting()
}

test "a pause beyond the end is at the end" {
  var passages = List<Passage>()
  paused = pause_ring(ring(), each_kind(), each(60, 1000, Int.max_value()), edit passages)
  expect passages.size == 6 and paused.time == 60 and paused.waiting().is_empty()
  expect pause_ring(Ring.new([0], until: 60), each_kind(), 1000, edit passages).time == 60
}

test "an event after the pause only fails once the run carries on" {
  var passages = List<Passage>()
  paused = pause_ring(ring(lookahead: 21), each_kind(), 5, edit passages)
  expect passages == [(0, 1, 0)]
  expect finish_ring(paused, each_kind(), edit passages) fails SendError.too_soon(20, 21)
  expect passages.size == 1
}

test "if the waiting messages don't fit, the shortage is at the time that the leg began" {
  var passages = List<Passage>()
  paused = pause_ring(ring(), each_kind(), 20, edit passages)
  limits = Limits { threads: each(1, 2), buffers: 1 }
  expect finish_ring(paused, limits, edit passages) fails Shortage {
    time: 20,
    needed: 2,
    buffers: 1,
  }
}

test "a branch of the ring gets a new count and a third barge, and the other branch doesn't" {
  var passages = List<Passage>()
  paused = pause_ring(ring(), each_kind(), 25, edit passages)
  var changed = copy paused
  third_barge = Barge { number: 3, minutes_per_leg: 30 }
  expect changed.schedule(3, 24, third_barge) fails :in_the_past
  changed.set_state(1, 100)
  changed.schedule(3, 25, third_barge)

  kind = each_kind()
  passages.clear()
  expect finish_ring(changed, kind, edit passages) == (6, [3, 101, 2, 2])
  expect passages == [(25, 3, 3), (25, 1, 1), (25, 2, 3), (45, 2, 0), (50, 1, 2), (55, 3, 0)]
  expect finish_ring(paused, kind, edit passages) == (4, [2, 1, 2, 1])
}

test "a change to a process that doesn't exist is refused, and an event at the end doesn't wait" {
  var passages = List<Passage>()
  var paused = pause_ring(ring(), none, 25, edit passages)
  process = each(-1, 4)
  expect paused.set_state(process, 9) fails timewarp.NoSuchProcess { process }
  expect paused.schedule(process, 24, first_barge) fails SendError.no_such_process(process)
  paused.schedule(0, 60, first_barge)
  expect paused.states == [1, 0, 1, 0] and paused.waiting().size == 2
}

fn write_letters(edit _state: Int, event: Event<Char>, edit outbox: Outbox<Char>) -> Char? {
  if event.process == 1 { return event.message }
  for letter in (if event.time == 1 { "AB" } else { "C" }).chars {
    outbox.send(1, 10 - event.time, letter)
  }

  none
}

test "a new event comes after the starting events, and later messages after the waiting ones" {
  var simulation = Simulation<Int, Char>.new([0, 0], until: 100), letters = List<Char>()
  for time in [1, 6] { simulation.schedule(0, time, '-') }
  simulation.schedule(1, 10, 'S')
  var paused = pause(simulation, each_kind(), 5, write_letters, edit letters)
  paused.schedule(1, 10, 'T')
  expect paused.waiting().map(event => event.message) == "-STAB".char_list()
  _ = pause(paused, each_kind(), 100, write_letters, edit letters)
  expect letters == "STABC".char_list()
}

test "a leg takes no more rounds for starting later" {
  limits = Limits { threads: 2, buffers: 100, cautious: each(false, true) }
  var rounds = List<Int>()
  for start in [0, 1 << 60] {
    var simulation = Ring.new([0, 0, 0, 0], until: start + 2000)
    simulation.schedule(0, start, first_barge)
    simulation.schedule(2, start + 5, second_barge)
    paused = timewarp.run_leg(simulation, limits, start + 500, sail, _ => {}).paused
    rounds.push(timewarp.run_leg(paused, limits, start + 1000, sail, _ => {}).statistics.rounds)
  }

  expect 0 < rounds[1] <= rounds[0]
}

fn paused_ring(kind: Limits?, at: Int) -> Ring {
  var passages = List<Passage>()
  pause_ring(ring(), kind, at, edit passages)
}

// What the ring gives from minute 25 on, if it ends at 80.
const passages_to_80: List<Passage> = [
  (25, 1, 1),
  (25, 2, 3),
  (45, 2, 0),
  (50, 1, 2),
  (65, 2, 1),
  (75, 1, 3),
]

test "a paused ring carries on to a later end, and a copy of it keeps the old one" {
  paused = paused_ring(each_kind(), 25)
  var longer = copy paused, passages = List<Passage>()
  longer.set_until(80)
  expect longer.until == 80 and longer.time == 25 and longer.states == [1, 0, 1, 0]
  expect longer.waiting() == paused.waiting() and longer.waiting().size == 2

  kind = each_kind()
  expect finish_ring(longer, kind, edit passages) == (6, [2, 2, 2, 2])
  expect passages == passages_to_80
  expect finish_ring(paused, kind, edit passages) == (4, [2, 1, 2, 1])
}

test "scheduling and pausing go by the new end" {
  var paused = paused_ring(each_kind(), 25), passages = List<Passage>()
  paused.set_until(80)
  paused.schedule(1, 70, Barge { number: 3, minutes_per_leg: 30 })
  ended = pause_ring(paused, each_kind(), 1000, edit passages)
  expect passages == passages_to_80[..5] + [(70, 3, 1), (75, 1, 3)]
  expect ended.time == 80 and ended.states == [2, 3, 2, 2]
}

test "a paused ring carries on to an earlier end" {
  var paused = paused_ring(each_kind(), 25), passages = List<Passage>()
  paused.set_until(46)
  expect finish_ring(paused, each_kind(), edit passages) == (3, [2, 1, 1, 1])
  expect passages == [(25, 1, 1), (25, 2, 3), (45, 2, 0)]
}

// The same kind of run, with just this many buffers.
fn with_buffers(kind: Limits?, buffers: timewarp.BufferCount) -> Limits? {
  kind.map(limits => Limits { ..limits, buffers })
}

test "the earliest end is the run's own time, which leaves nothing waiting" {
  before = paused_ring(each_kind(), 25)
  var paused = copy before, passages = List<Passage>()
  for until in [24, -1, Int.min_value()] {
    expect paused.set_until(until) fails UntilError.too_early(until, 25)
  }

  paused.set_until(60)
  expect paused.until == 60 and paused.waiting() == before.waiting()

  paused.set_until(25)
  expect paused.waiting().is_empty()
  expect finish_ring(paused, with_buffers(each_kind(), 0), edit passages) == (0, [1, 0, 1, 0])
  expect passages.is_empty()
}

test "a new ring with an earlier end needs no buffer for the barge that's cut off" {
  var short = ring(), passages = List<Passage>()
  short.set_until(5)
  expect short.waiting() == [Event { time: 0, process: 0, message: first_barge }]
  expect finish_ring(short, with_buffers(each_kind(), 1), edit passages) == (1, [1, 0, 0, 0])
  expect passages == [(0, 1, 0)]
}

test "the end can move up to a message that was dropped, but not past it" {
  // At minute 45, barge 2 was sent on for minute 65. A leg with no events doesn't forget that.
  var passages = List<Passage>()
  var paused = pause_ring(paused_ring(each_kind(), 46), each_kind(), each(47, 1000), edit passages)
  expect paused.set_until(66) fails UntilError.too_late(66, 65)
  expect paused.until == 60
  paused.set_until(65)
  expect paused.set_until(66) fails UntilError.too_late(66, 65)
}

test "a message that's due beyond the largest time doesn't limit the end" {
  var simulation = Ring.new([0, 0, 0, 0], until: 60), passages = List<Passage>()
  simulation.schedule(0, 5, Barge { number: 1, minutes_per_leg: Int.max_value() })
  var paused = pause_ring(simulation, each_kind(), 60, edit passages)
  paused.set_until(Int.max_value())
  paused.schedule(0, Int.max_value() - 1, first_barge)
  var ended = pause_ring(paused, each_kind(), Int.max_value(), edit passages)
  expect passages == [(5, 1, 0), (Int.max_value() - 1, 1, 0)]
  expect ended.set_until(Int.max_value()) succeeds
}

test "a later end brings back what an earlier one cut off, in its order" {
  var simulation = Simulation<Int, Char>.new([0, 0], until: 100), letters = List<Char>()
  simulation.schedule(0, 1, '-')
  for letter in "ST".chars { simulation.schedule(1, 10, letter) }
  var paused = pause(simulation, each_kind(), 5, write_letters, edit letters)
  paused.set_until(10)
  paused = pause(paused, each_kind(), 6, write_letters, edit letters)
  expect paused.waiting().is_empty()

  paused.set_until(101)
  paused.schedule(1, 10, 'U')
  paused.schedule(0, 6, '-')
  _ = pause(paused, each_kind(), 1000, write_letters, edit letters)
  expect letters == "STUABC".char_list()
}

// The ring, with a third barge at lock 1.
fn ring_with_barge_at(minute: Int) -> Ring {
  var simulation = ring()
  simulation.schedule(1, minute, Barge { number: 3, minutes_per_leg: 30 })
  simulation
}

const passages_to_60: List<Passage> = [(0, 1, 0), (5, 2, 2)] + passages_to_80[..4]

test "an event that's scheduled beyond the end isn't waiting, and needs no buffer" {
  var passages = List<Passage>()
  simulation = ring_with_barge_at(each(60, 70))
  expect simulation.waiting() == ring().waiting()
  expect finish_ring(simulation, with_buffers(each_kind(), 3), edit passages) == (6, [2, 1, 2, 1])
  expect passages == passages_to_60
}

test "a later end takes in an event that was scheduled beyond the end, after any legs" {
  var simulation = ring_with_barge_at(70), passages = List<Passage>()
  kind = each_kind()
  for time in [0, 3, 25].last_items(each(0, 1, 3)) {
    simulation = pause_ring(simulation, kind, time, edit passages)
  }

  simulation.set_until(80)
  expect finish_ring(simulation, each_kind(), edit passages).1 == [2, 3, 2, 2]
  expect passages == passages_to_60 + [(65, 2, 1), (70, 3, 1), (75, 1, 3)]
}

test "an event that was scheduled beyond the end comes before one that's scheduled later" {
  var passages = List<Passage>()
  var paused = pause_ring(ring_with_barge_at(65), each_kind(), 25, edit passages)
  paused.set_until(80)
  paused.schedule(1, 65, Barge { number: 4, minutes_per_leg: 30 })
  expect finish_ring(paused, each_kind(), edit passages).1 == [2, 4, 2, 2]
  expect passages == passages_to_60 + [(65, 3, 1), (65, 4, 1), (65, 2, 1), (75, 1, 3)]
}

test "only a message that a handler sent limits the end, and not an earlier scheduled one" {
  var passages = List<Passage>()
  var paused = pause_ring(ring_with_barge_at(62), each_kind(), 50, edit passages)
  expect paused.set_until(80) fails UntilError.too_late(80, 65)
  paused.set_until(65)
  passages.clear()
  expect finish_ring(paused, each_kind(), edit passages) == (2, [2, 2, 2, 1])
  expect passages == [(50, 1, 2), (62, 3, 1)]
}

// A ring whose only barges are beyond the end.
fn ring_with_timetable(count: Size) -> Ring {
  var simulation = Ring.new([0, 0, 0, 0], until: 60)
  for number in 0..count {
    simulation.schedule(number % 4, 70, Barge { number, minutes_per_leg: 30 })
  }

  simulation
}

fn numbers_waiting_by_80(take simulation: Ring) -> List<Int> {
  simulation.set_until(80)
  simulation.waiting().map(event => event.message.number)
}

test "branches of a run each keep their own events beyond the end, however many they share" {
  var passages = List<Passage>()
  (count, kind) = (each(3, 3000), each_kind())
  paused = pause_ring(ring_with_timetable(count), kind, 10, edit passages)
  var branch = pause_ring(paused, kind, 20, edit passages)
  branch.schedule(0, 70, Barge { number: count, minutes_per_leg: 30 })
  branch = pause_ring(branch, kind, 30, edit passages)
  expect numbers_waiting_by_80(branch) == List.filled_by(count + 1, number => number)
  expect numbers_waiting_by_80(paused) == List.filled_by(count, number => number)
}

const long_timetable = ring_with_timetable(1100)

test "a constant can have many events beyond the end" {
  expect numbers_waiting_by_80(long_timetable).size == 1100
}

const empty_ring = Ring.new([0, 0, 0, 0], until: 60)

test "a simulation can be a constant" {
  var longer = copy empty_ring
  longer.set_until(80)
  expect (empty_ring.until, longer.until) == (60, 80)
}

test "a move that fails says why" {
  expect "{UntilError.too_early(24, 25)}"
    == "the end can't be moved to 24, since times before 25 are in the run's past"
  expect "{UntilError.too_late(80, 65)}"
    == "the end can't be moved to 80, since a message that was due at 65 has been dropped, "
      + "so 65 is the latest that it can be"
}
