import timewarp { Event, Leg, Limits, Outbox, SendError, Shortage, Simulation }
import ./kinds { all_limits }

type Splitting = Simulation<Int, Int>

fn splitting(number: Int) -> Splitting {
  var simulation = Splitting.new([0, 0], until: 100)
  simulation.schedule(0, 7, number)
  simulation
}

// A negative number makes a bad send, after its two good ones.
fn split(edit count: Int, event: Event<Int>, edit outbox: Outbox<Int>) -> Int? {
  count += 1
  if event.message != 0 {
    for _ in 0..2 { outbox.send(1 - event.process, 0, event.message - 1) }
  }

  if event.message < 0 { outbox.send(0, -1, 0) }
  event.message
}

fn each_limits(buffers: timewarp.BufferCount) -> Limits { Limits { ..each(all_limits), buffers } }

// Returns the leg and its output.
fn run_leg(from: Splitting, limits: Limits, pause_at: Int = 100) -> (Leg<Int, Int>, List<Int>) {
  var outputs = List<Int>()
  leg = timewarp.run_leg(
    from,
    limits,
    pause_at,
    split,
    output => outputs.push(output),
    pause_at_shortage: true,
  )

  (leg, outputs)
}

fn expect_first_pause(paused: Splitting) {
  expect paused.time == 7 and paused.states == [2, 2]
  expect paused.waiting()
    == List.filled(3, Event { time: 7, process: 0, message: 1 })
      + List.filled(2, Event { time: 7, process: 1, message: 0 })

  var changed = copy paused
  expect changed.schedule(0, 7, 0) fails :in_the_past
  expect changed.schedule(0, 8, 0) succeeds
}

test "a run pauses partway through an instant, just before the event that doesn't fit" {
  (leg, outputs) = run_leg(splitting(3), each_limits(6))
  expect outputs == [3, 2, 2, 1] and leg.statistics.events == 4
  expect leg.shortage == Shortage { time: 7, needed: 7, buffers: 6 }
  expect_first_pause(leg.paused)
}

test "carrying on with too few buffers, or to an earlier pause, changes nothing" {
  paused = run_leg(splitting(3), each_limits(6)).0.paused
  limits = each_limits(6)
  for (buffers, pause_at, needed) in [(6, 100, some(7)), (4, 100, 5), (4, 7, 5), (5, 7, none)] {
    (leg, outputs) = run_leg(paused, Limits { ..limits, buffers }, pause_at)
    expect leg.shortage == needed.map(count => Shortage { time: 7, needed: count, buffers })
    expect outputs.is_empty() and leg.statistics.events == 0
    expect_first_pause(leg.paused)
  }
}

test "with a sequential leg's buffers, the instant finishes" {
  paused = run_leg(splitting(3), each_limits(6)).0.paused
  expect timewarp.run_sequentially(paused, split, _ => {}).peak_buffers == 9
  (leg, outputs) = run_leg(paused, each_limits(9), pause_at: 8)
  expect outputs == [1, 1, 1, 0, 0, 0, 0, 0, 0, 0, 0]
  expect leg.shortage is none and leg.paused.states == [5, 10]

  var later = copy leg.paused
  expect later.time == 8
  expect later.schedule(0, 8, 0) succeeds
}

test "after a shortage, the end has to be later than its instant, which can then finish" {
  var paused = run_leg(splitting(3), each_limits(6)).0.paused
  expect paused.set_until(7) fails :too_early(7, 8)
  paused.set_until(8)
  expect paused.schedule(0, 7, 0) fails :in_the_past
  (leg, outputs) = run_leg(paused, each_limits(9))
  expect outputs == [1, 1, 1, 0, 0, 0, 0, 0, 0, 0, 0]
  expect leg.shortage is none and leg.paused.states == [5, 10]
}

test "what the event that didn't fit would have dropped doesn't limit the end" {
  var simulation = splitting(0)
  simulation.schedule(1, 8, 2)
  leg = timewarp.run_leg(
    simulation,
    each_limits(2),
    100,
    (edit count, event, edit outbox) => {
      outbox.send(0, if event.time == 7 { 200 } else { 100 }, 0)
      pass_on(edit count, event, edit outbox)
    },
    _ => {},
    pause_at_shortage: true,
  )

  var paused = copy leg.paused
  expect leg.shortage == Shortage { time: 8, needed: 3, buffers: 2 }
  expect paused.set_until(208) fails :too_late(208, 207)
  expect paused.set_until(207) succeeds
}

test "if the waiting messages alone don't fit, an event can still be scheduled at that time" {
  (leg, _) = run_leg(splitting(3), each_limits(0))
  expect leg.shortage == Shortage { time: 0, needed: 1, buffers: 0 }

  var paused = copy leg.paused
  expect paused.time == 0 and paused.waiting() == splitting(3).waiting()
  expect paused.schedule(0, 0, 0) succeeds
  expect paused.set_until(0) succeeds
}

test "a leg that isn't asked to pause at a shortage fails" {
  var outputs = List<Int>()
  expect timewarp.run_leg(
    splitting(3),
    each_limits(6),
    100,
    split,
    output => outputs.push(output),
  ) fails Shortage { time: 7, needed: 7, buffers: 6 }
  expect outputs == [3, 2, 2, 1]
}

test "a handler's failure is still reported ahead of its event's shortage" {
  expect run_leg(splitting(-1), each_limits(1)) fails SendError.in_the_past
}

test "a shortage that the caller's own code fails with doesn't pause the run" {
  theirs = Shortage { time: 1, needed: 3, buffers: 2 }
  is_handler = each(false, true)
  expect timewarp.run_leg(
    splitting(0),
    each_limits(9),
    100,
    (edit _, _, edit _) => if is_handler { fail theirs } else { some(0) },
    _ => fail theirs,
    pause_at_shortage: true,
  ) fails Shortage { time: 1, needed: 3, buffers: 2 }
}

test "an event that's scheduled ahead of the waiting messages is the first that has to fit" {
  var simulation = Splitting.new([0, 0], until: 100)
  simulation.schedule(0, 0, 1)
  var paused = timewarp.run_leg_sequentially(simulation, 1, pass_on, _ => {}).paused
  paused.schedule(0, 1, 1)
  leg = timewarp.run_leg(paused, each_limits(2), 100, pass_on, _ => {}, pause_at_shortage: true)
  expect leg.shortage == Shortage { time: 1, needed: 3, buffers: 2 }
  expect leg.paused.states == [1, 0] and leg.paused.waiting() == paused.waiting()
}

// Sends process 0 as many messages as it's told to, which send no more.
fn pass_on(edit count: Int, event: Event<Int>, edit outbox: Outbox<Int>) -> Int? {
  count += 1
  for _ in 0..event.message { outbox.send(0, 1, 0) }
  none
}

test "a run pauses at a shortage while all the other threads' mail is on its way to one" {
  var simulation = Splitting.new([0, 0, 0, 0, 0], until: 100)
  for sends in [0, 3] { simulation.schedule(0, 5, sends) }
  for i in 0..2800 { simulation.schedule(1 + i % 4, 5, 1) }
  limits = Limits { threads: 5, buffers: 2802 }
  leg = timewarp.run_leg(simulation, limits, 100, pass_on, _ => {}, pause_at_shortage: true)
  expect leg.shortage == Shortage { time: 5, needed: 2804, buffers: 2802 }
  expect leg.statistics.rolled_back == 2800 and leg.paused.states == [1, 0, 0, 0, 0]
  expect leg.paused.waiting() == simulation.waiting()[1..]
}
