import timewarp
import ./chaos { World }
import ./legs { Change, Journey, Plan, Ticks }
import ./plain

test "any legs together give the unbroken run's results" (world: World, plans: [Plan], last: Plan) {
  var journey = Journey.new(world)
  for plan in plans { journey.carry_on(plan) }
  journey.finish(last)
  unbroken = plain.run(world)
  expect journey.log == unbroken.log and journey.broken == unbroken.broken
  expect unbroken.broken is not none or journey.paused.states == unbroken.states
}

test "a run that's changed at its pauses carries on as the plain model does" (
  world: World,
  stages: [(Plan, Change, Change)],
  last: Plan,
) {
  var journey = Journey.new(world)
  for (plan, first, second) in stages {
    journey.carry_on(plan)
    journey.change(first)
    journey.change(second)
  }

  journey.finish(last)
}

test "a run whose end is moved gives the results of one that had its last end all along" (
  any_world: World,
  stages: [(Plan, Ticks)],
  last: Plan,
) {
  // An end that's near makes it drop messages.
  world = World { ..any_world, ticks: any_world.ticks % 150, tick_bits: 0 }
  var journey = Journey.new(world)
  for (plan, ticks) in stages {
    _ = journey.move_end(journey.paused.until + 2 * ticks - 40)
    journey.carry_on(plan)
  }

  if journey.paused.until % 2 == 0 { journey.move_to_latest_end() }
  journey.finish(last)

  var unmoved = plain.Paused.ending_at(world, journey.paused.until)
  unbroken = unmoved.carry_on(Int.max_value())
  expect journey.log == unbroken.log and journey.broken == unbroken.broken
  expect unbroken.broken is not none or journey.paused.states == unbroken.states
}

test "a run that's changed between moves of its end carries on as the plain model does" (
  any_world: World,
  stages: [(Ticks, Change, Plan)],
  last: Plan,
) {
  var journey = Journey.new(World { ..any_world, ticks: any_world.ticks % 150 })
  for (ticks, change, plan) in stages {
    _ = journey.move_end(journey.time_after(ticks))
    journey.change(change)
    journey.move_to_latest_end()
    journey.carry_on(plan)
  }

  journey.finish(last)
}

test "it makes no difference whether events are scheduled before the end moves or after" (
  any_world: World,
  changes: [Change],
  last: Plan,
) {
  world = World { ..any_world, ticks: any_world.ticks % 40, tick_bits: 0 }
  var before = Journey.new(world), after = Journey.new(world)
  expect after.move_end(100)
  for change in changes {
    before.change(change)
    after.change(change)
  }

  expect before.move_end(100) and before.paused.waiting() == after.paused.waiting()
  before.finish(last)
}

const busy = World { seed: 1, processes: 12, starts: 150, fuel: 12, max_delay: 9 }

test "legs that roll back and return messages leave nothing speculative, and lose no mail" {
  // A leg's first few rounds don't speculate, so these are longer than that.
  plan = Plan { ticks: each(15, 25), threads: each(2, 5), margin: 0, saved_states: 64 }
  var statistics = List<timewarp.Statistics>()
  for seed in u32(1)..9 {
    var journey = Journey.new(World { ..busy, seed, has_hot_spot: seed % 2 == 0 })
    while not journey.paused.waiting().is_empty() { journey.carry_on(plan) }
    expect journey.log.size == 1800
    statistics += journey.statistics
  }

  expect statistics.any(leg => leg.anti_messages > 0) and statistics.any(leg => leg.cancelbacks > 0)
}

test "a run can be short again and again, even within one instant" {
  plan = Plan { ticks: 40, threads: each(1, 2, 5), margin: 0, saved_states: 200 }
  world = World { ..busy, starts: 60, fuel: 30, max_delay: each(0, 3, 9) }
  var journey = Journey.new(world)
  for lack in reverse 1..=12 { journey.carry_on(Plan { ..plan, margin: -lack }) }
  expect journey.shortages == 12
  expect journey.statistics.any(leg => leg.rolled_back > 0) == (plan.threads > 1)
  journey.finish(plan)
  expect journey.log == plain.run(world).log
}

test "messages that are dropped in futures that are rolled back don't limit the end" {
  world = World { ..busy, seed: each(1, 2, 3) }
  expected = plain.run(world)
  true_states = Set.of(expected.log.map(entry => entry.state))
  var leg = timewarp.run_leg(
    world.simulation(),
    timewarp.Limits { threads: each(2, 5), buffers: expected.peak_buffers + each(-1, 0, 500) },
    world.until(),
    (edit state, event, edit outbox) => {
      entry = world.handle(edit state, event, edit outbox)
      if not true_states.has(state) { outbox.send(0, world.until(), event.message) }
      entry
    },
    _ => {},
    pause_at_shortage: true,
  )

  expect leg.statistics.rolled_back > 0
  expect leg.paused.set_until(Int.max_value()) succeeds
}
