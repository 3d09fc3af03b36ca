// What a paused run holds that its callers can't see.
import timewarp
import ../tests/chaos { World }
import ../tests/plain
import ./event { none_dropped }

type Threads = Int where 2 <= it <= 5
type SavedStates = Int where 1 <= it <= 40

test "a paused run is the very same value, whichever threads and legs led to it" (
  any_world: World,
  threads: Threads,
  saved_states: SavedStates,
  ticks: u8,
) {
  world = World { ..any_world, starts: any_world.starts % 50, is_fragile: false }
  pause = Int(ticks) << world.tick_bits
  expected = timewarp.run_leg_sequentially(
    world.simulation(),
    pause,
    (edit state, event, edit outbox) => world.handle(edit state, event, edit outbox),
    _ => {},
  )

  var paused = world.simulation()
  for time in [pause / 2, pause] {
    paused = timewarp.run_leg(
      paused,
      Limits { threads, buffers: expected.peak_buffers, saved_states },
      time,
      (edit state, event, edit outbox) => world.handle(edit state, event, edit outbox),
      _ => {},
    ).paused
  }

  expect paused == expected.paused
}

test "a paused run knows the earliest message that its final events dropped" (
  any_world: World,
  number: u8,
  saved_states: SavedStates,
  lack: u8,
) {
  world = World { ..any_world, ticks: any_world.ticks % 100, is_fragile: false }
  buffers = max(plain.run(world).peak_buffers - lack % 4, 0)
  var paused = world.simulation(), expected = plain.Paused.new(world)
  for time in [world.until() / 2, world.until()] {
    paused = timewarp.run_leg(
      paused,
      Limits { threads: 1 + number % 5, buffers, saved_states },
      time,
      (edit state, event, edit outbox) => world.handle(edit state, event, edit outbox),
      _ => {},
      pause_at_shortage: true,
    ).paused
    _ = expected.carry_on(time, buffers)
    expect paused.earliest_dropped == (expected.dropped.min() else none_dropped)
  }
}
