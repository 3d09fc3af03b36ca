import timewarp { Simulation }
import ./chaos { Entry, World }
import ./plain

test "a sequential run agrees with the plain model" (world: World) {
  expected = plain.run(world)
  var log = List<Entry>()
  run = timewarp.run_sequentially(
    world.simulation(),
    (edit state, event, edit outbox) => world.handle(edit state, event, edit outbox),
    entry => log.push(entry),
  ) catch broken {
    expect expected.broken == broken and log == expected.log
    return
  }

  expect expected.broken is none and log == expected.log
  expect run.states == expected.states
  expect run.events == log.size and run.peak_buffers == expected.peak_buffers
}

// Returns how many events there are if the one at time 5 sends `count` messages.
fn count_events(to: Int, delay: Int, count: Int) -> Int {
  var simulation = Simulation<Int, Int>.new([0, 0], 10, max_sends: 2)
  simulation.schedule(0, 5, count)
  run = timewarp.run_sequentially(
    simulation,
    (edit _, event, edit outbox) => {
      for _ in 0..event.message { outbox.send(to, delay, 0) }
      some(0)
    },
    _ => {},
  )

  run.events
}

test "a bad send fails the run" {
  expect count_events(1, 0, 2) == 3
  expect count_events(2, 0, 1) fails :no_such_process(2)
  expect count_events(-1, 0, 1) fails :no_such_process(-1)
  expect count_events(1, -1, 1) fails :in_the_past
  expect count_events(1, 0, 3) fails :too_many_sends(2)
}

test "nothing happens at the end time or after it" {
  expect count_events(1, 4, 1) == 2
  expect count_events(1, each(5, 6, Int.max_value()), 1) == 1
}

test "a bad starting event is refused" {
  var simulation = Simulation<Int, Int>.new([0], 10)
  expect simulation.schedule(1, 0, 0) fails :no_such_process(1)
  expect simulation.schedule(0, -1, 0) fails :in_the_past
}
