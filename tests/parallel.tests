import timewarp { Limits, Shortage, Simulation, Statistics }
import ./chaos { Broken, Entry, World }
import ./plain

type Threads = Int where 1 <= it <= 9

// Checks all that a run releases and returns against the plain model. Returns its statistics, or
// none if it failed just as the plain model says that it should.
fn check(world: World, limits: Limits) -> Statistics? {
  expected = plain.run(world)
  var log = List<Entry>()
  run = timewarp.run(
    world.simulation(),
    limits,
    (edit state, event, edit outbox) => world.handle(edit state, event, edit outbox),
    entry => log.push(entry),
  ) catch failure {
    match failure {
      Broken(broken) => expect expected.broken == broken and log == expected.log
      Shortage(shortage) => panic("{shortage}")
    }

    return none
  }

  expect expected.broken is none and log == expected.log
  expect run.states == expected.states and run.statistics.events == log.size
  run.statistics
}

const busy = World { seed: 1, processes: 12, starts: 40, fuel: 25, max_delay: 9 }

test "with ample memory, a run agrees with the plain model" (world: World, threads: Threads) {
  _ = check(world, Limits { threads, buffers: 20_000, saved_states: 10_000 })
}

test "a busy world rolls back on several threads, and not on one" {
  threads = each(1, 2, 3, 4, 12, 256)
  statistics = check(busy, Limits { threads, buffers: 4000 }) else panic("it can't fail")
  expect statistics.events == 1000
  expect (statistics.rolled_back > 0) == (threads > 1)
  expect (statistics.anti_messages > 0) == (threads > 1)
}

test "only a failure that a sequential run meets is reported" {
  world = World { ..busy, seed: u32(each(0..20)), starts: 8, is_fragile: true }
  _ = check(world, Limits { threads: 4, buffers: 4000 })
}

data Enough {}

test "output is released as the run goes on, and `release` can end it" {
  var simulation = Simulation<Int, Int>.new([0, 0], Int.max_value()), times = List<Int>()
  simulation.schedule(0, 0, 0)
  expect timewarp.run(
    simulation,
    Limits { threads: 2, buffers: 100 },
    (edit _, event, edit outbox) => {
      outbox.send(1 - event.process, 1, 0)
      some(event.time)
    },
    time => if time == 3 { fail Enough {} } else { times.push(time) },
  ) fails Enough {}

  expect times == [0, 1, 2]
}
