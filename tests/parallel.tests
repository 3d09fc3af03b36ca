import timewarp { Limits, Shortage, Simulation }
import ./chaos { World, busy }
import ./plain
import ./referee { check }

type Threads = Int where 1 <= it <= 9

test "with ample memory, a run agrees with the plain model" (world: World, threads: Threads) {
  expect not check(world, Limits { threads, buffers: 20_000, saved_states: 10_000 }).is_short()
}

test "a busy world rolls back on several threads, and not on one" {
  threads = each(1, 2, 3, 4, 12, 256)
  statistics = check(busy, Limits { threads, buffers: 4000 }).statistics()
  expect statistics.events == 1000
  expect (statistics.rolled_back > 0) == (threads > 1)
  expect (statistics.anti_messages > 0) == (threads > 1)
}

test "times can be far apart, right up to the largest" {
  world = World { ..busy, max_delay: 50, starts: 4, fuel: 40, tick_bits: each(1, 30, 52) }
  expect not check(world, Limits { threads: each(1, 3), buffers: 100 }).is_short()

  var simulation = Simulation<Int, Int>.new([0, 0], Int.max_value()), times = List<Int>()
  simulation.schedule(0, 0, Int.max_value() - 2)
  _ = timewarp.run(
    simulation,
    Limits { threads: each(1, 2), buffers: 2 },
    (edit _, event, edit outbox) => {
      outbox.send(1 - event.process, event.message, 1)
      some(event.time)
    },
    time => times.push(time),
  )

  expect times == [0, Int.max_value() - 2, Int.max_value() - 1]
}

test "only a failure that a sequential run meets is reported" {
  world = World { ..busy, seed: u32(each(0..20)), starts: 8, is_fragile: true }
  expect not check(world, Limits { threads: 4, buffers: 4000 }).is_short()
}

type Margin = Int where 0 <= it <= 300
type SavedStates = Int where 1 <= it <= 100

test "a run finishes in the sequential run's buffers, or any more" (
  world: World,
  threads: Threads,
  margin: Margin,
  saved_states: SavedStates,
) {
  peak = plain.run(world).peak_buffers
  expect not check(world, Limits { threads, buffers: peak, saved_states }).is_short()
  expect not check(world, Limits { threads, buffers: peak + margin, saved_states }).is_short()
}

test "cancelback makes room when the buffers fill, even as the load moves" {
  (has_hot_spot, margin, threads) = (each(false, true), each(0, 1, 30), each(2, 5))
  var cancelbacks = 0
  for seed in u32(1)..17 {
    world = World { ..busy, seed, starts: 150, fuel: 8, max_delay: 40, has_hot_spot }
    buffers = plain.run(world).peak_buffers + margin
    statistics = check(world, Limits { threads, buffers }).statistics()
    cancelbacks += statistics.cancelbacks
  }

  // Only an event that sends several messages takes up spare buffers, so 30 of them never fill.
  expect (cancelbacks > 0) == (margin < 30)
}

test "cancelback makes room when the saved states fill" {
  limits = Limits { threads: 3, buffers: 1000, saved_states: 4 }
  expect check(busy, limits).statistics().cancelbacks > 0
}

test "a run finishes with hardly any saved states, even if everything happens at once" {
  world = World { ..busy, max_delay: each(0, 1, 9) }
  expect not check(world, Limits { threads: 3, buffers: 1000, saved_states: each(1, 2, 7) })
    .is_short()
}

test "with fewer buffers than a sequential run, the shortage is reported" (
  world: World,
  threads: Threads,
  lack: Margin,
  saved_states: SavedStates,
) {
  peak = plain.run(world).peak_buffers
  if peak == 0 { return }
  expect check(world, Limits { threads, buffers: peak - 1, saved_states }).is_short()
  expect check(world, Limits { threads, buffers: lack % peak, saved_states }).is_short()
}

test "a shortage comes after all the output that a sequential run could give" {
  buffers = plain.run(busy).peak_buffers - each(1, 2, 20)
  expect check(busy, Limits { threads: each(1, 2, 5), buffers }).is_short()
}

data Enough {}

test "output is released as the run goes on, and `release` can end it" {
  var simulation = Simulation<Int, Int>.new([0, 0], Int.max_value()), times = List<Int>()
  simulation.schedule(0, 0, 0)
  expect timewarp.run(
    simulation,
    Limits { threads: 2, buffers: 100 },
    (edit _, event, edit outbox) => {
      outbox.send(1 - event.process, 1, 0)
      some(event.time)
    },
    time => if time == 3 { fail Enough {} } else { times.push(time) },
  ) fails Enough {}

  expect times == [0, 1, 2]
}

// One event sends to all 500 processes at once, and each of them answers.
fn broadcast(threads: Threads, buffers: timewarp.BufferCount) -> List<Int> {
  var simulation = Simulation<Int, Int>.new(List.filled(500, 0), 10, max_sends: 500)
  var answers = List<Int>()
  simulation.schedule(0, 0, 0)
  _ = timewarp.run(
    simulation,
    Limits { threads, buffers, saved_states: 8 },
    (edit _, event, edit outbox) => {
      match event.time {
        0 => for to in reverse 0..500 { outbox.send(to, 1, 0) }
        1 => outbox.send(0, 1, event.process)
        else => return some(event.message)
      }

      none
    },
    answer => answers.push(answer),
  )

  answers
}

test "one event can send more messages than there are saved states" {
  threads = each(1, 4)
  expect broadcast(threads, each(501, 5000)) == List.filled_by(500, process => process)
  expect broadcast(threads, 500) fails Shortage { time: 0, needed: 501, buffers: 500 }
}
