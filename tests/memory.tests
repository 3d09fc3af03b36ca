// Counts every byte that a run asks for.
import sim
import splitmix
import timewarp { Event, Limits, Outbox, Simulation, WorkerCount }

const processes = 64

// The messages multiply until there are 512. Then they hop about, mostly near a spot that moves, so
// that processes and slabs move between threads too.
fn hop(edit dice: u64, event: Event<Int>, edit outbox: Outbox<Int>) -> Int? {
  for _ in 0..(if event.message > 0 { 2 } else { 1 }) {
    roll = Int(splitmix.next(edit dice) >> 1)
    to = if roll % 8 == 0 { roll / 8 } else { event.time / 4 + roll / 8 % 8 }
    outbox.send(to % processes, roll / 1024 % 20, max(event.message - 1, 0))
  }

  event.time
}

fn hopping(until: Int) -> Simulation<u64, Int> {
  var simulation = Simulation<u64, Int>.new(List.filled_by(processes, i => u64(i)), until)
  simulation.schedule(0, 0, 9)
  simulation
}

fn bytes_for(until: Int, limits: Limits) -> Int {
  simulation = hopping(until)
  sim.bytes_allocated(() => {
    _ = timewarp.run(simulation, limits, hop, _ => {})
  })
}

test "a long run allocates no more than one that ends at once" {
  limits = Limits { threads: each(1, 2, 5), buffers: each(513, 3000), saved_states: each(8, 256) }
  expect bytes_for(400, limits) == bytes_for(1, limits)
}

test "a leg only adds a buffer for each waiting message, however long the run has been going" {
  limits = Limits { threads: each(1, 2, 5), buffers: each(513, 3000), saved_states: 256 }
  paused = timewarp.run_leg_sequentially(hopping(1000), each(200, 900), hop, _ => {}).paused
  expect paused.waiting().size == 512
  allocated = sim.bytes_allocated(() => {
    _ = timewarp.run_leg(paused, limits, paused.time + 30, hop, _ => {})
  })

  expect allocated == bytes_for(1, limits) + 512 * (32 + 8)
}

test "messages that are cut off, or scheduled beyond the end, only add to a paused run" {
  var simulation = hopping(301)
  for i in 0..1000 { simulation.schedule(0, 1 + i, 0) }
  simulation.set_until(1)
  limits = Limits { threads: each(1, 2), buffers: 513 }
  allocated = sim.bytes_allocated(() => {
    _ = timewarp.run_leg(simulation, limits, 1, hop, _ => {})
  })

  expect allocated == bytes_for(1, limits) + 1000 * (32 + 8)
  expect bytes_for(1, limits) == sim.bytes_allocated(() => {
    _ = timewarp.run(simulation, limits, hop, _ => {})
  })
}

test "a long timetable beyond the end isn't copied at every pause" {
  var simulation = hopping(1)
  for i in 0..5000 { simulation.schedule(0, 1 + i, 0) }
  var paused = timewarp.run_leg_sequentially(simulation, 0, hop, _ => {}).paused

  // Nor is it copied when it's added to at each pause, once it has grown to make room.
  paused.schedule(0, 1, 0)
  paused = timewarp.run_leg_sequentially(paused, 0, hop, _ => {}).paused
  expect sim.bytes_allocated(() => paused.schedule(0, 1, 0)) <= 32 + 8

  limits = Limits { threads: each(1, 2), buffers: 513 }
  expect bytes_for(1, limits) == sim.bytes_allocated(() => {
    _ = timewarp.run_leg(paused, limits, 1, hop, _ => {})
  })
}

test "a pause at a shortage also saves one state, on one thread" {
  (simulation, limits) = (hopping(1000), Limits { threads: each(1, 2), buffers: 300 })
  allocated = sim.bytes_allocated(() => {
    leg = timewarp.run_leg(simulation, limits, 1000, hop, _ => {}, pause_at_shortage: true)
    if leg.shortage?.needed != 301 { panic("it's meant to be short") }
  })

  // The event that didn't fit was one of the 301, and it sent two of the others.
  expect allocated
    == bytes_for(1, limits) + 299 * (32 + 8) + (if limits.threads == 1 { 8 } else { 0 })
}

data Setup { limits: Limits, processes: Int, max_sends: Int }

// README.md's table, for a message of `m` bytes, a state of `s` and an output of `o`.
fn Setup.stated_margin(self, m: Int, s: Int, o: Int) -> Int {
  (threads, buffer) = (min(@limits.threads, @processes), 32 + m)
  share = @limits.buffers / threads
  queue = min(min(1000 + 2 * share, 18_000 + share / 8), 81_000)
  saved_states = if threads == 1 { 0 } else { power_of_two(@limits.saved_states) }
  links = (@limits.buffers + threads * (saved_states + queue)) / 3
  each_thread = 10_000 + queue * buffer + links
  if threads == 1 {
    return each_thread + power_of_two(@max_sends + max(@max_sends, 192)) * buffer
  }

  outbox = power_of_two(max(saved_states, 2 * @max_sends))
  threads * (each_thread + saved_states * (184 + 2 * m + s + 3 * o) + outbox * (176 + 3 * m))
    + (@processes + threads) * (16 + 2 * s)
}

fn power_of_two(least: Int) -> Int {
  var power = 1
  while power < least { power *= 2 }
  power
}

// A small queue grows in large steps, and the table has to allow for the top of each.
const step_allowance = 14_000

// The sizes here are in words. The margin has to be enough, and about twice what's needed at most.
fn check_margin<m, s, o>(setup: Setup, message: [Int; m], state: [Int; s], output: [Int; o]) {
  states = List.filled(setup.processes, state)
  var simulation = Simulation<[Int; s], [Int; m]>.new(states, 1, setup.max_sends)
  simulation.schedule(0, 0, message)
  allocated = sim.bytes_allocated(() => {
    _ = timewarp.run(simulation, setup.limits, (edit _, _, edit _) => some(output), _ => {})
  })

  margin = allocated - setup.limits.buffers * (32 + 8 * m) - setup.processes * 8 * s
  expect margin <= setup.stated_margin(8 * m, 8 * s, 8 * o) < 2 * margin + step_allowance
}

fn check_margins(setup: Setup) {
  check_margin(setup, [0; 1], [0; 1], [0; 1])
  check_margin(setup, [0; 2], [0; 5], [0; 3])  // These are the demo's.
  check_margin(setup, [0; 12], [0; 1], [0; 1])
  check_margin(setup, [0; 1], [0; 30], [0; 20])
}

type Count = Int where 1 <= it <= 3000

test "a run allocates no more than the stated margin" (
  threads: u8,
  buffers: Count,
  saved_states: Count,
  process_count: Count,
  max_sends: u8,
) {
  limits = Limits { threads: 1 + threads % 8, buffers, saved_states }
  check_margins(Setup { limits, processes: process_count, max_sends })
}

// Each row is large in one way, so that no line of the table can hide behind the others.
test "each line of the stated margin holds by itself" {
  (threads, buffers, saved_states, process_count, max_sends) = each(
    (2, 1, 1, 2, 0),
    (1, 424, 1, 1, 0),
    (2, 1, 16_384, 2, 1),
    (2, 1, 8193, 2, 1),
    (2, 1, 1, 2, 8192),
    (1, 1, 1, 2, 8193),
    (2, 1, 1, 50_001, 1),
    (2, 8194, 1, 2, 1),
    (2, 32_768, 1, 2, 1),
    (1, 524_289, 1, 2, 1),
    (256, 100, 64, 256, 1),
  )

  limits = Limits { threads: WorkerCount(threads), buffers, saved_states }
  check_margins(Setup { limits, processes: process_count, max_sends })
}
