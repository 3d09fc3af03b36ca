import timewarp { Capacity }
import ../tests/chaos { Entry, Token, World }
import ../tests/plain as plain_model

// Of 40 processes, only the last 20 have any messages, and each passes its own to the next of them.
test "processes move to an idle worker, along with their states and messages" {
  var model = Simulation<Int, Int>.new(List.filled(40, 0), 200)
  for process in 20..40 {
    for _ in 0..30 { model.schedule(process, 0, process) }
  }

  // With few buffers to spare, the messages have to move in instalments.
  limits = Limits { threads: 2, buffers: each(601, 5000), saved_states: 64 }
  var coordinator = Coordinator<Int, Int, Int>.new(model, limits, model.until, model.pending[0])
  var outputs = List<Int>(), expected = List<Int>()
  shortage = coordinator.run_rounds(
    model.pending[0].stamp,
    pass_on,
    output => outputs.push(output),
    (edit same, orders) => same.run_workers(orders, pass_on),
  )
  plain = timewarp.run_sequentially(model, pass_on, output => expected.push(output))
  expect shortage is none and 28 <= coordinator.partition.start(1) <= 32
  expect outputs == expected and coordinator.into_ending(:before(200)).states == plain.states
}

fn pass_on(edit state: Int, event: Event<Int>, edit outbox: Outbox<Int>) -> Int? {
  state = (state * 31 + event.message) % 1_000_003
  outbox.send(20 + (event.process + 1) % 20, 1 + state % 20, state)
  state
}

type SpareBuffers = Int where 1000 <= it <= 100_000

test "spare buffers stay where they are when processes move" (buffers: SpareBuffers) {
  var model = Simulation<Int, Int>.new(List.filled(40, 0), 200)
  for process in 0..40 { model.schedule(process, process, 0) }
  limits = Limits { threads: 2, buffers }
  var coordinator = Coordinator<Int, Int, Int>.new(model, limits, model.until, model.pending[0])
  slabs = coordinator.workers.at(0).pending.slab_count()
  coordinator.balancer.count(worker: 1, handled: 100)
  coordinator.balancer.rebalance(
    edit coordinator.partition,
    edit coordinator.workers,
    edit coordinator.budget,
  )
  expect coordinator.workers.at(0).pending.size == 30
  expect coordinator.workers.at(0).pending.slab_count() == slabs
}

// What happened in a run, apart from its results.
data Effort { moves: Int, threaded_rounds: Int }

// Each of `barges` shuttles between two processes that are `stride` apart, starting with the first
// few. Every process also has `closings` events that wait for the end.
fn measure_effort(barges: Size, stride: Size, closings: Size, saved_states: Capacity) -> Effort {
  var model = Simulation<Int, Int>.new(List.filled(40, 0), 2001), threaded_rounds = 0
  for process in 0..barges { model.schedule(process, 0, stride) }
  for i in 0..40 * closings { model.schedule(i % 40, 2000, 0) }
  limits = Limits { threads: 4, buffers: 5000, saved_states }
  var coordinator = Coordinator<Int, Int, Int>.new(model, limits, model.until, model.pending[0])
  _ = coordinator.run_rounds(
    model.pending[0].stamp,
    shuttle,
    _ => {},
    (edit same, orders) => {
      threaded_rounds += Int(same.needs_threads(orders))
      same.run_workers(orders, shuttle)
    },
  )

  Effort { moves: coordinator.balancer.moves, threaded_rounds }
}

fn shuttle(edit _state: Int, event: Event<Int>, edit outbox: Outbox<Int>) -> Int? {
  outbox.send(event.process + event.message, 1, -event.message)
  none
}

type SpareStates = Int where 1024 <= it <= 50_000

test "spare saved states don't leave all the work to one thread" (saved_states: SpareStates) {
  expect measure_effort(barges: 5, stride: 5, closings: 0, saved_states).moves > 0
}

test "events that wait in saved states don't make short rounds start threads" (
  saved_states: SpareStates,
  closings: u8,
) {
  // The barge changes threads in each of some 2,000 rounds, and nothing else is due in them.
  effort = measure_effort(barges: 1, stride: 10, closings: closings % 100, saved_states)
  expect effort.threaded_rounds <= 50
}

// Checks what the proofs take for granted, as a round starts. `final` events have been collected.
fn audit(
  coordinator: Coordinator<u64, Token, Entry>,
  orders: Orders,
  expected: plain_model.Outcome,
  start_count: Size,
  final: Int,
) {
  var credit = 0, room = 0
  for number in 0..coordinator.workers.size {
    worker = coordinator.workers.at(number)
    var stamps = coordinator.in_transit[number].anti_messages().map(label => label.stamp)
    for bag in coordinator.in_transit {
      for envelope in bag.messages_for(number) { stamps.push(envelope.stamp) }
      room += bag.messages_for(number).size
    }

    var pending = copy worker.pending
    while pending.prepare(Stamp.last()) {
      first = copy pending.batch.first()
      expect not first.stamp.is_before(worker.floor)
      expect coordinator.partition.owner(first.to) == number
      stamps.push(first.stamp)
      pending.skip(1)
      room += 1
    }

    expect stamps.all(stamp => not stamp.is_before(orders.gvt))
    expect worker.allowance.room <= coordinator.budget.room_of(coordinator.workers, number)
    credit += worker.allowance.credit + worker.speculation.growth
    room += worker.allowance.room + worker.speculation.steps
  }

  // The credit, spent or not, is just what a sequential run has free after the same events.
  in_use = if final == 0 { start_count + 1 } else { expected.buffers[final - 1] }
  expect credit == coordinator.limits.buffers - in_use
  expect room <= coordinator.budget.total_room
}

type Threads = Int where 2 <= it <= 5
type SavedStates = Int where 1 <= it <= 40

test "in every round, nothing is left before GVT, and the credit and the room add up" (
  any_world: World,
  threads: Threads,
  margin: u8,
  saved_states: SavedStates,
) {
  world = World {
    ..any_world,
    starts: any_world.starts % 50,
    fuel: 1 + any_world.fuel % 10,
    is_fragile: false,
  }

  (model, expected) = (world.simulation(), plain_model.run(world))
  first = model.first_before(model.until) else return
  limits = Limits { threads, buffers: expected.peak_buffers + margin % 8, saved_states }
  var coordinator = Coordinator<u64, Token, Entry>.new(model, limits, Int.max_value(), first)
  var log = List<Entry>(), gvt = Stamp.first()
  shortage = coordinator.run_rounds(
    first.stamp,
    (edit state, event, edit outbox) => world.handle(edit state, event, edit outbox),
    entry => log.push(entry),
    (edit same, orders) => {
      // All that's before the last round's GVT has been collected, and nothing that's after it.
      final = same.tally.handled
        - same.tally.undone
        - same.workers.sum(worker => worker.speculation.steps)
      expect expected.log[..final].all(entry => entry.time <= gvt.time)
      expect expected.log[final..].all(entry => entry.time >= gvt.time)
      expect not orders.gvt.is_before(gvt)
      gvt = orders.gvt
      audit(same, orders, expected, model.pending.size, final)
      same.run_workers(
        orders,
        (edit state, event, edit outbox) => world.handle(edit state, event, edit outbox),
      )
    },
  )

  expect shortage is none and log == expected.log
}
