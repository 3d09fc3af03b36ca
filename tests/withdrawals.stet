// Times runs in which a great many messages are withdrawn at once. test/withdrawals.sh builds it.
import cores
import timewarp { Event, Limits, Outbox, Simulation }

const locks = 400_000
const ticks = 100

// Withdrawing a message should cost about as much as handling it. This leaves room for noise.
const max_slowdown = 100

type Message = tick(Int) | straggler | announce | notice

// Lock 0 counts down, and then rolls back the last lock, which has sent a notice to every lock.
fn handle(edit seen: Int, event: Event<Message>, edit outbox: Outbox<Message>) -> Int? {
  seen += 1
  match event.message {
    :tick(0) => outbox.send(locks - 1, 1, :straggler)
    :tick(left) => outbox.send(0, 1, :tick(left - 1))
    :announce => for to in 0..locks { outbox.send(to, 1000, :notice) }
    :straggler | :notice => {}
  }

  none
}

fn main() -> u8 {
  cores.at_most(1)  // So the times don't depend on how many cores are free.
  var simulation = Simulation<Int, Message>.new(List.filled(locks, 0), Int.max_value(), locks)
  simulation.schedule(0, 0, :tick(ticks))
  simulation.schedule(locks - 1, ticks + 2, :announce)

  start = Clock.monotonic()
  expected = timewarp.run_sequentially(simulation, handle, _ => {})
  middle = Clock.monotonic()
  run = timewarp.run(simulation, Limits { threads: 2, buffers: 3 * locks }, handle, _ => {})
  (plain, took) = (middle - start, Clock.monotonic() - middle)
  if run.states != expected.states { panic("the results are wrong") }
  if run.statistics.anti_messages < locks { panic("the notices weren't withdrawn") }

  Console.print("{took.ms()} ms, against {plain.ms()} ms sequentially")
  if took <= plain * max_slowdown { 0 } else { 1 }
}
