// Counts every byte that a run asks for.
import sim
import splitmix
import timewarp { Event, Limits, Outbox, Simulation }

const processes = 64

// The messages multiply until there are 512. Then they hop about, mostly near a spot that moves, so
// that processes and slabs move between threads too.
fn hop(edit dice: u64, event: Event<Int>, edit outbox: Outbox<Int>) -> Int? {
  for _ in 0..(if event.message > 0 { 2 } else { 1 }) {
    roll = Int(splitmix.next(edit dice) >> 1)
    to = if roll % 8 == 0 { roll / 8 } else { event.time / 4 + roll / 8 % 8 }
    outbox.send(to % processes, roll / 1024 % 20, max(event.message - 1, 0))
  }

  event.time
}

fn bytes_for(until: Int, limits: Limits) -> Int {
  var simulation = Simulation<u64, Int>.new(List.filled_by(processes, i => u64(i)), until)
  simulation.schedule(0, 0, 9)
  sim.bytes_allocated(() => {
    _ = timewarp.run(simulation, limits, hop, _ => {})
  })
}

test "a long run allocates no more than one that ends at once" {
  limits = Limits { threads: each(1, 2, 5), buffers: each(513, 3000), saved_states: each(8, 256) }
  expect bytes_for(400, limits) == bytes_for(1, limits)
}
