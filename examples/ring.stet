// Two barges go round a ring of four locks, and each lock counts those that it has seen.
import timewarp { Event, Limits, Outbox, Simulation }

data Barge { number: Int, minutes_per_leg: Int }
data Passage { minute: Int, lock: Int, barge: Int }

fn handle(edit seen: Int, event: Event<Barge>, edit outbox: Outbox<Barge>) -> Passage? {
  barge = event.message
  seen += 1
  outbox.send(to: (event.process + 1) % 4, delay: barge.minutes_per_leg, message: barge)
  Passage { minute: event.time, lock: event.process, barge: barge.number }
}

fn main() {
  var ring = Simulation<Int, Barge>.new([0, 0, 0, 0], until: 60)
  ring.schedule(to: 0, at: 0, message: Barge { number: 1, minutes_per_leg: 25 })
  ring.schedule(to: 2, at: 5, message: Barge { number: 2, minutes_per_leg: 20 })

  // A sequential run finds the most messages that exist at once. Each of them needs a buffer.
  needed = timewarp.run_sequentially(ring, handle, _ => {}).peak_buffers
  Console.print("buffers needed: {needed}")

  run = timewarp.run(ring, Limits { threads: 2, buffers: needed }, handle, passage => {
    Console.print("minute {passage.minute}: barge {passage.barge} at lock {passage.lock}")
  })

  Console.print("barges seen: {run.states}")
}
