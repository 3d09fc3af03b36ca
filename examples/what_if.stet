// Warms up a ring of four locks once, and then tries it with and without a third barge.
import timewarp { Event, Limits, Outbox, Simulation }

data Barge { minutes_per_leg: Int }

fn handle(edit seen: Int, event: Event<Barge>, edit outbox: Outbox<Barge>) -> Int? {
  barge = event.message
  seen += 1
  outbox.send(to: (event.process + 1) % 4, delay: barge.minutes_per_leg, message: barge)
  event.time
}

fn main() {
  var ring = Simulation<Int, Barge>.new([0, 0, 0, 0], until: 60)
  ring.schedule(to: 0, at: 0, message: Barge { minutes_per_leg: 25 })
  ring.schedule(to: 2, at: 5, message: Barge { minutes_per_leg: 20 })

  limits = Limits { threads: 2, buffers: 1000 }
  warm = timewarp.run_leg(ring, limits, pause_at: 25, handle, _ => {}).paused
  Console.print("at minute {warm.time}: {warm.states}")
  for event in warm.waiting() {
    Console.print("  a barge is due at lock {event.process} at minute {event.time}")
  }

  var busier = copy warm
  busier.set_state(process: 1, state: 100)
  busier.schedule(to: 3, at: 25, message: Barge { minutes_per_leg: 30 })

  Console.print("with the changes: {timewarp.run(busier, limits, handle, _ => {}).states}")
  Console.print("without them: {timewarp.run(warm, limits, handle, _ => {}).states}")
}
