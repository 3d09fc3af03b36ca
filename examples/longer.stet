// Warms up a ring of four locks, and then gives it longer to run.
import timewarp { Event, Limits, Outbox, Simulation }

data Barge { minutes_per_leg: Int }

fn handle(edit seen: Int, event: Event<Barge>, edit outbox: Outbox<Barge>) -> Int? {
  barge = event.message
  seen += 1
  outbox.send(to: (event.process + 1) % 4, delay: barge.minutes_per_leg, message: barge)
  event.time
}

fn main() {
  var ring = Simulation<Int, Barge>.new([0, 0, 0, 0], until: 60)
  ring.schedule(to: 0, at: 0, message: Barge { minutes_per_leg: 25 })
  ring.schedule(to: 2, at: 5, message: Barge { minutes_per_leg: 20 })

  limits = Limits { threads: 2, buffers: 1000 }
  var warm = timewarp.run_leg(ring, limits, pause_at: 25, handle, _ => {}).paused
  warm.set_until(80)
  Console.print("by minute {warm.until}: {timewarp.run(warm, limits, handle, _ => {}).states}")

  var too_late = timewarp.run_leg(ring, limits, pause_at: 50, handle, _ => {}).paused
  too_late.set_until(80) catch e { Console.print("{e}") }
}
