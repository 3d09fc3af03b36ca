// Moves the end of the demo's default model from day 10 to day 100, on real threads.
import timewarp { Limits, Simulation }
import ../../src/canals/network { Network }
import ../../src/canals/traffic { Lock, Message, day }

type Canals = Simulation<Lock, Message>

data Totals { events: Int = 0, barges: Int = 0, tonnes: Int = 0 }

fn sail(network: Network, from: Canals, limits: Limits, days: Size, edit totals: Totals) -> Canals {
  leg = timewarp.run_leg(
    from,
    limits,
    days * day,
    (edit lock, event, edit outbox) => traffic.handle(network, edit lock, event, edit outbox),
    delivery => {
      totals.barges += 1
      totals.tonnes += delivery.barge.tonnes
    },
  )

  totals.events += leg.statistics.events
  leg.paused
}

// A run that was made for ten days goes on to a hundred.
fn check_later_end(network: Network, limits: Limits) {
  var totals = Totals {}
  var paused = sail(network, traffic.new_simulation(network, 10 * day, 1), limits, 5, edit totals)
  if paused.waiting().size != 14_440 { panic("the paused run is wrong") }
  paused.set_until(100 * day)
  _ = sail(network, paused, limits, 1000, edit totals)
  if totals != Totals { events: 31_987_731, barges: 592_044, tonnes: 118_442_431 } {
    panic("the results are wrong: {totals}")
  }
}

// By day 9, the queue at one lock already reaches beyond day 10.
fn check_latest_end(network: Network, limits: Limits) {
  var totals = Totals {}
  var paused = sail(network, traffic.new_simulation(network, 10 * day, 1), limits, 9, edit totals)
  longer = sail(network, traffic.new_simulation(network, 20 * day, 1), limits, 9, edit totals)
  beyond = longer.waiting().first_where(event => event.time >= 10 * day) else panic("no queue")
  paused.set_until(100 * day) catch e {
    if e != :too_late(100 * day, beyond.time) { panic("{e}") }
    return
  }

  panic("a barge was lost")
}

fn main() {
  network = Network.new(4096, 1)
  for (threads, cautious) in [(1, false), (4, false), (4, true)] {
    limits = Limits { threads, buffers: 25_933, cautious }
    check_later_end(network, limits)
    check_latest_end(network, limits)
    Console.print("{limits}: the results are right")
  }
}
