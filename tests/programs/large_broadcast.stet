// Broadcasts to up to 800,000 locks give the right results on real threads, with a pause or
// without.
import timewarp { Event, Limits }
import ../reservoir { Message, Reservoir }

data Outcome { events: Int, total: Int, took: Duration }

fn run(model: Reservoir, limits: Limits) -> Outcome {
  simulation = model.simulation()
  var total = 0
  start = Clock.monotonic()
  finished = timewarp.run(
    simulation,
    limits,
    (edit level, event, edit outbox) => model.handle(edit level, event, edit outbox),
    output => { total += output },
  )

  took = Clock.monotonic() - start
  if finished.states.any(level => level != 0) { panic("a level didn't end at 0") }
  Outcome { events: finished.statistics.events, total, took }
}

fn tight_limits(model: Reservoir, cautious: Bool) -> Limits {
  Limits { threads: 4, buffers: 2 * model.locks + 2, cautious }
}

fn check(model: Reservoir, cautious: Bool, events: Int, total: Int) {
  outcome = run(model, tight_limits(model, cautious))
  Console.print("{model}, cautious {cautious}: {outcome.took.ms()} ms")
  if (outcome.events, outcome.total) != (events, total) { panic("the results are wrong") }
}

fn polite(locks: Size) -> Reservoir { Reservoir { manner: :polite, locks, until: 360 } }

// Pauses just after the second broadcast, cuts it off and brings it back, and then carries on.
fn check_pause(limits: Limits) {
  model = polite(800_000)
  var total = 0
  start = Clock.monotonic()
  var leg = timewarp.run_leg(
    model.simulation(),
    limits,
    62,
    (edit level, event, edit outbox) => model.handle(edit level, event, edit outbox),
    output => { total += output },
  )

  waiting = leg.paused.waiting()
  is_right = leg.statistics.events == 4_000_002
    and leg.paused.states.all(level => level == 0)
    and waiting.size == 1_600_001
    and waiting.first() == Event<Message> { time: 65, process: 1, message: :water(4) }
    and waiting.last() == Event<Message> { time: 120, process: 0, message: :open_sluices }
  if not is_right { panic("the paused run is wrong") }

  leg.paused.set_until(65)
  if not leg.paused.waiting().is_empty() { panic("a message after the end is waiting") }
  leg.paused.set_until(360)
  if leg.paused.waiting() != waiting { panic("the messages that came back are wrong") }

  rest = timewarp.run(
    leg.paused,
    limits,
    (edit level, event, edit outbox) => model.handle(edit level, event, edit outbox),
    output => { total += output },
  )

  Console.print("{limits}, with a pause: {(Clock.monotonic() - start).ms()} ms")
  if (rest.statistics.events, total) != (20_000_004, 225_600_000) { panic("the results are wrong") }
}

fn main() {
  check(Reservoir { manner: :fragile, locks: 4095, until: 14_400 }, true, 4_914_240, 46_191_600)
  for cautious in [false, true] {
    check(polite(100_000), cautious, 3_000_006, 28_200_000)
    check(polite(800_000), cautious, 24_000_006, 225_600_000)
    check_pause(tight_limits(polite(800_000), cautious))
  }

  check_pause(Limits { threads: 1, buffers: 1_600_002 })
}
