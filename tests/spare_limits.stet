// Times runs that have far more buffers than they need. test/spare_limits.sh builds it.
import cores
import timewarp { Limits }
import ./season { Season }

// Spare limits shouldn't slow a run's events at all. This leaves room for noise.
const max_slowdown = 2.5

// Times a run from its first output to its last, which leaves out setting up.
fn time(model: Season, limits: Limits) -> Duration {
  var times = List<MonotonicTime>()
  _ = timewarp.run(
    model.simulation(),
    limits,
    (edit count, event, edit outbox) => model.handle(edit count, event, edit outbox),
    _ => times.push(Clock.monotonic()),
  )

  times[times.size - 1] - times[0]
}

// Whether a run's events take about as long with `spare` limits as with `enough`.
fn is_as_quick(model: Season, enough: Limits, spare: Limits) -> Bool {
  var usual = 1h, took = 1h
  for _ in 0..3 {
    usual = min(usual, time(model, enough))
    took = min(took, time(model, spare))
  }

  Console.print("{model} in {spare}: {took.ms()} ms, or {usual.ms()} ms with less")
  took.float_seconds() <= max_slowdown * usual.float_seconds()
}

fn main() -> u8 {
  cores.at_most(1)  // So the times don't depend on how many cores are free.
  closing = Season { locks: 4096, end: 200_000, has_closings: true, reports: 10 }
  limits = Limits { threads: 4, buffers: 20_000, cautious: true }
  if is_as_quick(closing, limits, Limits { ..limits, buffers: 4_000_000 }) { 0 } else { 1 }
}
