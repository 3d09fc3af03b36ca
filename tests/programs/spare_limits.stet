// Buffers and saved states that a run doesn't need mustn't multiply the time of its events.
import cores
import timewarp { Limits }
import ../season { Season }

// Spare limits should cost an event little or nothing. These leave room for noise.
const max_slowdown = 3
const noise = 20ms

// Times a run from its first output to its last, which leaves out setting up.
fn time(model: Season, limits: Limits) -> Duration {
  var times = List<MonotonicTime>()
  _ = timewarp.run(
    model.simulation(),
    limits,
    (edit count, event, edit outbox) => model.handle(edit count, event, edit outbox),
    _ => times.push(Clock.monotonic()),
  )

  times[times.size - 1] - times[0]
}

// Whether a run's events take about as long with `spare` limits as with `enough`.
fn is_as_quick(model: Season, enough: Limits, spare: Limits) -> Bool {
  var usual = 1h, took = 1h
  for _ in 0..3 {
    usual = min(usual, time(model, enough))
    took = min(took, time(model, spare))
  }

  Console.print("{model} in {spare}: {took.ms()} ms, or {usual.ms()} ms with less")
  took <= usual * max_slowdown + noise
}

// Tries more buffers, and then more saved states. Returns how many of the two were too slow.
fn count_slow(model: Season, enough: Limits) -> Int {
  [Limits { ..enough, buffers: 4_000_000 }, Limits { ..enough, saved_states: 200_000 }].count(
    spare => not is_as_quick(model, enough, spare)
  )
}

fn main() -> u8 {
  cores.at_most(1)  // So the times don't depend on how many cores are free.
  var slow = 0
  for locks in [4, 64, 4096] {
    for has_tolls in [false, true] {
      model = Season {
        locks,
        legs: 50_000,
        has_tolls,
        has_closings: true,
        reports: 10,
        spacing: 5000,
      }

      limits = Limits { threads: 4, buffers: if has_tolls { 60_000 } else { 5000 } }
      slow += count_slow(model, Limits { ..limits, threads: 1 })
      for cautious in [false, true] {
        // With few saved states, processes often move between threads.
        for saved_states in [1024, 2] {
          slow += count_slow(model, Limits { ..limits, saved_states, cautious })
        }
      }
    }
  }

  Console.print("{slow} runs were too slow.")
  if slow == 0 { 0 } else { 1 }
}
