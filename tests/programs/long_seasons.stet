// Runs seasons at full size on real threads, with reports, tolls and closing events that wait for
// the end.
import timewarp { Limits, Shortage, Statistics }
import ../season { Season }

fn check(model: Season, limits: Limits, events: Int, states: [Int], outputs: [Int]) -> Statistics {
  var released = List<Int>()
  start = Clock.monotonic()
  run = timewarp.run(
    model.simulation(),
    limits,
    (edit count, event, edit outbox) => model.handle(edit count, event, edit outbox),
    report => released.push(report.count),
  )

  took = Clock.monotonic() - start
  Console.print("{model} in {limits}: {took.ms()} ms, {run.statistics.rolled_back} rolled back")
  if run.statistics.events != events or run.states != states or released != outputs {
    panic("the results are wrong")
  }

  run.statistics
}

fn check_reports() {
  for (threads, report_lock) in [(2, 0), (4, 0), (2, 3), (4, 3)] {
    model = Season { locks: 4, legs: 100_000, reports: 1, report_lock, effort: 1_000_000 }
    states = [25_001, 25_000, 25_000, 25_000]
    counts = check(model, Limits { threads, buffers: 1000 }, 100_002, states, [25_000])
    if counts.rolled_back >= 50 { panic("the report was run again and again") }
  }
}

fn check_tolls(model: Season, limits: Limits, events: Int, states: [Int]) {
  counts = check(model, limits, events, states, [])
  if counts.rolled_back > events { panic("the tolls were run again and again") }
}

fn check_few_locks_with_tolls() {
  model = Season { locks: 4, legs: 200_000, has_tolls: true }
  states = [100_002, 100_000, 100_000, 100_000]
  for saved_states in [65_536, 1024] {
    limits = Limits { threads: 4, buffers: 216_386, saved_states }
    check_tolls(model, limits, 400_002, states)
    check_tolls(model, Limits { ..limits, buffers: 200_002 }, 400_002, states)
    var shortage: Shortage? = none
    check_tolls(model, Limits { ..limits, buffers: 200_001 }, 400_002, states) catch Shortage(e) {
      shortage = e
    }

    if shortage != (Shortage { time: 199_999, needed: 200_002, buffers: 200_001 }) {
      panic("the shortage is wrong")
    }
  }
}

fn check_many_locks_with_tolls() {
  model = Season { locks: 64, legs: 1_000_000, has_tolls: true }
  states = List.filled_by(64, lock => if lock == 0 { 31_252 } else { 31_250 })
  check_tolls(
    model,
    Limits { threads: 4, buffers: 1_016_386, saved_states: 65_536 },
    2_000_002,
    states,
  )
}

fn check_closings() {
  model = Season { locks: 4096, legs: 2_000_000, has_closings: true }
  states = List.filled_by(4096, lock => if lock <= 1152 { 490 } else { 489 })
  for buffers in [20_000, 4_000_000] {
    _ = check(model, Limits { threads: 4, buffers, cautious: true }, 2_004_097, states, [])
  }
}

fn main() {
  check_reports()
  check_few_locks_with_tolls()
  check_many_locks_with_tolls()
  check_closings()
}
