// An event that's due far ahead mustn't be run again and again, whatever throws its work away: a
// straggler, a lack of room, a failure in a false state, or processes that move between threads.
import timewarp { Limits }
import ./marks { count_marks, leave_mark }
import ./season { Message, Report, Season }

data Early {}
data Outcome { events: Int, outputs: List<Report>, states: List<Int> }

// Checks a run, and returns how many times `watched` is run. If it's strict, a report fails in a
// false state.
fn count_runs(
  model: Season,
  limits: Limits,
  watched: Message,
  expected: Outcome,
  is_strict: Bool = false,
) -> Int {
  count_marks(size => {
    var outputs = List<Report>()
    run = timewarp.run(
      model.simulation(),
      limits,
      (edit count, event, edit outbox) => {
        if event.message == watched { leave_mark(size) }
        output = model.handle(edit count, event, edit outbox)
        if is_strict and output is some(found) and not expected.outputs.has(found) { fail Early {} }
        output
      },
      output => outputs.push(output),
    ) catch _ {
      panic("it can't fail")
    }

    expect Outcome { events: run.statistics.events, outputs, states: run.states } == expected
  })
}

// Returns how many times a report is run, on two threads or four.
fn count_reports(model: Season, number: Int, expected: Outcome) -> Int {
  count_runs(model, Limits { threads: each(2, 4), buffers: 1000 }, :report(number), expected)
}

const one_barge: List<Int> = [25_001, 25_000, 25_000, 25_000]

test "a report at the end of the season is run 50 times at most" {
  model = Season { locks: 4, legs: 100_000, reports: 1, report_lock: each(0, 3) }
  expected = Outcome {
    events: 100_002,
    outputs: [Report { number: 0, count: 25_000 }],
    states: one_barge,
  }

  expect 1 <= count_reports(model, 0, expected) <= 50
}

test "none of ten reports is run more than 50 times" {
  set_time_limit(120s)
  model = Season { locks: 4, legs: 100_000, reports: 10, spacing: 10_000 }
  outputs = List.filled_by(10, i => Report { number: 9 - i, count: 2500 * (i + 1) })
  expected = Outcome { events: 100_011, outputs, states: one_barge }
  expect 1 <= count_reports(model, each(0..10), expected) <= 50
}

test "a report behind eight barges is run 50 times at most" {
  model = Season { locks: 64, legs: 100_000, barges: 8, reports: 1 }
  states = List.filled_by(64, lock => 12_500 + Int(lock % 8 == 0))
  expected = Outcome { events: 800_009, outputs: [Report { number: 0, count: 12_500 }], states }
  expect 1 <= count_reports(model, 0, expected) <= 50
}

test "each toll is only rolled back a few times" {
  model = Season { locks: 4, legs: 2000, has_tolls: true }
  run = timewarp.run(
    model.simulation(),
    Limits { threads: 4, buffers: 18_386, saved_states: each(1024, 65_536) },
    (edit count, event, edit outbox) => model.handle(edit count, event, edit outbox),
    _ => {},
  )

  expect run.statistics.events == 4002 and run.states == [1002, 1000, 1000, 1000]
  expect run.statistics.rolled_back <= 5 * 2001
}

// The ranges that a generated Season is drawn from. Its reports are at one lock after another.
data Traffic {
  locks: Int where 2 <= it <= 16,
  barges: Int where 1 <= it <= 4,
  legs: Int where 500 <= it <= 1500,
  leg_bits: Int where 0 <= it <= 40,
  stride: Int where 0 <= it <= 3,
  reports: Int where 1 <= it <= 100,
  spacing: Int where 0 <= it <= 4,
  notices: Int where 0 <= it <= 3,
  has_tolls: Bool,
  is_strict: Bool,
}

// Checks a run against a sequential one, and returns how many times `watched` is run. The buffers
// in `limits` are those beyond the sequential run's.
fn Traffic.count_runs(self, watched: Message, limits: Limits) -> Int {
  Traffic { locks, barges, legs, leg_bits, stride, reports, spacing, notices, has_tolls, .. } = self
  model = Season {
    locks,
    legs,
    leg_bits,
    barges,
    stride,
    has_tolls,
    reports,
    spacing,
    report_stride: 1,
    counts_reports: true,
    notices,
  }

  var outputs = List<Report>()
  run = timewarp.run_sequentially(
    model.simulation(),
    (edit count, event, edit outbox) => model.handle(edit count, event, edit outbox),
    output => outputs.push(output),
  )

  expected = Outcome { events: run.events, outputs, states: run.states }
  buffers = run.peak_buffers + limits.buffers
  count_runs(model, Limits { ..limits, buffers }, watched, expected, @is_strict)
}

// This doesn't grow with the season, which has hundreds of laps.
const max_runs = 20

type Threads = Int where 2 <= it <= 5
type StateBits = Int where 0 <= it <= 12

test "an event that's due far ahead is only run a few times, however many others are" (
  traffic: Traffic,
  threads: Threads,
  margin: u8,
  state_bits: StateBits,
  cautious: Bool,
  number: u8,
) {
  set_time_limit(120s)
  limits = Limits { threads, buffers: margin, saved_states: 1 << state_bits, cautious }
  for report in [0, number % traffic.reports] {
    expect 1 <= traffic.count_runs(:report(report), limits) <= max_runs
  }

  if traffic.has_tolls {
    expect 1 <= traffic.count_runs(:toll(number), limits) <= max_runs
  }
}

test "a cautious run with a long lookahead doesn't keep trying a report that has no room" {
  traffic = Traffic {
    locks: 2,
    barges: 1,
    legs: 500,
    leg_bits: 0,
    stride: 0,
    reports: 2,
    spacing: 1,
    notices: 2,
    has_tolls: false,
    is_strict: false,
  }

  limits = Limits { threads: 2, buffers: 0, saved_states: 1, cautious: true }
  expect 1 <= traffic.count_runs(:report(1), limits) <= max_runs
}
