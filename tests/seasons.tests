import timewarp { Limits, Time, WorkerCount }
import ./marks { count_marks, leave_mark }
import ./season { Season }

data Outcome { events: Int, outputs: List<Int>, states: List<Int> }

// Checks a run with README.md's first limits. Returns how often the report at `watched` is run.
fn count_reports(model: Season, threads: WorkerCount, watched: Time, expected: Outcome) -> Int {
  count_marks(size => {
    var outputs = List<Int>()
    run = timewarp.run(
      model.simulation(),
      Limits { threads, buffers: 1000 },
      (edit count, event, edit outbox) => {
        if event.message == :report and event.time == watched { leave_mark(size) }
        model.handle(edit count, event, edit outbox)
      },
      output => outputs.push(output),
    ) catch _ {
      panic("it can't fail")
    }

    expect Outcome { events: run.statistics.events, outputs, states: run.states } == expected
  })
}

const one_barge: List<Int> = [25_001, 25_000, 25_000, 25_000]

test "a report at the end of the season is run 50 times at most" {
  model = Season { locks: 4, end: 100_000, reports: 1, report_lock: each(0, 3) }
  expected = Outcome { events: 100_002, outputs: [25_000], states: one_barge }
  expect 1 <= count_reports(model, each(2, 4), model.end, expected) <= 50
}

test "none of ten reports is run more than 50 times" {
  set_time_limit(120s)
  model = Season { locks: 4, end: 100_000, reports: 10 }
  outputs = List.filled_by(10, i => 2500 * (i + 1))
  expected = Outcome { events: 100_011, outputs, states: one_barge }
  expect 1 <= count_reports(model, each(2, 4), 10_000 * each(1..11), expected) <= 50
}

test "a report behind eight barges is run 50 times at most" {
  model = Season { locks: 64, end: 100_000, barges: 8, reports: 1 }
  states = List.filled_by(64, lock => 12_500 + Int(lock % 8 == 0))
  expected = Outcome { events: 800_009, outputs: [12_500], states }
  expect 1 <= count_reports(model, each(2, 4), model.end, expected) <= 50
}

test "each toll is only rolled back a few times" {
  model = Season { locks: 4, end: 2000, has_tolls: true }
  run = timewarp.run(
    model.simulation(),
    Limits { threads: 4, buffers: 18_386, saved_states: each(1024, 65_536) },
    (edit count, event, edit outbox) => model.handle(edit count, event, edit outbox),
    _ => {},
  )

  expect run.statistics.events == 4002 and run.states == [1002, 1000, 1000, 1000]
  expect run.statistics.rolled_back <= 5 * 2001
}
