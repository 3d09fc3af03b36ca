import timewarp { Limits, Run, Shortage, Simulation }
import ./chaos { World }
import ./kinds { Kind }
import ./marks { count_marks, leave_mark }
import ./plain
import ./reservoir { Manner, Reservoir }
import ./witness

fn run_reservoir(model: Reservoir, limits: Limits, edit outputs: List<Int>) -> Run<Int> {
  timewarp.run(
    model.simulation(),
    limits,
    (edit level, event, edit outbox) => model.handle(edit level, event, edit outbox),
    output => outputs.push(output),
  )
}

test "a handler that would panic or loop in a false state finishes a cautious run" {
  model = Reservoir { manner: each(Manner.all), locks: 1, until: 300, lookahead: each(5, 1, 0) }
  limits = Limits {
    threads: 2,
    buffers: each(1000, 4),
    saved_states: each(1024, 1),
    cautious: true,
  }

  var outputs = List<Int>()
  run = run_reservoir(model, limits, edit outputs)
  expect outputs == List.filled_by(20, i => [10, 11, 12, 14][i % 4])
  expect run.statistics.events == 30 and run.states == [0, 0]
}

test "a cautious run reports a shortage" {
  model = Reservoir { manner: :fragile, locks: 1, until: 300 }
  var outputs = List<Int>()
  expect run_reservoir(
    model,
    Limits { threads: 2, buffers: 3, cautious: true },
    edit outputs,
  ) fails Shortage { time: 0, needed: 4, buffers: 3 }
  expect outputs.is_empty()
}

test "a cautious round takes in the whole lookahead, on every thread" {
  lookahead = each(0, 1, 10, Int.max_value())
  var simulation = Simulation<Int, Int>.new([0, 0, 0, 0], until: 101, lookahead: lookahead)
  for process in 0..4 { simulation.schedule(process, 1, 0) }
  run = timewarp.run(
    simulation,
    Limits { threads: 4, buffers: 1000, cautious: true },
    (edit _, event, edit outbox) => {
      outbox.send(event.process, 1, 0)
      some(0)
    },
    _ => {},
  )

  // In the first round only one thread has any room, and the last only releases output.
  expect run.statistics.events == 400
  expect run.statistics.rounds == 100.ceil_div(max(lookahead, 1)) + 2
}

type Threads = Int where 1 <= it <= 9
type SavedStates = Int where 1 <= it <= 300

test "a cautious run only makes the plain model's calls of the handler, and ends as that does" (
  world: World,
  threads: Threads,
  margin: u8,
  saved_states: SavedStates,
) {
  peak = plain.run(world).peak_buffers
  for buffers in [peak + margin, peak, max(peak - 1, 0)] {
    expect witness.check(world, Limits { threads, buffers, saved_states }).is_short()
      == (buffers < peak)
  }
}

test "an event that cancelback undoes in a cautious run is handled again in the same state" {
  (margin, saved_states) = each((0, 1024), (1000, 4))
  var rolled_back = 0
  for seed in u32(1)..9 {
    world = World { seed, processes: 12, starts: 150, fuel: 8, max_delay: 9, has_lookahead: true }
    limits = Limits { threads: 4, buffers: plain.run(world).peak_buffers + margin, saved_states }
    rolled_back += witness.check(world, limits).statistics().rolled_back
  }

  expect rolled_back > 0
}

data Jammed {}

// README.md warns of this, since a panic in the later event would end the program.
test "a cautious run can try an event that's just after the sequential run's failure" {
  var simulation = Simulation<Int, Int>.new([0, 0], until: 100, lookahead: 10)
  for (process, time) in [(0, 0), (0, 1), (1, 2)] { simulation.schedule(process, time, 0) }
  kind = each(Kind.sequential, :limited(Limits { threads: 2, buffers: 1000, cautious: true }))
  calls = count_marks(size => {
    var outputs = List<Int>()
    expect kind.finish(simulation, (edit _, event, edit _) => {
      if event.time == 1 { fail Jammed {} }
      if event.time == 2 { leave_mark(size) }
      some(event.time)
    }, edit outputs) fails Jammed {}

    expect outputs == [0]
  })

  expect (calls > 0) == (kind != :sequential)
}
