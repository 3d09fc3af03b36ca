import timewarp { Limits, Run }
import ./reservoir { Manner, Reservoir }

fn run_reservoir(model: Reservoir, limits: Limits, edit outputs: List<Int>) -> Run<Int> {
  timewarp.run(
    model.simulation(),
    limits,
    (edit level, event, edit outbox) => model.handle(edit level, event, edit outbox),
    output => outputs.push(output),
  )
}

test "a handler that would panic or loop in a false state finishes a cautious run" {
  model = Reservoir { manner: each(Manner.all), locks: 1, until: 300, lookahead: each(5, 1, 0) }
  limits = Limits {
    threads: 2,
    buffers: each(1000, 4),
    saved_states: each(1024, 1),
    cautious: true,
  }

  var outputs = List<Int>()
  run = run_reservoir(model, limits, edit outputs)
  expect outputs == List.filled_by(20, i => [10, 11, 12, 14][i % 4])
  expect run.statistics.events == 30 and run.states == [0, 0]
}
