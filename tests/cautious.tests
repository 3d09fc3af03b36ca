import timewarp { Limits, Run }
import ./chaos { World }
import ./plain
import ./reservoir { Manner, Reservoir }
import ./witness

fn run_reservoir(model: Reservoir, limits: Limits, edit outputs: List<Int>) -> Run<Int> {
  timewarp.run(
    model.simulation(),
    limits,
    (edit level, event, edit outbox) => model.handle(edit level, event, edit outbox),
    output => outputs.push(output),
  )
}

test "a handler that would panic or loop in a false state finishes a cautious run" {
  model = Reservoir { manner: each(Manner.all), locks: 1, until: 300, lookahead: each(5, 1, 0) }
  limits = Limits {
    threads: 2,
    buffers: each(1000, 4),
    saved_states: each(1024, 1),
    cautious: true,
  }

  var outputs = List<Int>()
  run = run_reservoir(model, limits, edit outputs)
  expect outputs == List.filled_by(20, i => [10, 11, 12, 14][i % 4])
  expect run.statistics.events == 30 and run.states == [0, 0]
}

type Threads = Int where 1 <= it <= 9
type SavedStates = Int where 1 <= it <= 300

test "a cautious run only makes the plain model's calls of the handler, and ends as that does" (
  world: World,
  threads: Threads,
  margin: u8,
  saved_states: SavedStates,
) {
  peak = plain.run(world).peak_buffers
  for buffers in [peak + margin, peak, max(peak - 1, 0)] {
    _ = witness.check(world, Limits { threads, buffers, saved_states })
  }
}

test "an event that cancelback undoes in a cautious run is handled again in the same state" {
  (margin, saved_states) = each((0, 1024), (1000, 4))
  var rolled_back = 0
  for seed in u32(1)..9 {
    world = World { seed, processes: 12, starts: 150, fuel: 8, max_delay: 9, has_lookahead: true }
    limits = Limits { threads: 4, buffers: plain.run(world).peak_buffers + margin, saved_states }
    rolled_back += (witness.check(world, limits) else panic("it can't fail")).rolled_back
  }

  expect rolled_back > 0
}
