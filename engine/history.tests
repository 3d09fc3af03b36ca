// Two processes' newest steps, and their history.
type Sample { history: History<Int, Int, Int>, newest: [Int; 2] = [no_step, no_step] }

fn step_at(process: Int, time: Int) -> Step<Int, Int, Int> {
  envelope = Envelope { stamp: Stamp.at(time), to: u32(process), message: 0 }
  Step { envelope, state_before: time, output: time, first_send: time + 100, send_count: 1 }
}

// In two rounds, the processes have handled events out of step with each other, and the history is
// full. Each step's saved state and output are its time, and it sent the serial 100 higher.
fn sample() -> Sample {
  var sample = Sample { history: History.new(5, step_at(0, 0)) }
  rounds: List<List<(Int, Int)>> = [[(0, 3), (0, 6)], [(1, 2), (1, 5), (0, 8)]]
  for round in rounds {
    for (process, time) in round {
      number = sample.history.next
      previous = replace(edit sample.newest[process], number)
      sample.history.step(number) = Step { ..step_at(process, time), previous }
      sample.history.record(1)
    }

    sample.history.end_stint()
  }

  sample
}

// Returns the saved state and the anti-message's serial for each step that's undone.
fn Sample.undo_all(edit self, process: Int, from: Int) -> List<(Int, Int)> {
  var undone = List<(Int, Int)>()
  while @history.undo(edit @newest[process], Stamp.at(from)) is some(step) {
    undone.push((step.state_before, step.first_send))
  }

  undone
}

// Returns the output that's become final, with a 0 after each stint's.
fn Sample.collect(edit self, gvt: Int) -> List<Int> {
  var outputs = List<Int>()
  @history.collect_fossils(Stamp.at(gvt), steps => {
    outputs.extend(steps.filter(step => not step.is_undone).filter_map(step => step.output))
    outputs.push(0)
  })

  outputs
}

test "one process rolls back, newest first, and leaves the others alone" {
  var sample = sample(), left = List<Int>()
  expect sample.undo_all(0, 6) == [(8, 108), (6, 106)]
  expect sample.undo_all(0, 4) == []
  sample.history.each(number => left.push(sample.history.step(number).state_before))
  expect left == [3, 2, 5]
  expect sample.undo_all(1, 0) == [(5, 105), (2, 102)]
}

test "only output from before GVT is collected, and the rest can still be undone" {
  var sample = sample()
  expect sample.collect(5) == [3, 0, 2, 0]
  expect sample.undo_all(0, 5) == [(8, 108), (6, 106)]
  expect sample.undo_all(1, 5) == [(5, 105)]
}

test "an undone step has no output, and its room comes back once the earlier steps are final" {
  var sample = sample()
  _ = sample.undo_all(0, 6)
  expect sample.collect(0) == [0, 0]
  expect sample.history.room(5) == 0 and sample.history.frontier == Stamp.at(5)
  expect sample.collect(4) == [3, 0, 2, 0] and sample.history.room(5) == 3
  expect sample.collect(99) == [5, 0] and sample.history.room(5) == 5
}
