fn at(time: Int) -> Stamp { Stamp { time, depth: 0, origin: 0, serial: 0 } }

fn envelope(to: u32, time: Int) -> Envelope<Int> { Envelope { stamp: at(time), to, message: 0 } }

// Processes 10 and 11 have each handled events out of step with the other, and the history is full.
// Each step's saved state and output are its time, and it sent a message for 100 ticks later.
fn sample() -> History<Int, Int, Int> {
  filler = Step<Int, Int, Int> { envelope: envelope(0, 0), state_before: 0 }
  var history = History.new(10, 2, 5, 1, filler)
  for (process, time) in [(10, 3), (10, 6), (11, 2), (10, 8), (11, 5)] {
    history.record(envelope(u32(process), time), time, time, [envelope(0, time + 100)])
  }

  history
}

// Returns the saved state and the anti-message's time for each step that's undone.
fn History.undo_all(edit self, process: u32, from: Int) -> List<(State, Int)> {
  var undone = List<(State, Int)>()
  while @undo(process, at(from)) is some(step) {
    undone.push((step.state_before, @sent_by(step)[0].stamp.time))
  }

  undone
}

fn History.take_all(edit self) -> List<Output> {
  var outputs = List<Output>()
  while @take_final() is some(output) { outputs.push(output) }
  outputs
}

test "one process rolls back, newest first, and leaves the others alone" {
  var history = sample()
  expect history.undo_all(10, 6) == [(8, 108), (6, 106)]
  expect history.undo_all(10, 4) == []
  expect history.step_count == 3 and history.send_count == 3
  expect history.undo_all(11, 0) == [(5, 105), (2, 102)]
}

test "only output from before GVT is released, in order, and the rest can still be undone" {
  var history = sample()
  history.collect_fossils(at(5))
  expect history.next_final() == at(2) and history.take_all() == [2, 3]
  expect history.undo_all(10, 0) == [(8, 108), (6, 106)]
  expect history.undo_all(11, 0) == [(5, 105)]
}

test "an undone step has no output, and its room comes back at the next collection" {
  var history = sample()
  _ = history.undo_all(10, 6)
  expect not history.has_room(0)
  history.collect_fossils(at(0))
  expect history.has_room(3) and not history.has_room(4) and history.frontier == at(5)
  history.collect_fossils(at(99))
  expect history.take_all() == [2, 3, 5]
}
