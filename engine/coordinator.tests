// Of 40 processes, only the last 20 have any messages, and each passes its own to the next of them.
test "processes move to an idle worker, along with their states and messages" {
  var model = Simulation<Int, Int>.new(List.filled(40, 0), 200)
  for process in 20..40 {
    for _ in 0..30 { model.schedule(process, 0, process) }
  }

  // With few buffers to spare, the messages have to move in instalments.
  limits = Limits { threads: 2, buffers: each(601, 5000), saved_states: 64 }
  var coordinator = Coordinator<Int, Int, Int>.new(model, limits, model.starts[0])
  var outputs = List<Int>(), expected = List<Int>()
  coordinator.run_rounds(
    model.starts[0].stamp,
    pass_on,
    output => outputs.push(output),
    (edit same, orders) => same.run_workers(orders, pass_on),
  )
  plain = sequential.run(model, pass_on, output => expected.push(output))
  expect 28 <= coordinator.partition.start(1) <= 32
  expect outputs == expected and coordinator.summary().states == plain.states
}

fn pass_on(edit state: Int, event: Event<Int>, edit outbox: Outbox<Int>) -> Int? {
  state = (state * 31 + event.message) % 1_000_003
  outbox.send(20 + (event.process + 1) % 20, 1 + state % 20, state)
  state
}
