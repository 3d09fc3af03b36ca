test "barges that go the same way share a lockage until it's full, and the rest queue" {
  var lock = Lock { dice: 0 }
  for _ in 0..8 { expect lock.book(0, false) == 180 }
  expect lock.book(0, false) == 600
  expect lock.book(0, true) == 840
  expect lock.book(5000, false) == 0
}

test "the canals give the same deliveries and locks on any number of threads" {
  network = Network.new(40, 7)
  simulation = new_simulation(network, 4 * day, 7)
  var expected = List<Delivery>(), deliveries = List<Delivery>()
  sequential = timewarp.run_sequentially(
    simulation,
    (edit lock, event, edit outbox) => handle(network, edit lock, event, edit outbox),
    delivery => expected.push(delivery),
  )

  buffers = sequential.peak_buffers + each(0, 500)
  run = timewarp.run(
    simulation,
    timewarp.Limits { threads: each(1, 2, 7), buffers, cautious: each(false, true) },
    (edit lock, event, edit outbox) => handle(network, edit lock, event, edit outbox),
    delivery => deliveries.push(delivery),
  )

  expect expected.size > 100 and deliveries == expected
  expect run.states == sequential.states and simulation.lookahead == 300
}
