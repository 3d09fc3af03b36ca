test "a chain of sends with no delay fails before its depth overflows" {
  stamp = Stamp.new(0, u32.max_value(), 0, 0)
  cause = Envelope<Int> { stamp, to: 0, message: 0 }
  var outbox = Outbox.new(Simulation<Int, Int>.new([0], 10), 2, cause)
  outbox.open(cause)
  expect outbox.send(0, 0, 0) fails :endless_instant
  expect outbox.send(0, 1, 0) succeeds
}

test "the lookahead is reported ahead of a chain that's too long" {
  cause = Envelope<Int> { stamp: Stamp.new(0, u32.max_value(), 0, 0), to: 0, message: 0 }
  var outbox = Outbox.new(Simulation<Int, Int>.new([0, 0], 10, lookahead: 1), 2, cause)
  outbox.open(cause)
  expect outbox.send(1, 0, 0) fails :too_soon(0, 1)
  expect outbox.send(0, 0, 0) fails :endless_instant
}

test "a dropped message is reported once, unless its event is abandoned" {
  cause = Envelope<Int> { stamp: Stamp.at(1), to: 0, message: 0 }
  var outbox = Outbox.new(Simulation<Int, Int>.new([0], 10), 2, cause)
  outbox.open(cause)
  for delay in [30, 20, 5] { outbox.send(0, delay, 0) }
  expect outbox.report_dropped() == 21

  outbox.open(cause)
  outbox.send(0, 10, 0)
  outbox.abandon()
  expect outbox.report_dropped() == none_dropped
}
