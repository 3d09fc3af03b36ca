test "a chain of sends with no delay fails before its depth overflows" {
  stamp = Stamp.new(0, u32.max_value(), 0, 0)
  cause = Envelope<Int> { stamp, to: 0, message: 0 }
  var outbox = Outbox.new(Simulation<Int, Int>.new([0], 10), 2, cause)
  outbox.open(cause)
  expect outbox.send(0, 0, 0) fails :endless_instant
  expect outbox.send(0, 1, 0) succeeds
}

test "the lookahead is reported ahead of a chain that's too long" {
  cause = Envelope<Int> { stamp: Stamp.new(0, u32.max_value(), 0, 0), to: 0, message: 0 }
  var outbox = Outbox.new(Simulation<Int, Int>.new([0, 0], 10, lookahead: 1), 2, cause)
  outbox.open(cause)
  expect outbox.send(1, 0, 0) fails :too_soon(0, 1)
  expect outbox.send(0, 0, 0) fails :endless_instant
}
