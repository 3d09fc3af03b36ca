test "a chain of sends with no delay fails before its depth overflows" {
  stamp = Stamp.new(0, u32.max_value(), 0, 0)
  cause = Envelope<Int> { stamp, to: 0, message: 0 }
  var outbox = Simulation<Int, Int>.new([0], 10).new_outbox(2, cause)
  outbox.open(cause)
  expect outbox.send(0, 0, 0) fails :endless_instant
  expect outbox.send(0, 1, 0) succeeds
}
