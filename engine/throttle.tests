test "the reach shrinks while work is wasted, and comes back afterward" {
  var throttle = Throttle.new(1024)
  for round in 1..=20 { throttle.update(round * 100, round * 50) }
  expect throttle.reach == 16
  for round in 21..=90 { throttle.update(round * 100, 1000) }
  expect throttle.reach == 512
}
