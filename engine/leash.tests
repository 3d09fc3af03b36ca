// Returns the number of rounds that reach the event at `setback`, as GVT goes through `times`.
fn count_tries(times: [Time], setback: Time) -> Int {
  var leash = Leash.new(times[0]), tries = 0
  for gvt in times { tries += Int(leash.advance(gvt, setback).time > setback) }
  tries
}

test "at any steady pace, an event that had a setback is only within reach for the last rounds" {
  pace = each(1, 7, 1 << 50)
  expect count_tries(List.filled_by(1000, round => round * pace), 1000 * pace) == span
}

test "the next instant is out of reach while one takes many rounds" {
  expect count_tries([0] + List.filled(1000, 5), 6) == span
}

test "nothing is held back once GVT has reached every setback" {
  var leash = Leash.new(0)
  expect leash.advance(4, 5) == Stamp.at(9)
  expect leash.advance(5, 5) == Stamp.last()
  expect leash.advance(Int.max_value() - 2, Int.max_value() - 1) == Stamp.last()
}
