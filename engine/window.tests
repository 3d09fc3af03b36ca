// Runs rounds in which a worker handles 4 events for each tick of the width. Returns the widths.
fn widths(edit window: Window, rounds: Int, undone: fn(Int) -> Int) -> List<Int> {
  var seen = List<Int>()
  for _ in 0..rounds {
    width = if window.bits == one_depth { 0 } else { 1 << window.bits }
    window.update(Activity { rounds: 1, handled: 4 * width, undone: undone(width) })
    seen.push(width)
  }

  seen
}

test "the window narrows while work is wasted, and comes back afterward" {
  var window = Window.new(3000)
  expect widths(edit window, 100, _ => 0).last() == 256
  expect widths(edit window, 100, width => width * width / 20).last() == 8
  expect widths(edit window, 100, _ => 0).last() == 256
}

test "a width that has been far too wide is seldom tried again" {
  var window = Window.new(3000)
  expect widths(edit window, 10_000, width => width * 5000).count(width => width > 0) < 15
}

test "the window moves on past mail in transit, but waits for a slow worker" {
  var window = Window { reach: 100, bits: 4 }
  expect window.advance(Stamp.at(3), 3) == Stamp.at(16)
  expect window.advance(Stamp.at(5), 16) == Stamp.at(32)
  expect window.advance(Stamp.at(18), 20) == Stamp.at(32)
  expect window.advance(Stamp.at(100), 9000) == Stamp.at(112)
  expect window.advance(Stamp.at(Int.max_value() - 1), 0) == Stamp.last()
}

test "the window waits for anti-messages that have fallen far behind" {
  var window = Window { reach: 100, bits: 4, end_time: 160 }
  expect window.advance(Stamp.at(96), 160) == Stamp.at(128)
  expect window.advance(Stamp.at(97), 160) == Stamp.at(128)
}

test "the narrowest window has one depth of one instant" {
  var window = Window.new(100)
  gvt = Stamp.new(7, 2, 5, 9)
  expect window.advance(gvt, 7) == Stamp.new(7, 3, 0, 0)
  expect window.advance(Stamp.new(7, u32.max_value(), 5, 9), 7) == Stamp.at(8)
}
