fn label_at(time: Size) -> Label { Label { stamp: Stamp.at(time), to: 0 } }

test "an event waits until it would fit, and after three tries until GVT reaches it" {
  var setbacks = Setbacks.new(100, label_at(0))
  for _ in 0..3 {
    expect setbacks.barrier(Stamp.at(1), 100) == Stamp.last()
    setbacks.note(label_at(5), 100)
    expect setbacks.barrier(Stamp.at(1), 99) == Stamp.at(5)
  }

  setbacks.forget_through(Stamp.at(4))
  expect setbacks.barrier(Stamp.at(4), 100) == Stamp.at(5)
  setbacks.forget_through(Stamp.at(5))
  expect setbacks.barrier(Stamp.at(5), 0) == Stamp.last()
}

test "a full class forgets its latest event, and the one before that waits for GVT" {
  var setbacks = Setbacks.new(100, label_at(0))
  for time in 10..=25 { setbacks.note(label_at(time), 100) }
  expect setbacks.barrier(Stamp.at(1), 100) == Stamp.last()
  (time, latest_kept) = each((5, 24), (30, 25))
  setbacks.note(label_at(time), 100)
  expect setbacks.barrier(Stamp.at(1), 100) == Stamp.at(latest_kept)
  expect setbacks.barrier(Stamp.at(1), 99) == Stamp.at(min(time, 10))
}

test "no number of cheaper events pushes out a costly one" {
  max_sends = each(33, 64, 65, 1000)
  var setbacks = Setbacks.new(max_sends, label_at(0))
  setbacks.note(label_at(2000), max_sends)
  for sends in 1..=max_sends / 2 {
    for time in 0..20 { setbacks.note(label_at(sends + time), sends) }
  }

  setbacks.forget_through(Stamp.at(1999))
  expect setbacks.barrier(Stamp.at(1999), max_sends - 1) == Stamp.at(2000)
}

test "there are places for events of every size at once" {
  max_sends = each(0, 16, 17, 32, 33, 1000)
  var setbacks = Setbacks.new(max_sends, label_at(0))
  for sends in 0..=max_sends {
    for time in 1..=20 { setbacks.note(label_at(time), sends) }
  }

  expect setbacks.entries.room() == 1
}
