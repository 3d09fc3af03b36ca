fn label_at(time: Size) -> Label { Label { stamp: Stamp.at(time), to: 0 } }

test "an event waits until it would fit, and after three tries until GVT reaches it" {
  var setbacks = Setbacks.new(label_at(0))
  for _ in 0..3 {
    expect setbacks.barrier(Stamp.at(1), 100) == Stamp.last()
    setbacks.note(label_at(5), 100)
    expect setbacks.barrier(Stamp.at(1), 99) == Stamp.at(5)
  }

  setbacks.forget_through(Stamp.at(4))
  expect setbacks.barrier(Stamp.at(4), 100) == Stamp.at(5)
  setbacks.forget_through(Stamp.at(5))
  expect setbacks.barrier(Stamp.at(5), 0) == Stamp.last()
}

test "a full list gives up its cheapest event, and the new one waits for GVT" {
  var setbacks = Setbacks.new(label_at(0))
  for i in 0..max_setbacks { setbacks.note(label_at(10 + i), 100 + i) }
  setbacks.note(label_at(5), 50)
  expect setbacks.barrier(Stamp.at(1), 1000) == Stamp.at(5)
  setbacks.forget_through(Stamp.at(5))
  expect setbacks.barrier(Stamp.at(5), 0) == Stamp.at(11)
}
