// Sends have to keep to the model's lookahead, in every kind of run.
import timewarp { SendError, Simulation }
import ./kinds { all_kinds }
import ./reservoir { Reservoir }
import ./ring { Passage, new_ring, sail, usual_passages }

// Returns how many events there are if process 0 sends one message, with a lookahead of 10.
fn send_with_lookahead(to: Int, delay: Int, max_sends: Size = 1, until: Size = 100) -> Int {
  var simulation = Simulation<Int, Bool>.new([0, 0], until, max_sends, lookahead: 10)
  simulation.schedule(0, 0, true)
  run = timewarp.run_sequentially(
    simulation,
    (edit _, event, edit outbox) => {
      if event.message { outbox.send(to, delay, false) }
      some(0)
    },
    _ => {},
  )

  run.events
}

test "a message to another process has to wait for the lookahead, even if it would be dropped" {
  expect send_with_lookahead(0, each(0, 9)) == 2
  expect send_with_lookahead(1, 10) == 2
  expect send_with_lookahead(1, 9, until: each(100, 9, 1)) fails :too_soon(9, 10)
  expect "{timewarp.SendError.too_soon(9, 10)}"
    == "a message was sent to another process with a delay of 9, but the lookahead is 10"
}

test "a bad process or a negative delay is reported ahead of the lookahead, and the rest after it" {
  expect send_with_lookahead(2, 3) fails :no_such_process(2)
  expect send_with_lookahead(each(0, 1), -1) fails :in_the_past
  expect send_with_lookahead(1, 9, max_sends: 0) fails :too_soon(9, 10)
}

test "every kind of run refuses a send that's too soon, even one that it would drop" {
  model = Reservoir { manner: :fragile, locks: 1, until: each(300, 3), lookahead: 6 }
  var outputs = List<Int>()
  expect each(all_kinds).finish(
    model.simulation(),
    (edit level, event, edit outbox) => model.handle(edit level, event, edit outbox),
    edit outputs,
  ) fails SendError.too_soon(5, 6)

  expect outputs.is_empty()
}

test "a delay may equal the lookahead, and the output before a shorter one is released" {
  kind = each(all_kinds)
  var passages = List<Passage>()
  expect kind.finish(new_ring(lookahead: 20), sail, edit passages) == (6, [2, 1, 2, 1])
  expect passages == usual_passages
  passages.clear()
  expect kind.finish(new_ring(lookahead: 21), sail, edit passages) fails SendError.too_soon(20, 21)
  expect passages == [(0, 1, 0)]
}
