import timewarp { Simulation }
import ./chaos { Entry, World }
import ./plain

test "a sequential run agrees with the plain model" (world: World) {
  expected = plain.run(world)
  var log = List<Entry>()
  run = timewarp.run_sequentially(
    world.simulation(),
    (edit state, event, edit outbox) => world.handle(edit state, event, edit outbox),
    entry => log.push(entry),
  ) catch broken {
    expect expected.broken == broken and log == expected.log
    return
  }

  expect expected.broken is none and log == expected.log
  expect run.states == expected.states
  expect run.events == log.size and run.peak_buffers == expected.peak_buffers
}

test "simultaneous events go by depth, then by sender, then in the order of sending" {
  var simulation = Simulation<Int, Char>.new([0, 0, 0], 10), order = ""
  simulation.schedule(2, 0, 'x')
  simulation.schedule(1, 1, 'y')
  simulation.schedule(2, 5, 'a')
  simulation.schedule(0, 5, 'b')
  _ = timewarp.run_sequentially(
    simulation,
    (edit _, event, edit outbox) => {
      match event.message {
        'x' => outbox.send(0, 5, 'e')
        'y' => for letter in "cd".chars { outbox.send(0, 4, letter) }
        'b' => outbox.send(0, 0, 'f')
        else => {}
      }

      some(event.message)
    },
    letter => order.push_char(letter),
  )

  expect order == "xyabcdef"
}

// Returns how many events there are if the one at time 5 sends `count` messages.
fn count_events(to: Int, delay: Int, count: Int) -> Int {
  var simulation = Simulation<Int, Int>.new([0, 0], 10, max_sends: 2)
  simulation.schedule(0, 5, count)
  run = timewarp.run_sequentially(
    simulation,
    (edit _, event, edit outbox) => {
      for _ in 0..event.message { outbox.send(to, delay, 0) }
      some(0)
    },
    _ => {},
  )

  run.events
}

test "a bad send fails the run" {
  expect count_events(1, 0, 2) == 3
  expect count_events(2, 0, 1) fails :no_such_process(2)
  expect count_events(-1, 0, 1) fails :no_such_process(-1)
  expect count_events(1, -1, 1) fails :in_the_past
  expect count_events(1, 0, 3) fails :too_many_sends(2)
}

// Returns how many events there are if process 0 sends one message, with a lookahead of 10.
fn send_with_lookahead(to: Int, delay: Int, max_sends: Size = 1, until: Size = 100) -> Int {
  var simulation = Simulation<Int, Bool>.new([0, 0], until, max_sends, lookahead: 10)
  simulation.schedule(0, 0, true)
  run = timewarp.run_sequentially(
    simulation,
    (edit _, event, edit outbox) => {
      if event.message { outbox.send(to, delay, false) }
      some(0)
    },
    _ => {},
  )

  run.events
}

test "a message to another process has to wait for the lookahead, even if it would be dropped" {
  expect send_with_lookahead(0, each(0, 9)) == 2
  expect send_with_lookahead(1, 10) == 2
  expect send_with_lookahead(1, 9, until: each(100, 9, 1)) fails :too_soon(9, 10)
  expect "{timewarp.SendError.too_soon(9, 10)}"
    == "a message was sent to another process with a delay of 9, but the lookahead is 10"
}

test "a bad process or a negative delay is reported ahead of the lookahead, and the rest after it" {
  expect send_with_lookahead(2, 3) fails :no_such_process(2)
  expect send_with_lookahead(each(0, 1), -1) fails :in_the_past
  expect send_with_lookahead(1, 9, max_sends: 0) fails :too_soon(9, 10)
}

test "nothing happens at the end time or after it" {
  expect count_events(1, 4, 1) == 2
  expect count_events(1, each(5, 6, Int.max_value()), 1) == 1
}

test "a bad starting event is refused" {
  var simulation = Simulation<Int, Int>.new([0], 10)
  expect simulation.schedule(1, 0, 0) fails :no_such_process(1)
  expect simulation.schedule(0, -1, 0) fails :in_the_past
}
