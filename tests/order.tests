// The order of simultaneous events, which neither a pause nor a move of the end disturbs.
import timewarp { Event, Outbox, Simulation }
import ./kinds { all_kinds }

test "simultaneous events go by depth, then by sender, then in the order of sending" {
  var simulation = Simulation<Int, Char>.new([0, 0, 0], 10), order = ""
  simulation.schedule(2, 0, 'x')
  simulation.schedule(1, 1, 'y')
  simulation.schedule(2, 5, 'a')
  simulation.schedule(0, 5, 'b')
  _ = timewarp.run_sequentially(
    simulation,
    (edit _, event, edit outbox) => {
      match event.message {
        'x' => outbox.send(0, 5, 'e')
        'y' => for letter in "cd".chars { outbox.send(0, 4, letter) }
        'b' => outbox.send(0, 0, 'f')
        else => {}
      }

      some(event.message)
    },
    letter => order.push_char(letter),
  )

  expect order == "xyabcdef"
}

fn write_letters(edit _state: Int, event: Event<Char>, edit outbox: Outbox<Char>) -> Char? {
  if event.process == 1 { return event.message }
  for letter in (if event.time == 1 { "AB" } else { "C" }).chars {
    outbox.send(1, 10 - event.time, letter)
  }

  none
}

test "a new event comes after the starting events, and later messages after the waiting ones" {
  var simulation = Simulation<Int, Char>.new([0, 0], until: 100), letters = List<Char>()
  for time in [1, 6] { simulation.schedule(0, time, '-') }
  simulation.schedule(1, 10, 'S')
  var paused = each(all_kinds).pause(simulation, 5, write_letters, edit letters)
  paused.schedule(1, 10, 'T')
  expect paused.waiting().map(event => event.message) == "-STAB".char_list()
  _ = each(all_kinds).pause(paused, 100, write_letters, edit letters)
  expect letters == "STABC".char_list()
}

test "a later end brings back what an earlier one cut off, in its order" {
  var simulation = Simulation<Int, Char>.new([0, 0], until: 100), letters = List<Char>()
  simulation.schedule(0, 1, '-')
  for letter in "ST".chars { simulation.schedule(1, 10, letter) }
  var paused = each(all_kinds).pause(simulation, 5, write_letters, edit letters)
  paused.set_until(10)
  paused = each(all_kinds).pause(paused, 6, write_letters, edit letters)
  expect paused.waiting().is_empty()

  paused.set_until(101)
  paused.schedule(1, 10, 'U')
  paused.schedule(0, 6, '-')
  _ = each(all_kinds).pause(paused, 1000, write_letters, edit letters)
  expect letters == "STUABC".char_list()
}
