// A *stray* is a barge that only speculation launches. Its anti-messages have to catch up with it,
// however far it would have sailed.
import timewarp { Event, Limits, Outbox, Simulation, Statistics }

type Message = tick(Int) | close | launch | barge(Int)

// Lock 0 counts down, and then closes the last lock just before that would launch a barge.
data Ring {
  locks: Int where 2 <= it <= 12,
  ticks: Int where 0 <= it <= 100,
  leg: Int where 0 <= it <= 3,  // The time from one lock to the next.
}

// This stands for a barge that sails forever, but lets a test fail where it would have hung.
const legs = 5000

fn Ring.handle(
  self,
  edit is_closed: Bool,
  event: Event<Message>,
  edit outbox: Outbox<Message>,
) -> Int? {
  match event.message {
    :tick(0) => outbox.send(@locks - 1, 1, :close)
    :tick(left) => outbox.send(0, 1, :tick(left - 1))
    :close => is_closed = true
    :launch => if not is_closed { outbox.send(0, @leg, :barge(legs)) }
    :barge(0) => {}
    :barge(left) => outbox.send((event.process + 1) % @locks, @leg, :barge(left - 1))
  }

  event.time
}

fn Ring.run(self, limits: Limits) -> Statistics {
  var simulation = Simulation<Bool, Message>.new(List.filled(@locks, false), Int.max_value())
  var times = List<Int>()
  simulation.schedule(0, 0, :tick(@ticks))
  simulation.schedule(@locks - 1, @ticks + 2, :launch)
  run = timewarp.run(
    simulation,
    limits,
    (edit is_closed, event, edit outbox) => @handle(edit is_closed, event, edit outbox),
    time => times.push(time),
  )

  expect times == List.filled_by(@ticks + 3, time => time)
  run.statistics
}

test "a stray that shuttles between two threads is withdrawn" {
  ring = Ring { locks: 2, ticks: 100, leg: each(0, 1) }
  expect 0 < ring.run(Limits { threads: 2, buffers: 1000 }).rolled_back < 20
}
