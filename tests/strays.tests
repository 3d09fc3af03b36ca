// A *stray* is a barge that only speculation launches. Its anti-messages have to catch up with it,
// however far it would have sailed.
import timewarp { Event, Limits, Outbox, Simulation, Statistics }

type Message = tick(Int) | close | launch | barge(Int) | inspection

// Lock 0 counts down, and then closes the last lock just before that would launch a barge.
data Ring {
  locks: Int where 2 <= it <= 12,
  ticks: Int where 0 <= it <= 100,
  leg: Int where 0 <= it <= 3,              // The time from one lock to the next.
  stride: Int where 1 <= it <= 11 = 1,      // How many locks further on that is.
  is_towing: Bool = false,                  // Whether the barge casts off another at each lock.
  inspections: Int where 0 <= it <= 3 = 0,  // These are real events, long after the launch.
}

// This stands for a barge that sails forever, but lets a test fail where it would have hung.
const legs = 5000

fn Ring.handle(
  self,
  edit is_closed: Bool,
  event: Event<Message>,
  edit outbox: Outbox<Message>,
) -> Int? {
  match event.message {
    :tick(0) => outbox.send(@locks - 1, 1, :close)
    :tick(left) => outbox.send(0, 1, :tick(left - 1))
    :close => is_closed = true
    :launch => if not is_closed { outbox.send(0, @leg, :barge(legs)) }
    :barge(0) | :inspection => {}
    :barge(left) => {
      outbox.send((event.process + @stride) % @locks, @leg, :barge(left - 1))
      if @is_towing { outbox.send(event.process, @leg, :barge(0)) }
    }
  }

  event.time
}

fn Ring.run(self, limits: Limits) -> Statistics {
  var simulation = Simulation<Bool, Message>.new(List.filled(@locks, false), Int.max_value())
  var times = List<Int>()
  simulation.schedule(0, 0, :tick(@ticks))
  simulation.schedule(@locks - 1, @ticks + 2, :launch)
  inspections = List.filled_by(@inspections, i => (i + 1) * legs)
  for i, time in inspections { simulation.schedule(i % @locks, time, :inspection) }
  run = timewarp.run(
    simulation,
    limits,
    (edit is_closed, event, edit outbox) => @handle(edit is_closed, event, edit outbox),
    time => times.push(time),
  )

  expect times == List.filled_by(@ticks + 3, time => time) + inspections
  run.statistics
}

test "a stray that shuttles between two threads is withdrawn" {
  ring = Ring { locks: 2, ticks: 100, leg: each(0, 1) }
  expect 0 < ring.run(Limits { threads: 2, buffers: 1000 }).rolled_back < 20
}

type Threads = Int where 2 <= it <= 6
type SavedStates = Int where 1 <= it <= 1024

test "however far a stray would sail, a run only takes a few rounds for each real event" (
  ring: Ring,
  threads: Threads,
  margin: u8,
  saved_states: SavedStates,
) {
  peak = 3 + ring.inspections
  statistics = ring.run(Limits { threads, buffers: peak + margin, saved_states })
  expect statistics.rounds <= 8 * statistics.events
}
