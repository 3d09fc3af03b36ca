// README.md's ring of four locks, each of which counts the barges that it has seen.
import timewarp { Event, Outbox, Simulation, Time }

pub data Barge { number: Int, minutes_per_leg: Int }
pub type Ring = Simulation<Int, Barge>

// A minute, a barge and a lock.
pub type Passage = (Int, Int, Int)

pub const first_barge = Barge { number: 1, minutes_per_leg: 25 }
pub const second_barge = Barge { number: 2, minutes_per_leg: 20 }
pub const third_barge = Barge { number: 3, minutes_per_leg: 30 }

// What the first two barges give, by minute 60.
pub const usual_passages: List<Passage> = [
  (0, 1, 0),
  (5, 2, 2),
  (25, 1, 1),
  (25, 2, 3),
  (45, 2, 0),
  (50, 1, 2),
]

// Returns the ring with its first two barges.
pub fn new_ring(until: Time = 60, max_sends: Size = 16, lookahead: Time = 0) -> Ring {
  var ring = Ring.new([0, 0, 0, 0], until, max_sends, lookahead)
  ring.schedule(0, 0, first_barge)
  ring.schedule(2, 5, second_barge)
  ring
}

pub fn sail(edit seen: Int, event: Event<Barge>, edit outbox: Outbox<Barge>) -> Passage? {
  seen += 1
  outbox.send((event.process + 1) % 4, event.message.minutes_per_leg, event.message)
  (event.time, event.message.number, event.process)
}
