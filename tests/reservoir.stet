// Process 0 is a reservoir, which tops up all the other processes every hour. They're locks, which
// use up just that much water. So one that runs ahead of the reservoir has a level below 0.
import timewarp { Event, Outbox, Simulation, Time }

const soundings = [14, 12, 11, 10]

pub type Message = open_sluices | water(Int) | lockage
pub data Dry {}

// At a level below 0, a lock panics, fails or loops forever.
pub type Manner = fragile | polite | stubborn

pub data Reservoir { manner: Manner, locks: Size, until: Time, lookahead: Time = 5 }

pub fn Reservoir.simulation(self) -> Simulation<Int, Message> {
  processes = @locks + 1
  var simulation =
    Simulation<Int, Message>.new(List.filled(processes, 0), @until, processes, @lookahead)
  simulation.schedule(0, 0, :open_sluices)
  for lock in 1..=@locks { simulation.schedule(lock, 10, :lockage) }
  simulation
}

pub fn Reservoir.handle(
  self,
  edit level: Int,
  event: Event<Message>,
  edit outbox: Outbox<Message>,
) -> Int? {
  match event.message {
    :open_sluices => {
      for lock in 1..=@locks { outbox.send(lock, 5, :water(4)) }
      outbox.send(0, 60, :open_sluices)
    }
    :water(units) => level += units
    :lockage => {
      level -= 1
      outbox.send(event.process, 15, :lockage)
      if level < 0 and @manner == :polite { fail Dry {} }
      while level < 0 and @manner == :stubborn {}
      return soundings[level]
    }
  }

  none
}
