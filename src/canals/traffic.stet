// The barges, as a model for the engine. Each lock is a process, and time is in seconds.
import random
import splitmix
import timewarp { Event, Outbox, SendError, Simulation }
import ./network { Network, shortest_leg }

pub const hour = 3600
pub const day = 24 * hour

const lockage_time = 4 * 60
const turning_time = 3 * 60  // To fill or drain an empty chamber.
const lookahead = lockage_time + shortest_leg
const berths = 8
const mean_loading_time = 16 * hour

pub data Barge { home: u32, market: u8, tonnes: u16, sailed: Int }

pub type Message = loaded | arrival(Barge)

// A lock takes bookings, so its last lockage may not have started yet.
pub data Lock {
  dice: u64,  // Randomness is part of the state, so that it rolls back too.
  last_start: Int = -lockage_time,
  last_is_uphill: Bool = false,
  free_berths: u8 = 0,
  passages: Int = 0,
  seconds_waited: Int = 0,
}

pub data Delivery { time: Int, barge: Barge }

pub fn new_simulation(
  network: Network,
  until: timewarp.Time,
  seed: Int,
) -> Simulation<Lock, Message> {
  var rng = random.new(seed), locks = List<Lock>()
  for _ in 0..network.lock_count() { locks.push(Lock { dice: rng.next() }) }
  var simulation = Simulation<Lock, Message>.new(locks, until, max_sends: 2, lookahead: lookahead)
  for lock in 0..network.lock_count() {
    simulation.schedule(lock, rng.below(mean_loading_time), :loaded) catch e { panic("{e}") }
  }

  simulation
}

pub inline fn handle(
  network: Network,
  edit lock: Lock,
  event: Event<Message>,
  edit outbox: Outbox<Message>,
) -> Delivery? fails SendError {
  claim never allocates

  match event.message {
    // The wharf beside the lock sends off a barge at once, and starts to load another.
    :loaded => {
      market = u8(lock.roll(0, network.markets.size - 1))
      tonnes = u16(lock.roll(50, 350))
      barge = Barge { home: u32(event.process), market, tonnes, sailed: event.time }
      outbox.send(event.process, 0, :arrival(barge))
      outbox.send(event.process, lock.roll(1, 2 * mean_loading_time), :loaded)
    }
    :arrival(barge) => {
      leg = network.next_leg(event.process, barge.market)
        else return Delivery { time: event.time, barge }
      wait = lock.book(event.time, leg.is_uphill)
      outbox.send(leg.to, wait + lockage_time + leg.seconds, event.message)
    }
  }

  none
}

fn Lock.roll(edit self, low: Int, high: Int) -> Int {
  low + Int(splitmix.next(edit @dice) % u64(high - low + 1))
}

// Books a berth for a barge that arrives `now`, and returns how long it has to wait.
// Which way a barge goes is hard to predict, so it works out both answers and takes no branch.
inline fn Lock.book(edit self, now: Int, is_uphill: Bool) -> Int {
  is_same_way = is_uphill == @last_is_uphill
  can_share = is_same_way & (@free_berths > 0) & (now <= @last_start)

  // A lockage leaves the water at the right level only for one that goes the other way.
  next_start = max(now, @last_start + lockage_time) + Int(is_same_way) * turning_time
  @last_start = if can_share { @last_start } else { next_start }
  @free_berths = (if can_share { @free_berths } else { berths }) - 1
  @last_is_uphill = is_uphill
  @passages += 1
  @seconds_waited += @last_start - now
  @last_start - now
}
