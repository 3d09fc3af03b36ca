// The plainest way to run a chaos.World, written from README.md's rules. It calls nothing of the
// engine's.
import timewarp { Event, Shortage }
import ./chaos { Broken, Entry, Token, World }

pub data Outcome {
  log: List<Entry> = [],
  states: List<u64>,
  buffers: List<Int> = [],  // How many each event in the log needed.
  peak_buffers: Int = 0,
  broken: Broken? = none,
  shortage: Shortage? = none,
}

// `order` is the time, the sends with no delay that led here, the sender and the order of sending.
data Waiting { order: (Int, Int, Int, Int), to: Int, token: Token }

// A run between two legs.
pub type Paused {
  world: World,
  pub readonly time: Int = 0,
  pub readonly until: Int,
  short_at: Int? = none,  // The time of the latest event that didn't fit.
  pub states: List<u64>,
  waiting: List<Waiting> = [],
  cut_off: List<Waiting> = [],
  sent: Int = 0,
  pub readonly dropped: List<Int> = [],  // When each message that was sent too late was due.
}

pub fn run(world: World) -> Outcome {
  var paused = Paused.new(world)
  paused.carry_on(world.until())
}

pub fn Paused.new(world: World) -> Paused { Paused.ending_at(world, world.until()) }

pub fn Paused.ending_at(world: World, until: Int) -> Paused {
  var paused = Paused { world, until, states: List.filled(world.processes, 0) }
  for send in world.first_sends() { paused.schedule(send.to, send.delay, send.token) }
  paused
}

pub fn Paused.is_past(self, time: Int) -> Bool { time < @time or @short_at == time }

pub fn Paused.schedule(edit self, to: Int, at: Int, token: Token) {
  @sent += 1
  event = Waiting { order: (at, 0, -1, @sent), to, token }
  if at < @until { @waiting.push(event) } else { @cut_off.push(event) }
}

// Returns false if the end can't move there.
pub fn Paused.move_end(edit self, until: Int) -> Bool {
  if @is_past(until) or @dropped.any(due => due < until) { return false }
  @until = until
  all = @cut_off + @waiting
  @waiting = all.filter(each => each.order.0 < until)
  @cut_off = all.filter(each => each.order.0 >= until)
  true
}

// Returns the waiting messages, in order.
pub fn Paused.messages(self) -> List<Event<Token>> {
  @waiting
    .sorted_by(each => each.order)
    .map(each => Event { time: each.order.0, process: each.to, message: each.token })
}

// Handles the events before `pause`, or up to one that doesn't fit.
pub fn Paused.carry_on(edit self, pause: Int, buffers: Int = Int.max_value()) -> Outcome {
  var outcome = Outcome { states: @states, peak_buffers: @waiting.size }
  if @waiting.size > buffers {
    outcome.shortage = Shortage { time: @time, needed: @waiting.size, buffers }
    return outcome
  }

  while @waiting.find_min_by(each => each.order) is some(first) {
    Waiting { order, to: process, token } = copy @waiting[first]
    (time, depth, _, _) = order
    if time >= pause { break }
    reaction = @world.react(process, @states[process], time, token)
    if reaction.is_broken {
      outcome.broken = Broken { time, process }
      break
    }

    needed = @waiting.size + reaction.sends.count(send => send.delay < @until - time)
    if needed > buffers {
      outcome.shortage = Shortage { time, needed, buffers }
      (@time, @short_at) = (time, time)
      break
    }

    _ = @waiting.swap_remove(first)
    for send in reaction.sends {
      @sent += 1
      if send.delay < @until - time {
        later = (time + send.delay, if send.delay == 0 { depth + 1 } else { 0 }, process, @sent)
        @waiting.push(Waiting { order: later, to: send.to, token: send.token })
      } else {
        @dropped.push(time.saturating_add(send.delay))
      }
    }

    @states[process] = reaction.state
    outcome.log.push(Entry { time, process, value: token.value, state: reaction.state })
    outcome.buffers.push(@waiting.size + 1)
    outcome.peak_buffers = max(outcome.peak_buffers, @waiting.size + 1)
  }

  if pause > @time and outcome.shortage is none { @time = min(pause, @until) }
  outcome.states = @states
  outcome
}
