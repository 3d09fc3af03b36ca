// A model in which everything that a process does depends on all that it has seen, and in what
// order. So one misplaced event changes the rest of the run.
import random
import timewarp { Event, Outbox, Simulation }

pub const max_sends = 4

pub data World {
  seed: u32,
  processes: Int where 1 <= it <= 24,
  starts: Int where 0 <= it <= 200,
  fuel: Int where 1 <= it <= 40,  // The most events that each starting event leads to.
  max_delay: Int where 0 <= it <= 50,
  ticks: Int where 0 <= it <= 2000 = 2000,  // How long it runs.
  tick_bits: Int where 0 <= it <= 52 = 0,   // Delays are in ticks, and a tick is 2 to this power.
  has_hot_spot: Bool = false,               // Whether most messages go to a process that moves.
  is_fragile: Bool = false,                 // Whether a few states make the handler fail.
  has_lookahead: Bool = false,
}

// A world of 1,000 events, which is sure to roll back on several threads.
pub const busy = World { seed: 1, processes: 12, starts: 40, fuel: 25, max_delay: 9 }

pub data Token { fuel: Int, value: u64 }
pub data Send { to: Int, delay: Int, token: Token }
pub data Reaction { state: u64, sends: List<Send>, is_broken: Bool }
pub data Entry { time: Int, process: Int, value: u64, state: u64 }
pub data Broken { time: Int, process: Int }

pub fn World.until(self) -> Int { @ticks << @tick_bits }

pub fn World.lookahead(self) -> Int {
  if @has_lookahead { (1 + @seed % (@max_delay + 1)) << @tick_bits } else { 0 }
}

fn World.any_delay(self, edit rng: random.Rng) -> Int { rng.below(@max_delay + 1) << @tick_bits }

pub fn World.first_sends(self) -> List<Send> {
  var rng = random.new(@seed), sends = List<Send>()
  for _ in 0..@starts {
    token = Token { fuel: @fuel, value: rng.next() }
    sends.push(Send { to: rng.below(@processes), delay: @any_delay(edit rng), token })
  }

  sends
}

pub fn World.react(self, process: Int, state: u64, time: Int, token: Token) -> Reaction {
  var rng = random.stream(state ^ token.value, time), sends = List<Send>(), fuel = token.fuel - 1
  count = if rng.below(4) == 0 { rng.between(1, max_sends) } else { 1 }
  for left in reverse 0..count {
    if fuel == 0 { break }
    share = if left == 0 { fuel } else { rng.between(1, fuel) }
    fuel -= share
    is_hot = @has_hot_spot and rng.below(8) > 0
    to = if is_hot { (time >> @tick_bits) / 20 % @processes } else { rng.below(@processes) }
    delay = max(@any_delay(edit rng), if to == process { 0 } else { @lookahead() })
    sends.push(Send { to, delay, token: Token { fuel: share, value: rng.next() } })
  }

  Reaction { state: rng.next(), sends, is_broken: @is_fragile and rng.below(150) == 0 }
}

pub fn World.simulation(self) -> Simulation<u64, Token> {
  var simulation =
    Simulation<u64, Token>.new(List.filled(@processes, 0), @until(), max_sends, @lookahead())
  for send in @first_sends() {
    simulation.schedule(send.to, send.delay, send.token) catch e { panic("{e}") }
  }

  simulation
}

// Reports every event. It fails last of all, so that there's something to undo.
pub fn World.handle(
  self,
  edit state: u64,
  event: Event<Token>,
  edit outbox: Outbox<Token>,
) -> Entry? {
  reaction = @react(event.process, state, event.time, event.message)
  state = reaction.state
  for send in reaction.sends {
    outbox.send(send.to, send.delay, send.token) catch e { panic("{e}") }
  }

  if reaction.is_broken { fail Broken { time: event.time, process: event.process } }
  Entry { time: event.time, process: event.process, value: event.message.value, state }
}
