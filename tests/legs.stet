// Runs a chaos.World in legs, and panics unless each one ends just as the plain model's does.
import timewarp { Event, Limits, Outbox, Shortage, Simulation, Statistics }
import ./chaos { Broken, Entry, Token, World }
import ./plain

pub type Ticks = Int where -3 <= it <= 40

// How to run one leg.
pub data Plan {
  ticks: Ticks,                     // How far its pause is from its start.
  threads: Int where 0 <= it <= 6,  // With 0, it's a sequential run.
  // The buffers that it has beyond a sequential leg's peak. With fewer, it pauses at a shortage.
  margin: Int where -12 <= it <= 20,
  saved_states: Int where 1 <= it <= 200,
  cautious: Bool = false,
  is_wary: Bool = false,  // Whether it would pause at a shortage even though it has enough.
}

pub type Journey {
  world: World,
  expected: plain.Paused,
  pub readonly paused: Simulation<u64, Token>,
  pub readonly log: List<Entry> = [],
  pub readonly broken: Broken? = none,
  pub readonly shortages: Int = 0,
  pub readonly statistics: List<Statistics> = [],  // For each leg that had limits.
}

pub fn Journey.new(world: World) -> Journey {
  Journey { world, expected: plain.Paused.new(world), paused: world.simulation() }
}

// Runs a leg, unless an earlier one has failed.
pub fn Journey.carry_on(edit self, plan: Plan) { @run_leg(plan, @time_after(plan.ticks)) }

pub fn Journey.finish(edit self, plan: Plan) {
  @run_leg(plan, Int.max_value())
  @run_leg(Plan { ..plan, margin: 0 }, Int.max_value())  // That may have paused at a shortage.
}

pub type Change = set_state(process: u8, state: u64) | schedule(to: u8, ticks: Ticks, value: u64)

pub fn Journey.change(edit self, change: Change) {
  if @broken is not none { return }
  match change {
    :set_state(number, state) => {
      process = number % @world.processes
      @paused.set_state(process, state) catch e { panic("{e}") }
      @expected.states[process] = state
    }
    :schedule(number, ticks, value) => {
      (to, at) = (number % @world.processes, @time_after(ticks))
      token = Token { fuel: @world.fuel, value }
      var is_scheduled = true
      @paused.schedule(to, at, token) catch e {
        if e != :in_the_past { panic("{e}") }
        is_scheduled = false
      }

      if is_scheduled == @expected.is_past(at) { panic("the past ends at the wrong time") }
      if is_scheduled { @expected.schedule(to, at, token) }
    }
  }

  @check_paused()
}

// Returns false if the move was refused.
pub fn Journey.move_end(edit self, until: Int) -> Bool {
  if @broken is not none { return false }
  var is_moved = true
  @paused.set_until(until) catch _ { is_moved = false }
  if is_moved != @expected.move_end(until) { panic("the wrong ends are refused") }
  @check_paused()
  is_moved
}

// Moves the end as far as it can go, having tried just beyond that.
pub fn Journey.move_to_latest_end(edit self) {
  latest = @expected.dropped.min() else Int.max_value()
  _ = @move_end(latest.saturating_add(1))
  _ = @move_end(latest)
}

pub fn Journey.time_after(self, ticks: Ticks) -> Int {
  @paused.time.saturating_add(ticks << @world.tick_bits)
}

fn Journey.run_leg(edit self, plan: Plan, pause: Int) {
  if @broken is not none { return }
  var trial = copy @expected
  margin = if plan.threads == 0 { 0 } else { plan.margin }
  peak = trial.carry_on(pause).peak_buffers
  buffers = max(peak + margin, 0)
  outcome = @expected.carry_on(pause, buffers)
  var log = List<Entry>()
  @run_engine(plan, pause, buffers, outcome, edit log) catch e {
    match e {
      Broken(broken) => @broken = broken
      Shortage(shortage) => panic("{shortage}")
    }
  }

  if log != outcome.log { panic("a leg's output is wrong") }
  if @broken != outcome.broken { panic("a leg's failure is wrong") }
  @log += log
  if @broken is none { @check_paused() }
}

fn Journey.run_engine(
  edit self,
  plan: Plan,
  pause: Int,
  buffers: Int,
  outcome: plain.Outcome,
  edit log: List<Entry>,
) {
  world = @world
  if plan.threads == 0 {
    leg = timewarp.run_leg_sequentially(
      @paused,
      pause,
      (edit state, event, edit outbox) => handle(world, pause, edit state, event, edit outbox),
      entry => log.push(entry),
    )

    if (leg.events, leg.peak_buffers) != (outcome.log.size, outcome.peak_buffers) {
      panic("a sequential leg's counts are wrong")
    }

    @paused = leg.paused
    return
  }

  Plan { threads, saved_states, cautious, .. } = plan
  leg = timewarp.run_leg(
    @paused,
    Limits { threads, buffers, saved_states, cautious },
    pause,
    (edit state, event, edit outbox) => handle(world, pause, edit state, event, edit outbox),
    entry => log.push(entry),
    pause_at_shortage: plan.margin < 0 or plan.is_wary,
  )

  if leg.shortage != outcome.shortage { panic("a leg's shortage is wrong") }
  if leg.statistics.events != outcome.log.size { panic("a leg's count of events is wrong") }
  @shortages += Int(leg.shortage is not none)
  @statistics.push(leg.statistics)
  @paused = leg.paused
}

fn handle(
  world: World,
  pause: Int,
  edit state: u64,
  event: Event<Token>,
  edit outbox: Outbox<Token>,
) -> Entry? {
  if event.time >= pause { panic("the handler met an event from after the pause") }
  world.handle(edit state, event, edit outbox)
}

fn Journey.check_paused(self) {
  if @paused.time != @expected.time { panic("the paused time is wrong") }
  if @paused.states != @expected.states { panic("the paused states are wrong") }
  if @paused.waiting() != @expected.messages() { panic("the waiting messages are wrong") }
  if (@paused.until, @paused.max_sends, @paused.lookahead)
      != (@expected.until, chaos.max_sends, @world.lookahead()) {
    panic("a paused run lost its settings")
  }
}
