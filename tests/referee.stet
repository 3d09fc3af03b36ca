// Runs a chaos.World on the engine, and panics unless it ends just as the plain model's run does.
import timewarp { Event, Limits, Outbox, SendError, Shortage, Statistics }
import ./chaos { Broken, Entry, Token, World }
import ./plain

pub type Failure = broken(Broken) | bad_send(SendError) | short(Shortage)

// What a run has to give. If it fails, the log is what comes before that, and it has no states.
pub data Expected { log: List<Entry>, states: List<u64> = [], failure: Failure? = none }

// How a run has ended, once that's been found to be right.
pub type Verdict = finished(Statistics) | failed(Failure)

pub fn Verdict.is_short(self) -> Bool { self is :failed(:short(_)) }

// The run has to have finished.
pub fn Verdict.statistics(self) -> Statistics {
  match self {
    :finished(statistics) => statistics
    :failed(failure) => panic("the run wasn't meant to fail: {failure}")
  }
}

// Returns what the plain model gives in so many buffers.
pub fn expected_of(world: World, buffers: Int) -> Expected {
  var paused = plain.Paused.new(world)
  plain.Outcome { log, states, broken, shortage, .. } = paused.carry_on(world.until(), buffers)
  failure =
    broken.map(found => Failure.broken(found)) else shortage.map(found => Failure.short(found))
  Expected { log, states, failure }
}

// Checks a run with the world's own handler.
pub fn check(world: World, limits: Limits) -> Verdict {
  check_handler(
    world,
    limits,
    expected_of(world, limits.buffers),
    (edit state, event, edit outbox) => { world.handle(edit state, event, edit outbox) },
  )
}

pub fn check_handler(
  world: World,
  limits: Limits,
  expected: Expected,
  handle: pure fn(edit u64, Event<Token>, edit Outbox<Token>) -> Entry? fails Broken | SendError,
) -> Verdict {
  var log = List<Entry>()
  run = timewarp.run(world.simulation(), limits, handle, entry => log.push(entry)) catch e {
    failure: Failure = match e {
      Broken(broken) => :broken(broken)
      SendError(error) => :bad_send(error)
      Shortage(shortage) => :short(shortage)
    }

    if expected.failure != failure { panic("the run shouldn't have failed with {failure}") }
    if log != expected.log { panic("the output before a failure is wrong") }
    return :failed(failure)
  }

  if expected.failure is not none { panic("a failure was lost") }
  if log != expected.log or run.states != expected.states { panic("the results are wrong") }
  if run.statistics.events != log.size { panic("the count of events is wrong") }
  :finished(run.statistics)
}
