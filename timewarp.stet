// A Time Warp engine for discrete-event simulations.
//
// A simulation is a list of processes, each with its own state, that send each other timed
// messages. A handler says what a process does with a message.
//
// A run can be split into *legs*. Each gives back the paused run as a new simulation, from which
// any kind of run can carry on.

pub module

import ./engine/errors
import ./engine/event
import ./engine/history
import ./engine/leg { Outcome, Pause, SequentialOutcome }
import ./engine/limits
import ./engine/outbox
import ./engine/partition
import ./engine/results
import ./engine/simulation

// Describing a model.
pub type Time = event.Time
pub type Event<Message: Plain> = event.Event<Message>
pub type Simulation<State: Plain, Message: Plain> = simulation.Simulation<State, Message>
pub type Outbox<Message: Plain> = outbox.Outbox<Message>
pub type SendError = errors.SendError
pub type NoSuchProcess = errors.NoSuchProcess
pub type UntilError = errors.UntilError

// What a run may use.
pub type Limits = limits.Limits
pub type WorkerCount = partition.WorkerCount
pub type BufferCount = limits.BufferCount
pub type Capacity = history.Capacity

// How a run ends.
pub type Run<State: Plain> = results.Run<State>
pub type SequentialRun<State: Plain> = results.SequentialRun<State>
pub type Leg<State: Plain, Message: Plain> = results.Leg<State, Message>
pub type SequentialLeg<State: Plain, Message: Plain> = results.SequentialLeg<State, Message>
pub type Statistics = results.Statistics
pub type Shortage = errors.Shortage

// Runs a simulation on several threads, in fixed memory, with the results of `run_sequentially`.
// `release` is called on this thread, with each output in order, once it can't be undone.
//
// `handle` may be called many times for one event. Unless the limits ask for a cautious run, it may
// also be given states that a sequential run never reaches. If it meets one that makes no sense, it
// should fail, and not panic or loop. A failure ends the run only if its event becomes final, after
// all earlier output has been released. By then even a cautious run may have tried later events, so
// a panic in one of those can end the program where `run_sequentially` would only fail.
pub fn run<State: Plain, Message: Plain, Output: Plain, E>(
  model: Simulation<State, Message>,
  limits: Limits,
  handle: pure fn(edit State, Event<Message>, edit Outbox<Message>) -> Output? fails E,
  release: fn(Output) fails E,
) -> Run<State> fails Shortage | E {
  pause = Pause { time: Int.max_value() }
  Outcome { ending, statistics, .. } = leg.run(model, limits, pause, handle, release)
  Run { states: ending.states, statistics }
}

// Like `run`, but handles only the events before the time `pause_at`.
//
// With `pause_at_shortage`, a shortage is returned in the leg and doesn't fail it. The run is then
// paused just before the event that didn't fit, or is unchanged if its waiting messages didn't.
pub fn run_leg<State: Plain, Message: Plain, Output: Plain, E>(
  model: Simulation<State, Message>,
  limits: Limits,
  pause_at: Int,
  handle: pure fn(edit State, Event<Message>, edit Outbox<Message>) -> Output? fails E,
  release: fn(Output) fails E,
  pause_at_shortage: Bool = false,
) -> Leg<State, Message> fails Shortage | E {
  pause = Pause { time: pause_at, at_shortage: pause_at_shortage }
  Outcome { ending, statistics, shortage } = leg.run(model, limits, pause, handle, release)
  Leg { paused: simulation.paused(model, ending), statistics, shortage }
}

// Handles every event in order on this thread, with as much memory as that takes. Whatever `handle`
// returns is passed to `release`. If either of them fails, so does the run.
pub fn run_sequentially<State: Plain, Message: Plain, Output: Plain, E>(
  model: Simulation<State, Message>,
  handle: pure fn(edit State, Event<Message>, edit Outbox<Message>) -> Output? fails E,
  release: fn(Output) fails E,
) -> SequentialRun<State> fails E {
  SequentialOutcome { ending, events, peak_buffers } =
    leg.run_sequentially(model, model.until, handle, release)
  SequentialRun { states: ending.states, events, peak_buffers }
}

// Like `run_sequentially`, but handles only the events before the time `pause_at`.
pub fn run_leg_sequentially<State: Plain, Message: Plain, Output: Plain, E>(
  model: Simulation<State, Message>,
  pause_at: Int,
  handle: pure fn(edit State, Event<Message>, edit Outbox<Message>) -> Output? fails E,
  release: fn(Output) fails E,
) -> SequentialLeg<State, Message> fails E {
  SequentialOutcome { ending, events, peak_buffers } =
    leg.run_sequentially(model, pause_at, handle, release)
  SequentialLeg { paused: simulation.paused(model, ending), events, peak_buffers }
}
