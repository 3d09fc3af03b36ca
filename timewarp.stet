// A Time Warp engine for discrete-event simulations.
//
// A simulation is a list of processes, each with its own state, that send each other timed
// messages. A handler says what a process does with a message.

pub module

import ./engine/event
import ./engine/sequential
import ./engine/simulation

pub type Time = event.Time
pub type Event<Message: Plain> = event.Event<Message>
pub type Simulation<State: Plain, Message: Plain> = simulation.Simulation<State, Message>
pub type Outbox<Message: Plain> = simulation.Outbox<Message>
pub type SendError = simulation.SendError
pub type SequentialRun<State: Plain> = sequential.SequentialRun<State>

// Handles every event in order on this thread, with as much memory as that takes. Whatever `handle`
// returns is passed to `release`. If either of them fails, so does the run.
pub fn run_sequentially<State: Plain, Message: Plain, Output: Plain, E>(
  model: Simulation<State, Message>,
  handle: pure fn(edit State, Event<Message>, edit Outbox<Message>) -> Output? fails E,
  release: fn(Output) fails E,
) -> SequentialRun<State> fails E {
  sequential.run(model, handle, release)
}
