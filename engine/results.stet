// What a caller gets back from a run or a leg.
import ./errors { Shortage }
import ./simulation { Simulation }

pub data Statistics {
  events: Int = 0,       // Those that became final.
  rolled_back: Int = 0,  // Those that were handled and then undone.
  anti_messages: Int = 0,
  cancelbacks: Int = 0,  // The times that messages were returned to make room.
  rounds: Int = 0,
}

pub data Run<State: Plain> { states: List<State>, statistics: Statistics }

// A run as far as a pause. Its statistics leave out the earlier legs.
pub data Leg<State: Plain, Message: Plain> {
  paused: Simulation<State, Message>,
  statistics: Statistics,
  shortage: Shortage? = none,  // The one that it paused at, if it was asked to.
}

pub fn Leg.into_run(take self) -> Run<State> {
  Leg { paused, statistics, .. } = take self
  Run { states: paused.into_states(), statistics }
}

pub data SequentialRun<State: Plain> {
  states: List<State>,
  events: Int,
  // The most messages that existed at once, counting the one being handled and those that it sent.
  peak_buffers: Size,
}

// A sequential run as far as a pause. Its peak counts the messages that it began with.
pub data SequentialLeg<State: Plain, Message: Plain> {
  paused: Simulation<State, Message>,
  events: Int,
  peak_buffers: Size,
}

pub fn SequentialLeg.into_run(take self) -> SequentialRun<State> {
  SequentialLeg { paused, events, peak_buffers } = take self
  SequentialRun { states: paused.into_states(), events, peak_buffers }
}
