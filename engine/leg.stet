// Chooses which engine runs a leg: the sequencer, the coordinator or, if there's nothing to handle,
// neither. Whichever it is leaves an `Ending`. A whole run is just a leg that pauses at the end.
import ./coordinator { Coordinator }
import ./errors { Shortage }
import ./event { Event }
import ./limits { Limits }
import ./outbox { Outbox }
import ./results { Statistics }
import ./sequential { Sequencer }
import ./simulation { Ending, Simulation, Stop }

// When a leg is asked to end.
pub data Pause { time: Int, at_shortage: Bool = false }

pub data Outcome<State: Plain, Message: Plain> {
  ending: Ending<State, Message>,
  statistics: Statistics = Statistics {},
  shortage: Shortage? = none,
}

pub data SequentialOutcome<State: Plain, Message: Plain> {
  ending: Ending<State, Message>,
  events: Int,
  peak_buffers: Size,
}

// Runs a leg in fixed memory.
pub fn run<State: Plain, Message: Plain, Output: Plain, E>(
  model: Simulation<State, Message>,
  limits: Limits,
  pause: Pause,
  handle: pure fn(edit State, Event<Message>, edit Outbox<Message>) -> Output? fails E,
  release: fn(Output) fails E,
) -> Outcome<State, Message> fails Shortage | E {
  if model.pending.size > limits.buffers {
    shortage = Shortage { time: model.time, needed: model.pending.size, buffers: limits.buffers }
    if not pause.at_shortage { fail shortage }
    return Outcome { ending: model.idle_ending(:unstarted), shortage }
  }

  first = model.first_before(pause.time)
    else return Outcome { ending: model.idle_ending(:before(pause.time)) }

  // With one worker nothing can arrive in the past, so there's no need to be able to roll back.
  if limits.threads == 1 or model.states.size == 1 {
    var sequencer = Sequencer.new(model, limits.buffers, pause.time, pause.at_shortage, first)
    shortage = sequencer.run_in_room(handle, release)
    statistics = Statistics { events: sequencer.events }
    return Outcome { ending: sequencer.into_ending(pause.stop(shortage)), statistics, shortage }
  }

  var coordinator = Coordinator<State, Message, Output>.new(model, limits, pause.time, first)
  shortage = coordinator.run_rounds(first.stamp, handle, release, (edit same, orders) => {
    same.run_workers(orders, handle)
  })

  statistics = copy coordinator.statistics
  Outcome { ending: coordinator.into_ending(pause.stop(shortage)), statistics, shortage }
}

// Handles the events before `pause` on this thread, in as much memory as that takes.
pub fn run_sequentially<State: Plain, Message: Plain, Output: Plain, E>(
  model: Simulation<State, Message>,
  pause: Int,
  handle: pure fn(edit State, Event<Message>, edit Outbox<Message>) -> Output? fails E,
  release: fn(Output) fails E,
) -> SequentialOutcome<State, Message> fails E {
  first = model.first_before(pause) else return SequentialOutcome {
    ending: model.idle_ending(:before(pause)),
    events: 0,
    peak_buffers: model.pending.size,
  }

  var sequencer =
    Sequencer.new(model, model.pending.size, pause, may_pause_at_shortage: false, first)
  sequencer.run_and_grow(handle, release, first)
  (events, peak_buffers) = (sequencer.events, sequencer.peak_buffers)
  SequentialOutcome { ending: sequencer.into_ending(:before(pause)), events, peak_buffers }
}

// Returns where a leg has ended, or fails with a shortage that it wasn't asked to pause at.
fn Pause.stop(self, shortage: Shortage?) -> Stop fails Shortage {
  found = shortage else return :before(@time)
  if not @at_shortage { fail found }
  :during(found.time)
}
