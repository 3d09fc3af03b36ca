// Runs a simulation in order on one thread, which defines what a parallel run has to give.
import ./calendar { Calendar }
import ./event { Envelope, Event, Stamp, Time }
import ./simulation { Outbox, Simulation }

pub data SequentialRun<State: Plain> {
  states: List<State>,
  events: Int,
  // The most messages that existed at once, counting the one being handled and those that it sent.
  peak_buffers: Size,
}

// At `time`, even a sequential run has `needed` messages. It may have more later.
pub data Shortage { time: Time, needed: Int, buffers: Int }

Shortage is Shown {
  fn text(self) -> Text {
    "out of memory at time {@time}: {@needed} buffers are needed, but there are only {@buffers}"
  }
}

// Runs in as much memory as that takes.
pub fn run<State: Plain, Message: Plain, Output: Plain, E>(
  model: Simulation<State, Message>,
  handle: pure fn(edit State, Event<Message>, edit Outbox<Message>) -> Output? fails E,
  release: fn(Output) fails E,
) -> SequentialRun<State> fails E {
  run_from(model, model.starts.size, handle, release, (_, _) => {})
}

// Runs in fixed memory. The starting events have to fit.
pub fn run_within<State: Plain, Message: Plain, Output: Plain, E>(
  model: Simulation<State, Message>,
  buffers: Size,
  handle: pure fn(edit State, Event<Message>, edit Outbox<Message>) -> Output? fails E,
  release: fn(Output) fails E,
) -> SequentialRun<State> fails Shortage | E {
  run_from(model, buffers, handle, release, (time, needed) => {
    if needed > buffers { fail Shortage { time, needed, buffers } }
  })
}

// Starts with room for `buffers` messages, and asks `check_peak` about each new peak.
fn run_from<State: Plain, Message: Plain, Output: Plain, E>(
  model: Simulation<State, Message>,
  buffers: Size,
  handle: pure fn(edit State, Event<Message>, edit Outbox<Message>) -> Output? fails E,
  release: fn(Output) fails E,
  check_peak: fn(Time, Size) fails E,
) -> SequentialRun<State> fails E {
  var states = copy model.states, events = 0, peak_buffers = model.starts.size
  filler = model.starts.first() else return SequentialRun { states, events, peak_buffers }
  var outbox = model.new_outbox(filler), sent = 0
  var pending = Calendar<Message>.new(buffers, 0, filler)
  pending.make_room(buffers, filler)
  for envelope in model.starts { pending.insert(envelope) }

  while pending.prepare(Stamp.last()) {
    next = pending.take_first()
    states.prefetch(pending.batch.upcoming())
    outbox.open(next, sent)
    output = handle(edit states[next.to], next.event(), edit outbox)
    needed = pending.size + 1 + outbox.sent().size
    if needed > peak_buffers {
      check_peak(next.stamp.time, needed)
      pending.make_room(needed, filler)
      peak_buffers = needed
    }

    for envelope in outbox.sent() { pending.insert(envelope) }
    sent += outbox.sent().size
    events += 1
    if output is some(value) { release(value) }
  }

  SequentialRun { states, events, peak_buffers }
}
