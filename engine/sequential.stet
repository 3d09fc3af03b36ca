// Runs a simulation in order on one thread, which defines what a parallel run has to give.
import ./calendar { Calendar }
import ./event { Envelope, Event, Stamp, Time }
import ./simulation { Outbox, Simulation }

// This many messages still fit in the fastest cache.
const max_burst = 128

pub data SequentialRun<State: Plain> {
  states: List<State>,
  events: Int,
  // The most messages that existed at once, counting the one being handled and those that it sent.
  peak_buffers: Size,
}

// At `time`, even a sequential run has `needed` messages. It may have more later.
pub data Shortage { time: Time, needed: Int, buffers: Int }

Shortage is Shown {
  fn text(self) -> Text {
    "out of memory at time {@time}: {@needed} buffers are needed, but there are only {@buffers}"
  }
}

// Runs in as much memory as that takes.
pub fn run<State: Plain, Message: Plain, Output: Plain, E>(
  model: Simulation<State, Message>,
  handle: pure fn(edit State, Event<Message>, edit Outbox<Message>) -> Output? fails E,
  release: fn(Output) fails E,
) -> SequentialRun<State> fails E {
  run_from(model, model.starts.size, handle, release, (_, _) => {})
}

// Runs in fixed memory. The starting events have to fit.
pub fn run_within<State: Plain, Message: Plain, Output: Plain, E>(
  model: Simulation<State, Message>,
  buffers: Size,
  handle: pure fn(edit State, Event<Message>, edit Outbox<Message>) -> Output? fails E,
  release: fn(Output) fails E,
) -> SequentialRun<State> fails Shortage | E {
  run_from(model, buffers, handle, release, (time, needed) => {
    if needed > buffers { fail Shortage { time, needed, buffers } }
  })
}

// Starts with room for `buffers` messages, and asks `check_peak` about each new peak.
fn run_from<State: Plain, Message: Plain, Output: Plain, E>(
  model: Simulation<State, Message>,
  buffers: Size,
  handle: pure fn(edit State, Event<Message>, edit Outbox<Message>) -> Output? fails E,
  release: fn(Output) fails E,
  check_peak: fn(Time, Size) fails E,
) -> SequentialRun<State> fails E {
  var states = copy model.states, events = 0, peak_buffers = model.starts.size
  filler = model.starts.first() else return SequentialRun { states, events, peak_buffers }
  var outbox = model.new_outbox(max_burst, filler), count = model.starts.size
  var pending = Calendar<Message>.new(buffers, 0, filler)
  pending.make_room(buffers, filler)
  for envelope in model.starts { pending.insert(envelope) }

  // It's quicker to handle a burst of events and then queue what they sent, than to take turns.
  while pending.prepare(Stamp.last()) {
    horizon = pending.batch.horizon()
    burst_start = outbox.next_serial
    burst_end = burst_start + outbox.capacity()
    outbox.soonest = Int.max_value()
    loop {
      next = pending.take_first()
      states.prefetch(pending.batch.upcoming())
      first_send = outbox.next_serial
      outbox.open(next)
      output = handle(edit states[next.to], next.event(), edit outbox)
      needed = count + outbox.next_serial - first_send
      if needed > peak_buffers {
        check_peak(next.stamp.time, needed)
        pending.make_room(needed, filler)
        peak_buffers = needed
      }

      count = needed - 1
      events += 1
      if output is some(value) { release(value) }
      if pending.batch.is_empty() or outbox.soonest < horizon or outbox.next_serial > burst_end {
        break
      }
    }

    for serial in burst_start..outbox.next_serial { pending.insert(outbox.sent(serial)) }
  }

  SequentialRun { states, events, peak_buffers }
}
