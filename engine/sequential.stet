// Runs a simulation in order on one thread, which defines what a parallel run has to give.
import ./calendar { Calendar }
import ./event { Envelope, Event, Stamp, Time }
import ./simulation { Outbox, Simulation }

// This many messages still fit in the fastest cache.
const max_burst = 192

pub data SequentialRun<State: Plain> {
  states: List<State>,
  events: Int,
  // The most messages that existed at once, counting the one being handled and those that it sent.
  peak_buffers: Size,
}

// At `time`, even a sequential run has `needed` messages. It may have more later.
pub data Shortage { time: Time, needed: Int, buffers: Int }

Shortage is Shown {
  fn text(self) -> Text {
    "out of memory at time {@time}: {@needed} buffers are needed, but there are only {@buffers}"
  }
}

// Runs in as much memory as that takes.
pub fn run<State: Plain, Message: Plain, Output: Plain, E>(
  model: Simulation<State, Message>,
  handle: pure fn(edit State, Event<Message>, edit Outbox<Message>) -> Output? fails E,
  release: fn(Output) fails E,
) -> SequentialRun<State> fails E {
  run_from(model, model.starts.size, handle, release, (_, _) => {})
}

// Runs in fixed memory. The starting events have to fit.
pub fn run_within<State: Plain, Message: Plain, Output: Plain, E>(
  model: Simulation<State, Message>,
  buffers: Size,
  handle: pure fn(edit State, Event<Message>, edit Outbox<Message>) -> Output? fails E,
  release: fn(Output) fails E,
) -> SequentialRun<State> fails Shortage | E {
  run_from(model, buffers, handle, release, (time, needed) => {
    if needed > buffers { fail Shortage { time, needed, buffers } }
  })
}

// Starts with room for `buffers` messages, and asks `check_peak` about each new peak.
simd fn run_from<State: Plain, Message: Plain, Output: Plain, E>(
  model: Simulation<State, Message>,
  buffers: Size,
  handle: pure fn(edit State, Event<Message>, edit Outbox<Message>) -> Output? fails E,
  release: fn(Output) fails E,
  check_peak: fn(Time, Size) fails E,
) -> SequentialRun<State> fails E {
  var states = copy model.states, events = 0, peak_buffers = model.starts.size
  filler = model.starts.first() else return SequentialRun { states, events, peak_buffers }
  var outbox = model.new_outbox(max_burst + model.max_sends, filler), count = model.starts.size
  var pending = Calendar<Message>.new(u32(states.size), buffers, 0, filler)
  var room = buffers
  pending.make_room(room, filler)
  for envelope in model.starts { pending.insert(envelope) }

  // It's quicker to handle a burst of events and then queue what they sent, than to take turns.
  while pending.prepare(Stamp.last()) {
    burst = pending.batch.burst(max_burst)
    first_serial = outbox.next_serial
    var handled = 0, spare = outbox.capacity() - burst.events.size
    outbox.start_burst()

    // An event that sends one message changes no count, and only the first can set a peak.
    usual_sends = if count < peak_buffers { 1 } else { -1 }
    for i, next in burst.events {
      if next.stamp.prefix() >= burst.fence { break }
      states.prefetch(burst.upcoming[i].to)
      outbox.open(next)
      output = handle(edit states[next.to], next.event(), edit outbox)
      sends = outbox.send_count()
      if sends != usual_sends {
        if count + sends > peak_buffers {
          peak_buffers = count + sends
          check_peak(next.stamp.time, peak_buffers)
        }

        count += sends - 1
        spare -= sends - 1
        if spare < 0 { outbox.end_burst() }
      }

      handled = i + 1
      if output is some(value) { release(value) }
      if outbox.is_burst_over(burst.horizon) { break }
    }

    events += handled
    pending.skip(handled)
    if peak_buffers > room {
      room = peak_buffers
      pending.make_room(room, filler)
    }

    pending.insert_each(outbox.next_serial - first_serial, i => outbox.sent(first_serial + i))
  }

  SequentialRun { states, events, peak_buffers }
}
