// Runs a simulation in order on one thread, which defines what a parallel run has to give.
import ./calendar { Calendar }
import ./event { Envelope, Event, Stamp, Time }
import ./simulation { Outbox, Simulation }

// This many messages still fit in the fastest cache.
const max_burst = 192

pub data SequentialRun<State: Plain> {
  states: List<State>,
  events: Int,
  // The most messages that existed at once, counting the one being handled and those that it sent.
  peak_buffers: Size,
}

// A sequential run as far as a pause. Its peak counts the messages that it began with.
pub data SequentialLeg<State: Plain, Message: Plain> {
  paused: Simulation<State, Message>,
  events: Int,
  peak_buffers: Size,
}

pub fn SequentialLeg.into_run(take self) -> SequentialRun<State> {
  SequentialLeg { paused, events, peak_buffers } = take self
  SequentialRun { states: paused.into_states(), events, peak_buffers }
}

// At `time`, even a sequential run has `needed` messages. It may have more later.
pub data Shortage { time: Time, needed: Int, buffers: Int }

Shortage is Shown {
  fn text(self) -> Text {
    "out of memory at time {@time}: {@needed} buffers are needed, but there are only {@buffers}"
  }
}

// A run that's under way.
pub type Sequencer<State: Plain, Message: Plain> {
  states: List<State>,
  pending: Calendar<Message>,
  outbox: Outbox<Message>,
  room: Size,  // How many messages the calendar can hold.
  pause: Int,
  events: Int = 0,
  peak_buffers: Size,
  queued_serial: Int,  // The messages from this one on are still in the outbox.
}

// Handles the events before `pause`, in as much memory as that takes.
pub fn run<State: Plain, Message: Plain, Output: Plain, E>(
  model: Simulation<State, Message>,
  pause: Int,
  handle: pure fn(edit State, Event<Message>, edit Outbox<Message>) -> Output? fails E,
  release: fn(Output) fails E,
) -> SequentialLeg<State, Message> fails E {
  filler = model.starts.first() else return without_events(model, pause)
  var sequencer = Sequencer.new(model, model.starts.size, pause, filler)
  while not sequencer.run_while_it_fits(handle, release, (_, _) => {}) { sequencer.grow(filler) }
  sequencer.summary(model)
}

// The same in fixed memory. The waiting messages have to fit.
pub fn run_within<State: Plain, Message: Plain, Output: Plain, E>(
  model: Simulation<State, Message>,
  buffers: Size,
  pause: Int,
  handle: pure fn(edit State, Event<Message>, edit Outbox<Message>) -> Output? fails E,
  release: fn(Output) fails E,
) -> SequentialLeg<State, Message> fails Shortage | E {
  filler = model.starts.first() else return without_events(model, pause)
  var sequencer = Sequencer.new(model, buffers, pause, filler)
  sequencer.run_to_end(handle, release)
  sequencer.summary(model)
}

fn without_events<State: Plain, Message: Plain>(
  model: Simulation<State, Message>,
  pause: Int,
) -> SequentialLeg<State, Message> {
  SequentialLeg { paused: model.paused(pause, model.states, []), events: 0, peak_buffers: 0 }
}

// Allocates all the memory for a run that has up to `room` messages at once.
fn Sequencer.new(
  model: Simulation<State, Message>,
  room: Size,
  pause: Int,
  filler: Envelope<Message>,
) -> Sequencer<State, Message> {
  var pending = Calendar<Message>.new(u32(model.states.size), room, 0, filler)
  pending.make_room(room, filler)
  for envelope in model.starts { pending.insert(envelope) }
  outbox = model.new_outbox(max_burst + model.max_sends, filler)
  Sequencer {
    states: model.states,
    pending,
    queued_serial: outbox.next_serial,
    outbox,
    room,
    pause,
    peak_buffers: model.starts.size,
  }
}

fn Sequencer.grow(edit self, filler: Envelope<Message>) {
  @room = @peak_buffers
  @pending.make_room(@room, filler)
}

// Handles every event in the room that it has. proved.stet claims that this allocates nothing.
pub fn Sequencer.run_to_end<State: Plain, Message: Plain, Output: Plain, E>(
  edit self,
  handle: pure fn(edit State, Event<Message>, edit Outbox<Message>) -> Output? fails E,
  release: fn(Output) fails E,
) fails Shortage | E {
  buffers = @room
  is_done = @run_while_it_fits(handle, release, (time, needed) => {
    if needed > buffers { fail Shortage { time, needed, buffers } }
  })

  if not is_done { panic("a run that outgrows its room has already failed") }
}

// Handles events, and asks `check_peak` about each new peak. Returns true at the pause, or
// false if it has to grow before it can go on.
simd fn Sequencer.run_while_it_fits<State: Plain, Message: Plain, Output: Plain, E>(
  edit self,
  handle: pure fn(edit State, Event<Message>, edit Outbox<Message>) -> Output? fails E,
  release: fn(Output) fails E,
  check_peak: fn(Time, Size) fails E,
) -> Bool fails E {
  edit states = @states[..]
  edit outbox = @outbox
  edit pending = @pending
  end = Stamp.at(max(@pause, 0))

  // It's quicker to handle a burst of events and then queue what they sent, than to take turns.
  while @peak_buffers <= @room {
    first_serial = replace(edit @queued_serial, outbox.next_serial)
    pending.insert_each(outbox.next_serial - first_serial, i => outbox.sent(first_serial + i))
    if not pending.prepare(end) { return true }

    burst = pending.batch.burst(max_burst)
    if burst.events[0].stamp.time >= end.time { return true }

    fence = min(burst.fence, end.prefix())
    var count = pending.size, handled = 0, spare = outbox.capacity() - burst.events.size
    outbox.start_burst()

    // An event that sends one message changes no count, and only the first can set a peak.
    usual_sends = if count < @peak_buffers { 1 } else { -1 }
    for i, next in burst.events {
      if next.stamp.prefix() >= fence { break }
      states.prefetch(burst.upcoming[i].to)
      outbox.open(next)
      output = handle(edit states[next.to], next.event(), edit outbox)
      sends = outbox.send_count()
      if sends != usual_sends {
        if count + sends > @peak_buffers {
          @peak_buffers = count + sends
          check_peak(next.stamp.time, @peak_buffers)
        }

        count += sends - 1
        spare -= sends - 1
        if spare < 0 { outbox.end_burst() }
      }

      handled = i + 1
      if output is some(value) { release(value) }
      if outbox.is_burst_over(burst.horizon) { break }
    }

    @events += handled
    pending.skip(handled)
  }

  false
}

fn Sequencer.summary(
  take self,
  model: Simulation<State, Message>,
) -> SequentialLeg<State, Message> {
  var waiting = List<Envelope<Message>>()
  waiting.reserve_exact(@pending.size)
  @pending.empty_into(edit waiting)
  paused = model.paused(@pause, take @states, waiting)
  SequentialLeg { paused, events: @events, peak_buffers: @peak_buffers }
}
