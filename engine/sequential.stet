// Runs a simulation in order on one thread, which defines what a parallel run has to give.
import ./batch { max_burst, no_usual_count }
import ./calendar { Calendar }
import ./errors { Shortage }
import ./event { Envelope, Event, Stamp, Time, none_dropped }
import ./outbox { Outbox }
import ./simulation { Ending, Simulation, Stop }

// A run that's under way.
pub type Sequencer<State: Plain, Message: Plain> {
  states: List<State>,
  pending: Calendar<Message>,
  outbox: Outbox<Message>,
  room: Size,  // How many messages the calendar can hold.
  end: Stamp,
  // From before the latest event. It's only saved to pause at a shortage.
  state_before: Box<State>?,
  earliest_dropped: Time = none_dropped,  // Of those that the outbox has reported.
  pub readonly events: Int = 0,
  pub readonly peak_buffers: Size,
  queued_serial: Int,  // The messages from this one on are still in the outbox.
}

// Allocates all the memory for a run that has up to `room` messages at once. The waiting ones have
// to fit.
pub fn Sequencer.new(
  model: Simulation<State, Message>,
  room: Size,
  pause: Time,
  may_pause_at_shortage: Bool,
  filler: Envelope<Message>,
) -> Sequencer<State, Message> {
  var pending = Calendar<Message>.new(u32(model.states.size), room, 0, filler)
  pending.make_room(room, filler)
  for envelope in model.pending { pending.insert(envelope) }
  outbox = Outbox.new(model, max_burst + model.max_sends, filler)
  Sequencer {
    states: model.states,
    pending,
    queued_serial: outbox.next_serial,
    outbox,
    room,
    end: Stamp.at(pause),
    state_before: if may_pause_at_shortage { Box.of(model.states[0]) } else { none },
    peak_buffers: model.pending.size,
  }
}

// Runs to the pause, and allocates more room whenever it needs some.
pub fn Sequencer.run_and_grow<State: Plain, Message: Plain, Output: Plain, E>(
  edit self,
  handle: pure fn(edit State, Event<Message>, edit Outbox<Message>) -> Output? fails E,
  release: fn(Output) fails E,
  filler: Envelope<Message>,
) fails E {
  while not @run_while_it_fits(handle, release, Int.max_value()) {
    @room = @peak_buffers
    @pending.make_room(@room, filler)
  }
}

// Runs to the pause in the room that it has, or else to just before the event that doesn't fit.
// proved.stet claims that this allocates nothing.
pub fn Sequencer.run_in_room<State: Plain, Message: Plain, Output: Plain, E>(
  edit self,
  handle: pure fn(edit State, Event<Message>, edit Outbox<Message>) -> Output? fails E,
  release: fn(Output) fails E,
) -> Shortage? fails E {
  if @run_while_it_fits(handle, release, @room) { return none }

  too_large = @pending.batch.first().label()
  if @state_before is some(saved) { @states[too_large.to] = saved.value }
  @outbox.abandon()
  queue_sends(@outbox, edit @queued_serial, edit @pending)
  Shortage { time: too_large.stamp.time, needed: @peak_buffers, buffers: @room }
}

inline fn queue_sends<Message: Plain>(
  outbox: Outbox<Message>,
  edit queued_serial: Int,
  edit pending: Calendar<Message>,
) {
  first_serial = replace(edit queued_serial, outbox.next_serial)
  pending.insert_each(outbox.next_serial - first_serial, i => outbox.sent(first_serial + i))
}

// Handles events. Returns true at the pause, or false once it has outgrown its room. An event that
// needs more than `buffers` stays pending and gives no output, but the caller has to undo the rest.
simd fn Sequencer.run_while_it_fits<State: Plain, Message: Plain, Output: Plain, E>(
  edit self,
  handle: pure fn(edit State, Event<Message>, edit Outbox<Message>) -> Output? fails E,
  release: fn(Output) fails E,
  buffers: Int,
) -> Bool fails E {
  edit states = @states[..]
  edit outbox = @outbox
  edit pending = @pending
  end = copy @end

  // It's quicker to handle a burst of events and then queue what they sent, than to take turns.
  while @peak_buffers <= @room {
    queue_sends(outbox, edit @queued_serial, edit pending)
    if not pending.prepare(end) { return true }

    burst = pending.batch.burst(max_burst)
    if burst.events[0].stamp.time >= end.time { return true }

    fence = min(burst.fence, end.prefix())
    var count = pending.size, handled = 0, spare = outbox.capacity() - burst.events.size
    outbox.start_burst()

    // An event that sends one message changes no count, and only the first can set a peak.
    usual_sends = if count < @peak_buffers { 1 } else { no_usual_count }
    for i, next in burst.events {
      if next.stamp.prefix() >= fence { break }
      states.prefetch(burst.upcoming[i].to)

      // If this event doesn't fit, it's undone. Other runs can leave the report until the end.
      if edit @state_before is some(saved) {
        saved.value = states[next.to]
        @earliest_dropped = min(@earliest_dropped, outbox.report_dropped())
      }

      outbox.open(next)
      output = handle(edit states[next.to], next.event(), edit outbox)
      sends = outbox.send_count()
      if sends != usual_sends {
        if count + sends > @peak_buffers {
          @peak_buffers = count + sends
          if @peak_buffers > buffers { break }
        }

        count += sends - 1
        spare -= sends - 1
        if spare < 0 { outbox.end_burst() }
      }

      handled = i + 1
      if output is some(value) { release(value) }
      if outbox.is_burst_over(burst.horizon) { break }
    }

    @events += handled
    pending.skip(handled)
  }

  false
}

pub fn Sequencer.into_ending(take self, stop: Stop) -> Ending<State, Message> {
  var waiting = List<Envelope<Message>>()
  waiting.reserve_exact(@pending.size)
  @pending.empty_into(edit waiting)
  earliest_dropped = min(@earliest_dropped, @outbox.report_dropped())
  Ending { stop, states: take @states, waiting, earliest_dropped }
}
