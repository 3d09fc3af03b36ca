// The outbox, through which a handler sends messages.
import ./errors { SendError }
import ./event { Envelope, Stamp, Time, max_processes, none_dropped }
import ./simulation { Simulation }

// Collects the messages that events send. It numbers them in order, and keeps the latest in a ring,
// so that they can be passed on many at a time, and withdrawn later.
pub type Outbox<Message: Plain> {
  process_count: Size,
  until: Time,
  max_sends: Size,
  lookahead: Time,
  ring: List<Envelope<Message>>,  // Its size is a power of two.
  time: Time = 0,                 // These four are about the event that is sending.
  depth: u32 = 0,
  origin: u32 = 0,
  first_send: Int = 0,
  internal next_serial: Int = 0,
  // When the earliest message that it has dropped was due, of those that haven't been reported.
  earliest_dropped: Time = none_dropped,
  soonest: Int = Int.max_value(),  // The earliest time of a message in this burst of events.
} where process_count <= max_processes

// Its ring holds at least `capacity` messages, and at least two events' worth.
internal fn Outbox.new<State: Plain, Message: Plain>(
  model: Simulation<State, Message>,
  capacity: Size,
  filler: Envelope<Message>,
) -> Outbox<Message> {
  claim every envelope in model.pending { envelope.stamp.serial < result.next_serial }

  Outbox {
    process_count: model.states.size,
    until: model.until,
    max_sends: model.max_sends,
    lookahead: model.lookahead,
    ring: List.filled(ring_size(max(capacity, 2 * model.max_sends)), filler),
    next_serial: model.pending.size,
  }
}

// Returns the first power of two that's at least `capacity`.
internal fn ring_size(capacity: Size) -> Size { 1 << u64(max(capacity, 1) - 1).bit_width() }

// How many messages it can keep, and still have room for whatever the next event sends.
internal inline fn Outbox.capacity(self) -> Size { @ring.size - @max_sends }

internal inline fn Outbox.start_burst(edit self) { @soonest = Int.max_value() }

internal inline fn Outbox.end_burst(edit self) { @soonest = Int.min_value() }

// Whether the burst has been ended, or has sent a message for `horizon` or earlier.
internal inline fn Outbox.is_burst_over(self, horizon: Int) -> Bool { @soonest <= horizon }

// Gets ready for the messages that the event `cause` sends.
internal inline fn Outbox.open(edit self, cause: Envelope<Message>) {
  claim @time == cause.stamp.time, @depth == cause.stamp.depth(), @origin == cause.to + 1
  claim @next_serial == old @next_serial, @send_count() == 0

  @time = cause.stamp.time
  @depth = cause.stamp.depth()
  @origin = cause.to + 1
  @first_send = @next_serial
}

// How many messages the latest event has sent.
internal inline fn Outbox.send_count(self) -> Int { @next_serial - @first_send }

// Returns when the earliest message was due, of those that it has dropped since the last report.
// Whoever may abandon an event has to have asked for one since the event before it.
internal inline fn Outbox.report_dropped(edit self) -> Time {
  claim result == old @earliest_dropped, @earliest_dropped == none_dropped

  replace(edit @earliest_dropped, none_dropped)
}

// Forgets all that the latest event has sent, including what was dropped.
internal inline fn Outbox.abandon(edit self) {
  (@next_serial, @earliest_dropped) = (@first_send, none_dropped)
}

internal inline fn Outbox.sent(self, serial: Int) -> read Envelope<Message> {
  @ring[serial & (@ring.size - 1)]
}

// Sends `message` to process `to`, where it arrives after `delay`. That has to be at least the
// lookahead, or 0 if a process sends to itself. A message that would arrive after the simulation
// has ended is dropped.
pub inline fn Outbox.send(edit self, to: Int, delay: Int, message: Message) fails SendError {
  spec serial = old @next_serial
  spec lookahead = old @lookahead
  spec is_in_time = (old @time) + delay < old @until

  // Each bad send fails in its own way, and no other send fails.
  claim if to < 0 or to >= @process_count {
    fails :no_such_process(to)
  } else if delay < 0 {
    fails :in_the_past
  } else if to + 1 != @origin and delay < lookahead {
    fails :too_soon(delay, lookahead)
  } else if is_in_time and delay == 0 and @depth == u32.max_value() {
    fails :endless_instant
  } else if is_in_time and serial - @first_send >= @max_sends {
    fails :too_many_sends(_)
  } else {
    succeeds
  }

  // A send that fails leaves no trace, and one that's too late leaves only its time, if that's the
  // earliest. Any other is kept, in its place in the order.
  claim if fails { identical(self, old self) }
  claim if succeeds and not is_in_time {
    identical(self, Outbox { ..old self, earliest_dropped: @earliest_dropped })
      and @earliest_dropped == min(old @earliest_dropped, @time + delay)
  }

  claim if succeeds and is_in_time {
    sent = @sent(serial)
    @next_serial == serial + 1
      and sent.to == to
      and identical(sent.message, message)
      and sent.stamp.time == @time + delay
      and sent.stamp.depth() == (if delay == 0 { @depth + 1 } else { 0 })
      and sent.stamp.origin() == @origin
      and sent.stamp.serial == serial
      and @soonest == min(old @soonest, sent.stamp.time)
      and @earliest_dropped == old @earliest_dropped
  }

  // No message is before its cause, whoever sent that, and no event sends too many.
  claim if succeeds and is_in_time {
    Stamp.new(@time, @depth, u32.max_value(), Int.max_value()).is_before(@sent(serial).stamp)
      and @next_serial - @first_send <= @max_sends
  }

  if not (0 <= to < @process_count) { fail :no_such_process(to) }
  if delay < @lookahead {
    if delay < 0 { fail :in_the_past }
    if to + 1 != @origin { fail :too_soon(delay, @lookahead) }
  }

  if delay >= @until - @time {
    @earliest_dropped = min(@earliest_dropped, @time.saturating_add(delay))
    return
  }

  if @depth == u32.max_value() and delay == 0 { fail :endless_instant }
  if @send_count() >= @max_sends { fail :too_many_sends(@max_sends) }

  stamp = Stamp.new(@time, @depth, 0, 0).after(delay, @origin, @next_serial)
  @ring[@next_serial & (@ring.size - 1)] = Envelope { stamp, to: u32(to), message }
  @next_serial += 1
  @soonest = min(@soonest, stamp.time)
}
