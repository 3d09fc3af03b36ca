// A simulation that's new or paused, and the outbox through which its handler sends messages.
import sorted
import ./cut_off { CutOff }
import ./event { Envelope, Event, Stamp, Time }

// A stamp holds a process's number plus 1 in a u32.
const max_processes = 0xffff_ffff

// The time of the earliest dropped message, if there's none that any end could take in.
pub const none_dropped: Time = Int.max_value()

pub type SendError =
  | no_such_process(Int)
  | in_the_past
  | too_many_sends(max_sends: Int)
  | endless_instant
  | too_soon(delay: Int, lookahead: Int)

SendError is Shown {
  fn text(self) -> Text {
    match self {
      :no_such_process(to) => "a message was sent to process {to}, which doesn't exist"
      :in_the_past => "a message was sent into the past"
      :too_many_sends(limit) => "an event sent more messages than max_sends, which is {limit}"
      :endless_instant => "a chain of 2^32 messages was sent without any time passing"
      :too_soon(delay, lookahead) =>
        "a message was sent to another process with a delay of {delay}, "
          + "but the lookahead is {lookahead}"
    }
  }
}

pub data NoSuchProcess { process: Int }

NoSuchProcess is Shown {
  fn text(self) -> Text { "process {@process} doesn't exist" }
}

// Why the end of a run can't be moved.
pub type UntilError = too_early(until: Int, earliest: Time) | too_late(until: Int, latest: Time)

UntilError is Shown {
  fn text(self) -> Text {
    match self {
      :too_early(until, earliest) =>
        "the end can't be moved to {until}, since times before {earliest} are in the run's past"
      :too_late(until, latest) =>
        "the end can't be moved to {until}, since a message that was due at {latest} "
          + "has been dropped, so {latest} is the latest that it can be"
    }
  }
}

// Where a leg ends: once it has handled all that's before a time, or partway through an instant.
pub type Stop = before(Int) | during(Time)

// All that a run starts from. A paused run is one of these too, with a later `time`.
pub type Simulation<State: Plain, Message: Plain> {
  pub readonly time: Time = 0,
  is_mid_instant: Bool = false,  // Whether it stopped among the events at `time`.
  pub readonly states: List<State>,
  pub readonly until: Time,
  pub readonly max_sends: Size,
  pub readonly lookahead: Time,
  internal readonly starts: List<Envelope<Message>> = [],  // The messages that are waiting.
  // Those that were scheduled for the end or later, or stopped waiting when it moved earlier. A
  // later end takes them in. Any that tie are in order, whatever their serials.
  cut_off: CutOff<Message> = :own([]),
  // When the earliest message that a handler has sent for the end or later was due. Keeping
  // those messages could take any amount of memory.
  internal readonly earliest_dropped: Time = none_dropped,
} where states.size <= max_processes and time <= until <= earliest_dropped
  // So a message whose serial is their count, or more, comes after those that it would tie with.
  claim every place, start in @starts { start.stamp.serial == place }

// Makes a simulation with one process for each of `states`, numbered from 0. It ends just before
// the time `until`. One event may send at most `max_sends` messages. `lookahead` is the least delay
// of a message from one process to another.
pub fn Simulation.new(
  take states: List<State>,
  until: Time,
  max_sends: Size = 16,
  lookahead: Time = 0,
) -> Simulation<State, Message> {
  require states.size <= max_processes

  Simulation { states, until, max_sends, lookahead }
}

// Adds a starting event, at the simulation's time or later. If it's paused at an event that didn't
// fit, the new one has to be later. One at the end or later is kept for a later end.
pub fn Simulation.schedule(edit self, to: Int, at: Int, message: Message) fails SendError {
  spec kept = (old @cut_off).items()
  spec added = Envelope {
    stamp: Stamp { time: at, rank: 0, serial: old @starts.size },
    to: u32(to),
    message,
  }

  claim fails == (to < 0 or to >= @states.size or at < @time + Int(@is_mid_instant))
  claim if succeeds and at < @until {
    identical(self, Simulation { ..old self, starts: @starts })
      and @starts.size == old @starts.size + 1
      and identical(@starts[..old @starts.size], old @starts)
      and identical(@starts[old @starts.size], added)
  } else if succeeds {
    identical(self, Simulation { ..old self, cut_off: @cut_off })
      and identical(@cut_off.items(), kept + [added])
  } else {
    identical(self, old self)
  }

  // Whenever it's due, an event that's accepted isn't lost, and doesn't limit the end.
  claim @starts.size + @cut_off.items().size == old @starts.size + kept.size + Int(succeeds)
  claim @earliest_dropped == old @earliest_dropped

  if not (0 <= to < @states.size) { fail :no_such_process(to) }
  if at < @time or (at == @time and @is_mid_instant) { fail :in_the_past }

  start = Envelope { stamp: Stamp.new(at, 0, 0, @starts.size), to: u32(to), message }
  if at < @until { @starts.push(start) } else { @cut_off.push(start) }
}

// Moves the end. It can't go before any time that could be scheduled, or past a message that's
// been dropped. Waiting messages that are due at the new end or later are kept for a later one.
pub fn Simulation.set_until(edit self, until: Int) fails UntilError {
  spec first_end = (old @time) + Int(old @is_mid_instant)
  spec last_end = old @earliest_dropped
  spec is_moved = until != old @until and first_end <= until <= last_end
  spec held = old @starts + (old @cut_off).items()
  spec in_time = held.filter(envelope => envelope.stamp.time < until)

  claim if is_moved or until == old @until {
    succeeds
  } else if until < first_end {
    fails :too_early(until, first_end)
  } else {
    fails :too_late(until, last_end)
  }

  claim if is_moved {
    identical(self, Simulation { ..old self, until, starts: @starts, cut_off: @cut_off })
  } else {
    identical(self, old self)
  }

  // The messages before the new end are waiting, and are numbered in the order that they had.
  claim if is_moved {
    @starts.size == in_time.size and every place, was in in_time {
      identical(@starts[place], Envelope { ..was, stamp: Stamp { ..was.stamp, serial: place } })
    }
  }

  claim if is_moved {
    identical(@cut_off.items(), held.filter(envelope => envelope.stamp.time >= until))
  }

  // No message is lost or doubled, and none that's beyond the end needs a buffer.
  claim @starts.size + @cut_off.items().size == held.size
  claim if is_moved { @starts.all(start => start.stamp.time < @until) }

  if until == @until { return }
  earliest = @time + Int(@is_mid_instant)
  if until < earliest { fail :too_early(until, earliest) }
  if until > @earliest_dropped { fail :too_late(until, @earliest_dropped) }

  // Messages that tie are in the same list, in order, so they stay in order.
  all = @starts + @cut_off.items()
  proof each_is_on_one_side(all, until)
  var starts = all.filter(envelope => envelope.stamp.time < until)
  renumber(edit starts)
  @starts = starts
  @cut_off = :own(all.filter(envelope => envelope.stamp.time >= until))
  @until = until
}

// The prover can find this by itself, but only after a long search.
proof fn each_is_on_one_side<Message: Plain>(envelopes: [Envelope<Message>], until: Int) {
  claim envelopes.filter(envelope => envelope.stamp.time < until).size
      + envelopes.filter(envelope => envelope.stamp.time >= until).size
    == envelopes.size
}

// Replaces a process's state.
pub fn Simulation.set_state(edit self, process: Int, state: State) fails NoSuchProcess {
  claim fails == (process < 0 or process >= old @states.size)
  claim if succeeds {
    identical(self, Simulation { ..old self, states: (old @states).with_item_at(process, state) })
  } else {
    identical(self, old self)
  }

  if not (0 <= process < @states.size) { fail NoSuchProcess { process } }
  @states[process] = state
}

// Returns the messages that are waiting, in the order that they'd be handled.
pub fn Simulation.waiting(self) -> List<Event<Message>> {
  var envelopes = copy @starts
  put_in_order(edit envelopes)
  envelopes.map(envelope => envelope.event())
}

// Returns the message that's handled first, unless it has to wait for `pause`.
internal fn Simulation.first_before(self, pause: Int) -> Envelope<Message>? {
  claim (result is none) == @starts.all(start => start.stamp.time >= pause)
  claim if result is some(first) {
    every start in @starts { not start.stamp.is_before(first.stamp) }
  }

  first = try @starts.min_by(start => (start.stamp.prefix(), start.stamp.serial))
  if first.stamp.time < pause { first } else { none }
}

// Returns the run that's left when a leg from this one ends at `stop`. `earliest_dropped` is that
// leg's own.
internal fn Simulation.paused(
  self,
  stop: Stop,
  take states: List<State>,
  take waiting: List<Envelope<Message>>,
  earliest_dropped: Time = none_dropped,
) -> Simulation<State, Message> {
  claim (result.until, result.max_sends, result.lookahead) == (@until, @max_sends, @lookahead)
  claim identical(result.states, old states), result.starts.size == (old waiting).size
  claim result.earliest_dropped == min(@earliest_dropped, earliest_dropped)

  // A pause is never beyond the end, and one that isn't later than the last changes neither the
  // time nor what may be scheduled.
  claim match stop {
    :before(pause) => result.time == max(@time, min(pause, @until))
      and result.is_mid_instant == (@is_mid_instant and pause <= @time)
    :during(instant) => result.time == instant and result.is_mid_instant
  }

  put_in_order(edit waiting)
  renumber(edit waiting)
  (time, is_mid_instant) = match stop {
    :before(pause) if pause <= @time => (@time, @is_mid_instant)
    :before(pause) => (min(pause, @until), false)
    :during(instant) => (instant, true)
  }

  Simulation {
    time,
    is_mid_instant,
    states,
    until: @until,
    max_sends: @max_sends,
    lookahead: @lookahead,
    starts: waiting,
    earliest_dropped: min(@earliest_dropped, earliest_dropped),
  }
}

// Gives a paused run the cut-off messages of the one that its leg began from. `paused` leaves them
// out, so that a run that only returns its states doesn't allocate them.
pub fn keep_cut_off<State: Plain, Message: Plain>(
  from: Simulation<State, Message>,
  edit paused: Simulation<State, Message>,
) {
  require paused.until == from.until

  claim identical(paused, Simulation { ..old paused, cut_off: paused.cut_off })
  claim identical(paused.cut_off.items(), from.cut_off.items())

  paused.cut_off = from.cut_off.pass_on()
}

internal fn Simulation.into_states(take self) -> List<State> { take @states }

fn put_in_order<Message: Plain>(edit envelopes: [Envelope<Message>]) {
  sorted.sort_unstable(edit envelopes, (a, b) => a.stamp.is_before(b.stamp))
}

// Leaves no trace of which threads sent some messages, or of how many were sent before them.
fn renumber<Message: Plain>(edit envelopes: [Envelope<Message>]) {
  // Only the serials change, and messages that were in order still are.
  claim every place, was in old envelopes {
    identical(envelopes[place], Envelope { ..was, stamp: Stamp { ..was.stamp, serial: place } })
  }

  claim every place in 1..envelopes.size {
    if (old envelopes)[place - 1].stamp.is_before((old envelopes)[place].stamp) {
      envelopes[place - 1].stamp.is_before(envelopes[place].stamp)
    }
  }

  for place in 0..envelopes.size { envelopes[place].stamp.serial = place }
}

// Collects the messages that events send. It numbers them in order, and keeps the latest in a ring,
// so that they can be passed on many at a time, and withdrawn later.
pub type Outbox<Message: Plain> {
  process_count: Size,
  until: Time,
  max_sends: Size,
  lookahead: Time,
  ring: List<Envelope<Message>>,  // Its size is a power of two.
  time: Time = 0,                 // These four are about the event that is sending.
  depth: u32 = 0,
  origin: u32 = 0,
  first_send: Int = 0,
  internal next_serial: Int = 0,
  // When the earliest message that it has dropped was due. Whoever undoes events puts this back.
  internal earliest_dropped: Time = none_dropped,
  soonest: Int = Int.max_value(),  // The earliest time of a message in this burst of events.
} where process_count <= max_processes

// Its ring holds at least `capacity` messages, and at least two events' worth.
internal fn Simulation.new_outbox(
  self,
  capacity: Size,
  filler: Envelope<Message>,
) -> Outbox<Message> {
  claim every start in @starts { start.stamp.serial < result.next_serial }

  Outbox {
    process_count: @states.size,
    until: @until,
    max_sends: @max_sends,
    lookahead: @lookahead,
    ring: List.filled(ring_size(max(capacity, 2 * @max_sends)), filler),
    next_serial: @starts.size,
  }
}

// Returns the first power of two that's at least `capacity`.
internal fn ring_size(capacity: Size) -> Size { 1 << u64(max(capacity, 1) - 1).bit_width() }

// How many messages it can keep, and still have room for whatever the next event sends.
internal inline fn Outbox.capacity(self) -> Size { @ring.size - @max_sends }

internal inline fn Outbox.start_burst(edit self) { @soonest = Int.max_value() }

internal inline fn Outbox.end_burst(edit self) { @soonest = Int.min_value() }

// Whether the burst has been ended, or has sent a message for `horizon` or earlier.
internal inline fn Outbox.is_burst_over(self, horizon: Int) -> Bool { @soonest <= horizon }

// Gets ready for the messages that the event `cause` sends.
internal inline fn Outbox.open(edit self, cause: Envelope<Message>) {
  claim @time == cause.stamp.time, @depth == cause.stamp.depth(), @origin == cause.to + 1
  claim @next_serial == old @next_serial, @send_count() == 0

  @time = cause.stamp.time
  @depth = cause.stamp.depth()
  @origin = cause.to + 1
  @first_send = @next_serial
}

// How many messages the latest event has sent.
internal inline fn Outbox.send_count(self) -> Int { @next_serial - @first_send }

// Drops those messages.
internal inline fn Outbox.abandon(edit self) { @next_serial = @first_send }

internal inline fn Outbox.sent(self, serial: Int) -> read Envelope<Message> {
  @ring[serial & (@ring.size - 1)]
}

// Sends `message` to process `to`, where it arrives after `delay`. That has to be at least the
// lookahead, or 0 if a process sends to itself. A message that would arrive after the simulation
// has ended is dropped.
pub inline fn Outbox.send(edit self, to: Int, delay: Int, message: Message) fails SendError {
  spec serial = old @next_serial
  spec lookahead = old @lookahead
  spec is_in_time = (old @time) + delay < old @until

  // Each bad send fails in its own way, and no other send fails.
  claim if to < 0 or to >= @process_count {
    fails :no_such_process(to)
  } else if delay < 0 {
    fails :in_the_past
  } else if to + 1 != @origin and delay < lookahead {
    fails :too_soon(delay, lookahead)
  } else if is_in_time and delay == 0 and @depth == u32.max_value() {
    fails :endless_instant
  } else if is_in_time and serial - @first_send >= @max_sends {
    fails :too_many_sends(_)
  } else {
    succeeds
  }

  // A send that fails leaves no trace, and one that's too late leaves only its time, if that's the
  // earliest. Any other is kept, in its place in the order.
  claim if fails { identical(self, old self) }
  claim if succeeds and not is_in_time {
    identical(self, Outbox { ..old self, earliest_dropped: @earliest_dropped })
      and @earliest_dropped == min(old @earliest_dropped, @time + delay)
  }

  claim if succeeds and is_in_time {
    sent = @sent(serial)
    @next_serial == serial + 1
      and sent.to == to
      and identical(sent.message, message)
      and sent.stamp.time == @time + delay
      and sent.stamp.depth() == (if delay == 0 { @depth + 1 } else { 0 })
      and sent.stamp.origin() == @origin
      and sent.stamp.serial == serial
      and @soonest == min(old @soonest, sent.stamp.time)
      and @earliest_dropped == old @earliest_dropped
  }

  // No message is before its cause, whoever sent that, and no event sends too many.
  claim if succeeds and is_in_time {
    Stamp.new(@time, @depth, u32.max_value(), Int.max_value()).is_before(@sent(serial).stamp)
      and @next_serial - @first_send <= @max_sends
  }

  if not (0 <= to < @process_count) { fail :no_such_process(to) }
  if delay < @lookahead {
    if delay < 0 { fail :in_the_past }
    if to + 1 != @origin { fail :too_soon(delay, @lookahead) }
  }

  if delay >= @until - @time {
    @earliest_dropped = min(@earliest_dropped, @time.saturating_add(delay))
    return
  }

  if @depth == u32.max_value() and delay == 0 { fail :endless_instant }
  if @send_count() >= @max_sends { fail :too_many_sends(@max_sends) }

  stamp = Stamp.new(@time, @depth, 0, 0).after(delay, @origin, @next_serial)
  @ring[@next_serial & (@ring.size - 1)] = Envelope { stamp, to: u32(to), message }
  @next_serial += 1
  @soonest = min(@soonest, stamp.time)
}
