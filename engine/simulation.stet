// A simulation that's new or paused.
import sorted
import ./cut_off { CutOff }
import ./errors { NoSuchProcess, SendError, UntilError }
import ./event { Envelope, Event, Stamp, Time, max_processes, none_dropped }

// Where a leg ends.
pub type Stop =
  | unstarted     // Where it began, since its waiting messages didn't fit.
  | before(Int)   // Once it has handled all that's before a time.
  | during(Time)  // Partway through an instant, just before an event that didn't fit.

// All that a leg has changed, whichever engine ran it. `paused` makes a paused run of it.
pub data Ending<State: Plain, Message: Plain> {
  stop: Stop,
  states: List<State>,
  waiting: List<Envelope<Message>>,  // In any order.
  earliest_dropped: Time,            // Of the messages that this leg's events sent.
}

// All that a run starts from. A paused run is one of these too, with a later `time`.
pub type Simulation<State: Plain, Message: Plain> {
  pub readonly time: Time = 0,
  is_mid_instant: Bool = false,  // Whether it stopped among the events at `time`.
  pub readonly states: List<State>,
  pub readonly until: Time,
  pub readonly max_sends: Size,
  pub readonly lookahead: Time,
  // The messages that are waiting: starting events, and any that an earlier leg left.
  internal readonly pending: List<Envelope<Message>> = [],
  // Those that were scheduled for the end or later, or stopped waiting when it moved earlier. A
  // later end takes them in. Any that tie are in order, whatever their serials.
  cut_off: CutOff<Message> = :own([]),
  // When the earliest message that a handler has sent for the end or later was due. Keeping
  // those messages could take any amount of memory.
  internal readonly earliest_dropped: Time = none_dropped,
} where states.size <= max_processes and time <= until <= earliest_dropped
  // So a message whose serial is their count, or more, comes after those that it would tie with.
  claim every place, envelope in @pending { envelope.stamp.serial == place }

// Makes a simulation with one process for each of `states`, numbered from 0. It ends just before
// the time `until`. One event may send at most `max_sends` messages. `lookahead` is the least delay
// of a message from one process to another.
pub fn Simulation.new(
  take states: List<State>,
  until: Time,
  max_sends: Size = 16,
  lookahead: Time = 0,
) -> Simulation<State, Message> {
  require states.size <= max_processes

  Simulation { states, until, max_sends, lookahead }
}

// Adds a starting event, at the simulation's time or later. If it's paused at an event that didn't
// fit, the new one has to be later. One at the end or later is kept for a later end.
pub fn Simulation.schedule(edit self, to: Int, at: Int, message: Message) fails SendError {
  spec kept = (old @cut_off).items()
  spec added = Envelope {
    stamp: Stamp { time: at, rank: 0, serial: old @pending.size },
    to: u32(to),
    message,
  }

  claim fails == (to < 0 or to >= @states.size or at < @time + Int(@is_mid_instant))
  claim if succeeds and at < @until {
    identical(self, Simulation { ..old self, pending: @pending })
      and @pending.size == old @pending.size + 1
      and identical(@pending[..old @pending.size], old @pending)
      and identical(@pending[old @pending.size], added)
  } else if succeeds {
    identical(self, Simulation { ..old self, cut_off: @cut_off })
      and identical(@cut_off.items(), kept + [added])
  } else {
    identical(self, old self)
  }

  // Whenever it's due, an event that's accepted isn't lost, and doesn't limit the end.
  claim @pending.size + @cut_off.items().size == old @pending.size + kept.size + Int(succeeds)
  claim @earliest_dropped == old @earliest_dropped

  if not (0 <= to < @states.size) { fail :no_such_process(to) }
  if at < @time or (at == @time and @is_mid_instant) { fail :in_the_past }

  envelope = Envelope { stamp: Stamp.new(at, 0, 0, @pending.size), to: u32(to), message }
  if at < @until { @pending.push(envelope) } else { @cut_off.push(envelope) }
}

// Moves the end. It can't go before any time that could be scheduled, or past a message that's
// been dropped. Waiting messages that are due at the new end or later are kept for a later one.
pub fn Simulation.set_until(edit self, until: Int) fails UntilError {
  spec first_end = (old @time) + Int(old @is_mid_instant)
  spec last_end = old @earliest_dropped
  spec is_moved = until != old @until and first_end <= until <= last_end
  spec held = old @pending + (old @cut_off).items()
  spec in_time = held.filter(envelope => envelope.stamp.time < until)

  claim if is_moved or until == old @until {
    succeeds
  } else if until < first_end {
    fails :too_early(until, first_end)
  } else {
    fails :too_late(until, last_end)
  }

  claim if is_moved {
    identical(self, Simulation { ..old self, until, pending: @pending, cut_off: @cut_off })
  } else {
    identical(self, old self)
  }

  // The messages before the new end are waiting, and are numbered in the order that they had.
  claim if is_moved {
    @pending.size == in_time.size and every place, was in in_time {
      identical(@pending[place], Envelope { ..was, stamp: Stamp { ..was.stamp, serial: place } })
    }
  }

  claim if is_moved {
    identical(@cut_off.items(), held.filter(envelope => envelope.stamp.time >= until))
  }

  // No message is lost or doubled, and none that's beyond the end needs a buffer.
  claim @pending.size + @cut_off.items().size == held.size
  claim if is_moved { @pending.all(envelope => envelope.stamp.time < @until) }

  if until == @until { return }
  earliest = @time + Int(@is_mid_instant)
  if until < earliest { fail :too_early(until, earliest) }
  if until > @earliest_dropped { fail :too_late(until, @earliest_dropped) }

  // Messages that tie are in the same list, in order, so they stay in order.
  all = @pending + @cut_off.items()
  proof each_is_on_one_side(all, until)
  var waiting = all.filter(envelope => envelope.stamp.time < until)
  renumber(edit waiting)
  @pending = waiting
  @cut_off = :own(all.filter(envelope => envelope.stamp.time >= until))
  @until = until
}

// The prover can find this by itself, but only after a long search.
proof fn each_is_on_one_side<Message: Plain>(envelopes: [Envelope<Message>], until: Int) {
  claim envelopes.filter(envelope => envelope.stamp.time < until).size
      + envelopes.filter(envelope => envelope.stamp.time >= until).size
    == envelopes.size
}

// Replaces a process's state.
pub fn Simulation.set_state(edit self, process: Int, state: State) fails NoSuchProcess {
  claim fails == (process < 0 or process >= old @states.size)
  claim if succeeds {
    identical(self, Simulation { ..old self, states: (old @states).with_item_at(process, state) })
  } else {
    identical(self, old self)
  }

  if not (0 <= process < @states.size) { fail NoSuchProcess { process } }
  @states[process] = state
}

// Returns the messages that are waiting, in the order that they'd be handled.
pub fn Simulation.waiting(self) -> List<Event<Message>> {
  var envelopes = copy @pending
  put_in_order(edit envelopes)
  envelopes.map(envelope => envelope.event())
}

// Returns the message that's handled first, unless it has to wait for `pause`.
internal fn Simulation.first_before(self, pause: Int) -> Envelope<Message>? {
  claim (result is none) == @pending.all(envelope => envelope.stamp.time >= pause)
  claim if result is some(first) {
    every envelope in @pending { not envelope.stamp.is_before(first.stamp) }
  }

  first = try @pending.min_by(envelope => (envelope.stamp.prefix(), envelope.stamp.serial))
  if first.stamp.time < pause { first } else { none }
}

// Returns the ending of a leg from this run that handles nothing.
internal fn Simulation.idle_ending(self, stop: Stop) -> Ending<State, Message> {
  Ending { stop, states: @states, waiting: @pending, earliest_dropped: none_dropped }
}

// Returns the run that's left when a leg that began at `from` has ended. It isn't a method, since
// timewarp.stet would need that to be `pub`, and callers could then use it too.
pub fn paused<State: Plain, Message: Plain>(
  from: Simulation<State, Message>,
  take ending: Ending<State, Message>,
) -> Simulation<State, Message> {
  claim (result.until, result.max_sends, result.lookahead)
    == (from.until, from.max_sends, from.lookahead)
  claim identical(result.states, (old ending).states),
    result.pending.size == (old ending).waiting.size
  claim result.earliest_dropped == min(from.earliest_dropped, (old ending).earliest_dropped)
  claim identical(result.cut_off.items(), from.cut_off.items())

  // A pause is never beyond the end, and one that isn't later than the last changes neither the
  // time nor what may be scheduled.
  claim match (old ending).stop {
    :unstarted => result.time == from.time and result.is_mid_instant == from.is_mid_instant
    :before(pause) => result.time == max(from.time, min(pause, from.until))
      and result.is_mid_instant == (from.is_mid_instant and pause <= from.time)
    :during(instant) => result.time == instant and result.is_mid_instant
  }

  // A run whose leg never started comes back just as it was.
  if ending.stop != :unstarted { put_in_order(edit ending.waiting) }
  renumber(edit ending.waiting)
  (time, is_mid_instant) = match ending.stop {
    :before(pause) if pause > from.time => (min(pause, from.until), false)
    :before(_) | :unstarted => (from.time, from.is_mid_instant)
    :during(instant) => (instant, true)
  }

  Simulation {
    time,
    is_mid_instant,
    states: take ending.states,
    until: from.until,
    max_sends: from.max_sends,
    lookahead: from.lookahead,
    pending: take ending.waiting,
    cut_off: from.cut_off.pass_on(),
    earliest_dropped: min(from.earliest_dropped, ending.earliest_dropped),
  }
}

internal fn Simulation.into_states(take self) -> List<State> { take @states }

fn put_in_order<Message: Plain>(edit envelopes: [Envelope<Message>]) {
  sorted.sort_unstable(edit envelopes, (a, b) => a.stamp.is_before(b.stamp))
}

// Leaves no trace of which threads sent some messages, or of how many were sent before them.
fn renumber<Message: Plain>(edit envelopes: [Envelope<Message>]) {
  // Only the serials change, and messages that were in order still are.
  claim every place, was in old envelopes {
    identical(envelopes[place], Envelope { ..was, stamp: Stamp { ..was.stamp, serial: place } })
  }

  claim every place in 1..envelopes.size {
    if (old envelopes)[place - 1].stamp.is_before((old envelopes)[place].stamp) {
      envelopes[place - 1].stamp.is_before(envelopes[place].stamp)
    }
  }

  for place in 0..envelopes.size { envelopes[place].stamp.serial = place }
}
