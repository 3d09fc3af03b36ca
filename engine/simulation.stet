// A simulation's starting point, and the outbox through which its handler sends messages.
import ./event { Envelope, Stamp, Time }
import ./stack { Stack }

// A stamp holds a process's number plus 1 in a u32.
const max_processes = 0xffff_ffff

pub type SendError =
  | no_such_process(Int)
  | in_the_past
  | too_many_sends(max_sends: Int)
  | endless_instant

SendError is Shown {
  fn text(self) -> Text {
    match self {
      :no_such_process(to) => "a message was sent to process {to}, which doesn't exist"
      :in_the_past => "a message was sent into the past"
      :too_many_sends(limit) => "an event sent more messages than max_sends, which is {limit}"
      :endless_instant => "a chain of 2^32 messages was sent without any time passing"
    }
  }
}

pub type Simulation<State: Plain, Message: Plain> {
  pub readonly states: List<State>,
  pub readonly until: Time,
  pub readonly max_sends: Size,
  internal readonly starts: List<Envelope<Message>> = [],
} where states.size <= max_processes

// Makes a simulation with one process for each of `states`, numbered from 0. It ends just before
// the time `until`. One event may send at most `max_sends` messages.
pub fn Simulation.new(
  take states: List<State>,
  until: Time,
  max_sends: Size = 16,
) -> Simulation<State, Message> {
  require states.size <= max_processes

  Simulation { states, until, max_sends }
}

// Adds a starting event.
pub fn Simulation.schedule(edit self, to: Int, at: Int, message: Message) fails SendError {
  if not (0 <= to < @states.size) { fail :no_such_process(to) }
  if at < 0 { fail :in_the_past }
  if at >= @until { return }

  stamp = Stamp { time: at, depth: 0, origin: 0, serial: @starts.size }
  @starts.push(Envelope { stamp, to: u32(to), message })
}

// Collects the messages that one event sends.
pub type Outbox<Message: Plain> {
  process_count: Size,
  until: Time,
  cause: Stamp,
  origin: u32 = 0,
  next_serial: Int = 0,
  envelopes: Stack<Envelope<Message>>,
} where process_count <= max_processes

internal fn Simulation.new_outbox(self, filler: Envelope<Message>) -> Outbox<Message> {
  Outbox {
    process_count: @states.size,
    until: @until,
    cause: filler.stamp,
    envelopes: Stack.new(@max_sends, filler),
  }
}

// Empties the outbox for the event `cause`, whose process has sent `sent_before` messages so far.
internal inline fn Outbox.open(edit self, cause: Envelope<Message>, sent_before: Int) {
  @cause = cause.stamp
  @origin = cause.to + 1
  @next_serial = sent_before
  @envelopes.truncate(0)
}

internal inline fn Outbox.sent(self) -> [Envelope<Message>] { @envelopes.items() }

// Sends `message` to process `to`, where it arrives after `delay`, which may be 0. A message that
// would arrive after the simulation has ended is dropped.
pub inline fn Outbox.send(edit self, to: Int, delay: Int, message: Message) fails SendError {
  if not (0 <= to < @process_count) { fail :no_such_process(to) }
  if delay < 0 { fail :in_the_past }
  if delay >= @until - @cause.time { return }
  if delay == 0 and @cause.depth == u32.max_value() { fail :endless_instant }
  if @envelopes.room() == 0 { fail :too_many_sends(@envelopes.size) }

  stamp = @cause.after(delay, @origin, @next_serial)
  @envelopes.push(Envelope { stamp, to: u32(to), message })
  @next_serial += 1
}
