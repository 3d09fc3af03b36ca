// The plain sequential run, which defines what a parallel one has to give.
import ./event { Envelope, Event }
import ./simulation { Outbox, Simulation }

pub data SequentialRun<State: Plain> {
  states: List<State>,
  events: Int,
  // The most messages that existed at once, counting the one being handled and those that it sent.
  peak_buffers: Size,
}

pub fn run<State: Plain, Message: Plain, Output: Plain, E>(
  model: Simulation<State, Message>,
  handle: pure fn(edit State, Event<Message>, edit Outbox<Message>) -> Output? fails E,
  release: fn(Output) fails E,
) -> SequentialRun<State> fails E {
  var finished = SequentialRun { states: model.states, events: 0, peak_buffers: model.starts.size }
  filler = model.starts.first() else return finished
  var outbox = model.new_outbox(filler)
  var sent_counts = List.filled(model.states.size, 0)
  var pending = Heap.of(model.starts, is_earlier)

  while pending.pop(is_earlier) is some(next) {
    outbox.open(next, sent_counts[next.to])
    output = handle(edit finished.states[next.to], next.event(), edit outbox)
    for envelope in outbox.sent() { pending.push(envelope, is_earlier) }
    sent_counts[next.to] += outbox.sent().size
    finished.events += 1
    finished.peak_buffers = max(finished.peak_buffers, pending.size + 1)
    if output is some(value) { release(value) }
  }

  finished
}

inline fn is_earlier<Message: Plain>(a: Envelope<Message>, b: Envelope<Message>) -> Bool {
  a.stamp.is_before(b.stamp)
}
