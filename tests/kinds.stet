// The kinds of run. A test tries them all with `each(all_kinds)`.
import timewarp { BufferCount, Event, Limits, Outbox, Shortage, Simulation }

pub type Kind = sequential | limited(Limits)

pub const all_limits: List<Limits> = [
  Limits { threads: 1, buffers: 100 },
  Limits { threads: 2, buffers: 100 },
  Limits { threads: 2, buffers: 1000 },
  Limits { threads: 2, buffers: 1000, cautious: true },
  Limits { threads: 4, buffers: 100, saved_states: 1 },
  Limits { threads: 4, buffers: 100, cautious: true },
]

pub const all_kinds: List<Kind> = [Kind.sequential] + all_limits.map(limits => Kind.limited(limits))

// The same kind of run, with just this many buffers.
pub fn Kind.with_buffers(self, buffers: BufferCount) -> Kind {
  match self {
    :sequential => :sequential
    :limited(limits) => :limited(Limits { ..limits, buffers })
  }
}

// Runs to the end. Returns the number of events and the final states.
pub fn Kind.finish<Message: Plain, Output: Plain, E>(
  self,
  from: Simulation<Int, Message>,
  handle: pure fn(edit Int, Event<Message>, edit Outbox<Message>) -> Output? fails E,
  edit outputs: List<Output>,
) -> (Int, List<Int>) fails Shortage | E {
  match self {
    :sequential => {
      run = timewarp.run_sequentially(from, handle, output => outputs.push(output))
      (run.events, run.states)
    }
    :limited(limits) => {
      run = timewarp.run(from, limits, handle, output => outputs.push(output))
      (run.statistics.events, run.states)
    }
  }
}

// Runs a leg, and returns the paused run.
pub fn Kind.pause<Message: Plain, Output: Plain, E>(
  self,
  from: Simulation<Int, Message>,
  at: Int,
  handle: pure fn(edit Int, Event<Message>, edit Outbox<Message>) -> Output? fails E,
  edit outputs: List<Output>,
) -> Simulation<Int, Message> fails Shortage | E {
  @pause_releasing(from, at, handle, output => outputs.push(output))
}

pub fn Kind.pause_releasing<Message: Plain, Output: Plain, E>(
  self,
  from: Simulation<Int, Message>,
  at: Int,
  handle: pure fn(edit Int, Event<Message>, edit Outbox<Message>) -> Output? fails E,
  release: fn(Output) fails E,
) -> Simulation<Int, Message> fails Shortage | E {
  match self {
    :sequential => timewarp.run_leg_sequentially(from, at, handle, release).paused
    :limited(limits) => timewarp.run_leg(from, limits, at, handle, release).paused
  }
}
