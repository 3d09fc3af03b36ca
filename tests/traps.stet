// A chaos.World with traps in it. Many of the events that only speculation can reach fail, and so
// may one that a sequential run does reach.
import timewarp { Event, Limits, Outbox }
import ./chaos { Broken, Entry, Token, World }
import ./plain
import ./referee { Expected, Failure, Verdict }

pub type Fault =
  | broken
  | past_the_last_process
  | before_the_first_process
  | in_the_past
  | too_many
  | too_soon

pub data Traps {
  world: World,
  fault: Fault,
  expected: plain.Outcome,
  true_states: Set<u64>,  // Those that a sequential run reaches.
  is_armed: Bool = true,  // Whether the other states can fail.
  fatal: Int? = none,     // Which of the sequential run's events fails.
}

pub fn Traps.new(any_world: World, fault: Fault) -> Traps {
  // A send can only be too soon if there's a lookahead, and another process.
  world = if fault == :too_soon {
    World { ..any_world, has_lookahead: true, processes: max(any_world.processes, 2) }
  } else {
    any_world
  }

  expected = plain.run(world)
  Traps { world, fault, true_states: Set.of(expected.log.map(entry => entry.state)), expected }
}

// It fails after it has changed its state and sent its messages, so that there's something to undo.
fn Traps.handle(self, edit state: u64, event: Event<Token>, edit outbox: Outbox<Token>) -> Entry? {
  entry = @world.handle(edit state, event, edit outbox)
  is_fatal = @fatal is some(at) and state == @expected.log[at].state
  if is_fatal or (@is_armed and state % 2 == 0 and not @true_states.has(state)) {
    match @fault {
      :broken => fail Broken { time: event.time, process: event.process }
      :past_the_last_process => outbox.send(@world.processes, 0, event.message)
      :before_the_first_process => outbox.send(-1, 0, event.message)
      :in_the_past => outbox.send(0, -1, event.message)
      :too_many => for _ in 0..=chaos.max_sends { outbox.send(event.process, 0, event.message) }
      :too_soon =>
        outbox.send((event.process + 1) % @world.processes, @world.lookahead() - 1, event.message)
    }
  }

  entry
}

fn Traps.failure_at(self, entry: Entry) -> Failure {
  match @fault {
    :broken => :broken(Broken { time: entry.time, process: entry.process })
    :past_the_last_process => :bad_send(:no_such_process(@world.processes))
    :before_the_first_process => :bad_send(:no_such_process(-1))
    :in_the_past => :bad_send(:in_the_past)
    :too_many => :bad_send(:too_many_sends(chaos.max_sends))
    :too_soon => :bad_send(:too_soon(@world.lookahead() - 1, @world.lookahead()))
  }
}

// Panics unless a run releases and returns just what the plain model does, up to the fatal event.
pub fn Traps.check(self, limits: Limits) -> Verdict {
  expected = match @fatal {
    some(at) => Expected { log: @expected.log[..at], failure: @failure_at(@expected.log[at]) }
    none => Expected { log: @expected.log, states: @expected.states }
  }

  referee.check_handler(@world, limits, expected, (edit state, event, edit outbox) => {
    @handle(edit state, event, edit outbox)
  })
}

// Checks a run that only fails in futures that are rolled back, and returns whether it met a trap.
// That leaves no trace but in the statistics, which are otherwise the same on every run.
pub fn Traps.is_sprung(self, limits: Limits) -> Bool {
  @check(limits) != Traps { ..self, is_armed: false }.check(limits)
}
