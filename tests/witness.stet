// Watches every call of a chaos.World's handler in a cautious run, and panics at one that the plain
// model doesn't make.
import timewarp { Limits }
import ./chaos { Entry, World }
import ./plain
import ./referee { Verdict }

data Call { process: Int, state: u64, time: Int, value: u64 }

// After an event that fails, these go on with those that it couldn't have affected.
fn allowed_calls(world: World) -> Set<Call> {
  expected = plain.run(world)
  var calls = Set<Call>(), states = List.filled(world.processes, u64(0))
  for at, entry in plain.run(World { ..world, is_fragile: false }).log {
    Entry { time, process, value, .. } = entry
    state = replace(edit states[process], entry.state)
    is_affected = expected.broken is some(broken)
      and at > expected.log.size
      and (process == broken.process or time - broken.time >= max(world.lookahead(), 1))
    if not is_affected { calls.add(Call { process, state, time, value }) }
  }

  calls
}

// The referee checks the run's results too.
pub fn check(world: World, limits: Limits) -> Verdict {
  allowed = allowed_calls(world)
  referee.check_handler(
    world,
    Limits { ..limits, cautious: true },
    referee.expected_of(world, limits.buffers),
    (edit state, event, edit outbox) => {
      call = Call { process: event.process, state, time: event.time, value: event.message.value }
      if not allowed.has(call) { panic("the handler met a false state or event") }
      world.handle(edit state, event, edit outbox)
    },
  )
}
