// Watches every call of a chaos.World's handler in a cautious run, and panics at one that the plain
// model doesn't make. The tests share this with tests/on_threads.stet.
import timewarp { Limits, Shortage, Statistics }
import ./chaos { Broken, Entry, World }
import ./plain

data Call { process: Int, state: u64, time: Int, value: u64 }

// After an event that fails, these go on with those that it couldn't have affected.
fn allowed_calls(world: World, expected: plain.Outcome) -> Set<Call> {
  var calls = Set<Call>(), states = List.filled(world.processes, u64(0))
  for at, entry in plain.run(World { ..world, is_fragile: false }).log {
    Entry { time, process, value, .. } = entry
    state = replace(edit states[process], entry.state)
    is_affected = expected.broken is some(broken)
      and at > expected.log.size
      and (process == broken.process or time - broken.time >= max(world.lookahead(), 1))
    if not is_affected { calls.add(Call { process, state, time, value }) }
  }

  calls
}

// This also checks the run's results. It returns its statistics, or none if it rightly failed.
pub fn check(world: World, limits: Limits) -> Statistics? {
  expected = plain.run(world)
  allowed = allowed_calls(world, expected)
  short_at = expected.buffers.find_where(needed => needed > limits.buffers)
  var log = List<Entry>()
  run = timewarp.run(
    world.simulation(),
    Limits { ..limits, cautious: true },
    (edit state, event, edit outbox) => {
      call = Call { process: event.process, state, time: event.time, value: event.message.value }
      if not allowed.has(call) { panic("the handler met a false state or event") }
      world.handle(edit state, event, edit outbox)
    },
    entry => log.push(entry),
  ) catch failure {
    starts = world.first_sends().count(send => send.delay < world.until())
    is_right = match failure {
      Broken(broken) => short_at is none and expected.broken == broken and log == expected.log
      Shortage(shortage) => if starts > limits.buffers {
        (shortage.time, shortage.needed) == (0, starts) and log.is_empty()
      } else {
        short_at is some(at)
          and (shortage.time, shortage.needed) == (expected.log[at].time, expected.buffers[at])
          and log == expected.log[..at]
      }
    }

    if not is_right { panic("the failure, or the output before it, is wrong") }
    return none
  }

  if expected.broken is not none or short_at is not none { panic("a failure was lost") }
  if log != expected.log or run.states != expected.states { panic("the results are wrong") }
  run.statistics
}
