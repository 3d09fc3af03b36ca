// The plainest way to run a chaos.World, written from README.md's rules. It calls nothing of the
// engine's.
import ./chaos { Broken, Entry, Token, World }

pub data Outcome {
  log: List<Entry> = [],
  states: List<u64>,
  buffers: List<Int> = [],  // How many each event in the log needed.
  peak_buffers: Int = 0,
  broken: Broken? = none,
}

// `order` is the time, the sends with no delay that led here, the sender and the order of sending.
data Waiting { order: (Int, Int, Int, Int), to: Int, token: Token }

pub fn run(world: World) -> Outcome {
  var outcome = Outcome { states: List.filled(world.processes, 0) }
  var waiting = List<Waiting>(), sent = 0
  for send in world.first_sends() {
    sent += 1
    if send.delay < world.until() {
      waiting.push(Waiting { order: (send.delay, 0, -1, sent), to: send.to, token: send.token })
    }
  }

  outcome.peak_buffers = waiting.size
  while waiting.find_min_by(each => each.order) is some(first) {
    Waiting { order, to: process, token } = waiting.swap_remove(first)
    (time, depth, _, _) = order
    reaction = world.react(process, outcome.states[process], time, token)
    if reaction.is_broken {
      outcome.broken = Broken { time, process }
      break
    }

    for send in reaction.sends {
      sent += 1
      if send.delay < world.until() - time {
        later = (time + send.delay, if send.delay == 0 { depth + 1 } else { 0 }, process, sent)
        waiting.push(Waiting { order: later, to: send.to, token: send.token })
      }
    }

    outcome.states[process] = reaction.state
    outcome.log.push(Entry { time, process, value: token.value, state: reaction.state })
    outcome.buffers.push(waiting.size + 1)
    outcome.peak_buffers = max(outcome.peak_buffers, waiting.size + 1)
  }

  outcome
}
