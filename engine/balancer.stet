// Moves processes from the busier workers to their neighbors. It has no effect on the results.
import ./budget { Budget }
import ./crew { Crew }
import ./history { Capacity }
import ./limits { usual_saved_states }
import ./partition { Partition }
import ./scale { Range }
import ./worker { Worker }

pub type Balancer {
  restart_cost: Size,  // Roughly what it costs to run ahead again after a move, in events.
  loads: List<Int>,    // The events that each worker has handled since processes last moved.
  handled: List<Int>,  // And in all.
  goals: List<Int>,    // Scratch space for where each worker's processes should start.
  pub readonly moves: Int = 0,
}

pub fn Balancer.new(workers: Size, saved_states: Capacity) -> Balancer {
  Balancer {
    // The saved states that are in use count among the messages. Spare ones add nothing to the
    // cost.
    restart_cost: min(saved_states, usual_saved_states),
    loads: List.filled(workers, 0),
    handled: List.filled(workers, 0),
    goals: List.filled(workers, 0),
  }
}

// Takes the number of events that a worker has handled in all.
pub inline fn Balancer.count(edit self, worker: Int, handled: Int) {
  @loads[worker] += handled - replace(edit @handled[worker], handled)
}

// Whether waiting for the busiest worker has cost more than moving some processes would, given how
// many messages exist and how much room is free. The first few moves come sooner, since they gain
// the most.
pub fn Balancer.is_due(self, processes: Int, messages: Int, free: Size) -> Bool {
  waited = (@loads.max() else panic("there are workers")) - @loads.sum() / @loads.size
  instalments = 1 + messages / (4 * (free + 1))
  cost = i128(messages / 2) * instalments + processes / 8 + @restart_cost
  waited > cost * min(@moves + 1, 8)
}

// Moves processes, with their states and messages. Nothing may be speculative or in transit.
pub fn Balancer.rebalance<State: Plain, Message: Plain, Output: Plain>(
  edit self,
  edit partition: Partition,
  edit workers: Crew<Worker<State, Message, Output>>,
  edit budget: Budget<State, Message, Output>,
) {
  partition.find_goals(@loads, edit @goals)
  @loads.fill(0)
  @moves += 1
  for number in 1..workers.size {
    was = partition.start(number)
    partition.move_start(number, @goals[number])
    now = partition.start(number)
    if now == was { continue }

    (from, to) = if now > was { (number, number - 1) } else { (number - 1, number) }
    moving = Range { low: min(was, now), high: max(was, now) - 1 }
    workers.edit_two(from, to, (edit giver, edit taker) => {
      giver.give_processes(edit taker, (now - was).abs())
    })

    // The taker can only have the giver's slabs once they're empty, so this may take instalments.
    var is_done = false
    while not is_done {
      wanted = workers.at(from).pending.size
      room = budget.find_room(edit workers, to, wanted)
      workers.edit_two(from, to, (edit giver, edit taker) => {
        is_done = giver.pending.hand_over(edit taker.pending, moving, room)
      })
    }
  }
}
