// Claims about a whole run, once its memory has been allocated.
//
// They can't go on the engine's own functions, since those call `release`, and a caller's may well
// allocate. So they run the engine with a handler and a `release` that don't, but that do all else
// that a model can: send, give output and fail.
import ./engine/coordinator { Coordinator }
import ./engine/errors { Shortage }
import ./engine/event { Event, Stamp }
import ./engine/outbox { Outbox }
import ./engine/sequential { Sequencer }

data Stopped {}

pub fn run_on_one_thread(edit sequencer: Sequencer<Int, Int>, edit total: Int) -> Shortage? {
  claim never allocates

  sequencer.run_in_room(handle, output => add(edit total, output))
}

// This covers the work between rounds too, such as moving processes and merging output.
pub fn run_in_rounds(
  edit coordinator: Coordinator<Int, Int, Int>,
  first: Stamp,
  edit total: Int,
) -> Shortage? {
  claim never allocates

  coordinator.run_rounds(
    first,
    handle,
    output => add(edit total, output),
    (edit same, orders) => { same.run_workers_in_turn(orders, handle) },
  )
}

fn handle(edit state: Int, event: Event<Int>, edit outbox: Outbox<Int>) -> Int? {
  for _ in 0..event.message { outbox.send(state, event.time, event.process) }
  if state < 0 { fail Stopped {} }
  if replace(edit state, event.message) == 0 { none } else { event.time }
}

fn add(edit total: Int, output: Int) { total = total.checked_add(output) else fail Stopped {} }
