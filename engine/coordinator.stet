// Runs the workers in rounds. Within a round they share nothing that changes, so they need no
// locks. Between rounds, this releases what's become final, finds global virtual time (GVT) and
// hands over the mail. It has the budget share out the memory, and the balancer move processes.
import ./balancer { Balancer }
import ./budget { Budget }
import ./crew { Crew }
import ./errors { Shortage }
import ./event { Envelope, Event, Stamp, Time, earlier, none_dropped }
import ./finals { Merger }
import ./layout { Extent, Layout }
import ./leash { Leash }
import ./limits { Limits }
import ./mailbag { Mailbag }
import ./outbox { Outbox }
import ./partition { Partition }
import ./results { Statistics }
import ./simulation { Ending, Simulation, Stop }
import ./window { Activity, Window, cautious_end }
import ./worker { Orders, Tally, Worker, reach }

// Collecting this many takes less time than starting a parallel loop.
const few_fossils = 32

pub type Coordinator<State: Plain, Message: Plain, Output: Plain> {
  limits: Limits,
  lookahead: Time,
  // No round goes beyond this, so all that's been handled is final once GVT is there.
  pause: Stamp,
  partition: Partition,
  window: Window,
  leash: Leash,
  merger: Merger<Output>,
  workers: Crew<Worker<State, Message, Output>>,
  in_transit: List<Mailbag<Message>>,  // From each worker, while they're being delivered.
  budget: Budget<State, Message, Output>,
  balancer: Balancer,
  tally: Tally = Tally {},
  pub readonly statistics: Statistics = Statistics {},
}

// Allocates all the memory that the run will use.
pub fn Coordinator.new(
  model: Simulation<State, Message>,
  limits: Limits,
  pause: Time,
  first: Envelope<Message>,
) -> Coordinator<State, Message, Output> {
  count = min(limits.threads, model.states.size)
  partition = Partition.new(model.states.size, count)
  var budget = Budget<State, Message, Output>.new(limits, count, first)
  var workers = Crew.new(count, number => {
    pending = budget.new_calendar(u32(model.states.size), first)
    Worker<State, Message, Output>.new(
      model, partition, number, limits.saved_states, pending, first,
    )
  })

  budget.open(edit workers, partition, model.pending, leader: partition.owner(first.to))
  for envelope in model.pending {
    workers.at(partition.owner(envelope.to)).pending.insert(envelope)
  }

  workers.each((edit worker) => worker.find_floor(Stamp.at(first.stamp.time + 1)))
  Coordinator {
    limits,
    lookahead: model.lookahead,
    pause: Stamp.at(pause),
    partition,
    window: Window.new(reach(limits.saved_states)),
    leash: Leash.new(first.stamp.time),
    merger: Merger<Output>.new(count, limits.saved_states),
    in_transit: List.filled(count, workers.at(0).outgoing),
    workers,
    budget,
    balancer: Balancer.new(count, limits.saved_states),
  }
}

// Runs to the pause, or else to just before an event that doesn't fit. Either way, nothing is left
// speculative or in transit.
//
// It leaves the workers' part of each round to `run_workers`. That's a parameter so that
// proved.stet can claim that all the rest allocates nothing, since starting threads does.
pub fn Coordinator.run_rounds<State: Plain, Message: Plain, Output: Plain, E>(
  edit self,
  first: Stamp,
  handle: pure fn(edit State, Event<Message>, edit Outbox<Message>) -> Output? fails E,
  release: fn(Output) fails E,
  run_workers: fn(edit Coordinator<State, Message, Output>, Orders),
) -> Shortage? fails E {
  var previous = first
  var rehearsed: Size? = none  // How many messages the event at GVT sends, once it's been tried.
  while previous != @pause {
    (earliest, leader) = @find_gvt()
    gvt = earlier(earliest, @pause)
    end = @choose_end(gvt, leader)
    var orders = Orders { gvt, end, layout: @layout(previous, gvt) }
    free = @hand_over_mail()

    // An event at GVT can't be undone, so only a failure or a lack of memory keeps GVT where it
    // was. The first event is checked in the same way, for the sake of the budget's debt.
    if gvt == previous {
      sends = rehearsed else @workers.at(leader).rehearse(gvt, handle)
      rehearsed = sends
      if @budget.find_shortage(@workers, gvt.time, sends) is some(shortage) {
        @budget.share(edit @workers, leader, free)  // The mail needs its slabs.
        @undo_speculation(orders, leader, release, run_workers)
        return shortage
      }

      orders.cancelback = @budget.unblock(edit @workers, leader, sends, free)
      @statistics.cancelbacks += Int(orders.cancelback is not none)
      @run_round(orders, release, run_workers)
    } else {
      rehearsed = none
      @budget.share(edit @workers, leader, free)
      if @balancer.is_due(@partition.processes(), @budget.total_room - free, free) {
        @undo_speculation(orders, leader, release, run_workers)
        @balancer.rebalance(edit @partition, edit @workers, edit @budget)
        @workers.each((edit worker) => worker.find_floor(end))
      } else {
        @run_round(orders, release, run_workers)
      }
    }

    previous = gvt
  }

  none
}

// Has the workers carry out their orders, and then releases the output that's become final.
fn Coordinator.run_round<State: Plain, Message: Plain, Output: Plain, E>(
  edit self,
  orders: Orders,
  release: fn(Output) fails E,
  run_workers: fn(edit Coordinator<State, Message, Output>, Orders),
) fails E {
  run_workers(edit self, orders)
  @swap_finals()
  @merger.release_all(orders.layout, release)
  @swap_finals()

  // Undoing everything says nothing about whether the window is too wide.
  @count_round(is_typical: orders.cancelback != :everything)
}

// Leaves nothing speculative or in transit. One round undoes all that isn't final, and another
// delivers the anti-messages.
fn Coordinator.undo_speculation<State: Plain, Message: Plain, Output: Plain, E>(
  edit self,
  orders: Orders,
  leader: Int,
  release: fn(Output) fails E,
  run_workers: fn(edit Coordinator<State, Message, Output>, Orders),
) fails E {
  undo = Orders { ..orders, cancelback: :everything }
  @run_round(undo, release, run_workers)
  free = @hand_over_mail()
  @budget.share(edit @workers, leader, free)
  @run_round(undo, release, run_workers)
}

// Returns GVT and the *leader*, which is the worker that has the earliest pending event.
fn Coordinator.find_gvt(self) -> (Stamp, Int) {
  // It's the earliest of the workers' floors and their mailbags' marks.
  claim every number in 0..@workers.size { @workers.at(number).is_done_before(result.0) }
  claim result.0 == Stamp.last() or any number in 0..@workers.size {
    result.0 == @workers.at(number).floor or result.0 == @workers.at(number).outgoing.earliest
  }

  claim every number in 0..@workers.size {
    not @workers.at(number).floor.is_before(@workers.at(result.1).floor)
  }

  var leader = 0, gvt = Stamp.last()
  for number in 0..@workers.size {
    invariant 0 <= leader <= max(number - 1, 0)
    invariant every seen in 0..number { @workers.at(seen).is_done_before(gvt) }

    invariant every seen in 0..number {
      not @workers.at(seen).floor.is_before(@workers.at(leader).floor)
    }

    worker = @workers.at(number)
    if worker.floor.is_before(@workers.at(leader).floor) { leader = number }
    gvt = earlier(gvt, earlier(worker.floor, worker.outgoing.earliest))
  }

  (gvt, leader)
}

// Returns where the next round ends.
fn Coordinator.choose_end(edit self, gvt: Stamp, leader: Int) -> Stamp {
  // No round goes beyond the pause, and until then each takes in the event at GVT.
  claim not @pause.is_before(result)
  claim if gvt.time < @pause.time { gvt.is_before(result) }

  if gvt.time >= @pause.time { return @pause }
  var setback: Time = 0
  for number in 0..@workers.size { setback = max(setback, @workers.at(number).latest_setback) }
  limit = earlier(@leash.advance(gvt.time, setback), @pause)
  if @limits.cautious { return earlier(cautious_end(gvt, @lookahead), limit) }
  earlier(@window.advance(gvt, @workers.at(leader).floor.time), limit)
}

pub fn Coordinator.run_workers<State: Plain, Message: Plain, Output: Plain, E>(
  edit self,
  orders: Orders,
  handle: pure fn(edit State, Event<Message>, edit Outbox<Message>) -> Output? fails E,
) {
  if @needs_threads(orders) {
    @workers.each_in_parallel(
      (edit worker) => worker.run_round(orders, @partition, @in_transit, handle)
    )
  } else {
    @run_workers_in_turn(orders, handle)
  }
}

pub fn Coordinator.run_workers_in_turn<State: Plain, Message: Plain, Output: Plain, E>(
  edit self,
  orders: Orders,
  handle: pure fn(edit State, Event<Message>, edit Outbox<Message>) -> Output? fails E,
) {
  @workers.each((edit worker) => worker.run_round(orders, @partition, @in_transit, handle))
}

// Whether more than one worker has anything much to do in a round. Only speed depends on this.
fn Coordinator.needs_threads(self, orders: Orders) -> Bool {
  claim never allocates

  var busy = 0
  for number in 0..@workers.size {
    worker = @workers.at(number)
    has_mail = @in_transit.any(bag => not bag.messages_for(number).is_empty())
    has_events = has_mail or worker.floor.is_before(orders.end)
    busy += Int(has_events or worker.has_fossils(orders.gvt, more_than: few_fossils))
    if busy > 1 { return true }
  }

  false
}

// Returns how much room is free.
fn Coordinator.hand_over_mail(edit self) -> Size {
  for number in 0..@workers.size {
    swap(edit @in_transit[number], edit @workers.at(number).outgoing)
  }

  @budget.take_stock(@workers, @in_transit)
}

// Returns the keys for the output from `previous` up to `gvt`.
fn Coordinator.layout(self, previous: Stamp, gvt: Stamp) -> Layout {
  var latest = previous.time, depth: u32 = 0, serial = 0
  for number in 0..@workers.size {
    worker = @workers.at(number)
    latest = max(latest, worker.latest_time)
    depth = max(depth, worker.depth_bound)
    serial = max(serial, worker.next_serial())
  }

  origin = u32(@partition.processes())
  extent = Extent {
    first_time: previous.time,
    last_time: min(latest, gvt.time),
    depth,
    origin,
    serial,
  }

  Layout.new(extent, @workers.size * @limits.saved_states)
}

fn Coordinator.swap_finals(edit self) {
  for number in 0..@workers.size {
    swap(edit @merger.sources[number], edit @workers.at(number).finals)
  }
}

fn Coordinator.count_round(edit self, is_typical: Bool) {
  var total = Tally {}, speculative = 0
  for number in 0..@workers.size {
    worker = @workers.at(number)
    total.add(worker.tally)
    speculative += worker.speculation.steps
    @balancer.count(number, worker.tally.handled)
  }

  before = replace(edit @tally, total)
  final = @tally.handled - @tally.undone - speculative
  @window.count_final(final - replace(edit @statistics.events, final))
  @statistics.rounds += 1
  (@statistics.rolled_back, @statistics.anti_messages) = (@tally.undone, @tally.anti_messages)

  if not is_typical { return }
  @window.update(Activity {
    rounds: 1,
    handled: (@tally.handled - before.handled) / @workers.size,
    stragglers: (@tally.stragglers - before.stragglers) / @workers.size,
    undone: (@tally.undone - before.undone) / @workers.size,
  })
}

// Nothing may be speculative or in transit.
pub fn Coordinator.into_ending(take self, stop: Stop) -> Ending<State, Message> {
  var waiting = List<Envelope<Message>>()
  waiting.reserve_exact(@workers.sum(worker => worker.pending.size))
  @workers.each((edit worker) => worker.pending.empty_into(edit waiting))

  // The states can have the buffers' memory.
  @budget.close(edit @workers)

  var states = List<State>(), earliest_dropped = none_dropped
  states.reserve_exact(@partition.processes())
  for number in 0..@workers.size {
    @workers.at(number).add_states(edit states)
    earliest_dropped = min(earliest_dropped, @workers.at(number).earliest_dropped)
  }

  Ending { stop, states, waiting, earliest_dropped }
}
