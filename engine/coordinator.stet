// Runs the workers in rounds. Within a round they share nothing that changes, so they need no
// locks. Between rounds, this releases what's become final, finds global virtual time (GVT), hands
// over the mail and shares out the free buffers.
import ./allowance { Allowance, share_out }
import ./calendar { Calendar, overhead }
import ./crew { Crew }
import ./errors { Shortage }
import ./event { Envelope, Event, Stamp, Time, earlier, none_dropped }
import ./finals { Merger }
import ./layout { Extent, Layout }
import ./leash { Leash }
import ./limits { Limits, usual_saved_states }
import ./mailbag { Mailbag }
import ./outbox { Outbox }
import ./partition { Partition }
import ./pool { Shelf, slab_size }
import ./results { Statistics }
import ./scale { Range }
import ./simulation { Ending, Simulation, Stop }
import ./window { Activity, Window, cautious_end }
import ./worker { Cancelback, Orders, Tally, Worker, reach }

// Collecting this many takes less time than starting a parallel loop.
const few_fossils = 32

pub type Coordinator<State: Plain, Message: Plain, Output: Plain> {
  limits: Limits,
  lookahead: Time,
  // No round goes beyond this, so all that's been handled is final once GVT is there.
  pause: Stamp,
  partition: Partition,
  window: Window,
  leash: Leash,
  merger: Merger<Output>,
  workers: Crew<Worker<State, Message, Output>>,
  in_transit: List<Mailbag<Message>>,  // From each worker, while they're being delivered.
  spare_slabs: Shelf<Message>,
  overhead: Size,  // Of each worker's calendar.
  total_room: Size,  // For all the messages that are pending, in transit or not yet final.
  needs: List<Int>,  // The room that each worker needs before it sends anything.
  allowances: List<Allowance>,  // Scratch space for sharing them out.
  start_count: Size,
  loads: List<Int>,    // The events that each worker has handled since processes last moved.
  handled: List<Int>,  // And in all.
  goals: List<Int>,    // Scratch space for moving them.
  moves: Int = 0,
  tally: Tally = Tally {},
  pub readonly statistics: Statistics = Statistics {},
}

// Allocates all the memory that the run will use.
pub fn Coordinator.new(
  model: Simulation<State, Message>,
  limits: Limits,
  pause: Time,
  first: Envelope<Message>,
) -> Coordinator<State, Message, Output> {
  count = min(limits.threads, model.states.size)
  partition = Partition.new(model.states.size, count)
  usual_size = limits.buffers / count
  total_room = limits.buffers + count * limits.saved_states

  // Each worker may have a slab that's only partly used.
  slab_count = (total_room + count * overhead(usual_size)) / slab_size + count
  workers = Crew.new(count, number => {
    pending = Calendar.new(u32(model.states.size), usual_size, slab_count, first)
    Worker<State, Message, Output>.new(
      model, partition, number, limits.saved_states, pending, first,
    )
  })

  var coordinator = Coordinator {
    limits,
    lookahead: model.lookahead,
    pause: Stamp.at(pause),
    partition,
    window: Window.new(reach(limits.saved_states)),
    leash: Leash.new(first.stamp.time),
    merger: Merger<Output>.new(count, limits.saved_states),
    in_transit: List.filled(count, workers.at(0).outgoing),
    workers,
    spare_slabs: Shelf.full(slab_count, first),
    overhead: overhead(usual_size),
    total_room,
    needs: List.filled(count, overhead(usual_size)),
    allowances: List.filled(count, Allowance {}),
    start_count: model.pending.size,
    loads: List.filled(count, 0),
    handled: List.filled(count, 0),
    goals: List.filled(count, 0),
  }

  for envelope in model.pending { coordinator.needs[partition.owner(envelope.to)] += 1 }
  coordinator.share_slabs(none)
  for envelope in model.pending {
    coordinator.workers.at(partition.owner(envelope.to)).pending.insert(envelope)
  }

  coordinator.workers.each((edit worker) => worker.find_floor(Stamp.at(first.stamp.time + 1)))

  // An event's own buffer is free again once it's been handled, so one is kept out of the credit.
  // That leaves a debt if the starting events fill them all, which the first event has to pay off.
  credit = limits.buffers - 1 - model.pending.size
  coordinator.workers.at(partition.owner(first.to)).allowance.credit = credit
  coordinator
}

// Runs to the pause, or else to just before an event that doesn't fit. Either way, nothing is left
// speculative or in transit.
//
// It leaves the workers' part of each round to `run_workers`. That's a parameter so that
// proved.stet can claim that all the rest allocates nothing, since starting threads does.
pub fn Coordinator.run_rounds<State: Plain, Message: Plain, Output: Plain, E>(
  edit self,
  first: Stamp,
  handle: pure fn(edit State, Event<Message>, edit Outbox<Message>) -> Output? fails E,
  release: fn(Output) fails E,
  run_workers: fn(edit Coordinator<State, Message, Output>, Orders),
) -> Shortage? fails E {
  var previous = first
  var rehearsed: Size? = none  // How many messages the event at GVT sends, once it's been tried.
  while previous != @pause {
    (earliest, leader) = @find_gvt()
    gvt = earlier(earliest, @pause)
    end = @choose_end(gvt, leader)
    var orders = Orders { gvt, end, layout: @layout(previous, gvt) }
    free = @hand_over_mail()
    var shortage: Shortage? = none

    // An event at GVT can't be undone, so only a failure or a lack of memory keeps GVT where it
    // was. The first event is checked in the same way, for the sake of the debt.
    if gvt == previous {
      sends = rehearsed else @workers.at(leader).rehearse(gvt, handle)
      rehearsed = sends
      shortage = @find_shortage(gvt, sends)
      if shortage is none {
        orders.cancelback = @unblock(leader, sends, free)
        @statistics.cancelbacks += Int(orders.cancelback is not none)
      } else {
        @share_allowance(leader, free)  // The mail needs its slabs.
        orders.cancelback = :everything
      }
    } else {
      rehearsed = none
      @share_allowance(leader, free)
      if @is_unbalanced(free) { orders.cancelback = :everything }
    }

    run_workers(edit self, orders)
    @finish_round(orders, release)
    if orders.cancelback == :everything {
      // Another round delivers the anti-messages.
      @share_allowance(leader, @hand_over_mail())
      run_workers(edit self, orders)
      @finish_round(orders, release)
      if shortage is not none { return shortage }
      @rebalance()
      @workers.each((edit worker) => worker.find_floor(end))
    }

    previous = gvt
  }

  none
}

// Returns GVT and the *leader*, which is the worker that has the earliest pending event.
fn Coordinator.find_gvt(self) -> (Stamp, Int) {
  // It's the earliest of the workers' floors and their mailbags' marks.
  claim every number in 0..@workers.size { @workers.at(number).is_done_before(result.0) }
  claim result.0 == Stamp.last() or any number in 0..@workers.size {
    result.0 == @workers.at(number).floor or result.0 == @workers.at(number).outgoing.earliest
  }

  claim every number in 0..@workers.size {
    not @workers.at(number).floor.is_before(@workers.at(result.1).floor)
  }

  var leader = 0, gvt = Stamp.last()
  for number in 0..@workers.size {
    invariant 0 <= leader <= max(number - 1, 0)
    invariant every seen in 0..number { @workers.at(seen).is_done_before(gvt) }

    invariant every seen in 0..number {
      not @workers.at(seen).floor.is_before(@workers.at(leader).floor)
    }

    worker = @workers.at(number)
    if worker.floor.is_before(@workers.at(leader).floor) { leader = number }
    gvt = earlier(gvt, earlier(worker.floor, worker.outgoing.earliest))
  }

  (gvt, leader)
}

// Returns where the next round ends.
fn Coordinator.choose_end(edit self, gvt: Stamp, leader: Int) -> Stamp {
  // No round goes beyond the pause, and until then each takes in the event at GVT.
  claim not @pause.is_before(result)
  claim if gvt.time < @pause.time { gvt.is_before(result) }

  if gvt.time >= @pause.time { return @pause }
  var setback: Time = 0
  for number in 0..@workers.size { setback = max(setback, @workers.at(number).latest_setback()) }
  limit = earlier(@leash.advance(gvt.time, setback), @pause)
  if @limits.cautious { return earlier(cautious_end(gvt, @lookahead), limit) }
  earlier(@window.advance(gvt, @workers.at(leader).floor.time), limit)
}

pub fn Coordinator.run_workers<State: Plain, Message: Plain, Output: Plain, E>(
  edit self,
  orders: Orders,
  handle: pure fn(edit State, Event<Message>, edit Outbox<Message>) -> Output? fails E,
) {
  if @needs_threads(orders) {
    @workers.each_in_parallel(
      (edit worker) => worker.run_round(orders, @partition, @in_transit, handle)
    )
  } else {
    @run_workers_in_turn(orders, handle)
  }
}

pub fn Coordinator.run_workers_in_turn<State: Plain, Message: Plain, Output: Plain, E>(
  edit self,
  orders: Orders,
  handle: pure fn(edit State, Event<Message>, edit Outbox<Message>) -> Output? fails E,
) {
  @workers.each((edit worker) => worker.run_round(orders, @partition, @in_transit, handle))
}

fn Coordinator.finish_round<State: Plain, Message: Plain, Output: Plain, E>(
  edit self,
  orders: Orders,
  release: fn(Output) fails E,
) fails E {
  @swap_finals()
  @merger.release_all(orders.layout, release)
  @swap_finals()
  @count_round(orders.cancelback != :everything)
}

// Whether more than one worker has anything much to do in a round. Only speed depends on this.
fn Coordinator.needs_threads(self, orders: Orders) -> Bool {
  claim never allocates

  var busy = 0
  for number in 0..@workers.size {
    worker = @workers.at(number)
    has_mail = @in_transit.any(bag => not bag.messages_for(number).is_empty())
    has_events = has_mail or worker.floor.is_before(orders.end)
    busy += Int(has_events or worker.has_fossils(orders.gvt, more_than: few_fossils))
    if busy > 1 { return true }
  }

  false
}

// Whether waiting for the busiest worker has cost more than moving some processes would. The first
// few moves come sooner, since they gain the most.
fn Coordinator.is_unbalanced(self, free: Size) -> Bool {
  waited = (@loads.max() else panic("there are workers")) - @loads.sum() / @workers.size
  messages = @total_room - free
  instalments = 1 + messages / (4 * (free + 1))

  // The saved states that are in use count among the messages. Spare ones add nothing to the cost.
  restart = min(@limits.saved_states, usual_saved_states)
  cost = i128(messages / 2) * instalments + @partition.processes() / 8 + restart
  waited > cost * min(@moves + 1, 8)
}

// Moves processes from the busier workers to their neighbors. Nothing may be speculative.
fn Coordinator.rebalance(edit self) {
  @partition.find_goals(@loads, edit @goals)
  @loads.fill(0)
  @moves += 1
  for number in 1..@workers.size {
    was = @partition.start(number)
    @partition.move_start(number, @goals[number])
    now = @partition.start(number)
    if now == was { continue }

    (from, to) = if now > was { (number, number - 1) } else { (number - 1, number) }
    moving = Range { low: min(was, now), high: max(was, now) - 1 }
    @workers.edit_two(
      from,
      to,
      (edit giver, edit taker) => giver.give_processes(edit taker, (now - was).abs()),
    )

    // The taker can only have the giver's slabs once they're empty. Sharing slabs takes time for
    // each spare buffer, so it's only done if the taker may need them.
    var is_done = false
    while not is_done {
      for each in 0..@workers.size { @needs[each] = @workers.at(each).messages_held() + @overhead }
      if @room_of(to) < @workers.at(from).pending.size { @share_slabs(to) }
      room = @room_of(to)
      @workers.edit_two(from, to, (edit giver, edit taker) => {
        is_done = giver.pending.hand_over(edit taker.pending, moving, room)
      })
    }
  }
}

// Returns how much room is free.
fn Coordinator.hand_over_mail(edit self) -> Size {
  for number in 0..@workers.size {
    swap(edit @in_transit[number], edit @workers.at(number).outgoing)
  }

  // The result's type checks, in every round, that no more messages exist than there's room for.
  var free = @total_room
  for number in 0..@workers.size {
    held =
      @workers.at(number).messages_held() + @in_transit.sum(bag => bag.messages_for(number).size)
    @needs[number] = held + @overhead
    free -= held
  }

  free
}

// Once no speculation is using credit, what's left is exactly what a sequential run has free at the
// event at GVT, which sends `sends` messages. So a shortage is never the fault of speculation.
fn Coordinator.find_shortage(self, gvt: Stamp, sends: Size) -> Shortage? {
  missing = sends - 1 - @workers.sum(worker => worker.allowance.credit)
  if missing <= 0 or @workers.sum(worker => worker.speculation.growth) != 0 { return none }
  Shortage { time: gvt.time, needed: @limits.buffers + missing, buffers: @limits.buffers }
}

// Makes room for the event at GVT, which sends `sends` messages, or returns the cancelback that's
// needed first. That may take several rounds, but nothing is handled meanwhile.
fn Coordinator.unblock(edit self, leader: Int, sends: Size, free: Size) -> Cancelback? {
  credit = @workers.sum(worker => worker.allowance.credit)
  @workers.each((edit worker) => worker.allowance = Allowance {})
  if @is_short_of_slabs(0) or @room_of(leader) < min(sends, free) { @share_slabs(leader) }
  @workers.at(leader).allowance = Allowance { credit, room: min(@room_of(leader), free) }
  if sends - 1 > credit { return :half_of_growth }
  if sends > free or not @workers.at(leader).can_record(sends) { :half } else { none }
}

// A send uses up some room, which is backed both by the sender's slabs and by what's free in all.
// So mail always fits. A debt stays with the worker that has it.
fn Coordinator.share_allowance(edit self, leader: Int, free: Size) {
  fair_room = free / @workers.size
  if @is_short_of_slabs(min(fair_room / 2, @limits.saved_states)) { @share_slabs(none) }

  for number in 0..@workers.size {
    credit = @workers.at(number).allowance.credit
    @allowances[number] = Allowance { credit, room: @room_of(number) }
  }

  share_out(edit @allowances, leader, free)
  for number, allowance in @allowances { @workers.at(number).allowance = allowance }
}

inline fn Coordinator.room_of(self, number: Int) -> Int {
  @workers.at(number).pending.slab_count() * slab_size - @needs[number]
}

inline fn Coordinator.is_short_of_slabs(self, room: Int) -> Bool {
  for number in 0..@workers.size {
    if @room_of(number) < room { return true }
  }

  false
}

// Gives each worker the slabs that it needs. The rest go to `favorite`, or else are shared evenly.
fn Coordinator.share_slabs(edit self, favorite: Int?) {
  count = @workers.size
  extra = @spare_slabs.size
    + @workers.sum(worker => worker.pending.slab_count())
    - @needs.sum(need => need.ceil_div(slab_size))
  for is_giving in [false, true] {
    for number, need in @needs {
      share = match favorite {
        some(chosen) => if number == chosen { extra } else { 0 }
        none => extra / count
      }

      slabs = need.ceil_div(slab_size) + share
      edit pending = @workers.at(number).pending
      pending.shrink_to(slabs, edit @spare_slabs)
      while is_giving and pending.slab_count() < slabs {
        pending.add(@spare_slabs.pop() else panic("there are slabs for all the buffers"))
      }
    }
  }
}

// Returns the keys for the output from `previous` up to `gvt`.
fn Coordinator.layout(self, previous: Stamp, gvt: Stamp) -> Layout {
  var latest = previous.time, depth: u32 = 0, serial = @start_count
  for number in 0..@workers.size {
    worker = @workers.at(number)
    latest = max(latest, worker.latest_time)
    depth = max(depth, worker.deepest)
    serial = max(serial, worker.next_serial())
  }

  origin = u32(@partition.processes())
  extent = Extent {
    first_time: previous.time,
    last_time: min(latest, gvt.time),
    depth,
    origin,
    serial,
  }

  Layout.new(extent, @workers.size * @limits.saved_states)
}

fn Coordinator.swap_finals(edit self) {
  for number in 0..@workers.size {
    swap(edit @merger.sources[number], edit @workers.at(number).finals)
  }
}

fn Coordinator.count_round(edit self, is_typical: Bool) {
  before = replace(edit @tally, Tally {
    handled: @workers.sum(worker => worker.tally.handled),
    undone: @workers.sum(worker => worker.tally.undone),
    anti_messages: @workers.sum(worker => worker.tally.anti_messages),
    stragglers: @workers.sum(worker => worker.tally.stragglers),
  })

  final = @tally.handled - @tally.undone - @workers.sum(worker => worker.speculation.steps)
  @window.count_final(final - replace(edit @statistics.events, final))
  @statistics.rounds += 1
  (@statistics.rolled_back, @statistics.anti_messages) = (@tally.undone, @tally.anti_messages)
  for number in 0..@workers.size {
    handled = @workers.at(number).tally.handled
    @loads[number] += handled - replace(edit @handled[number], handled)
  }

  if not is_typical { return }
  @window.update(Activity {
    rounds: 1,
    handled: (@tally.handled - before.handled) / @workers.size,
    stragglers: (@tally.stragglers - before.stragglers) / @workers.size,
    undone: (@tally.undone - before.undone) / @workers.size,
  })
}

// Nothing may be speculative or in transit.
pub fn Coordinator.into_ending(take self, stop: Stop) -> Ending<State, Message> {
  var waiting = List<Envelope<Message>>()
  waiting.reserve_exact(@workers.sum(worker => worker.pending.size))
  @workers.each((edit worker) => worker.pending.empty_into(edit waiting))

  // The states can have the buffers' memory.
  @workers.each((edit worker) => worker.pending.shrink_to(0, edit @spare_slabs))
  @spare_slabs = Shelf.empty(0)

  var states = List<State>(), earliest_dropped = none_dropped
  states.reserve_exact(@partition.processes())
  for number in 0..@workers.size {
    @workers.at(number).add_states(edit states)
    earliest_dropped = min(earliest_dropped, @workers.at(number).earliest_dropped)
  }

  Ending { stop, states, waiting, earliest_dropped }
}
