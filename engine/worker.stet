// One thread's share of a simulation. A worker handles its pending events in order, without waiting
// to hear whether another worker has something earlier for it, and rolls back when it was wrong.
import sorted
import ./allowance { Allowance }
import ./batch { max_burst, no_usual_count }
import ./calendar { Calendar }
import ./event { Envelope, Event, Label, Stamp, Time, none_dropped }
import ./finals { Finals }
import ./history { Capacity, History, Step, is_in_order, no_step }
import ./layout { Layout }
import ./mailbag { Mailbag }
import ./outbox { Outbox }
import ./partition { Partition }
import ./setbacks { Setbacks }
import ./simulation { Simulation }
import ./stack { Stack }

data Process<State: Plain> { state: State, newest_step: Int = no_step }

// The processes that a worker has. A hot loop takes a copy, which can stay in registers.
data Share { first: u32, size: Size }

// A process before the first wraps around to a large number, so one comparison is enough.
inline fn Share.has(self, process: u32) -> Bool { process -% @first < @size }

pub data Tally { handled: Int = 0, undone: Int = 0, anti_messages: Int = 0, stragglers: Int = 0 }

pub inline fn Tally.add(edit self, other: Tally) {
  @handled += other.handled
  @undone += other.undone
  @anti_messages += other.anti_messages
  @stragglers += other.stragglers
}

// Which of the steps that aren't final a worker has to undo.
pub type Cancelback =
  | half_of_growth  // The later half of those that spent credit.
  | half            // The later half, which frees room and saved states.
  | everything

pub data Orders {
  gvt: Stamp,
  end: Stamp,
  layout: Layout,
  cancelback: Cancelback? = none,  // Nothing is handled in a round that has one.
}

// Its steps that are neither final nor undone.
pub data Speculation { steps: Int = 0, growth: Int = 0 }

// Each process's steps in `history` are all earlier than its messages in `pending`, which keeps
// room for both. So a rollback never needs memory.
pub type Worker<State: Plain, Message: Plain, Output: Plain> {
  number: Int,
  first_process: u32,
  processes: Stack<Process<State>>,
  outbox: Outbox<Message>,
  history: History<State, Message, Output>,
  outbound: Stack<Int>,   // The serials of this round's messages for other workers.
  work_list: Stack<Int>,  // The serials that a cascade of rollbacks has yet to withdraw.
  scratch: List<Int>,
  is_traffic_local: Bool = false,  // Whether nearly all of last round's messages were its own.
  internal pending: Calendar<Message>,
  internal outgoing: Mailbag<Message>,
  internal finals: Finals<Output>,
  internal allowance: Allowance = Allowance {},
  pub readonly speculation: Speculation = Speculation {},
  pub readonly tally: Tally = Tally {},
  pub readonly floor: Stamp = Stamp.last(),  // Nothing is pending before this.
  // No event that it has handled is later than the first, or deeper than the second.
  pub readonly latest_time: Time = 0,
  pub readonly depth_bound: u32 = 0,
  pub readonly latest_setback: Time = 0,  // Of the events whose work it has thrown away.
  pub readonly earliest_dropped: Time = none_dropped,  // Of the steps that are final.
  setbacks: Setbacks,  // Among the fields above, it makes short rounds a few percent slower.
}

// How many steps a worker may have before it stops moving further ahead. The rest of its saved
// states are kept for stragglers.
pub fn reach(saved_states: Capacity) -> Size { saved_states - saved_states / 4 }

pub fn Worker.new(
  model: Simulation<State, Message>,
  partition: Partition,
  number: Int,
  saved_states: Capacity,
  take pending: Calendar<Message>,
  filler: Envelope<Message>,
) -> Worker<State, Message, Output> {
  first_process = u32(partition.start(number))
  states = model.states[first_process..partition.start(number + 1)]
  var processes = Stack.new(partition.max_share(), Process { state: states[0] })
  for state in states { processes.push(Process { state }) }
  outbox = Outbox.new(model, saved_states, filler)
  round_sends = max(reach(saved_states), model.max_sends)
  Worker {
    number,
    first_process,
    processes,
    history: History.new(saved_states, Step { envelope: filler, state_before: states[0] }),
    setbacks: Setbacks.new(model.max_sends, filler.label()),
    outbound: Stack.new(round_sends, 0),
    work_list: Stack.new(outbox.capacity(), 0),
    scratch: List.filled(max(saved_states, max_burst + model.max_sends), 0),
    pending,
    outgoing: Mailbag.new(round_sends, outbox.capacity(), partition.workers(), filler),
    finals: Finals.new(number, saved_states),
    outbox,
  }
}

pub fn Worker.add_states(self, edit states: List<State>) {
  for process in @processes.items() { states.push(process.state) }
}

pub inline fn Worker.messages_held(self) -> Int { @pending.size + @speculation.steps }

pub inline fn Worker.next_serial(self) -> Int { @outbox.next_serial }

pub inline fn Worker.has_fossils(self, gvt: Stamp, more_than: Size) -> Bool {
  @speculation.steps > more_than and @history.has_fossils(gvt, more_than)
}

// Whether it has space to record an event that sends `count` messages.
pub fn Worker.can_record(self, count: Size) -> Bool {
  @history.room(@history.capacity) > 0 and @outbox.next_serial + count <= @last_free_serial()
}

pub spec fn Worker.is_done_before(self, gvt: Stamp) -> Bool {
  not @floor.is_before(gvt) and not @outgoing.earliest.is_before(gvt)
}

// Afterward, `floor` is either an event's stamp or at least `end`.
pub fn Worker.find_floor(edit self, end: Stamp) {
  _ = @pending.prepare(end)
  @floor = @pending.floor()
}

pub fn Worker.run_round<State: Plain, Message: Plain, Output: Plain, E>(
  edit self,
  orders: Orders,
  partition: Partition,
  in_transit: [Mailbag<Message>],
  handle: pure fn(edit State, Event<Message>, edit Outbox<Message>) -> Output? fails E,
) {
  @outgoing.clear()
  @collect_fossils(orders.gvt, orders.layout)
  @receive(in_transit)
  if orders.cancelback is some(kind) {
    @cancel_back(kind)
  } else {
    @speculate(orders.gvt, orders.end, partition, handle)
  }

  @outgoing.sort_anti_messages(partition)
  @find_floor(orders.end)
}

// Gives the `count` processes that are nearest to a neighbor to it, without their messages. Neither
// may have any steps.
pub fn Worker.give_processes(edit self, edit neighbor: Worker<State, Message, Output>, count: Int) {
  require @speculation.steps == 0, neighbor.speculation.steps == 0

  (kept, had) = (@processes.size - count, neighbor.processes.size)
  neighbor.processes.keep(count)
  edit given = @processes.items()
  edit taken = neighbor.processes.items()
  if neighbor.number < @number {
    for i in 0..count { taken[had + i] = Process { state: given[i].state } }
    given.copy_items(count, 0, kept)
    @first_process += u32(count)
  } else {
    taken.copy_items(0, count, had)
    for i in 0..count { taken[i] = Process { state: given[kept + i].state } }
    neighbor.first_process -= u32(count)
  }

  @processes.truncate(kept)

  // What those processes send next has to come after what they've sent already.
  neighbor.outbox.next_serial = max(neighbor.outbox.next_serial, @outbox.next_serial)
}

// Tries the event at GVT on a copy of its state. Returns how many messages it sends, or fails as
// the handler does. No other method passes on a handler's failure, and this event can't be undone.
pub fn Worker.rehearse<State: Plain, Message: Plain, Output: Plain, E>(
  edit self,
  gvt: Stamp,
  handle: pure fn(edit State, Event<Message>, edit Outbox<Message>) -> Output? fails E,
) -> Size fails E {
  require not @pending.batch.is_empty(), @pending.batch.first().stamp == gvt

  next = copy @pending.batch.first()
  var state = copy @processes.items()[next.to - @first_process].state
  @outbox.open(next)
  _ = handle(edit state, next.event(), edit @outbox)
  count = @outbox.send_count()
  @outbox.abandon()
  count
}

fn Worker.collect_fossils(edit self, gvt: Stamp, layout: Layout) {
  // From steps that are in order, only what's before GVT is collected, and so released.
  claim before collect<State, Message, Output>(steps) {
    if is_in_order(steps) {
      every step in steps { step.envelope.stamp.is_before(gvt) }
    }
  }

  @finals.clear()
  @history.collect_fossils(gvt, steps => {
    collect(steps, layout, edit @finals, edit @speculation, edit @allowance, edit @earliest_dropped)
  })
}

// Takes the output from steps that are final, and frees what they held.
simd fn collect<State: Plain, Message: Plain, Output: Plain>(
  steps: [Step<State, Message, Output>],
  layout: Layout,
  edit finals: Finals<Output>,
  edit speculation: Speculation,
  edit allowance: Allowance,
  edit earliest_dropped: Time,
) {
  // Each step that wasn't undone frees its room, and if it sent nothing, its buffer's credit.
  claim allowance.room == old allowance.room + steps.count(step => not step.is_undone)
  claim allowance.room + speculation.steps == old allowance.room + old speculation.steps
  claim allowance.credit
    == old allowance.credit + steps.count(step => not step.is_undone and step.send_count == 0)

  var count = steps.size
  for step in steps {
    if step.is_undone {
      count -= 1
      continue
    }

    if step.send_count != 1 {
      speculation.growth -= step.growth()
      allowance.credit += Int(step.send_count == 0)
    }

    earliest_dropped = min(earliest_dropped, step.earliest_dropped)
    if step.output is some(output) { finals.add(layout, step.envelope.stamp, output) }
  }

  finals.merge_new_keys()
  speculation.steps -= count
  allowance.room += count
}

simd fn Worker.receive(edit self, in_transit: [Mailbag<Message>]) {
  for bag in in_transit {
    messages = bag.messages_for(@number)
    @pending.insert_each(messages.size, i => messages[i])
    if bag.earliest.is_before(@history.frontier) {
      for envelope in messages { @make_way_for(envelope.label()) }
    }

    labels = bag.anti_messages_for(@first_process, @first_process + @processes.size)
    for label in labels { @roll_back(label.to, label.stamp) }
    annihilate(edit @pending, labels.size, i => labels[i].stamp)
  }

  @finish_cascade()
}

// Handles events until `end`. It stops sooner if it runs out of room or credit, or meets one that
// fails. That one stays pending, since its future may yet be rolled back. It also stops at one
// that's waiting after a setback.
fn Worker.speculate<State: Plain, Message: Plain, Output: Plain, E>(
  edit self,
  gvt: Stamp,
  end: Stamp,
  partition: Partition,
  handle: pure fn(edit State, Event<Message>, edit Outbox<Message>) -> Output? fails E,
) {
  (first_step, first_serial) = (@history.next, @outbox.next_serial)
  @outbound.truncate(0)
  @setbacks.forget_through(gvt)
  serial_limit = min(first_serial + min(@allowance.room, @outbound.room()), @last_free_serial())
  while @pending.prepare(end) {
    first = copy @pending.batch.first().stamp
    if first.is_before(gvt) { panic("nothing is pending before GVT") }
    if not first.is_before(end) { break }

    // A straggler doesn't take it further ahead, and GVT may be waiting for one.
    var room = @history.room(reach(@history.capacity))
    if room == 0 and first.is_before(@history.frontier) {
      room = min(@history.room(@history.capacity), 1)
    }

    sends_left = min(serial_limit - @outbox.next_serial, @allowance.credit + 1)
    barrier = @setbacks.barrier(first, sends_left)
    if @pending.batch.holds(barrier) { room = min(room, @pending.batch.count_before(barrier)) }
    if room == 0 { break }
    burst_start = @outbox.next_serial
    can_go_on = @handle_burst(end, room, serial_limit, handle)
    @route(burst_start)
    if not can_go_on { break }
  }

  handled = @history.next - first_step
  if handled > 0 {
    @latest_time = max(@latest_time, @history.step(@history.next - 1).envelope.stamp.time)
  }

  @history.end_stint()
  @tally.handled += handled
  @speculation.steps += handled
  @allowance.room -= @outbox.next_serial - first_serial
  @is_traffic_local = 8 * @outbound.size < @outbox.next_serial - first_serial
  @outgoing.post(@outbox, @outbound.items(), partition)
}

// Handles up to `room` events from the batch, for as long as what they send can wait in the outbox.
// Returns false if it met one that has to wait for another round.
simd fn Worker.handle_burst<State: Plain, Message: Plain, Output: Plain, E>(
  edit self,
  end: Stamp,
  room: Size,
  serial_limit: Int,
  handle: pure fn(edit State, Event<Message>, edit Outbox<Message>) -> Output? fails E,
) -> Bool {
  // Whatever credit is spent is counted as growth, and it never runs up a debt.
  claim @allowance.credit + @speculation.growth == old @allowance.credit + old @speculation.growth
  claim @allowance.credit >= min(old @allowance.credit, 0)

  // There's room for each event to send one message, unless there's none at all. Only an event that
  // sends some other number has to be looked at.
  sends_left = serial_limit - @outbox.next_serial
  usual_sends = if sends_left > 0 { 1 } else { no_usual_count }
  first_step = @history.next
  edit steps = @history.blank_steps(min(room, sends_left.clamp(1, max_burst)))
  burst = @pending.batch.burst(steps.size)
  fence = min(burst.fence, end.prefix())
  var handled = 0, spare = min(sends_left, max_burst) - burst.events.size, is_blocked = false
  var ranks: u64 = 0
  @outbox.start_burst()
  for i, next in burst.events {
    if next.stamp.prefix() >= fence { break }
    @processes.items().prefetch(Int(burst.upcoming[i].to) - @first_process)
    edit process = @processes.items()[next.to - @first_process]
    edit step = steps[i]
    ranks |= next.stamp.rank
    step.envelope = next
    step.state_before = process.state
    (step.first_send, step.send_count, step.is_undone) = (@outbox.next_serial, 1, false)
    @outbox.open(next)
    step.output = handle(edit process.state, next.event(), edit @outbox) catch _ {
      is_blocked = true
      break
    }

    if @outbox.send_count() != usual_sends {
      step.send_count = u32(@outbox.send_count())
      is_blocked = @outbox.next_serial > serial_limit or step.growth() > max(@allowance.credit, 0)
      if is_blocked { break }
      @allowance.credit -= step.growth()
      @speculation.growth += step.growth()
      spare -= Int(step.send_count) - 1
      if spare < 0 { @outbox.end_burst() }
    }

    step.earliest_dropped = @outbox.report_dropped()
    step.previous = replace(edit process.newest_step, first_step + i)
    handled = i + 1
    if @outbox.is_burst_over(burst.horizon) { break }
  }

  if is_blocked {
    @processes.items()[steps[handled].envelope.to - @first_process].state =
      steps[handled].state_before
    @note_setback(steps[handled].envelope.label(), @outbox.send_count())
    @outbox.abandon()
  }

  // Merging the ranks' bits is cheaper than finding the greatest depth. It gives a bound that has
  // just as many bits, and their number is all that a layout goes by.
  @depth_bound |= u32(ranks >> 32)
  @history.record(handled)
  @pending.skip(handled)
  not is_blocked
}

// Queues the messages for its own processes, from `first_serial` on, and lists the others.
simd fn Worker.route(edit self, first_serial: Int) {
  count = @outbox.next_serial - first_serial
  share = @share()
  if @is_traffic_local {
    @pending.insert_each_if(
      count,
      i => @outbox.sent(first_serial + i),
      (i, envelope) => {
        is_own = share.has(envelope.to)
        if not is_own { @outbound.push(first_serial + i) }
        is_own
      },
    )
  } else {
    // Whose a message is would be hard to predict, so they're divided without a branch.
    var own_count = 0
    edit own = @scratch[..]
    edit others = @outbound.unused()
    for i in 0..count {
      own[own_count] = first_serial + i
      others[i - own_count] = first_serial + i
      own_count += Int(share.has(@outbox.sent(first_serial + i).to))
    }

    @outbound.keep(count - own_count)
    @pending.insert_each(own_count, i => @outbox.sent(@scratch[i]))
  }

  if @outbox.is_burst_over(@history.frontier.time) {
    for serial in first_serial..first_serial + count {
      label = @outbox.sent(serial).label()
      if share.has(label.to) { @make_way_for(label) }
    }

    @finish_cascade()
  }
}

// Returns the furthest-future messages to their senders, which roll back. Any that went to another
// worker are withdrawn in the next round.
fn Worker.cancel_back(edit self, kind: Cancelback) {
  var count = 0
  @history.each(number => if kind != :half_of_growth or @history.step(number).growth() > 0 {
    @scratch[count] = number
    count += 1
  })

  sorted.sort_unstable(edit @scratch[..count], (a, b) => {
    @history.step(a).envelope.stamp.is_before(@history.step(b).envelope.stamp)
  })

  for i in reverse (if kind == :everything { 0 } else { count / 2 })..count {
    sender = @history.step(@scratch[i]).envelope.label()
    @roll_back(sender.to, sender.stamp)
  }

  @finish_cascade()
}

// The outbox has to keep every message that could still be withdrawn.
inline fn Worker.last_free_serial(self) -> Int {
  is_empty = @history.oldest == @history.next
  oldest = if is_empty { @outbox.next_serial } else { @history.step(@history.oldest).first_send }
  oldest + @outbox.capacity()
}

inline fn Worker.share(self) -> Share { Share { first: @first_process, size: @processes.size } }

// Takes an event whose work, with its `sends` messages, has been thrown away.
inline fn Worker.note_setback(edit self, label: Label, sends: Int) {
  @latest_setback = max(@latest_setback, label.stamp.time)
  @setbacks.note(label, sends)
}

// If a message that has arrived is a straggler, its process rolls back to before it.
inline fn Worker.make_way_for(edit self, label: Label) {
  if label.stamp.is_seldom_before(@history.frontier) {
    @tally.stragglers += 1
    @roll_back(label.to, label.stamp)
  }
}

// Removes the twins of some anti-messages, which are in order. One at a time, it could take a
// search of the whole calendar for each.
inline fn annihilate<Message: Plain>(
  edit pending: Calendar<Message>,
  count: Int,
  stamp_at: fn(Int) -> Stamp,
) {
  if count > 0 and pending.remove_each(count, stamp_at) < count {
    panic("an anti-message always follows its twin")
  }
}

// Undoes a process's steps from `from` on. The caller has to finish the cascade.
fn Worker.roll_back(edit self, number: u32, from: Stamp) {
  spec at = number - old @first_process
  spec was = (old @processes).items()[at]

  // Its newest step is then before `from`. If it went back, it has an undone step's saved state.
  claim @history.ends_before(@processes.items()[at].newest_step, from)
  claim if (old @history).ends_before(was.newest_step, from) {
    identical(self, old self)
  } else {
    any undone: Int { @has_gone_back_to(at, undone, from) }
  }

  claim every other, process in @processes.items() {
    other == at or identical(process, (old @processes).items()[other])
  }

  // Each event that's undone is pending again, and gives back the credit that it took.
  claim @pending.size + @speculation.steps == old @pending.size + old @speculation.steps
  claim @allowance.credit + @speculation.growth == old @allowance.credit + old @speculation.growth

  spec var latest = no_step
  share = @share()
  loop {
    edit process = @processes.items()[number - @first_process]
    spec newest = process.newest_step
    step = @history.undo(edit process.newest_step, from) else break
    spec latest = newest
    process.state = step.state_before
    @pending.insert(step.envelope)
    @speculation.steps -= 1
    @speculation.growth -= step.growth()
    @allowance.credit += step.growth()
    @tally.undone += 1
    @tally.anti_messages += step.send_count
    @note_setback(step.envelope.label(), step.send_count)
    for serial in step.first_send..step.first_send + step.send_count {
      label = @outbox.sent(serial).label()
      if share.has(label.to) { @work_list.push(serial) } else { @outgoing.post_anti_message(label) }
    }
  }
}

// Whether a process is as it was just before the step `undone`, which isn't before `from`.
spec fn Worker.has_gone_back_to(self, at: Int, undone: Int, from: Stamp) -> Bool {
  (process, step) = (@processes.items()[at], @history.step(undone))
  step.is_undone
    and not step.envelope.stamp.is_before(from)
    and identical(process.state, step.state_before)
    and process.newest_step == step.previous
}

fn Worker.finish_cascade(edit self) {
  var done = 0
  while done < @work_list.size {
    label = @outbox.sent(@work_list.items()[done]).label()
    @roll_back(label.to, label.stamp)
    done += 1
  }

  edit serials = @work_list.items()
  sorted.sort_unstable(
    edit serials,
    (a, b) => @outbox.sent(a).stamp.is_before(@outbox.sent(b).stamp),
  )
  annihilate(edit @pending, serials.size, i => @outbox.sent(serials[i]).stamp)
  @work_list.truncate(0)
}
