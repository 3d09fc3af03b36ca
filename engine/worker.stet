// One thread's share of a simulation. A worker handles its pending events in order, without waiting
// to hear whether another worker has something earlier for it, and rolls back when it was wrong.
import sorted
import ./calendar { Calendar }
import ./event { Envelope, Event, Label, Stamp, Time }
import ./finals { Finals, Layout }
import ./history { Capacity, History, Step, no_step }
import ./mailbag { Mailbag }
import ./partition { Partition }
import ./simulation { Outbox, Simulation }
import ./stack { Stack }

// This many messages still fit in the fastest cache.
const max_burst = 128

data Process<State: Plain> { state: State, newest_step: Int = no_step }

pub data Tally { handled: Int = 0, undone: Int = 0, anti_messages: Int = 0, stragglers: Int = 0 }

// What a worker may use. It gets some back when its steps become final or are undone.
pub data Allowance {
  credit: Int = 0,  // How far it may raise the number of messages that a sequential run would have.
  room: Int = 0,    // How many messages it may send.
}

// The events whose furthest-future half is rolled back, to free credit or else everything.
pub type Cancelback = growing | any

pub data Orders {
  gvt: Stamp,
  end: Stamp,
  layout: Layout,
  cancelback: Cancelback? = none,  // Nothing is handled in a round that has one.
}

// Its steps that are neither final nor undone.
pub data Speculation { steps: Int = 0, growth: Int = 0 }

// Each process's steps in `history` are all earlier than its messages in `pending`, which keeps
// room for both. So a rollback never needs memory.
pub type Worker<State: Plain, Message: Plain, Output: Plain> {
  number: Int,
  partition: Partition,
  first_process: u32,
  processes: List<Process<State>>,
  outbox: Outbox<Message>,
  history: History<State, Message, Output>,
  outbound: Stack<Int>,   // The serials of this round's messages for other workers.
  work_list: Stack<Int>,  // The serials that a cascade of rollbacks has yet to withdraw.
  scratch: List<Int>,
  internal pending: Calendar<Message>,
  internal outgoing: Mailbag<Message>,
  internal finals: Finals<Output>,
  internal allowance: Allowance = Allowance {},
  pub readonly speculation: Speculation = Speculation {},
  pub readonly tally: Tally = Tally {},
  pub readonly floor: Stamp = Stamp.last(),  // Nothing is pending before this.
  pub readonly latest_time: Time = 0,        // Of all the events that it has handled.
  pub readonly deepest: u32 = 0,             // Of all the messages that it has sent.
}

// How many steps a worker may have before it stops moving further ahead. The rest of its saved
// states are kept for stragglers.
pub fn reach(saved_states: Capacity) -> Size { saved_states - saved_states / 4 }

pub fn Worker.new(
  model: Simulation<State, Message>,
  partition: Partition,
  number: Int,
  saved_states: Capacity,
  take pending: Calendar<Message>,
  filler: Envelope<Message>,
) -> Worker<State, Message, Output> {
  first_process = u32(partition.start(number))
  states = model.states[first_process..partition.start(number + 1)]
  outbox = model.new_outbox(saved_states, filler)
  round_sends = max(reach(saved_states), model.max_sends)
  Worker {
    number,
    partition,
    first_process,
    processes: states.map(state => Process { state }),
    history: History.new(saved_states, Step { envelope: filler, state_before: states[0] }),
    outbound: Stack.new(round_sends, 0),
    work_list: Stack.new(outbox.capacity(), 0),
    scratch: List.filled(max(saved_states, max_burst + model.max_sends), 0),
    pending,
    outgoing: Mailbag.new(round_sends, outbox.capacity(), partition.workers, filler),
    finals: Finals.new(number, saved_states),
    outbox,
  }
}

pub fn Worker.states(self) -> List<State> { @processes.map(process => process.state) }

pub inline fn Worker.messages_held(self) -> Int { @pending.size + @speculation.steps }

pub inline fn Worker.next_serial(self) -> Int { @outbox.next_serial }

// Whether it has space to record an event that sends `count` messages.
pub fn Worker.can_record(self, count: Size) -> Bool {
  @history.room(@history.capacity) > 0 and @outbox.next_serial + count <= @last_free_serial()
}

// Afterward, `floor` is either an event's stamp or at least `end`.
pub fn Worker.find_floor(edit self, end: Stamp) {
  _ = @pending.prepare(end)
  @floor = @pending.floor()
}

pub fn Worker.run_round<State: Plain, Message: Plain, Output: Plain, E>(
  edit self,
  orders: Orders,
  in_transit: [Mailbag<Message>],
  handle: pure fn(edit State, Event<Message>, edit Outbox<Message>) -> Output? fails E,
) {
  claim never allocates

  @outgoing.clear()
  @collect_fossils(orders.gvt, orders.layout)
  @receive(in_transit)
  if orders.cancelback is some(kind) { @cancel_back(kind) } else { @speculate(orders.end, handle) }
  @find_floor(orders.end)
}

// Tries the event at `floor` on a copy of its state. Returns how many messages it sends, or fails
// as the handler does.
pub fn Worker.rehearse<State: Plain, Message: Plain, Output: Plain, E>(
  edit self,
  handle: pure fn(edit State, Event<Message>, edit Outbox<Message>) -> Output? fails E,
) -> Size fails E {
  require not @pending.batch.is_empty()

  next = copy @pending.batch.first()
  var state = copy @processes[next.to - @first_process].state
  first_send = @outbox.next_serial
  @outbox.open(next)
  _ = handle(edit state, next.event(), edit @outbox)
  replace(edit @outbox.next_serial, first_send) - first_send
}

fn Worker.collect_fossils(edit self, gvt: Stamp, layout: Layout) {
  var steps = 0, growth = 0, dead_ends = 0
  @finals.clear()
  @history.collect_fossils(
    gvt,
    edit @finals,
    (edit finals, step) => {
      steps += 1
      growth += step.growth()
      dead_ends += Int(step.send_count == 0)
      if step.output is some(output) { finals.add(layout, step.envelope.stamp, output) }
    },
    (edit finals) => finals.end_run(),
  )

  @speculation.steps -= steps
  @speculation.growth -= growth
  @allowance.room += steps
  @allowance.credit += dead_ends
}

fn Worker.receive(edit self, in_transit: [Mailbag<Message>]) {
  for bag in in_transit {
    for envelope in bag.messages_for(@number) { @accept(envelope) }
    for label in bag.anti_messages() {
      if @owns(label.to) { @annihilate(label) }
    }
  }

  @finish_cascade()
}

// Handles events until `end`. It stops sooner if it runs out of room or credit, or meets one that
// fails. That one stays pending, since its future may yet be rolled back.
fn Worker.speculate<State: Plain, Message: Plain, Output: Plain, E>(
  edit self,
  end: Stamp,
  handle: pure fn(edit State, Event<Message>, edit Outbox<Message>) -> Output? fails E,
) {
  (first_step, first_serial) = (@history.next, @outbox.next_serial)
  @outbound.truncate(0)
  serial_limit = min(first_serial + min(@allowance.room, @outbound.room()), @last_free_serial())
  while @pending.prepare(end) {
    // A straggler doesn't take it further ahead, and GVT may be waiting for one.
    room = if @history.room(reach(@history.capacity)) > 0 {
      @history.room(reach(@history.capacity))
    } else {
      Int(@pending.batch.first().stamp.is_before(@history.frontier))
        * min(@history.room(@history.capacity), 1)
    }

    if room == 0 { break }
    burst_start = @outbox.next_serial
    can_go_on = @handle_burst(end, room, serial_limit, handle)
    @route(burst_start)
    if not can_go_on { break }
  }

  handled = @history.next - first_step
  if handled > 0 {
    @latest_time = max(@latest_time, @history.step(@history.next - 1).envelope.stamp.time)
  }

  @history.end_run()
  @tally.handled += handled
  @speculation.steps += handled
  @allowance.room -= @outbox.next_serial - first_serial
  @outgoing.post(@outbox, @outbound.items(), @partition)
}

// Handles up to `room` events from the batch, for as long as what they send can wait in the outbox.
// Returns false if it met one that has to wait for another round.
inline fn Worker.handle_burst<State: Plain, Message: Plain, Output: Plain, E>(
  edit self,
  end: Stamp,
  room: Size,
  serial_limit: Int,
  handle: pure fn(edit State, Event<Message>, edit Outbox<Message>) -> Output? fails E,
) -> Bool {
  horizon = @pending.batch.horizon()
  is_all_due = @pending.batch.boundary.is_before(end)
  burst_end = @outbox.next_serial + max_burst
  @outbox.soonest = Int.max_value()
  for _ in 0..room {
    if not is_all_due and not @pending.batch.first().stamp.is_before(end) { return false }
    next = @pending.take_first()
    @processes.prefetch(Int(@pending.batch.upcoming()) - @first_process)
    edit process = @processes[next.to - @first_process]
    edit step = @history.step(@history.next)
    step.envelope = next
    step.state_before = process.state
    first_send = @outbox.next_serial
    @outbox.open(next)
    step.output = handle(edit process.state, next.event(), edit @outbox) catch _ {
      @abandon_step(first_send)
      return false
    }

    count = @outbox.next_serial - first_send
    if @outbox.next_serial > serial_limit or (count > 1 and count - 1 > @allowance.credit) {
      @abandon_step(first_send)
      return false
    }

    if count > 1 {
      @allowance.credit -= count - 1
      @speculation.growth += count - 1
    }

    step.previous = replace(edit process.newest_step, @history.next)
    (step.first_send, step.send_count, step.is_undone) = (first_send, count, false)
    @history.record()
    if @pending.batch.is_empty() or @outbox.soonest < horizon or @outbox.next_serial > burst_end {
      break
    }
  }

  true
}

// Undoes the step that was being written, and puts its event back.
fn Worker.abandon_step(edit self, first_send: Int) {
  step = @history.step(@history.next)
  @processes[step.envelope.to - @first_process].state = step.state_before
  @outbox.next_serial = first_send
  @pending.insert(step.envelope)
}

// Queues the messages for its own processes, from `first_serial` on, and lists the others.
fn Worker.route(edit self, first_serial: Int) {
  // Whose a message is can be hard to predict, so they're divided without a branch.
  var own_count = 0, other_count = 0, deepest = @deepest
  edit own = @scratch[..]
  edit others = @outbound.unused()
  for serial in first_serial..@outbox.next_serial {
    envelope = @outbox.sent(serial)
    is_own = u64(envelope.to -% @first_process) < u64(@processes.size)
    own[own_count] = serial
    others[other_count] = serial
    own_count += Int(is_own)
    other_count += Int(not is_own)
    deepest = max(deepest, envelope.stamp.depth)
  }

  @deepest = deepest
  @outbound.keep(other_count)
  for i in 0..own_count { @accept(copy @outbox.sent(@scratch[i])) }
  if @work_list.size > 0 { @finish_cascade() }
}

// Returns the furthest-future messages to their senders, which are the later half of the events of
// this kind. Any that went to another worker are withdrawn in the next round.
fn Worker.cancel_back(edit self, kind: Cancelback) {
  var count = 0
  @history.each(number => if kind == :any or @history.step(number).growth() > 0 {
    @scratch[count] = number
    count += 1
  })

  sorted.sort_unstable(edit @scratch[..count], (a, b) => {
    @history.step(a).envelope.stamp.is_before(@history.step(b).envelope.stamp)
  })

  for i in reverse count / 2..count {
    sender = @history.step(@scratch[i]).envelope.label()
    @roll_back(sender.to, sender.stamp)
  }

  @finish_cascade()
}

// The outbox has to keep every message that could still be withdrawn.
inline fn Worker.last_free_serial(self) -> Int {
  is_empty = @history.oldest == @history.next
  oldest = if is_empty { @outbox.next_serial } else { @history.step(@history.oldest).first_send }
  oldest + @outbox.capacity()
}

inline fn Worker.owns(self, process: u32) -> Bool {
  0 <= Int(process) - @first_process < @processes.size
}

// Queues a message. If it's a straggler, its process first rolls back to before it.
inline fn Worker.accept(edit self, envelope: Envelope<Message>) {
  if envelope.stamp.is_before(@history.frontier) {
    @tally.stragglers += 1
    @roll_back(envelope.to, envelope.stamp)
  }

  @pending.insert(envelope)
}

fn Worker.annihilate(edit self, label: Label) {
  @roll_back(label.to, label.stamp)
  if not @pending.remove(label.stamp) { panic("an anti-message always follows its twin") }
}

// Undoes a process's steps from `from` on. The caller has to finish the cascade.
fn Worker.roll_back(edit self, number: u32, from: Stamp) {
  edit process = @processes[number - @first_process]
  while @history.undo(edit process.newest_step, from) is some(step) {
    process.state = step.state_before
    @pending.insert(step.envelope)
    @speculation.steps -= 1
    @speculation.growth -= step.growth()
    @allowance.credit += step.growth()
    @tally.undone += 1
    @tally.anti_messages += step.send_count
    for serial in step.first_send..step.first_send + step.send_count {
      label = @outbox.sent(serial).label()
      is_own = 0 <= Int(label.to) - @first_process < @processes.size
      if is_own { @work_list.push(serial) } else { @outgoing.post_anti_message(label) }
    }
  }
}

fn Worker.finish_cascade(edit self) {
  while @work_list.pop() is some(serial) { @annihilate(@outbox.sent(serial).label()) }
}
