// One thread's share of a simulation. A worker handles its pending events in order, without waiting
// to hear whether another worker has something earlier for it, and rolls back when it was wrong.
import ./event { Envelope, Event, Label, Stamp, earlier }
import ./history { Capacity, History, Step, label_capacity }
import ./mailbag { Mailbag }
import ./partition { Partition }
import ./queue { Queue }
import ./simulation { Outbox, Simulation }
import ./stack { Stack }

// `sent_count` numbers the process's messages, so it rolls back along with the state.
data Process<State: Plain> { state: State, sent_count: Int = 0 }

pub data Tally { handled: Int = 0, undone: Int = 0, anti_messages: Int = 0 }

// Each process's steps in `history` are all earlier than its messages in `pending`. A message keeps
// its buffer while it's in either, so a rollback never needs memory.
pub type Worker<State: Plain, Message: Plain, Output: Plain> {
  number: Int,
  partition: Partition,
  first_process: u32,
  processes: List<Process<State>>,
  outbox: Outbox<Message>,
  local_anti_messages: Stack<Label>,  // A cascade of rollbacks works through these.
  internal pending: Queue<Message>,
  internal history: History<State, Message, Output>,
  internal outgoing: Mailbag<Message>,
  internal credit: Int = 0,               // How many more messages it may send in this round.
  pub readonly is_starved: Bool = false,  // Whether its last round ended for lack of credit.
  pub readonly tally: Tally = Tally {},
}

pub fn Worker.new(
  model: Simulation<State, Message>,
  partition: Partition,
  number: Int,
  saved_states: Capacity,
  take pending: Queue<Message>,
  filler: Envelope<Message>,
) -> Worker<State, Message, Output> {
  first_process = u32(partition.start(number))
  states = model.states[first_process..partition.start(number + 1)]
  blank = Step<State, Message, Output> { envelope: filler, state_before: states[0] }
  labels = label_capacity(saved_states, model.max_sends)
  Worker {
    number,
    partition,
    first_process,
    processes: states.map(state => Process { state }),
    outbox: model.new_outbox(filler),
    local_anti_messages: Stack.new(labels, filler.label()),
    pending,
    history: History.new(first_process, states.size, saved_states, model.max_sends, blank),
    // In one round, each label can stand for both a message and its anti-message.
    outgoing: Mailbag.new(2 * labels, partition.workers, filler.label()),
  }
}

pub fn Worker.states(self) -> List<State> { @processes.map(process => process.state) }

pub fn Worker.buffers_held(self) -> Int { @pending.size + @history.step_count }

// The earliest thing that it has yet to handle, or has sent and that hasn't been delivered.
pub fn Worker.earliest(self) -> Label? {
  earlier(@pending.first().map(next => next.label()), @outgoing.earliest)
}

pub fn Worker.receive(edit self, in_transit: [Mailbag<Message>]) {
  claim never allocates

  for bag in in_transit {
    bag.each_for(copy @number, contents => match contents {
      :message(envelope) => @accept(envelope)
      :anti_message(label) => @annihilate(label)
    })
  }

  @finish_cascade()
}

// Handles up to twice `reach` events. It stops sooner if it's `reach` steps ahead, runs out of room
// or meets one that fails. That one stays pending, since its future may yet be rolled back.
pub fn Worker.speculate<State: Plain, Message: Plain, Output: Plain, E>(
  edit self,
  reach: Int,
  handle: pure fn(edit State, Event<Message>, edit Outbox<Message>) -> Output? fails E,
) {
  claim never allocates

  @is_starved = false
  for _ in 0..2 * reach {
    if not @history.has_room(0) { return }
    next = @pending.first() else return

    // A straggler doesn't take it further ahead, and GVT may be waiting for one.
    if @history.step_count >= reach and @history.frontier.is_before(next.stamp) { return }

    edit process = @processes[next.to - @first_process]
    saved = copy process.state
    @outbox.open(next, process.sent_count)
    output = handle(edit process.state, next.event(), edit @outbox) catch _ {
      process.state = saved
      return
    }

    count = @outbox.sent().size
    if count > @credit or not @history.has_room(count) {
      process.state = saved
      @is_starved = count > @credit
      return
    }

    process.sent_count += count
    @credit -= count
    @tally.handled += 1
    @pending.remove_first()
    @history.record(next, saved, output, @outbox.sent())
    for i in 0..count { @send(copy @outbox.sent()[i]) }
    if @local_anti_messages.size > 0 { @finish_cascade() }
  }
}

// Tries the first pending event on a copy of its state. Returns how many messages it sends, or
// fails as the handler does.
pub fn Worker.rehearse<State: Plain, Message: Plain, Output: Plain, E>(
  edit self,
  handle: pure fn(edit State, Event<Message>, edit Outbox<Message>) -> Output? fails E,
) -> Size fails E {
  next = @pending.first() else panic("the event at GVT has been delivered")
  var process = copy @processes[next.to - @first_process]
  @outbox.open(next, process.sent_count)
  _ = handle(edit process.state, next.event(), edit @outbox)
  @outbox.sent().size
}

// Takes back every message that was sent at `from` or later, by rolling back its sender.
pub fn Worker.take_back_messages(edit self, from: Stamp) {
  claim never allocates

  for at in 0..@history.log().size {
    step = copy @history.log()[at]
    if step.is_sender() and not step.envelope.stamp.is_before(from) {
      @roll_back(step.envelope.to, step.envelope.stamp)
    }
  }

  @finish_cascade()
}

// Undoes everything that isn't final.
pub fn Worker.roll_back_all(edit self) {
  claim never allocates

  for at in 0..@history.log().size { @roll_back(@history.log()[at].envelope.to, Stamp.first()) }
  @finish_cascade()
}

inline fn Worker.owns(self, process: u32) -> Bool {
  0 <= Int(process) - @first_process < @processes.size
}

inline fn Worker.send(edit self, envelope: Envelope<Message>) {
  if @owns(envelope.to) {
    @accept(envelope)
  } else {
    @outgoing.post(@partition.owner(envelope.to), envelope)
  }
}

// Queues a message. If it's a straggler, its process first rolls back to before it.
inline fn Worker.accept(edit self, envelope: Envelope<Message>) {
  if envelope.stamp.is_before(@history.frontier) { @roll_back(envelope.to, envelope.stamp) }
  @pending.insert(envelope)
}

fn Worker.annihilate(edit self, label: Label) {
  @roll_back(label.to, label.stamp)
  if not @pending.remove(label.stamp) { panic("an anti-message always follows its twin") }
}

// Undoes a process's steps from `from` on. The caller has to finish the cascade.
fn Worker.roll_back(edit self, number: u32, from: Stamp) {
  while @history.undo(number, from) is some(step) {
    edit process = @processes[number - @first_process]
    process.state = step.state_before
    process.sent_count -= step.send_count
    @pending.insert(step.envelope)
    @tally.undone += 1
    @tally.anti_messages += step.send_count
    for label in @history.sent_by(step) {
      if @owns(label.to) {
        @local_anti_messages.push(label)
      } else {
        @outgoing.post_anti_message(@partition.owner(label.to), label)
      }
    }
  }
}

fn Worker.finish_cascade(edit self) {
  while @local_anti_messages.pop() is some(label) { @annihilate(label) }
}
