// What one worker has done that isn't final yet, with all that it takes to undo it.
//
// Steps are logged in the order that they ran, and each process's are chained from its newest, so
// that one process can roll back by itself. Undoing a step leaves a hole, until fossil collection
// closes up the log.
import sorted
import ./event { Envelope, Label, Stamp }
import ./stack { Stack }

const no_step: u32 = 0xffff_ffff

pub type Capacity = Int where 1 <= it <= no_step

// One handled event.
pub data Step<State: Plain, Message: Plain, Output: Plain> {
  envelope: Envelope<Message>,
  state_before: State,
  output: Output? = none,
  first_label: Int = 0,
  send_count: Int = 0,
  previous: u32 = no_step,
  is_undone: Bool = false,
}

// Whether undoing it would free any buffers.
pub inline fn Step.is_sender(self) -> Bool { @send_count > 0 and not @is_undone }

pub data Final<Output: Plain> { stamp: Stamp, output: Output? }

pub type History<State: Plain, Message: Plain, Output: Plain> {
  first_process: u32,
  newest: List<u32>,  // For each process.
  steps: Stack<Step<State, Message, Output>>,
  labels: Stack<Label>,  // The anti-messages for what the steps sent.
  finals: Stack<Final<Output>>,  // Output that's ready to be released, with the earliest on top.
  pub readonly frontier: Stamp = Stamp.first(),  // No step is later than this.
  pub readonly step_count: Int = 0,  // These two leave out what's been undone.
  pub readonly send_count: Int = 0,
}

// An empty history has room for any event, so it keeps `max_sends` more labels than steps.
pub fn label_capacity(capacity: Capacity, max_sends: Size) -> Size { capacity + max_sends }

pub fn History.new(
  first_process: u32,
  process_count: Size,
  capacity: Capacity,
  max_sends: Size,
  filler: Step<State, Message, Output>,
) -> History<State, Message, Output> {
  History {
    first_process,
    newest: List.filled(process_count, no_step),
    steps: Stack.new(capacity, filler),
    labels: Stack.new(label_capacity(capacity, max_sends), filler.envelope.label()),
    finals: Stack.new(capacity, Final { stamp: Stamp.first(), output: filler.output }),
  }
}

pub inline fn History.has_room(self, send_count: Size) -> Bool {
  @steps.room() > 0 and @labels.room() >= send_count
}

// Logs an event, which has to be later than its process's other steps.
pub inline fn History.record(
  edit self,
  envelope: Envelope<Message>,
  state_before: State,
  output: Output?,
  sent: [Envelope<Message>],
) {
  previous = replace(edit @newest[envelope.to - @first_process], u32(@steps.size))
  first_label = @labels.size
  @steps.push(Step { envelope, state_before, output, first_label, send_count: sent.size, previous })
  for each in sent { @labels.push(each.label()) }
  if @frontier.is_before(envelope.stamp) { @frontier = envelope.stamp }
  @step_count += 1
  @send_count += sent.size
}

// Takes back a process's newest step and returns it, unless it's before `from`.
pub inline fn History.undo(edit self, process: u32, from: Stamp) -> Step<State, Message, Output>? {
  if @frontier.is_before(from) { return none }
  edit newest = @newest[process - @first_process]
  if newest == no_step { return none }
  edit step = @steps.items()[newest]
  if step.envelope.stamp.is_before(from) { return none }

  step.is_undone = true
  newest = step.previous
  @step_count -= 1
  @send_count -= step.send_count
  step
}

// Every step in the log, including those that have been undone.
pub inline fn History.log(self) -> [Step<State, Message, Output>] { @steps.items() }

// The labels of what a step sent. They last until the next fossil collection.
pub inline fn History.sent_by(self, step: Step<State, Message, Output>) -> [Label] {
  @labels.items()[step.first_label..step.first_label + step.send_count]
}

// Forgets the steps before global virtual time, and makes their output ready to be released.
pub fn History.collect_fossils(edit self, gvt: Stamp) {
  claim never allocates

  var kept = 0, kept_labels = 0
  @frontier = Stamp.first()
  edit steps = @steps.items()
  for at in 0..steps.size {
    if steps[at].is_undone { continue }
    stamp = copy steps[at].envelope.stamp
    edit newest = @newest[steps[at].envelope.to - @first_process]
    if stamp.is_before(gvt) {
      newest = no_step
      if steps[at].output is not none { @finals.push(Final { stamp, output: steps[at].output }) }
      continue
    }

    // The process's previous step came earlier in this loop, and left its new place in `newest`.
    if kept != at { steps[kept] = steps[at] }
    edit step = steps[kept]
    if step.previous != no_step { step.previous = newest }
    newest = u32(kept)
    kept += 1

    edit labels = @labels.items()
    for i in 0..step.send_count { labels[kept_labels + i] = labels[step.first_label + i] }
    step.first_label = kept_labels
    kept_labels += step.send_count
    if @frontier.is_before(stamp) { @frontier = stamp }
  }

  @steps.truncate(kept)
  @labels.truncate(kept_labels)
  @step_count = kept
  @send_count = kept_labels
  sorted.sort_unstable(edit @finals.items(), (a, b) => b.stamp.is_before(a.stamp))
}

// The stamp of the earliest output that's ready.
pub inline fn History.next_final(self) -> Stamp? { @finals.items().last()?.stamp }

pub inline fn History.take_final(edit self) -> Output? { (try @finals.pop()).output }
