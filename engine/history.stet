// What one worker has done that isn't final yet, with all that it takes to undo it.
//
// Steps are numbered in the order that they ran, and kept in a ring. Each process's are chained
// from its newest, so that one process can roll back by itself. The steps of one round are
// a *stint*, and are in the order of their stamps. So fossil collection only looks at the start of
// each stint.
import ./event { Envelope, Stamp, Time, none_dropped }
import ./outbox { ring_size }
import ./stack { Stack }

pub const no_step = -1

// GVT is seldom more than a few rounds behind.
const max_stints = 32

pub type Capacity = Int where 1 <= it <= 0xffff_ffff

// One handled event. Its messages are in the outbox, with serials from `first_send` on.
pub data Step<State: Plain, Message: Plain, Output: Plain> {
  envelope: Envelope<Message>,
  state_before: State,
  output: Output? = none,
  previous: Int = no_step,
  first_send: Int = 0,
  earliest_dropped: Time = none_dropped,
  send_count: u32 = 0,
  is_undone: Bool = false,
}

// How many more messages exist because of it, if any.
pub inline fn Step.growth(self) -> Int { max(Int(@send_count) - 1, 0) }

data Stint { start: Int, end: Int }

pub type History<State: Plain, Message: Plain, Output: Plain> {
  pub readonly capacity: Capacity,
  ring: List<Step<State, Message, Output>>,
  stints: Stack<Stint>,
  pub readonly oldest: Int = 0,  // The steps before this one have been forgotten.
  pub readonly next: Int = 0,
  // No step from an earlier round is later than this. It's set by fossil collection.
  pub readonly frontier: Stamp = Stamp.first(),
  stint_start: Int = 0,
}

pub fn History.new(
  capacity: Capacity,
  filler: Step<State, Message, Output>,
) -> History<State, Message, Output> {
  ring = List.filled(ring_size(capacity), filler)
  History { capacity, ring, stints: Stack.new(max_stints, Stint { start: 0, end: 0 }) }
}

pub inline fn History.step(self, number: Int) -> edit Step<State, Message, Output> {
  @ring[number & (@ring.size - 1)]
}

// How many more steps it can record, if it may use `capacity` places in all.
pub inline fn History.room(self, capacity: Int) -> Int {
  if @stints.room() == 0 { 0 } else { max(@oldest + capacity - @next, 0) }
}

// Places for up to `most` new steps, which have to be later than the others in their stint.
pub inline fn History.blank_steps(self, most: Int) -> edit [Step<State, Message, Output>] {
  @ring[@next & (@ring.size - 1)..].first_items(most)
}

// Keeps the first `count` of those.
pub inline fn History.record(edit self, count: Int) { @next += count }

pub fn History.end_stint(edit self) {
  if @stint_start < @next {
    @stints.push(Stint { start: replace(edit @stint_start, @next), end: @next })
  }
}

// Whether a process with this newest step has none to undo from `from` on.
pub spec fn History.ends_before(self, newest: Int, from: Stamp) -> Bool {
  newest < @oldest or @step(newest).envelope.stamp.is_before(from)
}

// Takes back the process's newest step and returns it, unless it's before `from`.
pub inline fn History.undo(
  edit self,
  edit newest: Int,
  from: Stamp,
) -> Step<State, Message, Output>? {
  spec number = old newest
  spec before = (old self).step(number)

  // It takes back exactly the steps that haven't been collected and aren't before `from`.
  claim (result is none) == (old self).ends_before(number, from)
  claim if result is some(step) {
    identical(step, Step { ..before, is_undone: true })
      and identical(@ring, (old @ring).with_item_at(number & (@ring.size - 1), step))
      and newest == before.previous
  } else {
    identical(self, old self) and newest == number
  }

  if newest < @oldest { return none }
  edit step = @step(newest)
  if step.envelope.stamp.is_before(from) { return none }

  step.is_undone = true
  newest = step.previous
  step
}

// Visits the number of each step that's neither final nor undone.
pub inline fn History.each(self, visit: fn(Int)) {
  for stint in @stints.items() {
    for number in stint.start..stint.end {
      if not @step(number).is_undone { visit(number) }
    }
  }
}

// Whether any stint has more than so many steps before `gvt`.
pub fn History.has_fossils(self, gvt: Stamp, more_than: Size) -> Bool {
  @stints.items().any(stint => {
    stint.start + more_than < stint.end
      and @step(stint.start + more_than).envelope.stamp.is_before(gvt)
  })
}

pub spec fn is_in_order<State: Plain, Message: Plain, Output: Plain>(
  steps: [Step<State, Message, Output>],
) -> Bool {
  every j in 0..steps.size {
    every i in 0..j { steps[i].envelope.stamp.is_before(steps[j].envelope.stamp) }
  }
}

// Returns how many of a stint's steps are final.
inline fn count_final<State: Plain, Message: Plain, Output: Plain>(
  steps: [Step<State, Message, Output>],
  gvt: Stamp,
) -> Size {
  claim if is_in_order(steps) {
    every i, step in steps { (i < result) == step.envelope.stamp.is_before(gvt) }
  }

  steps.partition_point(step => step.envelope.stamp.is_before(gvt))
}

// Forgets the steps before global virtual time. It shows them to `collect` in slices that are each
// in order, and that still have the steps that were undone.
pub inline fn History.collect_fossils(
  edit self,
  gvt: Stamp,
  collect: fn([Step<State, Message, Output>]),
) {
  var kept = 0
  @frontier = Stamp.first()
  for at in 0..@stints.size {
    var start = @stints.items()[at].start, end = @stints.items()[at].end
    while start < end {
      steps = @ring[start & (@ring.size - 1)..].first_items(end - start)
      final = count_final(steps, gvt)
      collect(steps[..final])
      start += final
      if final < steps.size { break }
    }

    while start < end and @step(start).is_undone { start += 1 }
    if start == end { continue }
    while @step(end - 1).is_undone { end -= 1 }
    latest = copy @step(end - 1).envelope.stamp
    if @frontier.is_before(latest) { @frontier = latest }
    @stints.items()[kept] = Stint { start, end }
    kept += 1
  }

  @stints.truncate(kept)
  @oldest = @stints.items().first()?.start else @next
}
