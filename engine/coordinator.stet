// Runs the workers in rounds. Within a round they share nothing that changes, so they need no
// locks. Between rounds, this finds global virtual time (GVT), releases what's before it, shares
// out the free buffers and hands over the mail.
import sorted
import ./crew { Crew }
import ./event { Envelope, Event, Label, Stamp, Time, earlier }
import ./history { Capacity, label_capacity }
import ./mailbag { Mailbag }
import ./partition { Partition, WorkerCount }
import ./queue { Page, Queue, page_size }
import ./sequential { Shortage }
import ./simulation { Outbox, Simulation }
import ./stack { Stack }
import ./throttle { Throttle }
import ./worker { Worker }

// A queue numbers its slots with a u32.
pub type BufferCount = Int where 0 <= it <= 4_000_000_000

pub data Limits {
  threads: WorkerCount,
  // How many messages can exist at once, on all threads together. The run finishes if this is at
  // least a sequential run's `peak_buffers`, and runs faster with a few thousand more per thread.
  buffers: BufferCount,
  // How many events each thread can have handled that aren't final yet.
  saved_states: Capacity = 1024,
}

pub data Statistics {
  events: Int = 0,       // Those that became final.
  rolled_back: Int = 0,  // Those that were handled and then undone.
  anti_messages: Int = 0,
  cancelbacks: Int = 0,  // The times that messages were returned to make room.
  rounds: Int = 0,
}

pub data Run<State: Plain> { states: List<State>, statistics: Statistics }

type Coordinator<State: Plain, Message: Plain, Output: Plain> {
  limits: Limits,
  partition: Partition,
  max_credit: Int,
  throttle: Throttle,
  workers: Crew<Worker<State, Message, Output>>,
  in_transit: List<Mailbag<Message>>,  // From each worker, while they're being delivered.
  spare_pages: List<Page<Message>>,
  rooms: List<Int>,       // Scratch space for sharing out pages.
  senders: Stack<Stamp>,  // Scratch space for cancelback.
  statistics: Statistics = Statistics {},
}

pub fn run<State: Plain, Message: Plain, Output: Plain, E>(
  model: Simulation<State, Message>,
  limits: Limits,
  handle: pure fn(edit State, Event<Message>, edit Outbox<Message>) -> Output? fails E,
  release: fn(Output) fails E,
) -> Run<State> fails Shortage | E {
  if model.starts.size > limits.buffers {
    fail Shortage { time: 0, needed: model.starts.size, buffers: limits.buffers }
  }

  // With one worker nothing can arrive in the past, so there's no need to be able to roll back.
  if limits.threads == 1 or model.states.size == 1 {
    finished = sequential.run_within(model, limits.buffers, handle, release)
    return Run { states: finished.states, statistics: Statistics { events: finished.events } }
  }

  filler = model.starts.first() else return Run { states: model.states, statistics: Statistics {} }
  var coordinator = Coordinator<State, Message, Output>.new(model, limits, filler)
  coordinator.run_rounds(handle, release)
  coordinator.summary()
}

// Allocates all the memory that the run will use.
fn Coordinator.new(
  model: Simulation<State, Message>,
  limits: Limits,
  filler: Envelope<Message>,
) -> Coordinator<State, Message, Output> {
  count = min(limits.threads, model.states.size)
  partition = Partition { processes: model.states.size, workers: count }

  // Each worker may have a page that's only partly used.
  page_count = limits.buffers / page_size + count
  workers = Crew.new(count, number => {
    pending = Queue<Message>.new(page_count, limits.buffers / count)
    Worker<State, Message, Output>.new(
      model, partition, number, limits.saved_states, pending, filler,
    )
  })

  var coordinator = Coordinator {
    limits,
    partition,
    max_credit: label_capacity(limits.saved_states, model.max_sends),
    throttle: Throttle.new(limits.saved_states),
    in_transit: List.filled(count, workers.at(0).outgoing),
    workers,
    spare_pages: List.filled(page_count, Page.new(filler)),
    rooms: List.filled(count, 0),
    senders: Stack.new(count * limits.saved_states, filler.stamp),
  }

  for envelope in model.starts {
    edit pending = coordinator.workers.at(partition.owner(envelope.to)).pending
    pending.grow_to(pending.size + 1, edit coordinator.spare_pages)
    pending.insert(envelope)
  }

  coordinator
}

fn Coordinator.run_rounds<State: Plain, Message: Plain, Output: Plain, E>(
  edit self,
  handle: pure fn(edit State, Event<Message>, edit Outbox<Message>) -> Output? fails E,
  release: fn(Output) fails E,
) fails Shortage | E {
  var previous: Stamp? = none
  while @earliest() is some(gvt) {
    @commit(gvt.stamp, release)

    // The *leader* has the earliest event. That can't be undone, so only a failure or a lack of
    // memory keeps GVT where it was.
    leader = @partition.owner(gvt.to)
    if previous == gvt.stamp {
      sends = @workers.at(leader).rehearse(handle)
      @unblock(leader, gvt.stamp, sends)
    } else {
      if @workers.at(leader).is_starved and @is_crowded() { @cancel_back() }
      @share_credit(leader)
    }

    previous = gvt.stamp
    @hand_over_mail()
    @share_pages()
    @workers.each_in_parallel((edit worker) => {
      worker.receive(@in_transit)
      worker.speculate(@throttle.reach, handle)
    })

    handled = @workers.sum(worker => worker.tally.handled)
    @throttle.update(handled, @workers.sum(worker => worker.tally.undone))
    @statistics.rounds += 1
  }

  @commit(Stamp.last(), release)
}

// Returns GVT, or none if nothing is left to do. Nothing can roll back to before it.
fn Coordinator.earliest(self) -> Label? {
  var found: Label? = none
  for number in 0..@workers.size { found = earlier(found, @workers.at(number).earliest()) }
  found
}

// Collects the fossils before `gvt`, and merges the workers' output from them.
fn Coordinator.commit<State: Plain, Message: Plain, Output: Plain, E>(
  edit self,
  gvt: Stamp,
  release: fn(Output) fails E,
) fails E {
  @workers.each_in_parallel((edit worker) => worker.history.collect_fossils(gvt))
  loop {
    var first = 0, first_stamp = gvt
    for number in 0..@workers.size {
      if @workers.at(number).history.next_final() is some(stamp) and stamp.is_before(first_stamp) {
        (first, first_stamp) = (number, stamp)
      }
    }

    output = @workers.at(first).history.take_final() else return
    release(output)
  }
}

// The result's type checks, in every round, that no more messages exist than there are buffers.
fn Coordinator.free_buffers(self) -> Size {
  @limits.buffers - @workers.sum(worker => worker.buffers_held() + worker.outgoing.message_count)
}

// The messages whose senders aren't final, and so could take them back.
fn Coordinator.returnable_messages(self) -> Int { @workers.sum(each => each.history.send_count) }

// Whether speculation has nearly all the buffers that the leader could be using. Without an early
// cancelback, it would creep along on the few that its own fossils free.
fn Coordinator.is_crowded(self) -> Bool { @free_buffers() * 8 < @returnable_messages() }

// Returns the furthest-future messages to their senders, which are the later half of the events
// that could take any back. Those on another worker free their buffers in the next round.
fn Coordinator.cancel_back(edit self) {
  require @returnable_messages() > 0

  @senders.truncate(0)
  for number in 0..@workers.size {
    for step in @workers.at(number).history.log() {
      if step.is_sender() { @senders.push(step.envelope.stamp) }
    }
  }

  sorted.sort_unstable(edit @senders.items(), (a, b) => a.is_before(b))
  median = copy @senders.items()[@senders.size / 2]
  @workers.each((edit worker) => worker.take_back_messages(median))
  @statistics.cancelbacks += 1
}

// Makes room for the event at GVT, which sends `sends` messages.
//
// It may take several rounds, but nobody else gets credit meanwhile, so each leaves fewer messages
// that could be returned. With none of those and no mail, the messages that exist are exactly those
// of a sequential run at this event. So a shortage is never the fault of speculation.
fn Coordinator.unblock(edit self, leader: Int, gvt: Stamp, sends: Size) fails Shortage {
  if not @workers.at(leader).history.has_room(sends) {
    @workers.at(leader).roll_back_all()
    @workers.at(leader).history.collect_fossils(gvt)
  }

  missing = sends - @free_buffers()
  if missing > 0 and @returnable_messages() > 0 {
    @cancel_back()
  } else if missing > 0 and @workers.sum(worker => worker.outgoing.size()) == 0 {
    fail Shortage { time: gvt.time, needed: @limits.buffers + missing, buffers: @limits.buffers }
  }

  @workers.each((edit worker) => worker.credit = 0)
  @workers.at(leader).credit = min(@free_buffers(), @max_credit)
}

// A send uses up one credit, and each credit is backed by a free buffer. So mail always fits.
fn Coordinator.share_credit(edit self, leader: Int) {
  free = @free_buffers()
  share = free / @workers.size
  @workers.each((edit worker) => worker.credit = min(share, @max_credit))
  @workers.at(leader).credit = min(share + free % @workers.size, @max_credit)
}

// Gives each worker room for what it holds, its mail and its credit. Pages are only taken back when
// the spare ones run out.
fn Coordinator.share_pages(edit self) {
  var wanted = 0
  for number in 0..@workers.size {
    worker = @workers.at(number)
    arriving = @in_transit.sum(bag => bag.messages_for(number))
    @rooms[number] = worker.buffers_held() + arriving + worker.credit
    wanted += max(@rooms[number].ceil_div(page_size) - worker.pending.page_count(), 0)
  }

  if wanted > @spare_pages.size {
    for number, room in @rooms {
      @workers.at(number).pending.shrink_to(room, edit @spare_pages)
    }
  }

  for number, room in @rooms { @workers.at(number).pending.grow_to(room, edit @spare_pages) }
}

fn Coordinator.hand_over_mail(edit self) {
  for number in 0..@workers.size {
    @in_transit[number].clear()
    swap(edit @in_transit[number], edit @workers.at(number).outgoing)
  }
}

fn Coordinator.summary(self) -> Run<State> {
  var statistics = @statistics, states = List<State>()
  for number in 0..@workers.size {
    worker = @workers.at(number)
    states.append(worker.states())
    statistics.events += worker.tally.handled - worker.tally.undone
    statistics.rolled_back += worker.tally.undone
    statistics.anti_messages += worker.tally.anti_messages
  }

  Run { states, statistics }
}
