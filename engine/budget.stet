// Accounts for a run's fixed memory, and shares it out among the workers between rounds. It keeps
// track of three things:
// - *Credit* is the buffers that a sequential run would have free. An event spends one for each
//   message after its first, so the credit alone decides whether there's a shortage.
// - *Room* is how many more messages can exist, whether they're pending, in transit or kept with a
//   saved state. Every send uses some.
// - *Slabs* are the memory itself. They're lent to the workers' calendars, and follow the load.
import ./allowance { Allowance, share_out }
import ./calendar { Calendar, overhead }
import ./crew { Crew }
import ./errors { Shortage }
import ./event { Envelope, Time }
import ./limits { Limits }
import ./mailbag { Mailbag }
import ./partition { Partition }
import ./pool { Shelf, slab_size }
import ./worker { Cancelback, Worker }

pub type Budget<State: Plain, Message: Plain, Output: Plain> {
  limits: Limits,
  pub readonly total_room: Size,
  usual_size: Size,  // A worker's even share of the buffers.
  overhead: Size,    // Of each worker's calendar.
  slab_count: Size,
  spare_slabs: Shelf<Message>,
  needs: List<Int>,             // The room that each worker needs before it sends anything.
  allowances: List<Allowance>,  // Scratch space for sharing them out.
}

// Allocates all the slabs for `count` workers.
pub fn Budget.new(
  limits: Limits,
  count: Size,
  filler: Envelope<Message>,
) -> Budget<State, Message, Output> {
  usual_size = limits.buffers / count
  total_room = limits.buffers + count * limits.saved_states

  // Each worker may have a slab that's only partly used.
  slab_count = (total_room + count * overhead(usual_size)) / slab_size + count
  Budget {
    limits,
    total_room,
    usual_size,
    overhead: overhead(usual_size),
    slab_count,
    spare_slabs: Shelf.full(slab_count, filler),
    needs: List.filled(count, overhead(usual_size)),
    allowances: List.filled(count, Allowance {}),
  }
}

// Returns a calendar for one worker, which could take all of the slabs.
pub fn Budget.new_calendar(
  self,
  process_count: u32,
  filler: Envelope<Message>,
) -> Calendar<Message> {
  Calendar.new(process_count, @usual_size, @slab_count, filler)
}

// Gives the workers slabs for the messages that a leg begins with. All the credit goes to the
// `leader`, which has the first of them.
pub fn Budget.open(
  edit self,
  edit workers: Crew<Worker<State, Message, Output>>,
  partition: Partition,
  waiting: [Envelope<Message>],
  leader: Int,
) {
  for envelope in waiting { @needs[partition.owner(envelope.to)] += 1 }
  @share_slabs(edit workers, none)

  // An event's own buffer is free again once it's been handled, so one is kept out of the credit.
  // That leaves a debt if the waiting messages fill them all, which the first event has to pay off.
  workers.at(leader).allowance.credit = @limits.buffers - 1 - waiting.size
}

// Frees all the slabs. The workers' calendars have to be empty.
pub fn Budget.close(edit self, edit workers: Crew<Worker<State, Message, Output>>) {
  workers.each((edit worker) => worker.pending.shrink_to(0, edit @spare_slabs))
  @spare_slabs = Shelf.empty(0)
}

// Counts the messages that each worker holds or is about to be given, and returns how much room is
// free. The result's type checks, in every round, that no more exist than there's room for.
pub inline fn Budget.take_stock(
  edit self,
  workers: Crew<Worker<State, Message, Output>>,
  in_transit: [Mailbag<Message>],
) -> Size {
  var free = @total_room
  for number in 0..workers.size {
    held = workers.at(number).messages_held() + in_transit.sum(bag => bag.messages_for(number).size)
    @needs[number] = held + @overhead
    free -= held
  }

  free
}

// A send uses up some room, which is backed both by the sender's slabs and by what's free in all.
// So mail always fits. A debt stays with the worker that has it.
pub fn Budget.share(
  edit self,
  edit workers: Crew<Worker<State, Message, Output>>,
  leader: Int,
  free: Size,
) {
  fair_room = free / workers.size
  if @is_short_of_slabs(workers, min(fair_room / 2, @limits.saved_states)) {
    @share_slabs(edit workers, none)
  }

  for number in 0..workers.size {
    credit = workers.at(number).allowance.credit
    @allowances[number] = Allowance { credit, room: @room_of(workers, number) }
  }

  share_out(edit @allowances, leader, free)
  for number, allowance in @allowances { workers.at(number).allowance = allowance }
}

// Once no speculation is using credit, what's left is exactly what a sequential run has free at the
// event at GVT, which sends `sends` messages. So a shortage is never the fault of speculation.
pub fn Budget.find_shortage(
  self,
  workers: Crew<Worker<State, Message, Output>>,
  time: Time,
  sends: Size,
) -> Shortage? {
  missing = sends - 1 - workers.sum(worker => worker.allowance.credit)
  if missing <= 0 or workers.sum(worker => worker.speculation.growth) != 0 { return none }
  Shortage { time, needed: @limits.buffers + missing, buffers: @limits.buffers }
}

// Makes room for the event at GVT, which sends `sends` messages, or returns the cancelback that's
// needed first. That may take several rounds, but nothing is handled meanwhile.
pub fn Budget.unblock(
  edit self,
  edit workers: Crew<Worker<State, Message, Output>>,
  leader: Int,
  sends: Size,
  free: Size,
) -> Cancelback? {
  credit = workers.sum(worker => worker.allowance.credit)
  workers.each((edit worker) => worker.allowance = Allowance {})
  if @is_short_of_slabs(workers, 0) or @room_of(workers, leader) < min(sends, free) {
    @share_slabs(edit workers, leader)
  }

  workers.at(leader).allowance = Allowance { credit, room: min(@room_of(workers, leader), free) }
  if sends - 1 > credit { return :half_of_growth }
  if sends > free or not workers.at(leader).can_record(sends) { :half } else { none }
}

// Finds a worker room for `wanted` more messages, or as near to that as it can, and returns the
// room that it then has. Nothing may be in transit.
pub fn Budget.find_room(
  edit self,
  edit workers: Crew<Worker<State, Message, Output>>,
  number: Int,
  wanted: Int,
) -> Int {
  _ = @take_stock(workers, [])

  // Sharing slabs takes time for each spare buffer, so it's only done if it's needed.
  if @room_of(workers, number) < wanted { @share_slabs(edit workers, number) }
  @room_of(workers, number)
}

// The room that a worker's slabs have beyond its needs.
pub inline fn Budget.room_of(
  self,
  workers: Crew<Worker<State, Message, Output>>,
  number: Int,
) -> Int {
  workers.at(number).pending.slab_count() * slab_size - @needs[number]
}

inline fn Budget.is_short_of_slabs(
  self,
  workers: Crew<Worker<State, Message, Output>>,
  room: Int,
) -> Bool {
  for number in 0..workers.size {
    if @room_of(workers, number) < room { return true }
  }

  false
}

// Gives each worker the slabs that it needs. The rest go to `favorite`, or else are shared evenly.
fn Budget.share_slabs(
  edit self,
  edit workers: Crew<Worker<State, Message, Output>>,
  favorite: Int?,
) {
  extra = @slab_count - @needs.sum(need => need.ceil_div(slab_size))

  // The first pass only takes slabs back, so that the second has them to give.
  for is_giving in [false, true] {
    for number, need in @needs {
      share = match favorite {
        some(chosen) => if number == chosen { extra } else { 0 }
        none => extra / workers.size
      }

      slabs = need.ceil_div(slab_size) + share
      edit pending = workers.at(number).pending
      pending.shrink_to(slabs, edit @spare_slabs)
      while is_giving and pending.slab_count() < slabs {
        pending.add(@spare_slabs.pop() else panic("there are slabs for all the buffers"))
      }
    }
  }
}
