import ./layout { Extent }

type DigitWorker = Worker<Int, Int, Int>

data Unlucky {}

fn Worker.states(self) -> List<State> { @processes.items().map(process => process.state) }

const halves = Partition.new(4, 2)

// Appends the message to the state as a digit, and passes the digit to the next process 10 ticks
// later. So a state shows what a process has seen, and in what order. A 9 is passed on twice.
fn append_digit(edit state: Int, event: Event<Int>, edit outbox: Outbox<Int>) -> Int? {
  state = state * 10 + event.message
  if state == 13 { fail Unlucky {} }
  if event.process < 2 { outbox.send(event.process + 1, 10, event.message) }
  if event.process == 0 and event.message == 9 { outbox.send(2, 50, 9) }
  state
}

fn digit(time: Int, message: Int) -> Envelope<Int> {
  Envelope { stamp: Stamp.at(time), to: 0, message }
}

fn new_model() -> Simulation<Int, Int> { Simulation<Int, Int>.new([0, 0, 0, 0], 100) }

// Returns a worker that has processes 0 and 1. Another has 2 and 3.
fn new_worker() -> DigitWorker {
  var pending = Calendar<Int>.new(4, 64, 0, digit(0, 0))
  pending.make_room(64, digit(0, 0))
  var worker = DigitWorker.new(new_model(), halves, 0, 32, pending, digit(0, 0))
  worker.allowance = Allowance { credit: 32, room: 32 }
  worker
}

// GVT stays at 0, so nothing becomes final.
fn orders() -> Orders {
  extent = Extent { first_time: 0, last_time: 0, depth: 0, origin: 0, serial: 0 }
  Orders { gvt: Stamp.first(), end: Stamp.last(), layout: Layout.new(extent, 2 * 32) }
}

// Runs a round in which these arrive.
fn deliver(edit worker: DigitWorker, messages: [Envelope<Int>], withdrawn: [Envelope<Int>] = []) {
  var bag = Mailbag<Int>.new(8, 8, 2, digit(0, 0))
  for each in withdrawn { bag.post_anti_message(each.label()) }
  bag.sort_anti_messages(halves)
  for each in messages {
    worker.pending.insert(each)
    worker.make_way_for(each.label())
  }

  worker.receive([bag])
  worker.speculate(Stamp.first(), Stamp.last(), halves, append_digit)
  worker.collect_fossils(Stamp.first(), orders().layout)
  worker.find_floor(Stamp.last())
}

// Takes the worker's mail, with the anti-messages first.
fn take_mail(edit worker: DigitWorker) -> List<Text> {
  letters = worker.outgoing.anti_messages().map(label => "-{label.stamp.time}")
    + worker.outgoing.messages_for(1).map(envelope => "+{envelope.stamp.time}")
  worker.outgoing.clear()
  letters
}

test "a straggler rolls back its process and those that it sent to, and withdraws their mail" {
  var worker = new_worker()
  deliver(edit worker, [digit(1, 1), digit(5, 5)])
  expect worker.states() == [15, 15] and take_mail(edit worker) == ["+21", "+25"]
  deliver(edit worker, [digit(2, 2)])
  expect worker.states() == [125, 125] and take_mail(edit worker) == ["-25", "+22", "+25"]
  expect worker.tally == Tally { handled: 8, undone: 2, anti_messages: 2, stragglers: 2 }
}

test "an anti-message undoes its twin, even once that's been handled" {
  var worker = new_worker()
  deliver(edit worker, [digit(1, 1), digit(2, 2), digit(5, 5)])
  _ = take_mail(edit worker)
  deliver(edit worker, [digit(7, 7)], [digit(2, 2), digit(7, 7)])
  expect worker.states() == [15, 15] and worker.messages_held() == 4
}

test "a dropped message only counts once its sender is final" {
  var worker = new_worker()
  deliver(edit worker, [digit(60, 9), digit(70, 9)])
  expect worker.earliest_dropped == none_dropped
  deliver(edit worker, [], [digit(60, 9)])
  worker.collect_fossils(Stamp.last(), orders().layout)
  expect worker.earliest_dropped == 120
}

test "a failure waits, and is forgotten when a straggler averts it" {
  var worker = new_worker()
  deliver(edit worker, [digit(1, 1), digit(3, 3)])
  expect worker.states() == [1, 0] and worker.floor == digit(3, 3).stamp
  deliver(edit worker, [digit(2, 2)])
  expect worker.states() == [123, 123]
}

test "a worker stops at an event that it has no room for" {
  var worker = new_worker()
  worker.allowance.room = 1
  deliver(edit worker, [digit(1, 1), digit(2, 2)])
  expect worker.states() == [1, 0] and worker.allowance.room == 0
}

test "only an event that adds to the number of messages needs credit" {
  var worker = new_worker()
  worker.allowance.credit = 1
  deliver(edit worker, [digit(1, 9), digit(2, 2), digit(3, 9)])
  expect worker.states() == [92, 0] and worker.allowance.credit == 0
}

test "cancelback returns the furthest-future messages to their senders" {
  var worker = new_worker()
  deliver(edit worker, [digit(1, 9), digit(2, 2), digit(3, 9)])
  expect worker.states() == [929, 929] and worker.allowance.credit == 30
  worker.run_round(Orders { ..orders(), cancelback: :half_of_growth }, halves, [], append_digit)
  expect worker.states() == [92, 92] and worker.allowance.credit == 31
  expect take_mail(edit worker) == ["-23", "-53"]
  worker.run_round(Orders { ..orders(), cancelback: :half }, halves, [], append_digit)
  expect worker.states() == [92, 0] and take_mail(edit worker) == ["-21", "-22"]
}

test "mail that hasn't been delivered counts as unfinished" {
  var worker = new_worker()
  deliver(edit worker, [digit(1, 1)])
  expect worker.pending.size == 0 and worker.outgoing.earliest.time == 21
}
