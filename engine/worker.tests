import ./queue { Page }

type DigitWorker = Worker<Int, Int, Int>

data Unlucky {}

// Appends the message to the state as a digit, and passes the digit to the next process 10 ticks
// later. So a state shows what a process has seen, and in what order.
fn append_digit(edit state: Int, event: Event<Int>, edit outbox: Outbox<Int>) -> Int? {
  state = state * 10 + event.message
  if state == 13 { fail Unlucky {} }
  if event.process < 2 { outbox.send(event.process + 1, 10, event.message) }
  state
}

fn digit(time: Int, message: Int) -> Envelope<Int> {
  Envelope { stamp: Stamp { time, depth: 0, origin: 0, serial: 0 }, to: 0, message }
}

// Returns a worker that has processes 0 and 1. Another has 2 and 3.
fn new_worker() -> DigitWorker {
  var pending = Queue<Int>.new(1, 16)
  var spare = List.filled(1, Page.new(digit(0, 0)))
  pending.grow_to(64, edit spare)
  model = Simulation<Int, Int>.new([0, 0, 0, 0], 100)
  partition = Partition { processes: 4, workers: 2 }
  var worker = DigitWorker.new(model, partition, 0, 16, pending, digit(0, 0))
  worker.credit = 32
  worker
}

fn deliver(edit worker: DigitWorker, messages: [Envelope<Int>], withdrawn: [Envelope<Int>] = []) {
  var bag = Mailbag<Int>.new(8, 2, digit(0, 0).label())
  for each in messages { bag.post(0, each) }
  for each in withdrawn { bag.post_anti_message(0, each.label()) }
  worker.receive([bag])
  worker.speculate(16, append_digit)
}

fn describe_mail(worker: DigitWorker) -> List<Text> {
  var letters = List<Text>()
  worker.outgoing.each_for(1, contents => match contents {
    :message(envelope) => letters.push("+{envelope.stamp.time}")
    :anti_message(label) => letters.push("-{label.stamp.time}")
  })

  letters
}

test "a straggler rolls back its process and those that it sent to, and withdraws their mail" {
  var worker = new_worker()
  deliver(edit worker, [digit(1, 1), digit(5, 5)])
  expect worker.states() == [15, 15]
  deliver(edit worker, [digit(2, 2)])
  expect worker.states() == [125, 125]
  expect describe_mail(worker) == ["+21", "+25", "-25", "+22", "+25"]
  expect worker.tally == Tally { handled: 8, undone: 2, anti_messages: 2 }
}

test "an anti-message undoes its twin, even once that's been handled" {
  var worker = new_worker()
  deliver(edit worker, [digit(1, 1), digit(2, 2), digit(5, 5)])
  deliver(edit worker, [digit(7, 7)], [digit(2, 2), digit(7, 7)])
  expect worker.states() == [15, 15] and worker.buffers_held() == 4
}

test "a failure waits, and is forgotten when a straggler averts it" {
  var worker = new_worker()
  deliver(edit worker, [digit(1, 1), digit(3, 3)])
  expect worker.states() == [1, 0] and worker.earliest() == digit(3, 3).label()
  deliver(edit worker, [digit(2, 2)])
  expect worker.states() == [123, 123]
}

test "a worker stops at an event that it has no credit for" {
  var worker = new_worker()
  worker.credit = 1
  deliver(edit worker, [digit(1, 1), digit(2, 2)])
  expect worker.states() == [1, 0] and worker.credit == 0
}

test "mail that hasn't been delivered counts as unfinished" {
  var worker = new_worker()
  deliver(edit worker, [digit(1, 1)])
  expect worker.pending.size == 0 and worker.earliest()?.stamp.time == 21
}
