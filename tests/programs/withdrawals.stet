// A rollback that withdraws 100,000 messages has to take time in proportion to them.
import cores
import timewarp { Event, Limits, Outbox, Simulation }

const notices = 100_000
const ticks = 100

// Withdrawing a message should cost about as much as sending it. This leaves room for noise.
const max_slowdown = 15

type Message = tick(Int) | straggler | announce(first: Int) | notice
type Timing = together | rising | falling | scattered

// Lock 0 counts down, and then may roll back locks 2 and 3, which are on the other thread. They've
// taken turns to send notices.
data Model { to: Int, per_event: Size, timing: Timing, has_stragglers: Bool = true }

fn Model.delay(self, notice: Int) -> Int {
  1000 + match @timing {
    :together => 0
    :rising => notice
    :falling => notices - notice
    :scattered => notice * 7919 % 1000
  }
}

fn Model.handle(self, edit seen: Int, event: Event<Message>, edit outbox: Outbox<Message>) -> Int? {
  seen += 1
  match event.message {
    :tick(0) => if @has_stragglers {
      for to in [2, 3] { outbox.send(to, 1, :straggler) }
    }
    :tick(left) => outbox.send(0, 1, :tick(left - 1))
    :announce(first) => for notice in first..first + @per_event {
      outbox.send(@to, @delay(notice), :notice)
    }
    :straggler | :notice => {}
  }

  none
}

fn Model.time(self) -> Duration {
  var simulation = Simulation<Int, Message>.new([0, 0, 0, 0], Int.max_value(), @per_event)
  simulation.schedule(0, 0, :tick(ticks))
  turns = notices / @per_event
  for turn in 0..turns {
    simulation.schedule(2 + turn % 2, ticks + 2, :announce(turn * @per_event))
  }

  start = Clock.monotonic()
  run = timewarp.run(
    simulation,
    Limits { threads: 2, buffers: 5 * notices, saved_states: 2 * notices },
    (edit seen, event, edit outbox) => @handle(edit seen, event, edit outbox),
    _ => {},
  )

  took = Clock.monotonic() - start
  counts = run.statistics
  if counts.events != ticks + 1 + turns + notices + 2 * Int(@has_stragglers) {
    panic("events were lost or repeated")
  }

  if @has_stragglers and counts.anti_messages < notices { panic("the notices weren't withdrawn") }
  took
}

fn Model.best_time(self) -> Duration { min(@time(), min(@time(), @time())) }

fn Model.is_quick(self) -> Bool {
  (took, usual) = (@best_time(), Model { ..self, has_stragglers: false }.best_time())
  Console.print("{self}: {took.ms()} ms, or {usual.ms()} ms with no stragglers")
  took <= usual * max_slowdown
}

fn main() -> u8 {
  cores.at_most(1)  // So the times don't depend on how many cores are free.
  var slow = 0
  for to in [1, 3] {
    for per_event in [notices / 2, 2] {
      for timing in Timing.all { slow += Int(not Model { to, per_event, timing }.is_quick()) }
    }
  }

  Console.print("{slow} runs were too slow.")
  if slow == 0 { 0 } else { 1 }
}
