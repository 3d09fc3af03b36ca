import sim
import timewarp { Event, Limits, Outbox, Simulation }
import ./reservoir { Reservoir }

const mark_size = 64

// A handler is pure, so it can only leave a mark by allocating one of the size that `run` is given.
fn count_marks(run: fn(Size)) -> Int {
  (sim.bytes_allocated(() => run(2 * mark_size)) - sim.bytes_allocated(() => run(mark_size)))
    / mark_size
}

fn leave_mark(size: Size) { _ = List.filled(size, u8(0)) }

// Returns how many times the handler is called for the reservoir's two events.
fn count_broadcasts(locks: Size, cautious: Bool) -> Int {
  model = Reservoir { manner: :polite, locks, until: 120 }
  count_marks(size => {
    _ = timewarp.run(
      model.simulation(),
      Limits { threads: 4, buffers: 2 * locks + 2, saved_states: 8, cautious },
      (edit level, event, edit outbox) => {
        if event.process == 0 { leave_mark(size) }
        model.handle(edit level, event, edit outbox)
      },
      _ => {},
    ) catch _ {
      panic("it can't fail")
    }
  })
}

test "a broadcast to eight times the locks isn't run any more often" {
  cautious = each(false, true)
  expect 2 <= count_broadcasts(800, cautious) <= count_broadcasts(100, cautious)
}

type Message = tick | prepare | announce | notice
data Early {}

// The last of four processes makes an announcement, which has to wait for process 0's ticks.
data Wait {
  ticks: Int where 1 <= it <= 60,
  notices: Int where 17 <= it <= 40,
  is_one_instant: Bool,  // Whether the ticks and the announcement share a time.
  is_disturbed: Bool,    // Whether each tick changes the announcer's state.
  is_greedy: Bool,       // Whether each tick needs all the spare buffers.
  is_prepared: Bool,     // Whether it's sent by an event that cancelback may undo.
  fails_early: Bool,     // Whether it fails in a false state, after sending.
}

fn Wait.handle(self, edit seen: Int, event: Event<Message>, edit outbox: Outbox<Message>) -> Int? {
  match event.message {
    :tick => {
      if @is_disturbed { outbox.send(3, 1, :notice) }
      for _ in 0..Int(@is_greedy) * 5 * @notices { outbox.send(0, 0, :notice) }
    }
    :prepare => for message in [Message.announce, :notice] { outbox.send(3, 0, message) }
    :announce => {
      for i in 0..@notices { outbox.send(i % 4, 1, :notice) }
      if @fails_early and @is_disturbed and not @is_one_instant and seen < @ticks { fail Early {} }
    }
    :notice => seen += 1
  }

  none
}

type Threads = Int where 2 <= it <= 4
type SavedStates = Int where 1 <= it <= 300

test "an event with many sends is only run a few times, however long it waits and whatever for" (
  wait: Wait,
  threads: Threads,
  margin: u8,
  saved_states: SavedStates,
  cautious: Bool,
) {
  var simulation = Simulation<Int, Message>.new([0, 0, 0, 0], 1000, 5 * wait.notices + 1, 1)
  gap = if wait.is_one_instant { 0 } else { 2 }
  for tick in 0..wait.ticks { simulation.schedule(0, tick * gap, :tick) }
  simulation.schedule(3, wait.ticks * gap, if wait.is_prepared { :prepare } else { :announce })
  expected = timewarp.run_sequentially(
    simulation,
    (edit seen, event, edit outbox) => wait.handle(edit seen, event, edit outbox),
    _ => {},
  )

  calls = count_marks(size => {
    run = timewarp.run(
      simulation,
      Limits { threads, buffers: expected.peak_buffers + margin, saved_states, cautious },
      (edit seen, event, edit outbox) => {
        if event.message == :announce { leave_mark(size) }
        wait.handle(edit seen, event, edit outbox)
      },
      _ => {},
    ) catch _ {
      panic("it can't fail")
    }

    expect run.states == expected.states
  })

  expect 1 <= calls <= 6
}
