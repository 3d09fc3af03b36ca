import timewarp { Event, Limits, Outbox, Simulation }
import ./marks { count_marks, leave_mark }
import ./reservoir { Reservoir }

// Returns how many times the handler is called for the reservoir's two events.
fn count_broadcasts(locks: Size, cautious: Bool, saved_states: Size = 8, spare: Size = 0) -> Int {
  model = Reservoir { manner: :polite, locks, until: 120 }
  count_marks(size => {
    _ = timewarp.run(
      model.simulation(),
      Limits { threads: 4, buffers: 2 * locks + 2 + spare, saved_states, cautious },
      (edit level, event, edit outbox) => {
        if event.process == 0 { leave_mark(size) }
        model.handle(edit level, event, edit outbox)
      },
      _ => {},
    ) catch _ {
      panic("it can't fail")
    }
  })
}

test "a broadcast to eight times the locks isn't run any more often" {
  cautious = each(false, true)
  expect 2 <= count_broadcasts(800, cautious) <= count_broadcasts(100, cautious)
}

test "7,400 sends with one saved state and one spare buffer are only run a few times" {
  expect 2 <= count_broadcasts(7399, each(false, true), saved_states: 1, spare: 1) <= 6
}

type Message = tick | prepare | announce | notice
data Early {}

// The last of four processes makes an announcement, which has to wait for process 0's ticks.
data Wait {
  ticks: Int where 1 <= it <= 60,
  notices: Int where 17 <= it <= 40,
  is_one_instant: Bool,  // Whether the ticks and the announcement share a time.
  is_disturbed: Bool,    // Whether each tick changes the announcer's state.
  is_greedy: Bool,       // Whether each tick needs all the spare buffers.
  is_prepared: Bool,     // Whether it's sent by an event that cancelback may undo.
  fails_early: Bool,     // Whether it fails in a false state, after sending.
}

fn Wait.handle(self, edit seen: Int, event: Event<Message>, edit outbox: Outbox<Message>) -> Int? {
  match event.message {
    :tick => {
      if @is_disturbed { outbox.send(3, 1, :notice) }
      for _ in 0..Int(@is_greedy) * 5 * @notices { outbox.send(0, 0, :notice) }
    }
    :prepare => for message in [Message.announce, :notice] { outbox.send(3, 0, message) }
    :announce => {
      for i in 0..@notices { outbox.send(i % 4, 1, :notice) }
      if @fails_early and @is_disturbed and not @is_one_instant and seen < @ticks { fail Early {} }
    }
    :notice => seen += 1
  }

  none
}

type Threads = Int where 2 <= it <= 4
type SavedStates = Int where 1 <= it <= 300

test "an event with many sends is only run a few times, however long it waits and whatever for" (
  wait: Wait,
  threads: Threads,
  margin: u8,
  saved_states: SavedStates,
  cautious: Bool,
) {
  var simulation = Simulation<Int, Message>.new([0, 0, 0, 0], 1000, 5 * wait.notices + 1, 1)
  gap = if wait.is_one_instant { 0 } else { 2 }
  for tick in 0..wait.ticks { simulation.schedule(0, tick * gap, :tick) }
  simulation.schedule(3, wait.ticks * gap, if wait.is_prepared { :prepare } else { :announce })
  expected = timewarp.run_sequentially(
    simulation,
    (edit seen, event, edit outbox) => wait.handle(edit seen, event, edit outbox),
    _ => {},
  )

  calls = count_marks(size => {
    run = timewarp.run(
      simulation,
      Limits { threads, buffers: expected.peak_buffers + margin, saved_states, cautious },
      (edit seen, event, edit outbox) => {
        if event.message == :announce { leave_mark(size) }
        wait.handle(edit seen, event, edit outbox)
      },
      _ => {},
    ) catch _ {
      panic("it can't fail")
    }

    expect run.states == expected.states
  })

  expect 1 <= calls <= 6
}

type Errand = idle | prompt | remind | murmur | announce(Int) | notice

// The last of four processes has a crowd of announcements to make, once process 0 has idled its
// hours away. In each hour it also has a murmur, which is undone if it runs ahead.
data Crowd {
  hours: Int where 1 <= it <= 40,
  announcements: Int where 1 <= it <= 24,
  notices: Int where 17 <= it <= 130,  // What the first announcement sends. Each next has one more.
  whispers: Int where 17 <= it <= 130,  // What a murmur sends.
}

fn Crowd.simulation(self) -> Simulation<Int, Errand> {
  var simulation = Simulation<Int, Errand>.new([0, 0, 0, 0], until: 1000, max_sends: 4000)
  for _ in 0..24 { simulation.schedule(0, 0, :idle) }
  for hour in 0..@hours {
    simulation.schedule(0, 10 * hour, :prompt)
    simulation.schedule(0, 10 * hour + 3, :remind)
  }

  for i in 0..@announcements { simulation.schedule(3, 10 * @hours + i, :announce(i)) }
  simulation
}

fn Crowd.handle(self, event: Event<Errand>, edit outbox: Outbox<Errand>) -> Int? {
  match event.message {
    :idle => if event.time < 10 * @hours { outbox.send(0, 1, :idle) }
    :prompt => outbox.send(3, 5, :murmur)
    :remind => outbox.send(3, 1, :notice)
    :murmur => for _ in 0..@whispers { outbox.send(2, 1, :notice) }
    :announce(i) => for _ in 0..@notices + i { outbox.send(2, 1, :notice) }
    :notice => {}
  }

  none
}

// Returns how many times the handler is called for one announcement.
fn Crowd.count_runs(self, watched: Int, buffers: Size) -> Int {
  count_marks(size => {
    _ = timewarp.run(
      @simulation(),
      Limits { threads: 4, buffers, saved_states: 32 },
      (edit _, event, edit outbox) => {
        if event.message == :announce(watched) { leave_mark(size) }
        @handle(event, edit outbox)
      },
      _ => {},
    ) catch _ {
      panic("it can't fail")
    }
  })
}

test "smaller events that keep being undone don't make a crowd of waiting ones run again" {
  crowd = Crowd { hours: 40, announcements: each(16, 20), notices: 100, whispers: 17 }
  expect 1 <= crowd.count_runs(0, 100_000) <= 6
}

test "each of a crowd of events with many sends is only run a few times" (
  crowd: Crowd,
  watched: u8,
  margin: u16,
) {
  expected = timewarp.run_sequentially(
    crowd.simulation(),
    (edit _, event, edit outbox) => crowd.handle(event, edit outbox),
    _ => {},
  )

  for number in [0, watched % crowd.announcements] {
    expect 1 <= crowd.count_runs(number, expected.peak_buffers + margin) <= 6
  }
}
