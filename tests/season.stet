// Barges go round a ring of locks for a season, while other events wait for its end. Each lock
// counts its barges, tolls and closing events.
import splitmix
import timewarp { Event, Outbox, Simulation, Time }

pub type Message = barge | toll | closing | report

pub data Season {
  locks: Size,
  end: Time,
  barges: Size = 1,
  has_tolls: Bool = false,     // Whether each passage leaves a toll, which is due at the end.
  has_closings: Bool = false,  // Whether each lock has an event at the end.
  reports: Size = 0,           // They're evenly spaced, and the last is at the end.
  report_lock: Size = 0,
  effort: Size = 0,  // A million makes a report take some 5 ms.
}

pub fn Season.simulation(self) -> Simulation<Int, Message> {
  var simulation = Simulation<Int, Message>.new(List.filled(@locks, 0), @end + 1, lookahead: 1)
  for barge in 0..@barges { simulation.schedule(barge * @locks / @barges, 0, :barge) }
  for lock in 0..Int(@has_closings) * @locks { simulation.schedule(lock, @end, :closing) }
  for report in 1..=@reports {
    simulation.schedule(@report_lock, report * @end / @reports, :report)
  }

  simulation
}

pub fn Season.handle(
  self,
  edit count: Int,
  event: Event<Message>,
  edit outbox: Outbox<Message>,
) -> Int? {
  if event.message == :report { return @work_out(count) }
  count += 1
  if event.message == :barge {
    outbox.send((event.process + 1) % @locks, 1, :barge)
    if @has_tolls { outbox.send(event.process, @end - event.time, :toll) }
  }

  none
}

// Returns the count, in a way that the compiler can't shorten.
fn Season.work_out(self, count: Int) -> Int {
  var digest = u64(count) + 1
  for _ in 0..@effort { digest = splitmix.mix(digest) }
  if digest == 0 { -1 } else { count }
}
