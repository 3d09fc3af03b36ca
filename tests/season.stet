// Barges go round a ring of locks for a season, while other events wait for its end. Each lock
// counts the events that it has handled.
import splitmix
import timewarp { Event, Outbox, Simulation }

// Barges and reports have numbers, and a toll has the leg on which it was sent.
pub type Message = barge(Int) | toll(Int) | closing | report(Int) | notice

// What a report finds at its lock.
pub data Report { number: Int, count: Int }

pub data Season {
  locks: Size,
  legs: Size,                             // How long it is.
  leg_bits: Int where 0 <= it <= 40 = 0,  // A leg takes 2 to this power.
  barges: Size = 1,
  // How many locks further on a barge goes. With 0, the lookahead is the whole season.
  stride: Size = 1,
  has_tolls: Bool = false,       // Whether the first barge sends one for the end on each leg.
  has_closings: Bool = false,    // Whether each lock has an event at the end.
  reports: Size = 0,             // They're numbered back from the end, where report 0 is.
  spacing: Size = 0,             // The legs between them.
  report_lock: Size = 0,         // Where report 0 is.
  report_stride: Size = 0,       // How many locks further on each of the others is.
  counts_reports: Bool = false,  // Whether a report adds to the count, or only reads it.
  notices: Size = 0,             // What each report sends.
  effort: Size = 0,              // A million makes a report take some 5 ms.
}

pub fn Season.simulation(self) -> Simulation<Int, Message> {
  until = (@legs + 1) << @leg_bits
  lookahead = if @stride == 0 { until } else { 1 << @leg_bits }
  var simulation = Simulation<Int, Message>.new(List.filled(@locks, 0), until, lookahead: lookahead)
  for i in 0..@barges { simulation.schedule(i * @locks / @barges, 0, :barge(i)) }
  for lock in 0..Int(@has_closings) * @locks { simulation.schedule(lock, @end(), :closing) }
  for i in 0..@reports {
    lock = (@report_lock + i * @report_stride) % @locks
    simulation.schedule(lock, (@legs - i * @spacing) << @leg_bits, :report(i))
  }

  simulation
}

fn Season.end(self) -> Int { @legs << @leg_bits }

pub fn Season.handle(
  self,
  edit count: Int,
  event: Event<Message>,
  edit outbox: Outbox<Message>,
) -> Report? {
  if @counts_reports or event.message is not :report(_) { count += 1 }
  match event.message {
    :barge(number) => {
      outbox.send((event.process + @stride) % @locks, 1 << @leg_bits, event.message)
      if @has_tolls and number == 0 {
        outbox.send(event.process, @end() - event.time, :toll(event.time >> @leg_bits))
      }
    }
    :report(number) => {
      for _ in 0..@notices { outbox.send(event.process, 0, :notice) }
      return Report { number, count: @work_out(count) }
    }
    :toll(_) | :closing | :notice => {}
  }

  none
}

// Returns the count, in a way that the compiler can't shorten.
fn Season.work_out(self, count: Int) -> Int {
  var digest = u64(count) + 1
  for _ in 0..@effort { digest = splitmix.mix(digest) }
  if digest == 0 { -1 } else { count }
}
