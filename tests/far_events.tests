// An event that's due far ahead mustn't be run again and again, whatever throws its work away: a
// straggler, a lack of room, a failure in a false state, or processes that move between threads.
import timewarp { Event, Limits, Outbox, Simulation }
import ./marks { count_marks, leave_mark }

type Message = barge(Int) | report(Int) | toll(Int) | notice
data Early {}

data Traffic {
  locks: Int where 2 <= it <= 16,
  barges: Int where 1 <= it <= 4,
  legs: Int where 500 <= it <= 1500,  // How long the season is.
  leg_bits: Int where 0 <= it <= 40,  // A leg takes 2 to this power.
  // How many locks further on a barge goes. With 0, the lookahead is the whole season.
  stride: Int where 0 <= it <= 3,
  reports: Int where 1 <= it <= 100,
  spacing: Int where 0 <= it <= 4,  // The legs between reports, of which the last is at the end.
  notices: Int where 0 <= it <= 3,  // What each report sends.
  has_tolls: Bool,                  // Whether the first barge sends one for the end on each leg.
  is_strict: Bool,                  // Whether a report fails in a false state.
}

fn Traffic.simulation(self) -> Simulation<Int, Message> {
  until = (@legs + 1) << @leg_bits
  lookahead = if @stride == 0 { until } else { 1 << @leg_bits }
  var simulation = Simulation<Int, Message>.new(List.filled(@locks, 0), until, lookahead: lookahead)
  for i in 0..@barges { simulation.schedule(i * @locks / @barges, 0, :barge(i)) }
  for i in 0..@reports {
    simulation.schedule(i % @locks, (@legs - i * @spacing) << @leg_bits, :report(i))
  }

  simulation
}

// A report's output is its number and its lock's count.
fn Traffic.handle(
  self,
  edit count: Int,
  event: Event<Message>,
  edit outbox: Outbox<Message>,
) -> (Int, Int)? {
  count += 1
  match event.message {
    :barge(number) => {
      outbox.send((event.process + @stride) % @locks, 1 << @leg_bits, event.message)
      if @has_tolls and number == 0 {
        delay = (@legs << @leg_bits) - event.time
        outbox.send(event.process, delay, :toll(event.time >> @leg_bits))
      }
    }
    :report(number) => {
      for _ in 0..@notices { outbox.send(event.process, 0, :notice) }
      return (number, count)
    }
    :toll(_) | :notice => {}
  }

  none
}

// Checks a run against a sequential one, and returns how many times `watched` is run. The buffers
// in `limits` are those beyond the sequential run's.
fn Traffic.count_runs(self, watched: Message, limits: Limits) -> Int {
  var true_outputs = List<(Int, Int)>()
  expected = timewarp.run_sequentially(
    @simulation(),
    (edit count, event, edit outbox) => @handle(edit count, event, edit outbox),
    output => true_outputs.push(output),
  )

  count_marks(size => {
    var outputs = List<(Int, Int)>()
    run = timewarp.run(
      @simulation(),
      Limits { ..limits, buffers: expected.peak_buffers + limits.buffers },
      (edit count, event, edit outbox) => {
        if event.message == watched { leave_mark(size) }
        output = @handle(edit count, event, edit outbox)
        if @is_strict and output is some(found) and not true_outputs.has(found) { fail Early {} }
        output
      },
      output => outputs.push(output),
    ) catch _ {
      panic("it can't fail")
    }

    expect run.states == expected.states and outputs == true_outputs
  })
}

// This doesn't grow with the season, which has hundreds of laps.
const max_runs = 20

type Threads = Int where 2 <= it <= 5
type StateBits = Int where 0 <= it <= 12

test "an event that's due far ahead is only run a few times, however many others are" (
  traffic: Traffic,
  threads: Threads,
  margin: u8,
  state_bits: StateBits,
  cautious: Bool,
  number: u8,
) {
  set_time_limit(120s)
  limits = Limits { threads, buffers: margin, saved_states: 1 << state_bits, cautious }
  for report in [0, number % traffic.reports] {
    expect 1 <= traffic.count_runs(:report(report), limits) <= max_runs
  }

  if traffic.has_tolls {
    expect 1 <= traffic.count_runs(:toll(number), limits) <= max_runs
  }
}

test "a cautious run with a long lookahead doesn't keep trying a report that has no room" {
  traffic = Traffic {
    locks: 2,
    barges: 1,
    legs: 500,
    leg_bits: 0,
    stride: 0,
    reports: 2,
    spacing: 1,
    notices: 2,
    has_tolls: false,
    is_strict: false,
  }

  limits = Limits { threads: 2, buffers: 0, saved_states: 1, cautious: true }
  expect 1 <= traffic.count_runs(:report(1), limits) <= max_runs
}
