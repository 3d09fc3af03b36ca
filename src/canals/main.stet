// A demo of the timewarp package. It runs a continent's canals sequentially and then on threads,
// and checks that the two runs agree.
import cli
import cores
import splitmix
import timewarp { BufferCount, Capacity, Limits, Simulation, Statistics, WorkerCount }
import ./network { LockCount, Network, market_name }
import ./traffic { Delivery, Lock, Message, day, hour }

// With this many spare buffers for each thread, speculation is seldom short of them.
const roomy_margin = 4096

type Days = Int where 0 <= it <= 1_000_000
type Hours = Int where it >= 1

// Simulates the barges on a continent's canals, sequentially and on threads, and compares the runs.
data Options {
  locks: LockCount = 4096,        // how many locks there are
  days: Days = 10,                // how long to simulate
  seed: Int = 1,                  // picks the continent and its cargo
  threads: WorkerCount?,          // by default, one for each core
  buffers: BufferCount?,          // by default, the sequential run's and 4096 for each thread
  saved_states: Capacity = 1024,  // for each thread
  cautious: Bool,                 // only run as far ahead as the lookahead makes safe
  pause_hours: Hours?,            // pause the second run this often
  grow: Bool,                     // carry on from a shortage, with twice the buffers that it needed
  log: Bool,                      // print each delivery as it becomes final
}

Options is cli.Cli

// Sums up a run's deliveries in fixed memory. The checksum depends on their order too.
data Ledger { deliveries: Int = 0, tonnes: Int = 0, checksum: u64 = 0 }

fn Ledger.add(edit self, delivery: Delivery) {
  barge = delivery.barge
  @deliveries += 1
  @tonnes += barge.tonnes
  for n in [delivery.time, barge.sailed, Int(barge.home), Int(barge.market), Int(barge.tonnes)] {
    @checksum = splitmix.mix(@checksum +% u64(n))
  }
}

fn main() -> u8 {
  options = cli.read<Options>("canals") catch e { return cli.report(e) }
  is_match = compare_runs(options) catch e {
    Log.line("canals: {e}")
    return 1
  }

  Console.print(if is_match { "The runs match." } else { "THE RUNS DIFFER." })
  if is_match { 0 } else { 1 }
}

fn compare_runs(options: Options) -> Bool {
  network = Network.new(options.locks, options.seed)
  var simulation = traffic.new_simulation(network, options.days * day, options.seed)

  var expected = Ledger {}, start = Clock.monotonic()
  sequential = timewarp.run_sequentially(
    simulation,
    (edit lock, event, edit outbox) => traffic.handle(network, edit lock, event, edit outbox),
    delivery => expected.add(delivery),
  )

  print_run("Sequential", sequential.events, sequential.peak_buffers, Clock.monotonic() - start)

  threads = options.threads else min(cores.count(), 256)
  var limits = Limits {
    threads,
    buffers: options.buffers else (sequential.peak_buffers + threads * roomy_margin),
    saved_states: options.saved_states,
    cautious: options.cautious,
  }

  var ledger = Ledger {}, statistics = Statistics {}
  start = Clock.monotonic()
  while simulation.time < simulation.until {
    leg = timewarp.run_leg(
      simulation,
      limits,
      next_pause(simulation.time, options.pause_hours),
      (edit lock, event, edit outbox) => traffic.handle(network, edit lock, event, edit outbox),
      delivery => {
        ledger.add(delivery)
        if options.log { Console.print(describe(delivery)) }
      },
      pause_at_shortage: options.grow,
    )

    if leg.shortage is some(shortage) {
      Console.print("{shortage}")
      limits.buffers = 2 * shortage.needed
    }

    statistics = add_up(statistics, leg.statistics)
    simulation = take leg.paused
  }

  title = threads.with_noun("thread", "threads")
  print_run(title, statistics.events, limits.buffers, Clock.monotonic() - start)
  print_statistics(statistics)
  print_traffic(ledger, simulation.states)
  ledger == expected
    and simulation.states == sequential.states
    and statistics.events == sequential.events
}

// Returns the first multiple of `hours` that's after `now`, or else a time beyond any run's end.
fn next_pause(now: timewarp.Time, hours: Hours?) -> Int {
  period = (hours else return Int.max_value()).saturating_mul(hour)
  (now / period + 1).saturating_mul(period)
}

expect next_pause(0, 7) == 7 * hour and next_pause(7 * hour, 7) == 14 * hour
expect next_pause(47_250, 24) == day
expect next_pause(47_250, each(none, Int.max_value())) == Int.max_value()

fn add_up(a: Statistics, b: Statistics) -> Statistics {
  Statistics {
    events: a.events + b.events,
    rolled_back: a.rolled_back + b.rolled_back,
    anti_messages: a.anti_messages + b.anti_messages,
    cancelbacks: a.cancelbacks + b.cancelbacks,
    rounds: a.rounds + b.rounds,
  }
}

fn print_run(title: Str, events: Int, buffers: Int, took: Duration) {
  Console.print("{title}: {events} events in {buffers} buffers, {took.ms()} ms")
}

fn print_statistics(counts: timewarp.Statistics) {
  Console.print("  {counts.rounds} rounds, {counts.rolled_back} events rolled back")
  Console.print("  {counts.anti_messages} anti-messages, {counts.cancelbacks} cancelbacks")
}

fn print_traffic(ledger: Ledger, locks: [Lock]) {
  Console.print("{ledger.deliveries} barges delivered {ledger.tonnes} tonnes.")
  if locks.find_max_by(lock => lock.passages) is some(busiest) and locks[busiest].passages > 0 {
    Lock { passages, seconds_waited, .. } = locks[busiest]
    minutes = seconds_waited / passages / 60
    Console.print("The busiest lock passed {passages} barges, with a mean wait of {minutes} min.")
  }
}

fn describe(delivery: Delivery) -> Text {
  Delivery { time, barge } = delivery
  clock = "{(time % day / hour).zero_pad(2)}:{(time % hour / 60).zero_pad(2)}"
  cargo = "{barge.tonnes} t from lock {barge.home}"
  hours = (time - barge.sailed) / hour
  "day {time / day + 1} {clock}  {market_name(barge.market)}: {cargo}, after {hours} h"
}
