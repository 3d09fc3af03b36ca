// A demo of the timewarp package. It runs a continent's canals sequentially and then on threads,
// and checks that the two runs agree.
import cli
import cores
import splitmix
import timewarp { BufferCount, Capacity, Limits, Simulation, WorkerCount }
import ./network { LockCount, Network, market_name }
import ./traffic { Delivery, Lock, Message, day, hour }

// With this many spare buffers for each thread, speculation is seldom short of them.
const roomy_margin = 4096

type Days = Int where 0 <= it <= 1_000_000

// Simulates the barges on a continent's canals, sequentially and on threads, and compares the runs.
data Options {
  locks: LockCount = 4096,        // how many locks there are
  days: Days = 10,                // how long to simulate
  seed: Int = 1,                  // picks the continent and its cargo
  threads: WorkerCount?,          // by default, one for each core
  buffers: BufferCount?,          // by default, the sequential run's and 4096 for each thread
  saved_states: Capacity = 1024,  // for each thread
  cautious: Bool,                 // only run as far ahead as the lookahead makes safe
  log: Bool,                      // print each delivery as it becomes final
}

Options is cli.Cli

// Sums up a run's deliveries in fixed memory. The checksum depends on their order too.
data Ledger { deliveries: Int = 0, tonnes: Int = 0, checksum: u64 = 0 }

fn Ledger.add(edit self, delivery: Delivery) {
  barge = delivery.barge
  @deliveries += 1
  @tonnes += barge.tonnes
  for n in [delivery.time, barge.sailed, Int(barge.home), Int(barge.market), Int(barge.tonnes)] {
    @checksum = splitmix.mix(@checksum +% u64(n))
  }
}

fn main() -> u8 {
  options = cli.read<Options>("canals") catch e { return cli.report(e) }
  is_match = compare_runs(options) catch e {
    Log.line("canals: {e}")
    return 1
  }

  Console.print(if is_match { "The runs match." } else { "THE RUNS DIFFER." })
  if is_match { 0 } else { 1 }
}

fn compare_runs(options: Options) -> Bool {
  network = Network.new(options.locks, options.seed)
  simulation = traffic.new_simulation(network, options.days * day, options.seed)

  var expected = Ledger {}, start = Clock.monotonic()
  sequential = timewarp.run_sequentially(
    simulation,
    (edit lock, event, edit outbox) => traffic.handle(network, edit lock, event, edit outbox),
    delivery => expected.add(delivery),
  )

  print_run("Sequential", sequential.events, sequential.peak_buffers, Clock.monotonic() - start)

  threads = options.threads else min(cores.count(), 256)
  buffers = options.buffers else (sequential.peak_buffers + threads * roomy_margin)
  var ledger = Ledger {}
  start = Clock.monotonic()
  run = timewarp.run(
    simulation,
    Limits { threads, buffers, saved_states: options.saved_states, cautious: options.cautious },
    (edit lock, event, edit outbox) => traffic.handle(network, edit lock, event, edit outbox),
    delivery => {
      ledger.add(delivery)
      if options.log { Console.print(describe(delivery)) }
    },
  )

  statistics = run.statistics
  title = threads.with_noun("thread", "threads")
  print_run(title, statistics.events, buffers, Clock.monotonic() - start)
  print_statistics(statistics)
  print_traffic(ledger, run.states)
  ledger == expected and run.states == sequential.states and statistics.events == sequential.events
}

fn print_run(title: Str, events: Int, buffers: Int, took: Duration) {
  Console.print("{title}: {events} events in {buffers} buffers, {took.ms()} ms")
}

fn print_statistics(counts: timewarp.Statistics) {
  Console.print("  {counts.rounds} rounds, {counts.rolled_back} events rolled back")
  Console.print("  {counts.anti_messages} anti-messages, {counts.cancelbacks} cancelbacks")
}

fn print_traffic(ledger: Ledger, locks: [Lock]) {
  Console.print("{ledger.deliveries} barges delivered {ledger.tonnes} tonnes.")
  if locks.find_max_by(lock => lock.passages) is some(busiest) and locks[busiest].passages > 0 {
    Lock { passages, seconds_waited, .. } = locks[busiest]
    minutes = seconds_waited / passages / 60
    Console.print("The busiest lock passed {passages} barges, with a mean wait of {minutes} min.")
  }
}

fn describe(delivery: Delivery) -> Text {
  Delivery { time, barge } = delivery
  clock = "{(time % day / hour).zero_pad(2)}:{(time % hour / 60).zero_pad(2)}"
  cargo = "{barge.tonnes} t from lock {barge.home}"
  hours = (time - barge.sailed) / hour
  "day {time / day + 1} {clock}  {market_name(barge.market)}: {cargo}, after {hours} h"
}
