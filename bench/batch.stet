// Times a modeller's batch of runs, as an ordinary caller would write them. Each line ends with a
// checksum of the run's output and final states, which no change to the engine may alter.
import cli
import splitmix
import timewarp { BufferCount, Capacity, Event, Limits, Outbox, Simulation, WorkerCount }
import ../src/canals/network { LockCount, Network }
import ../src/canals/traffic { day }

const spare_per_thread = 4096

type Load = canals | continent | tight | hops | ties | village | token | crowd | sparse

// Times the engine on one load.
data Options {
  load: Load,                // the first five are the batch, and the rest are unusual
  threads: WorkerCount = 4,  // how many threads to run on
  saved_states: Capacity?,   // for each thread
}

Options is cli.Cli { load as "--load" }

data Hop { hops_left: Int }
data Visit { time: Int, process: Int, dice: u64 }
data Hops { processes: Int, messages: Int, hops: Int, max_delay: Int }

fn main() -> u8 {
  options = cli.read<Options>("batch") catch e { return cli.report(e) }
  spare = options.threads * spare_per_thread

  // The numbers of buffers are those that a sequential run reports.
  match options.load {
    :canals => sail(options, 4096, 100, 25_933 + spare)
    :continent => sail(options, 40_000, 5, 243_150 + spare)
    :tight => sail(options, 4096, 30, 17_419)
    :hops => hop(options, Hops { processes: 4096, messages: 16_000, hops: 1000, max_delay: 1000 })
    :ties => hop(options, Hops { processes: 4096, messages: 16_000, hops: 1000, max_delay: 3 })
    :village => sail(options, 64, 2000, 110 + spare)
    :token => hop(options, Hops { processes: 8, messages: 1, hops: 1_000_000, max_delay: 10 })
    :crowd => hop(options, Hops { processes: 16, messages: 200_000, hops: 10, max_delay: 1 })
    :sparse => hop(options, Hops { processes: 500, messages: 2000, hops: 1000, max_delay: 1 << 50 })
  }

  0
}

fn Options.limits(self, buffers: BufferCount) -> Limits {
  limits = Limits { threads: @threads, buffers }
  Limits { ..limits, saved_states: @saved_states else limits.saved_states }
}

fn sail(options: Options, locks: LockCount, days: Size, buffers: BufferCount) {
  network = Network.new(locks, 1)
  simulation = traffic.new_simulation(network, days * day, 1)
  var checksum: u64 = 0
  start = Clock.monotonic()
  run = timewarp.run(
    simulation,
    options.limits(buffers),
    (edit lock, event, edit outbox) => traffic.handle(network, edit lock, event, edit outbox),
    delivery => {
      checksum = checksum *% 31 +% u64(delivery.time + delivery.barge.home)
    },
  )

  took = Clock.monotonic() - start
  for lock in run.states {
    checksum = checksum *% 31 +% lock.dice +% u64(lock.seconds_waited)
  }

  report(options, took, run.statistics, checksum)
}

fn hop(options: Options, model: Hops) {
  dice = List.filled_by(model.processes, process => splitmix.mix(u64(process)))
  var simulation = Simulation<u64, Hop>.new(dice, Int.max_value())
  for i in 0..model.messages {
    simulation.schedule(i % model.processes, i % (model.max_delay + 1), Hop {
      hops_left: model.hops,
    })
  }

  var checksum: u64 = 0
  start = Clock.monotonic()
  run = timewarp.run(
    simulation,
    options.limits(model.messages + options.threads * spare_per_thread),
    (edit state, event, edit outbox) => model.handle(edit state, event, edit outbox),
    visit => {
      checksum = checksum *% 31 +% (visit.dice ^ u64(visit.time + visit.process))
    },
  )

  took = Clock.monotonic() - start
  for state in run.states { checksum = checksum *% 31 +% state }
  report(options, took, run.statistics, checksum)
}

fn Hops.handle(self, edit state: u64, event: Event<Hop>, edit outbox: Outbox<Hop>) -> Visit? {
  hops_left = event.message.hops_left
  state +%= u64(hops_left)
  dice = splitmix.next(edit state)
  if hops_left > 0 {
    to = Int(dice.mul_high(u64(@processes)))
    delay = Int(dice.rotate_left(24).mul_high(u64(@max_delay + 1)))
    outbox.send(to, delay, Hop { hops_left: hops_left - 1 })
  }

  if dice % 8 == 0 { none } else { Visit { time: event.time, process: event.process, dice } }
}

fn report(options: Options, took: Duration, counts: timewarp.Statistics, checksum: u64) {
  work = "{counts.events} events, {counts.rounds} rounds, {counts.rolled_back} rolled back"
  title = "{options.load.name} on {options.threads}"
  Console.print(
    "{title}: {took.ms()} ms, {work}, {counts.cancelbacks} cancelbacks, {checksum.hex(16)}"
  )
}
