// Compares generated runs on real threads with the plain model's: runs whose handlers fail or make
// bad sends, cautious runs, and runs that are paused, changed and given a new end.
import cores
import timewarp { Limits, Statistics }
import ../chaos { World }
import ../legs { Journey, Plan }
import ../plain
import ../referee { Verdict }
import ../traps { Fault, Traps }
import ../witness

const seeds: u32 = 60

fn main() {
  verdicts = check_all()
  cores.at_most(1)
  if check_all() != verdicts { panic("the statistics depend on the number of cores") }
  Console.print("{verdicts.size} runs match the plain model.")
}

fn check_all() -> List<Verdict> {
  var verdicts = List<Verdict>()
  for fault in Fault.all { verdicts += run_with_traps(fault) }
  for seed in 0..seeds {
    verdicts += run_cautiously(seed)
    for leg in run_in_legs(seed) + run_to_moving_end(seed) { verdicts.push(:finished(leg)) }
  }

  verdicts
}

// The fault is met in futures that are rolled back, and then also in events that become final.
fn run_with_traps(fault: Fault) -> List<Verdict> {
  var verdicts = List<Verdict>(), sprung = 0
  for seed in 0..seeds {
    world = World { seed, processes: 24, starts: 200, fuel: 20, max_delay: 1 + seed % 50 }
    var traps = Traps.new(World { ..world, has_hot_spot: seed % 5 == 0 }, fault)
    buffers = traps.expected.peak_buffers + (if seed % 4 == 0 { 0 } else { 1000 })
    limits = Limits { threads: 2 + seed % 7, buffers }
    sprung += Int(traps.is_sprung(limits))
    verdicts.push(traps.check(limits))

    last = traps.expected.log.size - 1
    for fatal in [0, last * Int(seed) / Int(seeds), last] {
      traps.fatal = fatal
      verdicts.push(traps.check(limits))
    }
  }

  if sprung < Int(seeds) / 2 { panic("only {sprung} runs met a trap for {fault.name}") }
  verdicts
}

// With too few buffers, just enough and plenty.
fn run_cautiously(seed: u32) -> List<Verdict> {
  busy = World { seed, processes: 24, starts: 200, fuel: 20, max_delay: seed % 50 }
  world = World { ..busy, is_fragile: seed % 5 == 0, has_lookahead: seed % 3 > 0 }
  peak = plain.run(world).peak_buffers
  [peak - 1, peak, peak + 1000].map(buffers => {
    witness.check(world, Limits { threads: 2 + seed % 7, buffers })
  })
}

// Every other leg is short of buffers, and the run is changed at each pause.
fn run_in_legs(seed: u32) -> List<Statistics> {
  busy = World { seed, processes: 24, starts: 200, fuel: 20, max_delay: seed % 20 }
  var journey =
    Journey.new(World { ..busy, is_fragile: seed % 10 == 0, has_lookahead: seed % 3 == 0 })
  plan = Plan {
    ticks: 20,
    threads: 2 + seed % 5,
    margin: 0,
    saved_states: 200,
    cautious: seed % 4 == 0,
  }

  for leg in u8(0)..6 {
    journey.carry_on(Plan { ..plan, margin: if leg % 2 == 0 { -6 + Int(leg) } else { 0 } })
    journey.change(:set_state(leg, seed))
    journey.change(:schedule(leg, leg % 3, seed))
  }

  journey.finish(plan)
  journey.statistics
}

// The end moves earlier and back, and then as late as it can after each leg that nears it.
fn run_to_moving_end(seed: u32) -> List<Statistics> {
  world = World { seed, processes: 24, starts: 200, fuel: 20, max_delay: 1 + seed % 20, ticks: 45 }
  var journey = Journey.new(World { ..world, has_lookahead: seed % 3 == 0 })
  plan = Plan {
    ticks: 20,
    threads: 2 + seed % 5,
    margin: 0,
    saved_states: 200,
    cautious: seed % 4 == 0,
  }

  journey.carry_on(plan)
  if not (journey.move_end(21) and journey.move_end(45)) { panic("nothing has been dropped yet") }
  for leg in 0..2 {
    journey.carry_on(Plan { ..plan, margin: -leg })
    journey.move_to_latest_end()
  }

  journey.finish(plan)
  journey.statistics
}
