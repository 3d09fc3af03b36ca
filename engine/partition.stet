// Divides the processes among the workers, in ranges of consecutive numbers.

// This is the most cores that a Stet program can use.
pub type WorkerCount = Int where 1 <= it <= 256

const guess_bits = 10

pub type Partition {
  starts: List<Int>,  // The first process of each worker, and then the number of processes.
  // A worker for each block of processes, which is nearly always the right one.
  guesses: List<u8>,
  block_bits: Int where 0 <= it <= 32,
} where 2 <= starts.size <= 257

// Returns a partition with even shares.
pub fn Partition.new(processes: Int, workers: WorkerCount) -> Partition {
  require workers <= processes < 1 << 32

  block_bits = max(u64(processes).bit_width() - guess_bits, 0)
  var partition = Partition {
    starts: List.filled_by(workers + 1, worker => (worker * processes).ceil_div(workers)),
    guesses: List.filled((processes >> block_bits) + 1, 0),
    block_bits,
  }

  partition.make_guesses()
  partition
}

pub inline fn Partition.workers(self) -> WorkerCount { @starts.size - 1 }

pub inline fn Partition.processes(self) -> Int { @starts[@workers()] }

// The first process of a worker, or for one past the last worker, the number of processes.
pub inline fn Partition.start(self, worker: Int) -> Int { @starts[worker] }

pub inline fn Partition.share(self, worker: Int) -> Int { @start(worker + 1) - @start(worker) }

// No worker's share grows beyond this, which is twice an even one.
pub fn Partition.max_share(self) -> Int { 2 * @processes().ceil_div(@workers()) }

pub inline fn Partition.owner(self, process: u32) -> Int {
  claim 0 <= result < @workers()
  claim @start(result) <= process < @start(result + 1)

  var worker = Int(@guesses[process >> @block_bits])
  while process < @starts[worker] or process >= @starts[worker + 1] {
    worker += if process < @starts[worker] { -1 } else { 1 }
  }

  worker
}

// Moves the start of `worker` as near to `goal` as it can, given that it and the worker before it
// each keep at least one process and at most `max_share`.
pub fn Partition.move_start(edit self, worker: Int, goal: Int) {
  (before, after) = (@start(worker - 1), @start(worker + 1))
  @starts[worker] =
    goal.clamp(max(before + 1, after - @max_share()), min(after - 1, before + @max_share()))
  @make_guesses()
}

// Sets `goals` to the starts that would even out `loads`, if each worker's load were spread evenly
// over its processes. Doing that repeatedly comes close, even where it isn't.
pub fn Partition.find_goals(self, loads: [Int], edit goals: [Int]) {
  require loads.sum() > 0

  var holder = 0, load_before = 0
  total = loads.sum()
  for worker in 1..@workers() {
    wanted = Int(i128(total) * worker / @workers())
    while load_before + loads[holder] <= wanted {
      load_before += loads[holder]
      holder += 1
    }

    goals[worker] =
      @start(holder) + Int(i128(wanted - load_before) * @share(holder) / loads[holder])
  }
}

fn Partition.make_guesses(edit self) {
  var worker = 0
  for block in 0..@guesses.size {
    while worker + 1 < @workers() and @starts[worker + 1] <= block << @block_bits { worker += 1 }
    @guesses[block] = u8(worker)
  }
}
