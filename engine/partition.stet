// Divides the processes among the workers, in runs of consecutive numbers.

// This is the most cores that a Stet program can use.
pub type WorkerCount = Int where 1 <= it <= 256

pub data Partition { processes: Int, workers: WorkerCount } where workers <= processes < 1 << 32

// The first process of a worker, or for one past the last worker, the number of processes.
pub fn Partition.start(self, worker: Int) -> Int {
  require 0 <= worker <= @workers

  (worker * @processes + @workers - 1) / @workers
}

pub fn Partition.owner(self, process: u32) -> Int {
  require process < @processes

  claim 0 <= result < @workers
  claim @start(result) <= process < @start(result + 1)

  Int(process) * @workers / @processes
}
