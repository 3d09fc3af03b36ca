type Processes = Int where 1 <= it <= 5000

test "however its starts move, every worker has a share of a fair size" (
  processes: Processes,
  threads: WorkerCount,
  moves: List<(u8, i16)>,
) {
  workers = min(threads, processes)
  var partition = Partition.new(processes, workers)
  for (worker, goal) in moves {
    if 0 < worker < workers { partition.move_start(worker, goal) }
  }

  expect partition.start(0) == 0 and partition.processes() == processes
  for worker in 0..workers {
    expect 1 <= partition.share(worker) <= partition.max_share()
    for process in partition.start(worker)..partition.start(worker + 1) {
      expect partition.owner(u32(process)) == worker
    }
  }
}

test "the goals give a busy worker's processes to its neighbors" {
  var goals = [0; 4]
  Partition.new(400, 4).find_goals([10, 40, 40, 10], edit goals)
  expect goals[1..] == [137, 200, 262]
  Partition.new(400, 4).find_goals([0, 0, 0, 8], edit goals)
  expect goals[1..] == [325, 350, 375]
}
