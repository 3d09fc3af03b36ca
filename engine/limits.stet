// What a caller lets a run use.
import ./history { Capacity }
import ./partition { WorkerCount }

pub const usual_saved_states = 1024

pub type BufferCount = Int where 0 <= it <= 4_000_000_000

pub data Limits {
  threads: WorkerCount,
  // How many messages can be waiting at once, on all threads together. The run finishes if this is
  // at least a sequential run's `peak_buffers`, and may be faster with a few more.
  buffers: BufferCount,
  // How many events each thread can have handled that aren't final yet.
  saved_states: Capacity = usual_saved_states,
  // Whether the threads only run as far ahead as the model's lookahead makes safe. The handler then
  // never meets a false state. It may still be given events that are later than one that fails.
  cautious: Bool = false,
}
