// Counts calls of a handler. It's pure, so it can only leave a mark by allocating one.
import sim

const mark_size = 64

// Returns how many marks `run` leaves. They have to be of the size that it's given.
pub fn count_marks(run: fn(Size)) -> Int {
  (sim.bytes_allocated(() => run(2 * mark_size)) - sim.bytes_allocated(() => run(mark_size)))
    / mark_size
}

pub fn leave_mark(size: Size) { _ = List.filled(size, u8(0)) }
