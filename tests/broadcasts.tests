import sim
import timewarp { Limits }
import ./reservoir { Reservoir }

const mark_size = 64

// A handler is pure, so it can only leave a mark by allocating one of the size that `run` is given.
fn count_marks(run: fn(Size)) -> Int {
  (sim.bytes_allocated(() => run(2 * mark_size)) - sim.bytes_allocated(() => run(mark_size)))
    / mark_size
}

fn leave_mark(size: Size) { _ = List.filled(size, u8(0)) }

// Returns how many times the handler is called for the reservoir's two events.
fn count_broadcasts(locks: Size, cautious: Bool) -> Int {
  model = Reservoir { manner: :polite, locks, until: 120 }
  count_marks(size => {
    _ = timewarp.run(
      model.simulation(),
      Limits { threads: 4, buffers: 2 * locks + 2, saved_states: 8, cautious },
      (edit level, event, edit outbox) => {
        if event.process == 0 { leave_mark(size) }
        model.handle(edit level, event, edit outbox)
      },
      _ => {},
    ) catch _ {
      panic("it can't fail")
    }
  })
}

test "a broadcast to eight times the locks isn't run any more often" {
  cautious = each(false, true)
  expect 2 <= count_broadcasts(800, cautious) <= count_broadcasts(100, cautious)
}
