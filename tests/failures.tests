import timewarp { Event, Limits, Outbox, SendError, Shortage, Simulation }
import ./chaos { World, busy }
import ./kinds { all_kinds }
import ./ring { Barge, Passage, new_ring, sail, usual_passages }
import ./traps { Fault, Traps }

test "speculation meets a failure or a bad send, undoes it, and never reports it" {
  traps = Traps.new(busy, each(Fault.all))
  expect traps.is_sprung(Limits { threads: each(2, 5), buffers: 4000 })
}

type Threads = Int where 1 <= it <= 9
type SavedStates = Int where 1 <= it <= 300

test "a failure or a bad send that becomes final is reported, after all the output before it" (
  world: World,
  fault: Fault,
  threads: Threads,
  margin: u8,
  saved_states: SavedStates,
  fatal: u16,
) {
  traps = Traps.new(World { ..world, is_fragile: false }, fault)
  limits = Limits { threads, buffers: traps.expected.peak_buffers + margin, saved_states }
  expect traps.check(limits) is :finished(_)
  if traps.expected.log.is_empty() { return }
  expect Traps { ..traps, fatal: Int(fatal) % traps.expected.log.size }.check(limits) is :failed(_)
}

// The event at time 5 runs out of buffers with its second message, and then tries to send a third.
fn overflow(threads: Threads, third_delay: Int) {
  var simulation = Simulation<Int, Int>.new([0, 0], 10)
  simulation.schedule(0, 4, 0)
  _ = timewarp.run(
    simulation,
    Limits { threads, buffers: 2 },
    (edit _, event, edit outbox) => {
      outbox.send(1, 1, 0)
      if event.time == 5 {
        for delay in [1, third_delay] { outbox.send(0, delay, 0) }
      }

      some(0)
    },
    _ => {},
  )
}

test "an event that both fails and wouldn't fit reports its failure" {
  threads = each(1, 2)
  expect overflow(threads, 9) fails Shortage { time: 5, needed: 3, buffers: 2 }
  expect overflow(threads, -1) fails SendError.in_the_past
}

fn sail_after_bad_sends(
  edit seen: Int,
  event: Event<Barge>,
  edit outbox: Outbox<Barge>,
) -> Passage? {
  outbox.send(4, event.message.minutes_per_leg, event.message) catch _ { seen += 10 }
  outbox.send(0, -1, event.message) catch _ { seen += 100 }
  sail(edit seen, event, edit outbox)
}

test "a bad send that the handler catches takes no buffer, and doesn't count toward max_sends" {
  var passages = List<Passage>()
  kind = each(all_kinds).with_buffers(3)
  expect kind.finish(new_ring(max_sends: 1), sail_after_bad_sends, edit passages)
    == (6, [222, 111, 222, 111])
  expect passages == usual_passages
}
