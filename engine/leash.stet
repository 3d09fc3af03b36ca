// Keeps events that are due far ahead from being run again and again. The window can't do that: it
// only counts the events that are undone, and one in each round is too few, however much it costs.
//
// So while an event whose work has been thrown away is later than GVT, a round only reaches as far
// ahead as GVT has come in the last few. It has no effect on the results.
import ./event { Stamp, Time }

// At a steady pace, an event is within reach for this many rounds before GVT gets to it.
const span = 8

// GVT's time in each of the last few rounds, with the oldest at `next`.
pub type Leash { times: [Time; span], next: Int where 0 <= it < span = 0 }

pub fn Leash.new(start: Time) -> Leash { Leash { times: [start; span] } }

// Returns the latest that the next round may end. `setback` is the time of the latest event whose
// work has been thrown away.
pub fn Leash.advance(edit self, gvt: Time, setback: Time) -> Stamp {
  require @times[@next] <= gvt < Int.max_value()

  // It never holds back an event at GVT's own time.
  claim gvt < result.time, result == Stamp.at(result.time)

  progress = gvt - replace(edit @times[@next], gvt)
  @next = (@next + 1) % span
  if setback <= gvt { Stamp.last() } else { Stamp.at(gvt.saturating_add(progress + 1)) }
}
