// Decides how far in virtual time the workers run in each round. Too far, and much of their work is
// rolled back. Not far enough, and they spend their time waiting for each other. It has no effect
// on the results.
import ./event { Stamp, Time }

// Rough costs, as numbers of events that could have been handled instead.
const round_cost = 150
const straggler_cost = 2
const rollback_cost = 30

const rounds_per_period = 4
const max_patience = 1 << 10

// At this width, a round has only the events that share GVT's time and depth. None of those can
// cause another, so nothing is rolled back.
const one_depth = -1

// A wrong future can pass from worker to worker just as fast as the anti-messages behind it, and
// GVT follows them both forever. So after this many rounds in which nothing has become final,
// rounds have one depth until something does.
const max_idle_rounds = 4

// What happened in some rounds, to an average worker.
pub data Activity { rounds: Int = 0, handled: Int = 0, stragglers: Int = 0, undone: Int = 0 }

pub type Window {
  reach: Size,  // The most events that a worker can handle in a round.
  // The width is 2 to this power. So is the length of a calendar's day, so they often end together.
  bits: Int where one_depth <= it <= 62 = one_depth,
  end_time: Time = 0,
  activity: Activity = Activity {},
  // A widening that has to be taken back doubles the number of periods before the next try.
  is_on_trial: Bool = false,
  patience: Int = 1,
  calm_periods: Int = 0,
  idle_rounds: Int = 0,
}

pub fn Window.new(reach: Size) -> Window { Window { reach } }

// Returns where the next round ends, which is after `gvt`. No worker has anything pending before
// `slowest`. GVT may be earlier, for mail in transit, and the window only waits for that once it's
// a whole width behind.
pub fn Window.advance(edit self, gvt: Stamp, slowest: Time) -> Stamp {
  require gvt.time < Int.max_value()

  claim gvt.is_before(result), result.serial == 0

  is_narrowest = @bits == one_depth or @idle_rounds >= max_idle_rounds
  if is_narrowest and gvt.depth() < u32.max_value() {
    @end_time = gvt.time
    return cautious_end(gvt, 0)
  }

  width = 1 << max(@bits, 0)
  start = min(slowest, @end_time).clamp(gvt.time, gvt.time.saturating_add(width))
  @end_time = start.saturating_add(width / 2).saturating_add(width) / width * width
  if @end_time <= start { @end_time = Int.max_value() }
  Stamp.at(@end_time)
}

// Returns where a round of a cautious run ends. No process can still hear from another before then,
// so every event in the round has its true state. Cancelback may undo one, but what that sent to
// other processes hasn't been handled, since it's due after the end of every round so far.
pub fn cautious_end(gvt: Stamp, lookahead: Time) -> Stamp {
  require gvt.time < Int.max_value()

  claim gvt.is_before(result), result.serial == 0

  // An event that isn't final can't send anything into the round, if it keeps to the lookahead.
  claim every cause: Stamp, sent: Stamp {
    is_possible = sent.time >= cause.time + lookahead
      and (cause.time, cause.depth()) < (sent.time, sent.depth())
      and sent.serial >= 0
    if is_possible and not cause.is_before(gvt) { not sent.is_before(result) }
  }

  // The round has all that's within the lookahead, and all of GVT's own depth.
  claim every stamp: Stamp {
    is_near = stamp.time < min(gvt.time + lookahead, Int.max_value())
      or (stamp.time, stamp.depth()) == (gvt.time, gvt.depth())
    if is_near { stamp.is_before(result) }
  }

  if lookahead == 0 and gvt.depth() < u32.max_value() {
    return Stamp.new(gvt.time, gvt.depth() + 1, 0, 0)
  }

  Stamp.at(gvt.time.saturating_add(max(lookahead, 1)))
}

// Takes the number of events that became final in a round.
pub fn Window.count_final(edit self, events: Int) {
  @idle_rounds = if events > 0 { 0 } else { @idle_rounds + 1 }
}

// Takes what's been done since the last call. Waste grows with the square of the width, so the best
// width is the one that wastes about as much as a round costs.
pub fn Window.update(edit self, latest: Activity) {
  @activity.rounds += latest.rounds
  @activity.handled += latest.handled
  @activity.stragglers += latest.stragglers
  @activity.undone += latest.undone
  waste = @activity.stragglers * straggler_cost + @activity.undone * rollback_cost
  is_too_wide = waste > 2 * round_cost * rounds_per_period
  if not is_too_wide and @activity.rounds < rounds_per_period { return }

  could_double = 5 * waste < 2 * round_cost * rounds_per_period
    and 3 * @activity.handled < @reach * rounds_per_period
  @activity = Activity {}
  @calm_periods = if could_double { @calm_periods + 1 } else { 0 }
  if is_too_wide {
    @bits = max(@bits - 1, one_depth)
    if @is_on_trial { @patience = min(2 * @patience, max_patience) }
    @is_on_trial = false
  } else if @calm_periods >= @patience and @bits < 62 {
    if @is_on_trial { @patience = @patience.ceil_div(2) }
    @bits += 1
    (@is_on_trial, @calm_periods) = (true, 0)
  }
}
