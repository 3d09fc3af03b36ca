// Decides how far the workers run ahead. Too far, and most of their work is rolled back. Not far
// enough, and they spend their time waiting for each other. It has no effect on the results.

// Below this, a round costs more than the work that could be wasted in it.
const least_useful_reach = 16

pub type Throttle {
  max_reach: Int,
  // How many steps a worker may have that aren't final, before it stops moving further ahead.
  pub readonly reach: Int,
  handled: Int = 0,
  undone: Int = 0,
} where 1 <= reach <= max_reach <= 1 << 32

// Half of the saved states are kept for stragglers.
pub fn Throttle.new(saved_states: Int) -> Throttle {
  require 1 <= saved_states <= 1 << 32

  max_reach = saved_states.ceil_div(2)
  Throttle { max_reach, reach: max_reach }
}

// Takes the totals of events handled and undone so far, after a round.
pub fn Throttle.update(edit self, handled: Int, undone: Int) {
  is_wasteful = (undone - @undone) * 4 > handled - @handled
  @reach = if is_wasteful {
    max(@reach - @reach / 4, min(least_useful_reach, @max_reach))
  } else {
    min(@reach + @reach / 16 + 1, @max_reach)
  }

  (@handled, @undone) = (handled, undone)
}
