// A calendar's chains of messages, by their places: first its segments, with the latest first, then
// the far chain, and then a chain for each day of its ring. Every change to them goes through here,
// which keeps the set of busy days right.
import ./day_set { DaySet }
import ./event { Envelope, Stamp }
import ./pool { Chain, Pool, Shelf }

pub const max_segments = 16
pub const far = max_segments
pub const first_day = far + 1

pub type Chains {
  all: List<Chain>,
  // The days that have messages. A long ring may be nearly empty, so it's never searched.
  busy_days: DaySet = DaySet.new(),
}

pub fn Chains.new(day_count: Size) -> Chains {
  Chains { all: List.filled(first_day + day_count, Chain {}) }
}

pub fn Chains.grow_to(edit self, day_count: Size) { @all.grow_to(first_day + day_count, Chain {}) }

pub inline fn Chains.count(self) -> Size { @all.size }

pub inline fn Chains.at(self, place: Int) -> Chain { @all[place] }

// Returns the first day of the ring that has messages, and is `from` or later.
pub inline fn Chains.first_busy_day(self, from: Size) -> Size? { @busy_days.first_from(from) }

// Returns the next place, but skips the days that have no messages.
pub fn Chains.place_after(self, place: Int) -> Int? {
  if place < far { place + 1 } else { first_day + try @first_busy_day(place + 1 - first_day) }
}

pub inline fn Chains.append<Message: Plain>(
  edit self,
  edit pool: Pool<Message>,
  place: Int,
  envelope: Envelope<Message>,
) {
  pool.append(edit @all[place], envelope, () => {
    if place >= first_day { @busy_days.add(place - first_day) }
  })
}

// Leaves a place empty, and returns the chain that was there.
pub inline fn Chains.detach(edit self, place: Int) -> Chain {
  if place >= first_day { @busy_days.remove(place - first_day) }
  replace(edit @all[place], Chain {})
}

// Makes the chain at `place` into a segment, whose own place has to be empty.
pub inline fn Chains.make_segment(edit self, place: Int, segment: Int) {
  require segment < max_segments

  @all[segment] = @detach(place)
}

// Removes up to `most` messages whose stamps are unwanted, and returns how many it found.
pub inline fn Chains.remove_where<Message: Plain>(
  edit self,
  edit pool: Pool<Message>,
  place: Int,
  most: Int,
  is_unwanted: fn(Stamp) -> Bool,
) -> Int {
  removed = pool.remove_where(edit @all[place], most, is_unwanted)
  if @all[place].is_empty() { _ = @detach(place) }
  removed
}

// Moves the messages into the pool's first `keep` slabs, and gives the others to `spare`.
pub fn Chains.pack<Message: Plain>(
  edit self,
  edit pool: Pool<Message>,
  keep: Size,
  edit spare: Shelf<Message>,
) {
  pool.shrink_to(keep, edit @all, edit spare)
}
