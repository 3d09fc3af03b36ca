// A set of places in a calendar's ring, which finds the next one in a few steps, however far it is.

pub const max_days = 64 * 64

pub type DaySet {
  used_words: u64 = 0,  // A bit for each word that isn't 0.
  words: [u64; 64] = [0; 64],
}

pub fn DaySet.new() -> DaySet { DaySet {} }

pub inline fn DaySet.add(edit self, day: Size) {
  @words[day / 64] |= u64(1) << (day % 64)
  @used_words |= u64(1) << (day / 64)
}

pub inline fn DaySet.remove(edit self, day: Size) {
  @words[day / 64] &= ~(u64(1) << (day % 64))
  @used_words &= ~(u64(@words[day / 64] == 0) << (day / 64))
}

// Returns the first that's `from` or later.
pub inline fn DaySet.first_from(self, from: Size) -> Size? {
  if from >= max_days { return none }
  rest = @words[from / 64] >> (from % 64)
  if rest != 0 { return from + rest.trailing_zeros() }

  later_words = @used_words >> (from / 64) >> 1
  if later_words == 0 { return none }
  word = from / 64 + 1 + later_words.trailing_zeros()
  64 * word + @words[word].trailing_zeros()
}
