// A list that gets all of its memory when it's made.

pub type Stack<T: Plain> { slots: List<T>, pub readonly size: Size } where size <= slots.size

// `filler` only gives the unused slots a value.
pub fn Stack.new(capacity: Size, filler: T) -> Stack<T> {
  Stack { slots: List.filled(capacity, filler), size: 0 }
}

pub inline fn Stack.room(self) -> Size { @slots.size - @size }

pub inline fn Stack.items(self) -> edit [T] { @slots[..@size] }

pub inline fn Stack.push(edit self, item: T) {
  require @room() > 0

  @slots[@size] = item
  @size += 1
}

pub inline fn Stack.truncate(edit self, size: Size) {
  require size <= @size

  @size = size
}

// The slots after its items. `keep` adds the first few of them.
pub inline fn Stack.unused(self) -> edit [T] { @slots[@size..] }

pub inline fn Stack.keep(edit self, count: Size) {
  require count <= @room()

  @size += count
}
