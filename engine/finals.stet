// Output that has become final, and how it's merged into order.
//
// Only one thread can release it, so that thread is given as little to do as possible. Each worker
// packs the stamps of its own outputs into one-word *keys*, and then only those have to be merged.
import sorted
import ./event { Stamp }
import ./layout { Layout }

// One worker's final output from a round.
pub type Finals<Output: Plain> {
  first_address: Int,
  keys: List<Int>,
  stamps: List<Stamp>,  // These are only kept if the keys may tie.
  outputs: List<Output?>,
  scratch: List<Int>,
  size: Size = 0,
  sorted_size: Size = 0,
}

pub fn Finals.new(worker: Int, capacity: Size) -> Finals<Output> {
  Finals {
    first_address: worker * capacity,
    keys: List.filled(capacity, 0),
    stamps: List.filled(capacity, Stamp.first()),
    outputs: List.filled(capacity, none),
    scratch: List.filled(capacity, 0),
  }
}

pub fn Finals.clear(edit self) { (@size, @sorted_size) = (0, 0) }

// Adds an output, which has to be later than the others since the last `merge_new_keys`.
pub inline fn Finals.add(edit self, layout: Layout, stamp: Stamp, output: Output) {
  @keys[@size] = layout.key(stamp, @first_address + @size)
  if not layout.is_exact { @stamps[@size] = stamp }
  @outputs[@size] = output
  @size += 1
}

// Merges the keys that have just been added with the earlier ones. Few of them overlap, as a rule.
pub fn Finals.merge_new_keys(edit self) {
  var older = replace(edit @sorted_size, @size)
  if older == 0 { return }

  edit keys = @keys[..@size]
  overlap = keys[older..].partition_point(key => key < keys[older - 1])
  @scratch[..overlap].copy_from(keys[older..older + overlap])
  for i in reverse 0..overlap {
    key = @scratch[i]
    while older > 0 and keys[older - 1] > key {
      keys[older + i] = keys[older - 1]
      older -= 1
    }

    keys[older + i] = key
  }
}

// Merges all the workers' output.
pub type Merger<Output: Plain> {
  // Each worker's is lent to it between rounds.
  internal sources: List<Finals<Output>>,
  keys: List<Int>,
  scratch: List<Int>,
  outputs: List<Output?>,  // By address.
  bounds: List<Int>,       // Where each sorted part of `keys` starts, and where the last one ends.
}

pub fn Merger.new(workers: Size, capacity: Size) -> Merger<Output> {
  Merger {
    sources: List.filled(workers, Finals.new(0, 0)),
    keys: List.filled(workers * capacity, 0),
    scratch: List.filled(workers * capacity, 0),
    outputs: List.filled(workers * capacity, none),
    bounds: List.filled(workers + 1, 0),
  }
}

pub fn Merger.release_all<Output: Plain, E>(edit self, layout: Layout, release: fn(Output) fails E)
    fails E {
  // One copy from each worker's cache is much quicker than a fetch for each output.
  for source in @sources {
    @outputs[source.first_address..][..source.size].copy_from(source.outputs[..source.size])
  }

  count = @merge_keys()
  if not layout.is_exact { @break_ties(count, layout) }
  for key in @keys[..count] {
    release(@outputs[layout.address(key)] else panic("each key has an output"))
  }
}

// Keys tie if their stamps only differ in bits that were dropped.
fn Merger.break_ties(edit self, count: Size, layout: Layout) {
  capacity = @outputs.size / @sources.size
  edit keys = @keys[..count]
  var at = 0
  while at < count {
    var end = at + 1
    while end < count and layout.is_tie(keys[at], keys[end]) { end += 1 }
    if end > at + 1 {
      sorted.sort_unstable(edit keys[at..end], (a, b) => {
        (first, second) = (layout.address(a), layout.address(b))
        stamp = @sources[first / capacity].stamps[first % capacity]
        stamp.is_before(@sources[second / capacity].stamps[second % capacity])
      })
    }

    at = end
  }
}

// Puts every source's keys in `keys`, in order, and returns how many there are.
fn Merger.merge_keys(edit self) -> Size {
  var parts = 0, count = 0
  for source in @sources {
    if source.size == 0 { continue }
    @keys[count..count + source.size].copy_from(source.keys[..source.size])
    count += source.size
    parts += 1
    @bounds[parts] = count
  }

  while parts > 1 {
    for pair in 0..parts.ceil_div(2) {
      start = @bounds[2 * pair]
      middle = @bounds[2 * pair + 1]
      end = @bounds[min(2 * pair + 2, parts)]
      merge(@keys[start..middle], @keys[middle..end], edit @scratch[start..end])
      @bounds[pair + 1] = end
    }

    swap(edit @keys, edit @scratch)
    parts = parts.ceil_div(2)
  }

  count
}

// Merges two sorted lists that have no key in common. Each step has to wait for the one before it,
// so it works from both ends at once.
fn merge(a: [Int], b: [Int], edit merged: [Int]) {
  require merged.size == a.size + b.size

  var a_start = 0, b_start = 0, a_end = a.size, b_end = b.size
  while a_start < a_end and b_start < b_end {
    for _ in 0..min(a_end - a_start, b_end - b_start) {
      (a_first, b_first) = (a[a_start], b[b_start])
      merged[a_start + b_start] = min(a_first, b_first)
      a_start += Int(a_first < b_first)
      b_start += Int(a_first >= b_first)

      (a_last, b_last) = (a[a_end - 1], b[b_end - 1])
      merged[a_end + b_end - 1] = max(a_last, b_last)
      a_end -= Int(a_last > b_last)
      b_end -= Int(a_last <= b_last)
    }
  }

  rest = if a_start < a_end { a[a_start..a_end] } else { b[b_start..b_end] }
  merged[a_start + b_start..a_end + b_end].copy_from(rest)
}
