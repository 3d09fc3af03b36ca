// The events with many sends whose work a worker has had to throw away, because they didn't fit,
// failed or were undone. Such an event isn't tried again until it would fit, and after a few tries
// it waits for GVT, where room is made for it. Only speed depends on this.
import ./event { Label, Stamp, earlier }
import ./stack { Stack }

// Sending this many again costs little beside the rest of a round.
const few_sends = 16

// With fewer, models that are full of such events spend more rounds waiting for GVT.
const max_tries = 3

// Each size class has its own places, so that cheap events can't push out a costly one.
const places_per_class = 16

data Setback { label: Label, sends: Int, tries: Int }

pub type Setbacks { entries: Stack<Setback> }

pub fn Setbacks.new(max_sends: Size, filler: Label) -> Setbacks {
  capacity = places_per_class * size_class(max_sends) + 1
  Setbacks { entries: Stack.new(capacity, Setback { label: filler, sends: 0, tries: 0 }) }
}

// This is 0 for a few sends, and goes up by 1 as they double.
fn size_class(sends: Int) -> Int { u64(max(sends - 1, 0) / few_sends).bit_width() }

// Takes an event whose `sends` messages have been thrown away.
pub inline fn Setbacks.note(edit self, label: Label, sends: Int) {
  if sends > few_sends { @add(label, sends) }
}

fn Setbacks.add(edit self, label: Label, sends: Int) {
  class = size_class(sends)

  // An event that's been withdrawn and sent again only differs in its serial.
  known = @entries.items().find_where(each => {
    each.label.to == label.to
      and each.label.stamp.prefix() == label.stamp.prefix()
      and size_class(each.sends) == class
  })

  if known is some(at) {
    @entries.items()[at] = Setback { label, sends, tries: @entries.items()[at].tries + 1 }
    return
  }

  @entries.push(Setback { label, sends, tries: 1 })
  if @entries.items().count(each => size_class(each.sends) == class) > places_per_class {
    // The latest is forgotten. It's safe behind the one before it, if that waits for GVT.
    @entries.items().swap(@find_latest(class), @entries.size - 1)
    @entries.truncate(@entries.size - 1)
    @entries.items()[@find_latest(class)].tries = max_tries
  }
}

// Returns where the latest event of a class is. There has to be one.
fn Setbacks.find_latest(self, class: Int) -> Int {
  @entries.items().find_max_by(each => {
    (size_class(each.sends) == class, each.label.stamp.prefix(), each.label.stamp.serial)
  }) else panic("the class has events")
}

// Forgets the events that GVT has reached, so that the one at GVT is never held back.
pub fn Setbacks.forget_through(edit self, gvt: Stamp) {
  var kept = 0
  for at in 0..@entries.size {
    setback = copy @entries.items()[at]
    if gvt.is_before(setback.label.stamp) {
      @entries.items()[kept] = setback
      kept += 1
    }
  }

  @entries.truncate(kept)
}

// Returns where a worker has to stop, if its next event is `next` and it may send `room` messages.
pub inline fn Setbacks.barrier(self, next: Stamp, room: Int) -> Stamp {
  var first = Stamp.last()
  for each in @entries.items() {
    is_too_large = each.sends > room and not each.label.stamp.is_before(next)
    if is_too_large or each.tries >= max_tries { first = earlier(first, each.label.stamp) }
  }

  first
}
