// The events with many sends whose work a worker has had to throw away, because they didn't fit,
// failed or were undone. Such an event isn't tried again until it would fit, and after a few tries
// it waits for GVT, where room is made for it. Only speed depends on this.
import ./event { Label, Stamp, earlier }
import ./stack { Stack }

// Sending this many again costs little beside the rest of a round.
const few_sends = 16

// With fewer, models that are full of such events spend more rounds waiting for GVT.
const max_tries = 3

const max_setbacks = 16

data Setback { label: Label, sends: Int, tries: Int }

pub type Setbacks { entries: Stack<Setback> }

pub fn Setbacks.new(filler: Label) -> Setbacks {
  Setbacks { entries: Stack.new(max_setbacks, Setback { label: filler, sends: 0, tries: 0 }) }
}

// Takes an event whose `sends` messages have been thrown away.
pub inline fn Setbacks.note(edit self, label: Label, sends: Int) {
  if sends > few_sends { @add(label, sends) }
}

fn Setbacks.add(edit self, label: Label, sends: Int) {
  // An event that's been withdrawn and sent again only differs in its serial.
  known = @entries.items().find_where(each => {
    each.label.to == label.to and each.label.stamp.prefix() == label.stamp.prefix()
  })

  if known is some(at) {
    @entries.items()[at] = Setback { label, sends, tries: @entries.items()[at].tries + 1 }
  } else if @entries.room() > 0 {
    @entries.push(Setback { label, sends, tries: 1 })
  } else {
    // It may have been displaced in this way itself, so it gets no more tries.
    cheapest = @entries.items().find_min_by(each => each.sends) else panic("the list is full")
    @entries.items()[cheapest] = Setback { label, sends, tries: max_tries }
  }
}

// Forgets the events that GVT has reached, so that the one at GVT is never held back.
pub fn Setbacks.forget_through(edit self, gvt: Stamp) {
  var kept = 0
  for at in 0..@entries.size {
    setback = copy @entries.items()[at]
    if gvt.is_before(setback.label.stamp) {
      @entries.items()[kept] = setback
      kept += 1
    }
  }

  @entries.truncate(kept)
}

// Returns where a worker has to stop, if its next event is `next` and it may send `room` messages.
pub inline fn Setbacks.barrier(self, next: Stamp, room: Int) -> Stamp {
  var first = Stamp.last()
  for each in @entries.items() {
    is_too_large = each.sends > room and not each.label.stamp.is_before(next)
    if is_too_large or each.tries >= max_tries { first = earlier(first, each.label.stamp) }
  }

  first
}
