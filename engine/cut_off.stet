// The messages that a simulation keeps for a later end. No leg changes them, so if there are many,
// its paused run shares them with the one that it began from, and a pause doesn't take any longer.
import ./event { Envelope }

// Copying this many costs little beside the rest of a pause.
const few = 1024

// They aren't always frozen, since a simulation could then never be a constant.
pub type CutOff<Message: Plain> =
  | own(List<Envelope<Message>>)
  | frozen(Frozen<List<Envelope<Message>>>)

pub fn CutOff.items(self) -> [Envelope<Message>] {
  match self {
    :own(all) => all[..]
    :frozen(all) => all.value[..]
  }
}

pub fn CutOff.push(edit self, envelope: Envelope<Message>) {
  claim identical(@items(), (old self).items() + [envelope])

  match edit self {
    :own(all) => all.push(envelope)
    :frozen(all) => all.edit_value(each => each.push(envelope))
  }
}

// Returns the same messages for a paused run. If there are many, they're only copied the first
// time.
pub fn CutOff.pass_on(self) -> CutOff<Message> {
  claim identical(result.items(), @items())

  if self is :own(all) and all.size > few { :frozen(Frozen.of(all)) } else { self }
}
