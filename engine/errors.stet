// All that the engine can tell a caller has gone wrong.
import ./event { Time }

pub type SendError =
  | no_such_process(Int)
  | in_the_past
  | too_many_sends(max_sends: Int)
  | endless_instant
  | too_soon(delay: Int, lookahead: Int)

SendError is Shown {
  fn text(self) -> Text {
    match self {
      :no_such_process(to) => "a message was sent to process {to}, which doesn't exist"
      :in_the_past => "a message was sent into the past"
      :too_many_sends(limit) => "an event sent more messages than max_sends, which is {limit}"
      :endless_instant => "a chain of 2^32 messages was sent without any time passing"
      :too_soon(delay, lookahead) =>
        "a message was sent to another process with a delay of {delay}, "
          + "but the lookahead is {lookahead}"
    }
  }
}

pub data NoSuchProcess { process: Int }

NoSuchProcess is Shown {
  fn text(self) -> Text { "process {@process} doesn't exist" }
}

// Why the end of a run can't be moved.
pub type UntilError = too_early(until: Int, earliest: Time) | too_late(until: Int, latest: Time)

UntilError is Shown {
  fn text(self) -> Text {
    match self {
      :too_early(until, earliest) =>
        "the end can't be moved to {until}, since times before {earliest} are in the run's past"
      :too_late(until, latest) =>
        "the end can't be moved to {until}, since a message that was due at {latest} "
          + "has been dropped, so {latest} is the latest that it can be"
    }
  }
}

// At `time`, even a sequential run has `needed` messages. It may have more later.
pub data Shortage { time: Time, needed: Int, buffers: Int }

Shortage is Shown {
  fn text(self) -> Text {
    "out of memory at time {@time}: {@needed} buffers are needed, but there are only {@buffers}"
  }
}
