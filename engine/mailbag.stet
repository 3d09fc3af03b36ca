// What one worker has sent to the others during a round. These are the messages in transit.
import ./event { Envelope, Label, earlier }
import ./stack { Stack }

pub type Contents<Message: Plain> = message(Envelope<Message>) | anti_message(Label)

pub data Letter<Message: Plain> { worker: Int, contents: Contents<Message> }

// Letters stay in the order they were posted. So an anti-message arrives after its twin, and before
// any message that's sent again with the same stamp.
pub type Mailbag<Message: Plain> {
  letters: Stack<Letter<Message>>,
  pub readonly messages_for: List<Int>,  // For each worker, the buffers that its letters take up.
  pub readonly earliest: Label? = none,
}

pub fn Mailbag.new(capacity: Size, workers: Size, filler: Label) -> Mailbag<Message> {
  Mailbag {
    letters: Stack.new(capacity, Letter<Message> { worker: 0, contents: :anti_message(filler) }),
    messages_for: List.filled(workers, 0),
  }
}

pub inline fn Mailbag.post(edit self, worker: Int, envelope: Envelope<Message>) {
  @letters.push(Letter { worker, contents: :message(envelope) })
  @messages_for[worker] += 1
  @earliest = earlier(@earliest, envelope.label())
}

pub fn Mailbag.post_anti_message(edit self, worker: Int, label: Label) {
  @letters.push(Letter { worker, contents: :anti_message(label) })
  @earliest = earlier(@earliest, label)
}

pub inline fn Mailbag.all(self) -> [Letter<Message>] { @letters.items() }

pub fn Mailbag.clear(edit self) {
  @letters.truncate(0)
  @messages_for.fill(0)
  @earliest = none
}
