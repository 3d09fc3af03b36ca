// What one worker has sent to the others during a round. These are the messages in transit.
import ./event { Envelope, Label, earlier }
import ./stack { Stack }

const no_letter = -1

pub type Contents<Message: Plain> = message(Envelope<Message>) | anti_message(Label)

data Letter<Message: Plain> { contents: Contents<Message>, next: Int = no_letter }

// The letters for one worker, chained in the order they were posted. So an anti-message arrives
// after its twin, and before any message that's sent again with the same stamp.
data Bundle { first: Int = no_letter, last: Int = no_letter, message_count: Int = 0 }

pub type Mailbag<Message: Plain> {
  letters: Stack<Letter<Message>>,
  bundles: List<Bundle>,
  pub readonly message_count: Int = 0,  // Each takes up a buffer, which an anti-message doesn't.
  pub readonly earliest: Label? = none,
}

pub fn Mailbag.new(capacity: Size, workers: Size, filler: Label) -> Mailbag<Message> {
  Mailbag {
    letters: Stack.new(capacity, Letter<Message> { contents: :anti_message(filler) }),
    bundles: List.filled(workers, Bundle {}),
  }
}

pub fn Mailbag.size(self) -> Size { @letters.size }

pub inline fn Mailbag.messages_for(self, worker: Int) -> Int { @bundles[worker].message_count }

pub inline fn Mailbag.post(edit self, worker: Int, envelope: Envelope<Message>) {
  @add(worker, :message(envelope), envelope.label())
  @bundles[worker].message_count += 1
  @message_count += 1
}

pub fn Mailbag.post_anti_message(edit self, worker: Int, label: Label) {
  @add(worker, :anti_message(label), label)
}

pub inline fn Mailbag.each_for(self, worker: Int, visit: fn(Contents<Message>)) {
  var at = @bundles[worker].first
  while at != no_letter {
    letter = @letters.items()[at]
    visit(letter.contents)
    at = letter.next
  }
}

pub fn Mailbag.clear(edit self) {
  if @letters.size == 0 { return }
  @letters.truncate(0)
  @bundles.fill(Bundle {})
  @message_count = 0
  @earliest = none
}

inline fn Mailbag.add(edit self, worker: Int, contents: Contents<Message>, label: Label) {
  at = @letters.size
  @letters.push(Letter { contents })
  edit bundle = @bundles[worker]
  if bundle.last == no_letter { bundle.first = at } else { @letters.items()[bundle.last].next = at }
  bundle.last = at
  @earliest = earlier(@earliest, label)
}
