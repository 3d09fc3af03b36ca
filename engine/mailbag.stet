// What one worker has sent to the others during a round. These are the messages in transit.
import sorted
import ./event { Envelope, Label, Stamp, earlier }
import ./outbox { Outbox }
import ./partition { Partition }
import ./stack { Stack }

// An anti-message is always sent in a later round than its twin, so it can't overtake it.
pub type Mailbag<Message: Plain> {
  messages: List<Envelope<Message>>,  // Each worker's are together, so that it reads no others.
  owners: List<u8>,                   // Scratch space for sorting them.
  bounds: List<Int>,
  anti_messages: Stack<Label>,
  pub readonly earliest: Stamp = Stamp.last(),
}

pub fn Mailbag.new(
  messages: Size,
  anti_messages: Size,
  workers: Size,
  filler: Envelope<Message>,
) -> Mailbag<Message> {
  Mailbag {
    messages: List.filled(messages, filler),
    owners: List.filled(messages, 0),
    bounds: List.filled(workers + 1, 0),
    anti_messages: Stack.new(anti_messages, Label { stamp: Stamp.first(), to: 0 }),
  }
}

pub inline fn Mailbag.messages_for(self, worker: Int) -> [Envelope<Message>] {
  @messages[@bounds[worker]..@bounds[worker + 1]]
}

// These are for any of the workers.
pub inline fn Mailbag.anti_messages(self) -> [Label] { @anti_messages.items() }

// Those for the worker that has the processes from `start` up to `end`, once they've been sorted.
pub fn Mailbag.anti_messages_for(self, start: Int, end: Int) -> [Label] {
  all = @anti_messages()
  all[all.partition_point(label => label.to < start)..all.partition_point(label => label.to < end)]
}

// Puts each worker's anti-messages together, in the order of their stamps.
pub fn Mailbag.sort_anti_messages(edit self, partition: Partition) {
  sorted.sort_unstable(edit @anti_messages.items(), (a, b) => {
    (first, second) = (partition.owner(a.to), partition.owner(b.to))
    if first == second { a.stamp.is_before(b.stamp) } else { first < second }
  })
}

pub fn Mailbag.clear(edit self) {
  @bounds.fill(0)
  @anti_messages.truncate(0)
  @earliest = Stamp.last()
}

pub fn Mailbag.post_anti_message(edit self, label: Label) {
  claim not label.stamp.is_before(@earliest), not (old @earliest).is_before(@earliest)

  @anti_messages.push(label)
  @earliest = earlier(@earliest, label.stamp)
}

// Posts all of a round's messages, which are those in `outbox` that have these serials.
pub simd fn Mailbag.post(edit self, outbox: Outbox<Message>, serials: [Int], partition: Partition) {
  claim every serial in serials { not outbox.sent(serial).stamp.is_before(@earliest) }
  claim not (old @earliest).is_before(@earliest)

  edit owners = @owners[..serials.size]
  edit bounds = @bounds[..]
  var earliest = @earliest
  for i, serial in serials {
    envelope = outbox.sent(serial)
    owner = partition.owner(envelope.to)
    owners[i] = u8(owner)
    bounds[owner + 1] += 1
    if envelope.stamp.is_seldom_before(earliest) { earliest = envelope.stamp }
  }

  // Each worker's count gives way to its start, which moves on to its end as its mail is added.
  var total = 0
  for edit bound in bounds { total += replace(edit bound, total) }
  for i, serial in serials {
    edit at = bounds[Int(owners[i]) + 1]
    @messages[at] = outbox.sent(serial)
    at += 1
  }

  @earliest = earliest
}
