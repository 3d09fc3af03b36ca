# timewarp
A Time Warp engine for Stet. It runs one discrete-event simulation on several threads, in fixed memory, and gives exactly the results of a sequential run.

You supply a state for each *process*, such as a canal lock, and a handler for its messages. Each process runs ahead without waiting for the others. A message that arrives in its past rolls it back to a saved state, and anti-messages withdraw what it sent. Output reaches you in order, and only once it can't be undone.

## Using it
Add this folder to your project with `stet add DIR canal/timewarp`. It needs no permissions. This is examples/ring.stet:

```stet
// Two barges go round a ring of four locks, and each lock counts those that it has seen.
import canal/timewarp { Event, Limits, Outbox, Simulation }

data Barge { number: Int, minutes_per_leg: Int }
data Passage { minute: Int, lock: Int, barge: Int }

fn handle(edit seen: Int, event: Event<Barge>, edit outbox: Outbox<Barge>) -> Passage? {
  barge = event.message
  seen += 1
  outbox.send(to: (event.process + 1) % 4, delay: barge.minutes_per_leg, message: barge)
  Passage { minute: event.time, lock: event.process, barge: barge.number }
}

fn main() {
  var ring = Simulation<Int, Barge>.new([0, 0, 0, 0], until: 60)
  ring.schedule(to: 0, at: 0, message: Barge { number: 1, minutes_per_leg: 25 })
  ring.schedule(to: 2, at: 5, message: Barge { number: 2, minutes_per_leg: 20 })

  run = timewarp.run(ring, Limits { threads: 2, buffers: 1000 }, handle, passage => {
    Console.print("minute {passage.minute}: barge {passage.barge} at lock {passage.lock}")
  })

  Console.print("barges seen: {run.states}")
}
```
```text
minute 0: barge 1 at lock 0
minute 5: barge 2 at lock 2
minute 25: barge 1 at lock 1
minute 25: barge 2 at lock 3
minute 45: barge 2 at lock 0
minute 50: barge 1 at lock 2
barges seen: [2, 1, 2, 1]
```

`timewarp.run_sequentially(ring, handle, release)` is the plain run. It takes no limits, and reports its `peak_buffers`.

- **States, messages and outputs are plain values,** with arrays in place of lists. A handler can read anything that it captures, such as a map. Keep a random number generator in the state, so that it rolls back too.
- **An event returns at most one output,** and sends at most `max_sends` messages. That's 16 unless you tell `Simulation.new` otherwise.
- **A handler should fail, and not panic or loop,** if a state makes no sense. Speculation can show it states that a sequential run never reaches. A failure only ends the run if its event becomes final.
- **Give neighbors nearby numbers.** Each thread gets a run of consecutive processes, and traffic between threads is what causes rollbacks.

### Simultaneous events
Events at the same time go in this order:
1. By how many sends with no delay led to them, fewest first. So an effect always follows its cause.
2. Starting events, and then messages by their sender's number.
3. In the order that they were scheduled or sent.

### Memory
All of the engine's memory is allocated when `run` starts, apart from the list of final states. A message takes up one of the `buffers` from when it's sent until it's final, and all threads share them.

**A run finishes if `buffers` is at least the sequential run's `peak_buffers`,** with any number of threads and saved states. With fewer, it fails with a `Shortage`, at the first event that a sequential run couldn't fit either, after releasing all the output before it.

The margin over the sequential run's memory is then fixed, however long the run is:

| For each | The margin | In the demo |
|-|-|-|
| Thread | 64 more buffers, and `saved_states` saved states (1,024 by default) with their outputs. For anti-messages and mail, 6 × (`saved_states` + `max_sends`) records. | 0.6 MB |
| Buffer | 16 bytes of links, and up to 8 of index, plus 1 for every 8 threads | 72 bytes in all |

Speculation needs spare buffers, so for speed add a few thousand for each thread.

## The demo
It makes up a continent of 4,096 locks and 64 market towns, and sails ten days of barges across it, first sequentially and then on threads.

    stet build src/canals/main.stet -o tmp/canals
    tmp/canals --threads 4

```text
Sequential: 2961682 events in 14998 buffers, 534 ms
4 threads: 2961682 events in 31382 buffers, 257 ms
  2103 rounds, 1118 events rolled back
  1129 anti-messages, 0 cancelbacks
51133 barges delivered 10218188 tonnes.
The busiest lock passed 11333 barges, with a mean wait of 4 min.
The runs match.
```

Add `--buffers 14998` to see cancelback fit the run into the sequential run's buffers, in about 1.3 s, or `--buffers 14997` to see a shortage. `--log` prints each delivery as it becomes final, and `--help` has the rest.

Those times are the best of seven on four cores. Any speedup depends on the model: with only 64 locks, four threads take three times as long as a sequential run. More threads than cores only adds rollbacks.

## How it works
The threads work in rounds, and share nothing that changes during one. So even the statistics are the same on every run with the same limits. Between rounds, the coordinator:
1. finds global virtual time (GVT), the earliest of all pending messages and all messages and anti-messages in transit;
2. collects the fossils before it, and releases their output;
3. if the buffers are full, returns the furthest-future messages to their senders, which roll back;
4. shares out the free buffers, and hands over the mail.

Start reading at engine/coordinator.stet, and then engine/worker.stet.

## What's proved, and what's tested
**Proved:** the rule that compares events is a strict total order, and the place that it computes for a message is after that of the event that sent it. The thread that's computed for a process is the one whose range holds it. The compiler also checks that delivering mail, rolling back, collecting fossils and handling events allocate nothing, for the demo's handler.

**Only tested:** that a run matches a sequential one, releases only final output, finishes in `peak_buffers`, reports a shortage exactly, and hides failures that were rolled back. Generated models, with ties, bursts, moving hot spots and failures, are compared with an independent plain simulator (tests/plain.tests). Those tests run the workers in turn. The scripts in test/ run the demo on real threads, and check that a run 30 times as long takes no more memory.

**Checked as it runs:** no more messages exist than there are buffers, no fixed list overflows, and every anti-message finds its twin. A bug there would be a panic.
