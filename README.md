# timewarp
A Time Warp engine for Stet. It runs one discrete-event simulation on several threads, in fixed memory, and gives exactly the results of a sequential run.

You supply a state for each *process*, such as a canal lock, and a handler for its messages. Each process runs ahead without waiting for the others. A message that arrives in its past rolls it back to a saved state, and anti-messages withdraw what it sent. Output reaches you in order, and only once it can't be undone.

## Using it
Add this folder to your project with `stet add DIR canal/timewarp`. It needs no permissions. This is examples/ring.stet:

```stet
// Two barges go round a ring of four locks, and each lock counts those that it has seen.
import canal/timewarp { Event, Limits, Outbox, Simulation }

data Barge { number: Int, minutes_per_leg: Int }
data Passage { minute: Int, lock: Int, barge: Int }

fn handle(edit seen: Int, event: Event<Barge>, edit outbox: Outbox<Barge>) -> Passage? {
  barge = event.message
  seen += 1
  outbox.send(to: (event.process + 1) % 4, delay: barge.minutes_per_leg, message: barge)
  Passage { minute: event.time, lock: event.process, barge: barge.number }
}

fn main() {
  var ring = Simulation<Int, Barge>.new([0, 0, 0, 0], until: 60)
  ring.schedule(to: 0, at: 0, message: Barge { number: 1, minutes_per_leg: 25 })
  ring.schedule(to: 2, at: 5, message: Barge { number: 2, minutes_per_leg: 20 })

  run = timewarp.run(ring, Limits { threads: 2, buffers: 1000 }, handle, passage => {
    Console.print("minute {passage.minute}: barge {passage.barge} at lock {passage.lock}")
  })

  Console.print("barges seen: {run.states}")
}
```
```text
minute 0: barge 1 at lock 0
minute 5: barge 2 at lock 2
minute 25: barge 1 at lock 1
minute 25: barge 2 at lock 3
minute 45: barge 2 at lock 0
minute 50: barge 1 at lock 2
barges seen: [2, 1, 2, 1]
```

`timewarp.run_sequentially(ring, handle, release)` is the plain run. It takes no limits, and reports its `peak_buffers`. A `run` on one thread is the same loop, held to its `buffers`.

- **States, messages and outputs are plain values,** with arrays in place of lists. A handler can read anything that it captures, such as a map. Keep a random number generator in the state, so that it rolls back too.
- **An event returns at most one output,** and sends at most `max_sends` messages. That's 16 unless you tell `Simulation.new` otherwise.
- **A model can declare a `lookahead`** to `Simulation.new`, which is the least delay of a message to another process. It's 0 by default. In every kind of run, a shorter delay fails with `SendError.too_soon`. It doesn't apply to starting events, or to a process's messages to itself.
- **A handler should fail, and not panic or loop,** if a state makes no sense. Speculation can show it states that a sequential run never reaches. A failure only ends the run if its event becomes final. A panic, such as a bad index or an overflow, ends the program at once. If you can't rule that out, ask for a cautious run, which avoids the panics of false states, but not those of true ones.
- **Events can be due far ahead,** such as reports and tolls at the end of a season. However many there are, and however long they wait, each is run about ten times at most if the run keeps a steady pace.
- **Give neighbors nearby numbers.** Each thread gets a run of consecutive processes, and traffic between threads is what causes rollbacks. The runs shift if one thread is busier than the rest.

### Pausing a run
`run_leg` and `run_leg_sequentially` handle just the events before a time, and release their output. They return that *leg's* statistics and the `paused` run. That's a `Simulation` too, so you can look at it, change it, and give it to any kind of run as often as you like. This is examples/what_if.stet:

```stet
// Warms up a ring of four locks once, and then tries it with and without a third barge.
import canal/timewarp { Event, Limits, Outbox, Simulation }

data Barge { minutes_per_leg: Int }

fn handle(edit seen: Int, event: Event<Barge>, edit outbox: Outbox<Barge>) -> Int? {
  barge = event.message
  seen += 1
  outbox.send(to: (event.process + 1) % 4, delay: barge.minutes_per_leg, message: barge)
  event.time
}

fn main() {
  var ring = Simulation<Int, Barge>.new([0, 0, 0, 0], until: 60)
  ring.schedule(to: 0, at: 0, message: Barge { minutes_per_leg: 25 })
  ring.schedule(to: 2, at: 5, message: Barge { minutes_per_leg: 20 })

  limits = Limits { threads: 2, buffers: 1000 }
  warm = timewarp.run_leg(ring, limits, pause_at: 25, handle, _ => {}).paused
  Console.print("at minute {warm.time}: {warm.states}")
  for event in warm.waiting() {
    Console.print("  a barge is due at lock {event.process} at minute {event.time}")
  }

  var busier = copy warm
  busier.set_state(process: 1, state: 100)
  busier.schedule(to: 3, at: 25, message: Barge { minutes_per_leg: 30 })

  Console.print("with the changes: {timewarp.run(busier, limits, handle, _ => {}).states}")
  Console.print("without them: {timewarp.run(warm, limits, handle, _ => {}).states}")
}
```
```text
at minute 25: [1, 0, 1, 0]
  a barge is due at lock 1 at minute 25
  a barge is due at lock 3 at minute 25
with the changes: [3, 101, 2, 2]
without them: [2, 1, 2, 1]
```

- **A paused run keeps its `max_sends` and `lookahead`, and its `until` unless you move it.** Each leg can have its own limits. A pause beyond `until` is at `until`, and one at or before the run's own `time` handles nothing.
- **`waiting()` lists its messages** in the order that they'd be handled.
- **`schedule` takes the paused time or later,** and otherwise fails with `SendError.in_the_past`. The new event counts as a starting event, scheduled after all the others.
- **A sequential leg's `peak_buffers` counts the messages that it began with.** That many buffers are enough for the leg on any threads.
- **With `pause_at_shortage: true`, `run_leg` returns a shortage** as the leg's `shortage`, so check that field. The run is paused just before the event that didn't fit, even partway through an instant, and you can carry on with more buffers. An event that you then schedule has to be later than the shortage. If the waiting messages alone don't fit, the run comes back unchanged. A handler's failure still fails the leg.

**A paused run takes *s* bytes for each process, and 32 + *m* for each message that's waiting or cut off,** where *s* and *m* are as under Memory. That's about 0.9 MB for the demo after ten days. It's allocated as its leg ends, and the one that the leg began from is left as it was. If more than 1,024 messages are cut off, only the first leg copies them, and later ones share that copy.

Each leg sets up the engine again and sorts the messages that it leaves waiting, so a pause's cost depends on the processes, those messages and the limits, and not on how long the run has been going. In the demo that's about 5 ms, for some 14,000 messages.

### Moving the end
`set_until` moves the end of a new or paused simulation, later or earlier, as often as you like. Its time, states, `max_sends` and `lookahead` stay as they were, its waiting messages keep their order, and no other copy of it changes. This is from examples/longer.stet, which has the same ring:

```stet
limits = Limits { threads: 2, buffers: 1000 }
var warm = timewarp.run_leg(ring, limits, pause_at: 25, handle, _ => {}).paused
warm.set_until(80)
Console.print("by minute {warm.until}: {timewarp.run(warm, limits, handle, _ => {}).states}")

var too_late = timewarp.run_leg(ring, limits, pause_at: 50, handle, _ => {}).paused
too_late.set_until(80) catch e { Console.print("{e}") }
```
```text
by minute 80: [2, 2, 2, 2]
the end can't be moved to 80, since a message that was due at 65 has been dropped, so 65 is the latest that it can be
```

A move that fails changes nothing, and asking for the end that it already has always succeeds.

- **The earliest end is the run's own `time`,** or one later if it's paused at an event that didn't fit. Before that, the move fails with `UntilError.too_early(until, earliest)`.
- **The latest end is when the earliest dropped message was due.** A message that a handler sends for `until` or later is dropped, and the run would be wrong without it. So a move past one fails with `UntilError.too_late(until, latest)`, and you can move to `latest` instead. That's the same for every kind of run.
- **To be sure of room to go on, start with a distant `until`,** and move it earlier once you know where to stop. Until then, all the messages that are due before it need buffers. The demo's model, made for 100 days, has dropped nothing by day 90, but it has by day 99.
- **An earlier end cuts off the waiting messages that are due then or later.** They need no buffers, and a later end brings them back, in their order.
- **An event that you schedule for `until` or later is cut off in the same way.** It isn't waiting, outlasts any number of legs and doesn't limit the end. A later end takes it in, in the order that you scheduled it.

### Cautious runs
With `Limits { threads: 4, buffers: 1000, cautious: true }`, the handler is never called in a state that only speculation reaches. If the sequential run finishes, the handler is only called with a state and an event that it gets there too, though it may get the same pair more than once. Results, failures, shortages and the memory margin are those of an ordinary run.

**A cautious run can still panic or hang where the sequential run only fails.** Before it reports a failure or a shortage, it may try later events that the failing one couldn't have affected, which the sequential run never gets to. Say that the lookahead is 10, process 0 has an event at time 0 and one that fails at time 1, and process 1 has one that panics at time 2. The sequential run gives a failure that you can catch, but a cautious run on two threads ends the program.

**Choose a cautious run if your handler could panic or loop in a state that should never happen.** The threads work side by side on the events that are within one `lookahead` of the earliest, so declare the largest that's true. With a lookahead of 0 they only share simultaneous events, and a model that has few of those is quicker on one thread. On four threads, the demo takes about 0.08 s either way. With only 64 locks for 2,000 days, few events fall within its lookahead, and a cautious run takes 1.4 s, against 0.3 s for an ordinary one and 0.08 s sequentially.

For an ordinary run, put `must only panic explicitly` at the top of the handler's file. A release then checks that the handler's own indexes and sums can't fail, in any state. That leaves out:
- your calls of `panic`, endless loops, and running out of stack or memory;
- the overflow of a count, such as `n += 1`;
- whatever it calls in std or another package, and in your other files, unless the line covers those too. It does in main's file, for the modules that it imports.

### Simultaneous events
Events at the same time go in this order:
1. By how many sends with no delay led to them, fewest first. So an effect always follows its cause.
2. Starting events, and then messages by their sender's number.
3. In the order that they were scheduled or sent.

### Memory
All of the engine's memory is allocated when `run` or `run_leg` starts, apart from the final states or the paused run. A message takes up one of the `buffers` from when it's sent until it's handled, and all threads share them. From then until it's final, it's kept with a saved state.

**A run finishes if `buffers` is at least the sequential run's `peak_buffers`,** with any number of threads and saved states. With fewer, it fails with a `Shortage`, at the first event that a sequential run couldn't fit either, after releasing all the output before it.

The margin over the buffers and the final states is then fixed, however long the run is. Here *m*, *s* and *o* are the sizes of a message, a state and an output, each rounded up to 8 bytes. A buffer takes 32 + *m* bytes.

| For each | How many there are | Bytes, at most | In the demo |
|-|-|-|-|
| Saved state | For each thread, `saved_states` (1,024 by default), rounded up to a power of two | 184 + 2*m* + *s* + 3*o* | 328 |
| Place in an outbox, with its mail | For each thread, its saved states or twice `max_sends` if that's more, rounded up to a power of two | 176 + 3*m* | 224 |
| Extra buffer, for a queue's partly filled pages and space to sort in | For each thread whose share of the buffers is *n*, the least of 1,000 + 2*n*, 18,000 + *n*/8 and 81,000 | 32 + *m* | 48 |
| Link | For each thread, one for each of the run's buffers, extra buffers and saved states | 1/3 | |
| Process, with room for it to move | The processes, and one more for each thread | 16 + 2*s* | 96 |
| Thread | | 10,000 | |

A run on one thread has no saved states, apart from one of *s* bytes if it may pause at a shortage, and needs nothing more for its processes. Its outbox has `max_sends` places and as many again, or 192 more if that's greater, rounded up to a power of two. Each of those is just a buffer.

`max_sends` costs memory on every thread, even if no event sends that many. Limits that the machine can't supply aren't a `Shortage`: such a `max_sends`, `buffers` or `saved_states` runs the program out of memory as the run starts.

Buffers and saved states that a run doesn't need cost memory and setting up, and don't multiply the time of its events. Saved states are used in turn, though, and allow longer rounds, so with a million of them a cheap event can take up to about twice as long.

Only an event that sends several messages needs a spare buffer to run ahead. If those are common, add a few thousand buffers for each thread, for speed.

## The demo
It makes up a continent of 4,096 locks and 64 market towns, and sails ten days of barges across it, first sequentially and then on threads.

    stet build src/canals/main.stet -o tmp/canals
    tmp/canals --threads 4

```text
Sequential: 2961682 events in 14998 buffers, 140 ms
4 threads: 2961682 events in 31382 buffers, 87 ms
  1439 rounds, 7057 events rolled back
  7102 anti-messages, 0 cancelbacks
51133 barges delivered 10218188 tonnes.
The busiest lock passed 11333 barges, with a mean wait of 4 min.
The runs match.
```

Add `--buffers 14998` to see cancelback fit the run into the sequential run's buffers, in about the same time, or `--buffers 14997` to see a shortage. `--cautious` makes the second run a cautious one, with the demo's lookahead of 300 seconds. `--log` prints each delivery as it becomes final, and `--help` has the rest.

`--pause-hours 24` pauses the second run once a day. With `--grow`, as in `--buffers 4096 --grow`, it prints each shortage and carries on with twice the buffers that were needed. Either way, the legs' statistics are added up, and they're compared with the unbroken sequential run.

## Speed
bench/batch.stet runs a modeller's batch, as in `--load hops --threads 4`. These are medians on a shared machine with four cores, where times vary by a fifth, and the whole program's peak memory.

| Load | Events | Four threads | One thread |
|-|-|-|-|
| `canals`: 4,096 locks for 100 days | 32 million | 0.8 s, 9 MB | 1.5 s, 5 MB |
| `continent`: 40,000 locks for 5 days | 18 million | 0.6 s, 29 MB | 1.2 s, 24 MB |
| `tight`: 4,096 locks for 30 days, with no spare buffers | 9 million | 0.3 s, 7 MB | 0.4 s, 4 MB |
| `hops`: random hops with delays up to 1,000, and output from most | 16 million | 0.6 s, 7 MB | 0.55 s, 4 MB |
| `ties`: the same with delays up to 3 | 16 million | 0.7 s, 7 MB | 0.8 s, 4 MB |

Any speedup depends on the model. Threads gain little if the handler is cheap, most messages cross between them and most events have output, which only one thread can release. With only 64 locks, four threads take three or four times as long as one. More threads than cores only slows a run. On four cores, the demo takes 1.5 s with 256 threads, or 8 s if it also has no spare buffers.

package.counts is a profile that saves about 5% on one thread. bench/train.sh says how to take it again.

## How it works
The threads work in rounds, and share nothing that changes during one. So even the statistics are the same on every run with the same limits. Between rounds, the coordinator:
1. finds global virtual time (GVT), the earliest of all pending messages and all messages and anti-messages in transit;
2. sets how far ahead the workers may run, by how much of their work has been rolled back lately. If nothing has become final for a few rounds, they don't run ahead at all, so anti-messages always catch up. In a cautious run, they run to one lookahead past GVT. Either way, they may be kept on a *leash*, as below;
3. hands over the mail, and shares out the free buffers.

Each worker then collects its fossils before GVT, takes its mail and runs ahead. If the buffers are full, it instead returns its furthest-future messages to their senders, which roll back. Afterward the coordinator merges the fossils' output and releases it.

Once an event's work has been thrown away, because it was undone, failed or didn't fit, the workers are on a leash until GVT reaches its time. A round then only goes as far ahead as GVT has come in the last eight. So an event that's due far ahead is tried once, and then left until it's nearly due.

An event with more than 16 sends that doesn't fit isn't tried again until it would. If its work is thrown away three times, it waits for GVT. Each worker remembers the earliest 16 such events of each size, to within a factor of two. If there are more, it doesn't run past the last of those until GVT gets there.

No round goes beyond a pause, so once GVT is there, all that's left is pending messages. At a shortage, the workers first undo all that isn't final, and one more round delivers the anti-messages.

Pending messages wait unsorted in a calendar, which sorts a few thousand at a time when they're nearly due. It keeps a set of the days that have messages, so that it never searches through empty ones.

Start reading at engine/coordinator.stet, and then engine/worker.stet and engine/calendar.stet.

## What's proved, and what's tested
The proofs are about the engine's parts. **What's promised of a whole run is only tested,** even if it's paused or its end is moved: that it matches a sequential one, releases only final output, finishes in `peak_buffers`, reports a shortage exactly and hides failures that were rolled back. No claim says that GVT ever advances, or how long anything takes.

Each proof takes its part's input as given. So it's only tested that the engine calls each part when it should, with your model's settings and limits, and acts on the answer. A proof covers the calls that return, and for generic code, the types that this project gives it.

| Part | Proved | Only tested |
|-|-|-|
| The order | Comparing events is a strict total order. | That the calendar hands them out in that order. |
| Sends | A send fails exactly when it's bad, with the right error, and then changes nothing. One that's due at the end or later is dropped, and the earliest such time is recorded. Any other is recorded as it was given, and comes after its cause. | That it's delivered. |
| Changing a run | `schedule` is refused exactly when its process or its time is bad. It puts the event after those that were scheduled for the same time, among the waiting messages or, from the end on, those that are cut off. It never limits the end. `set_state` is refused exactly when there's no such process. Neither changes anything else. | That the next leg carries on from those changes. |
| Pauses | No round is told to go beyond the pause. A paused run keeps its settings, and has the time, the states and the number of messages that it's built from. Renumbering those messages keeps them in order, and the next leg's are numbered after them. | That a leg stops at the pause, reports where it stopped, undoes the event that didn't fit, and gathers the right states and messages, in order. |
| Moving the end | A move is refused exactly when the new end is before the earliest allowed, or after the earliest dropped message on record. Asking for the same end succeeds. Neither that nor a refusal changes anything. Any other move changes only the end and which messages are waiting. Those due before it wait, in the order that they had, and the rest are kept. | That a leg records just what its final events dropped, and passes on the messages that were cut off. That those come back in the order that they'd have been handled. |
| Sorting | A batch of messages is first spread over slots. Within the batch's bounds, a later event never gets an earlier slot. | Finding the bounds, and the rest of the sort. |
| Bursts | A *burst* is a series of events from a sorted batch. It's told to stop before the first message that has joined the batch since, at the round's end, and once it sends a message that could belong in the batch. | That it stops there, and that the batch knows its first newcomer and its last message. |
| Merging output | Outputs are merged by short keys. Within a round's bounds, those are in the order of their events, or else tie in a round that's marked to have its ties broken. Each key leads back to its output's place. | Finding the bounds, merging the keys and breaking the ties. |
| GVT | It's the earliest of the times that the workers report for their pending messages and their mail. The time for the mail is never after a message or an anti-message that's been posted. | That the time for the pending messages is right, and that all mail is posted. |
| Cautious rounds | The end that's computed for one takes in all that's within the lookahead of GVT. A message that's sent from GVT on, and keeps to the lookahead, is never before it. | That a cautious run stops by that end, and so that the handler meets no false state. |
| The leash | With it or without, each round before the pause is told to take in the event at GVT. | That it keeps an event from being run again and again. |
| Fossils | If the handled events are listed in order, only those before GVT are collected. | That they're in order, and that no later ones are forgotten. |
| Rollback | Afterward, the last event that the process has handled, if it isn't final, is before the one that it was rolled back for. If it had to go back, it has the state that was saved for an undone event. No other process changes, and nor do the number of messages held and the total credit. | Noticing that a rollback is needed, saving the state, withdrawing what was sent, and putting things back after a handler fails. |
| Sharing memory | A worker needs *room* for each message that it sends, and *credit* for each after an event's first. Sharing out makes and loses no credit, and gives out no more room than is free. Handling events never overspends credit or loses track of it. A final event frees its room, and a credit if it sent nothing. | What each event is charged, the totals over a whole run, making room for the event at GVT, and deciding on a shortage. |
| Threads | The thread that's computed for a process is one whose range holds it. | Moving processes between threads. |

**Checked by the compiler:** once `run` or `run_leg` has been set up, nothing allocates until its final states or its paused run are put together. That covers one thread or several, and stopping at a shortage, for a model made of Ints (proved.stet). It leaves out your handler, your `release` and Stet's own parallel loop. The two sequential functions allocate as they need to. A worker's round also can't fail, so a handler's failure only gets out when the coordinator tries one event again.

**Checked as it runs:** the event that's tried again is at GVT, so it can't be undone. No worker starts a burst before GVT, no more messages exist than there's room for in the buffers and saved states, no fixed list overflows, and every anti-message finds its twin. A bug there would be a panic.

**Tested with the workers in turn:**
- Generated models, with ties, bursts, moving hot spots, far-apart times and failures, are compared with an independent plain simulator (tests/plain.stet).
- Generated runs are split into legs of every kind, paused at shortages and changed. Each leg's output, counts and paused run are compared with the plain simulator's, and the handler is never called at the pause or later (tests/legs.tests).
- Generated runs have their ends moved between legs, and are compared with a plain run that had the last end all along. The moves that are refused are just those that the plain simulator refuses, and a message that's dropped in a false future limits none (tests/legs.tests).
- In every round of small generated runs, GVT is compared with each message that's pending or in transit, and the credit and room are added up (engine/coordinator.tests).
- Failures and bad sends are met by speculation and undone, or become final (tests/failures.tests). A chain of 2^32 sends is only tried on an outbox.
- A wrong future that would go on forever is withdrawn, within a few rounds for each real event (tests/strays.tests).
- Every call of the handler in generated cautious runs is one that the plain simulator makes, or one that a failing event couldn't have affected (tests/cautious.tests).
- In generated waits, alone or in a crowd, an event with many sends is run at most six times. The reservoir's broadcast is run no more often for eight times the locks (tests/broadcasts.tests).
- In generated seasons of up to 1,500 steps, a report or a toll that's due far ahead is run at most 20 times (tests/far_events.tests). In seasons of 100,000, a report is run at most 50 times (tests/seasons.tests).
- The bytes that a run allocates don't depend on its length, and are within the table under Memory, which is less than twice what's needed plus 14 KB (tests/memory.tests). A pause adds just its waiting and cut-off messages, early or late in a run, and doesn't copy a long list of cut-off ones again. That leaves out the threads' stacks and the allocator's own overhead.

**Tested on real threads,** by the scripts in test/: the demo matches its sequential run, the benchmark's checksums match those from before the engine was tuned, and those failures and bad sends give the plain simulator's results. Cautious runs meet no false state, and a broadcast to 800,000 locks gives the right results. So do runs that are paused, changed, grown or given a new end, including the demo and that broadcast. A run 30 times as long takes no more memory, on one thread or four. Seasons of up to two million events, with reports, tolls or closing events that wait for the end, give the right results without running the reports and tolls again and again. Withdrawing 100,000 messages at once makes a run at most 15 times slower. Four million buffers or 200,000 saved states make a ring's events at most three times slower, which allows for a noisy machine.
