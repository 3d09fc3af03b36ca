# timewarp
This Stet package runs one discrete-event simulation on several threads, in fixed memory, and gives exactly the results of running it on one. It's for models with many parts that send each other timed messages, such as the locks on a continent's canals.

It uses the Time Warp method. Each part runs ahead without waiting for the others, and if a message then arrives in its past, the engine rolls it back and tries again. You only get output once it's *final*, which means that it can't be undone.

## Running a model
A model has numbered *processes*, each with its own state. An *event* is a message that reaches a process at some time. You write one *handler*, which may change that process's state, send more messages and return one output. The engine passes the outputs, in order, to a function of yours called `release`, and returns the final states.

Add this folder to your project with `stet add DIR canal/timewarp`. It needs no permissions. This program is examples/ring.stet:

```stet
// Two barges go round a ring of four locks, and each lock counts those that it has seen.
import canal/timewarp { Event, Limits, Outbox, Simulation }

data Barge { number: Int, minutes_per_leg: Int }
data Passage { minute: Int, lock: Int, barge: Int }

fn handle(edit seen: Int, event: Event<Barge>, edit outbox: Outbox<Barge>) -> Passage? {
  barge = event.message
  seen += 1
  outbox.send(to: (event.process + 1) % 4, delay: barge.minutes_per_leg, message: barge)
  Passage { minute: event.time, lock: event.process, barge: barge.number }
}

fn main() {
  var ring = Simulation<Int, Barge>.new([0, 0, 0, 0], until: 60)
  ring.schedule(to: 0, at: 0, message: Barge { number: 1, minutes_per_leg: 25 })
  ring.schedule(to: 2, at: 5, message: Barge { number: 2, minutes_per_leg: 20 })

  // A sequential run finds the most messages that exist at once. Each of them needs a buffer.
  needed = timewarp.run_sequentially(ring, handle, _ => {}).peak_buffers
  Console.print("buffers needed: {needed}")

  run = timewarp.run(ring, Limits { threads: 2, buffers: needed }, handle, passage => {
    Console.print("minute {passage.minute}: barge {passage.barge} at lock {passage.lock}")
  })

  Console.print("barges seen: {run.states}")
}
```
```text
buffers needed: 3
minute 0: barge 1 at lock 0
minute 5: barge 2 at lock 2
minute 25: barge 1 at lock 1
minute 25: barge 2 at lock 3
minute 45: barge 2 at lock 0
minute 50: barge 1 at lock 2
barges seen: [2, 1, 2, 1]
```

Time is a whole number from 0, in any unit, and the run ends just before `until`. States, messages and outputs are plain values, so they have arrays in place of lists. A handler can read anything that it captures, such as a map. Keep a random number generator in the state, so that it rolls back too.

`Simulation.new` takes two more settings. `max_sends` is the most messages that one event may send, and is 16 by default. `lookahead` is the least delay of a message from one process to another, and is 0 by default. A send that breaks either of them fails with a `SendError`, in every kind of run.

Events at the same time always go in this order:
1. Those that took fewer sends with no delay to reach come first, so an effect always follows its cause.
2. Then the events that you scheduled come before messages, and messages go by their sender's number.
3. Any that still tie go in the order that they were scheduled or sent.

### Two warnings
**A handler should fail, and not panic or loop, if a state makes no sense.** Running ahead can show it *false states*, which a sequential run never reaches, and it may be called many times for one event. A failure only ends the run if its event becomes final. But a panic, such as a bad index or an overflow, ends the program at once, and an endless loop hangs it. If you can't rule those out, ask for a [cautious run](#cautious-runs).

**A message that a handler sends for `until` or later is dropped.** The send succeeds, but the message is gone, so you can never [move the end](#moving-the-end) past the time that it was due.

## Choosing the limits
`run_sequentially` takes as much memory as it needs. `run` takes `Limits`, and allocates its memory as it starts.

- **`buffers` is how many messages can exist at once,** on all threads together. A message takes up a buffer from when it's sent until it's handled. Ask for at least the `peak_buffers` that a sequential run reports, and the run will finish, whatever the other limits are. If many events send several messages, add a few thousand for each thread, for speed.
- **`threads` is best set to the number of cores.** More than that only slows a run. Each thread gets a range of consecutive processes, and messages between threads are what cause rollbacks, so give neighbors nearby numbers.
- **`saved_states` is how many events each thread can have handled that aren't final yet.** The default of 1,024 suits most models.
- **`cautious` keeps false states away from the handler.** It's off by default.

With too few buffers, the run fails with a `Shortage`. That comes at the first event that a sequential run couldn't fit either, after all the output before it. If you'd rather not run the model twice, guess the buffers, [pause at a shortage](#pausing-a-run) and carry on with more.

Spare buffers and saved states cost memory and setting up, but little else. With a million saved states, a cheap event can take about twice as long. Limits that the machine can't supply aren't a `Shortage`, and run the program out of memory as the run starts. That includes `max_sends`, which costs memory on every thread even if no event sends that many.

### Cautious runs
A cautious run has the same results, failures, shortages and memory as an ordinary one. If the sequential run finishes, the handler only gets the states and events that it gets there, though it may get them more than once. The threads only share out the events that are within one `lookahead` of the earliest, so declare the largest lookahead that's true. If few events fall within it, one thread is quicker.

**A cautious run can still panic or hang where the sequential run only fails.** Before it reports a failure or a shortage, it may try later events that the failing one couldn't have affected. Say that the lookahead is 10, process 0 has an event at time 0 and one that fails at time 1, and process 1 has one that panics at time 2. The sequential run gives a failure that you can catch, but a cautious run on two threads ends the program.

For any kind of run, you can put `must only panic explicitly` at the top of the handler's file. A release then checks that its indexes and sums can't fail, in any state. That doesn't cover your calls of `panic`, endless loops, running out of stack or memory, the overflow of a count such as `n += 1`, or code in files and packages that the line doesn't reach.

### The memory margin
Here *m*, *s* and *o* are the sizes of a message, a state and an output, each rounded up to 8 bytes. A buffer takes 32 + *m* bytes. Beyond its buffers and its final states, a run needs at most this margin, however long it is.

| For each | How many there are | Bytes, at most | In the demo |
|-|-|-|-|
| Saved state | For each thread, `saved_states` (1,024 by default), rounded up to a power of two | 184 + 2*m* + *s* + 3*o* | 328 |
| Place in an outbox, with its mail | For each thread, its saved states or twice `max_sends` if that's more, rounded up to a power of two | 176 + 3*m* | 224 |
| Extra buffer, for a queue's partly filled pages and space to sort in | For each thread whose share of the buffers is *n*, the least of 1,000 + 2*n*, 18,000 + *n*/8 and 81,000 | 32 + *m* | 48 |
| Link | For each thread, one for each of the run's buffers, extra buffers and saved states | 1/3 | |
| Process, with room for it to move | The processes, and one more for each thread | 16 + 2*s* | 96 |
| Thread | | 10,000 | |

A run on one thread has no saved states, apart from one of *s* bytes if it may pause at a shortage, and needs nothing more for its processes. Its outbox has `max_sends` places and as many again, or 192 more if that's greater, rounded up to a power of two. Each of those is just a buffer.

## Pausing a run
`run_leg` and `run_leg_sequentially` run one *leg*, which is the events before a time that you choose. They return that leg's statistics and the `paused` run. That's a `Simulation` too, so you can look at it, change it, and carry on from it as often as you like, with any limits. This is from examples/what_if.stet, where the ring's barges have no numbers:

```stet
limits = Limits { threads: 2, buffers: 1000 }
warm = timewarp.run_leg(ring, limits, pause_at: 25, handle, _ => {}).paused
Console.print("at minute {warm.time}: {warm.states}")
for event in warm.waiting() {
  Console.print("  a barge is due at lock {event.process} at minute {event.time}")
}

var busier = copy warm
busier.set_state(process: 1, state: 100)
busier.schedule(to: 3, at: 25, message: Barge { minutes_per_leg: 30 })

Console.print("with the changes: {timewarp.run(busier, limits, handle, _ => {}).states}")
Console.print("without them: {timewarp.run(warm, limits, handle, _ => {}).states}")
```
```text
at minute 25: [1, 0, 1, 0]
  a barge is due at lock 1 at minute 25
  a barge is due at lock 3 at minute 25
with the changes: [3, 101, 2, 2]
without them: [2, 1, 2, 1]
```

`waiting()` lists the messages in the order that they'd be handled. `schedule` takes the paused time or later, and otherwise fails with `SendError.in_the_past`.

With `pause_at_shortage: true`, a shortage doesn't fail `run_leg`, so check the leg's `shortage` field. The run is paused just before the event that didn't fit, and you can carry on with more buffers.

A paused run takes *s* bytes for each process, and 32 + *m* for each message that it holds. Each leg sets up the engine again, so a pause takes about 5 ms in the demo, however long the run has been going.

### Moving the end
`set_until` moves the end of a new or paused simulation, later or earlier. examples/longer.stet shows it. A move that's refused changes nothing.

- **The end can't go before the run's own `time`.** That fails with `UntilError.too_early`, which names the earliest end.
- **It can't go past a dropped message,** since the run would be wrong without it. That fails with `UntilError.too_late`, which names the latest end. To be sure of room to go on, start with a distant `until`, and move it earlier once you know where to stop.
- **An earlier end *cuts off* the waiting messages that are due then or later,** and an event that you schedule for `until` or later is cut off too. These aren't dropped. They need no buffers, and a later end takes them in, in their order.

NOTES.md has the finer rules for sends, pauses and statistics.

## The demo
The demo makes up a continent of 4,096 locks and 64 market towns. It sails ten days of barges across it, first sequentially and then on threads, and compares the two runs.

    stet build src/canals/main.stet -o tmp/canals
    tmp/canals --threads 4

```text
Sequential: 2961682 events in 14998 buffers, 140 ms
4 threads: 2961682 events in 31382 buffers, 87 ms
  1439 rounds, 7057 events rolled back
  7102 anti-messages, 0 cancelbacks
51133 barges delivered 10218188 tonnes.
The busiest lock passed 11333 barges, with a mean wait of 4 min.
The runs match.
```

An *anti-message* withdraws a message whose sender was rolled back, and a *cancelback* rolls senders back to free their buffers. Add `--buffers 14998` to see cancelbacks, `--buffers 14997` to see a shortage, or `--buffers 4096 --grow` to carry on from each shortage. `--help` lists the other options.

## Speed
Any speedup depends on the model. Threads gain little if the handler is cheap, most messages cross between them and most events have output. With only 64 locks, four threads take three or four times as long as one.

These are the times and peak memory of bench/batch.stet, on a shared machine with four cores, where times vary by a fifth.

| Load | Events | Four threads | One thread |
|-|-|-|-|
| `canals`: 4,096 locks for 100 days | 32 million | 0.8 s, 9 MB | 1.5 s, 5 MB |
| `continent`: 40,000 locks for 5 days | 18 million | 0.6 s, 29 MB | 1.2 s, 24 MB |
| `tight`: 4,096 locks for 30 days, with no spare buffers | 9 million | 0.3 s, 7 MB | 0.4 s, 4 MB |
| `hops`: random hops with delays up to 1,000, and output from most | 16 million | 0.6 s, 7 MB | 0.55 s, 4 MB |
| `ties`: the same with delays up to 3 | 16 million | 0.7 s, 7 MB | 0.8 s, 4 MB |

## What's proved, and what's only tested
**What this page promises of a whole run is only tested.** That includes that it matches a sequential run, releases only final output, finishes in `peak_buffers` and reports a shortage exactly. Nothing proves that a run makes progress, or how long it takes.

### Proved
The proofs are about the engine's parts. Each covers the calls that return, for the types that this project uses, and takes its input as given. So it's only tested that the engine calls each part when it should, and acts on the answer.

| Subject | This is proved | This is only tested |
|-|-|-|
| The order of events | Any two events have one definite order. Where the engine sorts or merges by a shortcut, the shortcut never puts a later event ahead of an earlier one, within the bounds that it's given. | The bounds are right, and events and outputs really come out in order. |
| Sending | A send fails exactly when it's bad, with the right error, and then changes nothing. One that's due at the end or later is dropped, and the earliest such time is noted. Any other is kept as it was given, and comes after its cause. | The message is delivered. |
| Changing a run | `schedule` and `set_state` are refused exactly when the process or the time is bad, and change nothing else. A scheduled event is kept, after those that were already scheduled for the same time, and never limits the end. | The next leg carries on from those changes. |
| Pausing | No thread is told to go beyond the pause. A paused run keeps its settings and its cut-off messages, and has the time, the states and the number of messages that its leg hands over. | A leg stops where it should, and hands over the right states and messages, in order. |
| Moving the end | Moving to a different end is refused exactly when that's too early, or after the earliest dropped message on record. A refusal changes nothing. Otherwise the messages before the new end wait, in the order that they had, and the rest are kept. | The record has just what final events dropped, and messages come back in the order that they'd be handled. |
| Running ahead | Until the pause, threads are always told to go at least past the earliest unfinished event. A thread that takes several events at once is told to stop before any message that has come in among them. | Threads stop where they're told to, and a far-off event isn't run again and again. |
| Cautious runs | The stretch of time that's worked out for the threads has all that's within the lookahead. No unfinished event can send another process a message into it, if it keeps to the lookahead. | The threads stay within it, so the handler meets no false state. |
| What's final | The engine finds the earliest of the times that the threads report for their unfinished work, including messages on their way. If a thread's handled events are listed in order, only those before that time become final. | The reports are complete, and the lists are in order. |
| Rolling back | Afterward, the process's latest event is either final or before the one that it was rolled back for. If it went back, it has the state that was saved for an undone event. No other process changes, and the count of messages that are held stays the same. | The need for a rollback is noticed, the right state was saved, and what was sent is withdrawn. |
| Sharing memory | Sharing the spare buffers among threads makes and loses none, and gives out no more space than is free. A thread never spends more spare buffers than it has, and gets its space back as events become final. | Each event is charged the right amount, the totals add up over a run, and a shortage is real. |
| Threads | The thread that's worked out for a process is the one whose range has it. | Processes move between threads safely. |

The compiler also checks that `run` and `run_leg` allocate nothing between setting up and putting their results together, for a model made of Ints (proved.stet). That leaves out your handler, your `release` and Stet's own parallel loop.

A few rules are checked as the engine runs, so a bug there would be a panic. No thread goes back before what's final, no more messages exist than there's space for, and every anti-message finds its message. A handler's failure is only passed on from the earliest unfinished event, which can't be undone.

### Tested
`stet test` runs the tests in tests/ and beside each module, with the threads taking turns.
- Generated models are compared with an independent plain simulator, tests/plain.stet. They have ties, failures, bad sends and shortages, and are also paused, changed and given new ends.
- Each call of the handler in a generated cautious run is one that the plain simulator makes, or one that a failing event couldn't have affected.
- A wrong future that would go on forever is withdrawn. In generated models, a waiting event with many sends is run at most six times, and one that's due far ahead at most 20 times.
- The bytes that a run allocates don't depend on its length, and are within the margin above. That leaves out the threads' stacks and the allocator's own overhead.

`stet test --scripts` adds the scripts in test/, which use real threads. They run the demo, the benchmark, generated models, a broadcast to 800,000 locks and seasons of two million events, and check their results. They also check that a longer run takes no more memory, and that neither spare limits nor large rollbacks make a run far slower.

## Working on the engine
engine/README.md explains how the engine works, and where each part of it is.
