# Reviews

## 2027-01-07, at 84d6dfe, after "Let me move the end of a run"
**No bug was found.**

### What was tried
- About 23,000 generated runs on real threads, with 460 million events and 67,000 moves of the end, against a plain simulator written for this review. Output, states, waiting messages, shortages, failures, refused moves and the latest end all matched.
  - They had 1 to 500,000 processes, 1 to 64 threads, 1 to 100,000 saved states, a `max_sends` from 0 to 3,000, and buffers at, under and over the peak. Some were cautious.
  - They had heavy ties, hot spots, delays up to the largest Int and times next to it, and were paused and changed between legs.
- No processes, empty states and messages, 64 KB messages, 1 MB states, and a caller in another package.
- The demo with no days, no buffers, one buffer too few, one saved state, 256 threads and a million locks.
- Speed with no spare buffers. The worst case was 16 million waiting messages that all cross to one thread: 36 s on four threads and 7 s on one. With a million, it's 0.9 s and 0.4 s.

### For the owner to decide
These are all as README.md and NOTES.md say, but could hurt a user.

1. **The ticket's own story fails on some of the demo's continents.** Make the demo's model with `until` at day 100, pause it at day 90, and move the end to day 130. That works with 4,096 locks on seven of the seeds from 1 to 8, including the default. With seed 4 it fails with `too_late`, and the end can move only 71 seconds. It also fails with 8,192 or 16,384 locks and seed 1. At day 99 it fails in all ten. The modeller then has to start again from time 0, which is what the ticket set out to avoid. This is the first open question in NOTES.md.
2. **Scheduling beyond the end succeeds, but limits the end for good.** On a new ring with `until` at 60, schedule a barge at 70, and then move the end to 80. The move fails, and 70 is the latest end from then on, though nothing has been run. The same two calls work in the other order. `schedule` gives no sign that it dropped the event.
3. **A cautious run can panic where the sequential run only fails.** Take two processes and a lookahead of 10. Process 0 has an event at time 0, and one at time 1 whose handler fails. Process 1 has one at time 2 whose handler panics. The sequential run stops at time 1, with a failure that can be caught. A cautious run on two threads ends the program with the panic. Rule 7 in NOTES.md only covers runs that finish.

## 2027-01-07, at 05366c8, a second look
**Three bugs were found, all of speed.** In each, a run on threads takes over a minute where seconds would do. No run gave a wrong result. The times are from a machine with four cores.

### Bugs, worst first
In all three, each lock's state is a count, and the last events are due at `end`, with `until` at `end + 1`. At each lock, a barge sends itself on to the next lock of the ring, with a delay of 1. There's one barge, which starts at lock 0 at time 0.

1. **Tolls that fall due at the end of the season make a run quadratic.**
   - *Input:* four locks, and `end` is 200,000. After sending itself on, the barge sends its own lock a toll, with a delay of `end - event.time`. A toll sends nothing. The limits are four threads, 65,536 saved states and 16,384 buffers over the peak of 200,002.
   - *Right answer:* 400,002 events in seconds at most, since SPEC.md allows seconds for five times as many. The sequential run takes 0.03 s, and a cautious one with the same limits 0.2 s. Nothing in README.md warns that more saved states cost time.
   - *What it did:* it took **93 s**, and rolled back 701 million events. With `end` at 25,000, 50,000 and 100,000, it takes 1.8 s, 6.6 s and 25 s, so twice the season costs about four times as much. With 64 locks and `end` at 1,000,000, two million events take 46 s, against 0.3 s. With the default saved states, the first run takes 2 s, and still rolls back 19 million.
2. **One costly event at the end is run again all through the run, with the default limits.**
   - *Input:* four locks, and `end` is 100,000. A report is scheduled for lock 0 at `end`. It sends nothing, and outputs its lock's count of barges after a million rounds of `splitmix.mix`, which takes 5 ms. The limits are `Limits { threads: 2, buffers: 1000 }`, as in README.md's first example.
   - *Right answer:* 100,002 events in under a second. The sequential run takes 0.01 s, and a cautious one 0.05 s. SPEC.md promises no speedup, but one event of 5 ms shouldn't cost minutes.
   - *What it did:* it took **118 s**, and rolled back 24,971 events, which is one for nearly every lap of the barge. The time is that of as many reports. With `end` at 10,000 and 20,000, it takes 12 s and 23 s.
3. **Spare buffers make a cautious run ten times slower.**
   - *Input:* 4,096 locks, a lookahead of 1, and `end` is 2,000,000. Each lock has a closing event at `end`, which sends nothing. The run is cautious, on four threads, with 4,000,000 buffers.
   - *Right answer:* 2,004,097 events in seconds, which is the size that SPEC.md names. README.md warns that such a model gains nothing from a cautious run, but not that buffers which are never used cost time for each event.
   - *What it did:* it took **75 s**. With 20,000 buffers, the same 2,000,006 rounds take 7 s. With 4,000,000 buffers and no closing events, it takes 1.4 s.

### What was tried
The last review compared the results of generated models, so this one mostly compared times, for models that have a shape.
- 800 runs of 14 kinds of model, such as rings, hubs, time-outs, deadlines, long chains with no delay and hot spots that move. They had 1 to 4,096 barges, up to 500,000 events waiting at the end, 16 to 1,000,000 saved states, and no spare buffers or millions. Six were stopped after 12 s, all with 1,000,000 saved states and many events due at the end, as in bug 1. The rest matched their sequential runs.
- Optional states, messages and outputs, floats, 64 KB outputs, and a handler that catches its own bad sends. All matched.
- A run inside a handler, a run inside `release`, and 32 what-ifs at once from one paused run. All matched.
- The demo on one, two and four cores, where its statistics were the same, and its `--log` on one thread and four. Also the demo with two or three locks, a million days, a million saved states and 40 million buffers.

The three points that the last review left for the owner weren't tried again, and there are no new ones.
