# Reviews

## 2027-01-07, at 84d6dfe, after "Let me move the end of a run"
**No bug was found.**

### What was tried
- About 23,000 generated runs on real threads, with 460 million events and 67,000 moves of the end, against a plain simulator written for this review. Output, states, waiting messages, shortages, failures, refused moves and the latest end all matched.
  - They had 1 to 500,000 processes, 1 to 64 threads, 1 to 100,000 saved states, a `max_sends` from 0 to 3,000, and buffers at, under and over the peak. Some were cautious.
  - They had heavy ties, hot spots, delays up to the largest Int and times next to it, and were paused and changed between legs.
- No processes, empty states and messages, 64 KB messages, 1 MB states, and a caller in another package.
- The demo with no days, no buffers, one buffer too few, one saved state, 256 threads and a million locks.
- Speed with no spare buffers. The worst case was 16 million waiting messages that all cross to one thread: 36 s on four threads and 7 s on one. With a million, it's 0.9 s and 0.4 s.

### For the owner to decide
These are all as README.md and NOTES.md say, but could hurt a user.

1. **The ticket's own story fails on some of the demo's continents.** Make the demo's model with `until` at day 100, pause it at day 90, and move the end to day 130. That works with 4,096 locks on seven of the seeds from 1 to 8, including the default. With seed 4 it fails with `too_late`, and the end can move only 71 seconds. It also fails with 8,192 or 16,384 locks and seed 1. At day 99 it fails in all ten. The modeller then has to start again from time 0, which is what the ticket set out to avoid. This is the first open question in NOTES.md.
2. **Scheduling beyond the end succeeds, but limits the end for good.** On a new ring with `until` at 60, schedule a barge at 70, and then move the end to 80. The move fails, and 70 is the latest end from then on, though nothing has been run. The same two calls work in the other order. `schedule` gives no sign that it dropped the event.
3. **A cautious run can panic where the sequential run only fails.** Take two processes and a lookahead of 10. Process 0 has an event at time 0, and one at time 1 whose handler fails. Process 1 has one at time 2 whose handler panics. The sequential run stops at time 1, with a failure that can be caught. A cautious run on two threads ends the program with the panic. Rule 7 in NOTES.md only covers runs that finish.
