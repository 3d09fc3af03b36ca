# Notes

## Open questions about the spec
There are none.

The owner has settled these:
- An ordinary run may still crash or hang if its handler does so in a false state, which is one that only speculation reaches.
- A cautious run may panic in a true state, at an event that the sequential run never gets to because an earlier one fails.
- Limits that the machine can't supply aren't a `Shortage`.
- Threads beyond the machine's cores aren't ignored. Each gets its own share of the processes.
- "Furthest-future" means latest sent. Each thread returns the later half of its own messages.
- The sequential run's memory is counted in buffers: the most messages that exist at once, including the one being handled and those that it sends.
- If the waiting messages alone don't fit, the run is unchanged, including what I may schedule. That's a shortage even if the leg has nothing to handle.
- A move of the end past a message that a handler sent, and that was dropped, fails.
- A later end brings back what an earlier one cut off, and takes in what I scheduled beyond the end.

## Rules that must always hold
1. I get the same events, output, final states and failures as from a plain sequential run, with any number of threads, with or without a lookahead, and cautious or not.
2. Simultaneous events happen in one fixed order, and nothing happens before its cause.
3. Output that I've been given is never taken back, repeated or out of order.
4. The engine's memory is fixed when a run or a leg starts, however long it runs. Only the final states or the paused run are allocated as it ends.
5. With the stated margin over the sequential run's memory, my run finishes, even if a future that's rolled back would never have ended. With less, I'm told so, and it never hangs or drops a message.
6. A failure that happened only in a future that was rolled back never reaches me.
7. If my sequential run finishes, a cautious run never shows my handler a state and an event that it didn't, with any threads, buffers or saved states.
8. The work spent on an event with many sends doesn't grow with how long it waits for room.
9. However I split a run into legs, and with whatever limits, together they give the unbroken sequential run's events, output, final states and failures. No output is lost or repeated.
10. A paused run is exactly what the sequential run has at that point. Nothing speculative is in it, and nothing in transit is missing.
11. Carrying on from a paused run never changes it, even if that leg fails.
12. The cost of pausing and carrying on doesn't depend on how long the run has been going.
13. A move of the end that fails leaves the run as it was, and no move affects another copy of the run.
14. Runs whose end I never move keep their results, their speed and their buffers.
15. An event that's due far ahead isn't run again and again as the run goes on, however few or many there are.
16. Buffers and saved states that my run doesn't need cost memory and setting up, and don't multiply the time of its events.

## Other rules
- Time is a whole number from 0. A message that a handler sends for `until` or later is dropped at once, so it takes no buffer and doesn't count toward `max_sends`.
- A message that was dropped in a future that was rolled back, or by the event that didn't fit, doesn't limit how late the end can move.
- A send to a process that doesn't exist, with a negative delay or beyond `max_sends` fails with a `SendError`. So does one that would make a chain of 2^32 sends at one instant.
- A send to another process with less delay than the lookahead fails too, even if it would be due at `until` or later. A bad process or a negative delay is reported ahead of that, and the other errors after it.
- If an event both fails and wouldn't fit, its failure is reported, and not the shortage.
- If the starting events or the waiting messages alone don't fit, the shortage is at the time that the leg began, which is 0 for a new simulation.
- A run that fails returns no states and no paused run. The output that it released still stands.
- A leg never calls the handler for an event at its pause or later, even speculatively.
- A pause at a negative time is like any other that's before the paused run's own time.
- After a pause at an event that didn't fit, scheduling at that time fails until a leg has moved the time on.
- Scheduling for a process that doesn't exist is reported ahead of a time in the past. Replacing the state of one fails with `NoSuchProcess`.
- A paused run with more than 1,024 cut-off messages can't be a constant, since it shares them. A new simulation can be one, with any number.
- Only the engine's own shortage pauses a run. A `Shortage` that the handler or `release` fails with is a failure like any other.
- A run uses at most one thread for each process and for each core, and accepts up to 256. Its results and statistics don't depend on how many cores it really gets.
- A run on one thread, or with one process, never speculates. It ignores `saved_states`, and all its statistics but `events` are 0.
- The count of events rolled back includes those that were undone so that processes could move to another thread, or to pause at a shortage.
- The demo exits with 1 if its two runs differ, or on a shortage without `--grow`.
- The demo's `--pause-hours` counts from time 0, so a shortage doesn't shift the later pauses.
