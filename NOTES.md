# Notes

## Open questions about the spec
There are none.

## Rules that must always hold
1. I get the same events, output, final states and failures as from one unbroken sequential run. That holds on any number of threads, with or without a lookahead, cautious or not, and however I split the run into legs, each with its own limits.
2. Simultaneous events happen in one fixed order, and nothing happens before its cause.
3. Output that I've been given is never taken back, and none is lost, repeated or out of order.
4. The engine's memory is fixed when a run or a leg starts, however long it runs. Only the final states or the paused run are allocated as it ends.
5. With the stated margin over the sequential run's memory, my run finishes, even if a future that's rolled back would never have ended. With less, I'm told so, and it never hangs or drops a message.
6. A failure that happened only in a future that was rolled back never reaches me.
7. If my sequential run finishes, a cautious run never shows my handler a state and an event that it didn't, with any threads, buffers or saved states.
8. An event that has to wait isn't run again and again meanwhile, however few or many such events there are. That holds whether it's due far ahead, or has many sends and is waiting for room.
9. A paused run is exactly what the sequential run has at that point. Nothing speculative is in it, and nothing in transit is missing.
10. Carrying on from a paused run never changes it, even if that leg fails. A move of the end that fails changes nothing either, and no move affects another copy of the run.
11. The cost of pausing and carrying on doesn't depend on how long the run has been going.
12. Buffers and saved states that my run doesn't need cost memory and setting up, and don't multiply the time of its events.

## Other rules
- A message that's dropped takes no buffer, and doesn't count toward `max_sends`.
- A message that was dropped in a future that was rolled back, or by the event that didn't fit, doesn't limit how late the end can move.
- A send to a process that doesn't exist, with a negative delay or beyond `max_sends` fails with a `SendError`. So does one that would make a chain of 2^32 sends at one instant.
- The lookahead doesn't apply to scheduled events, or to a process's messages to itself.
- A send to another process with less delay than the lookahead fails with `too_soon`, even if it would be due at `until` or later. A bad process or a negative delay is reported ahead of that, and the other errors after it.
- A sequential run's `peak_buffers` is the most messages that exist at once, including the one being handled and those that it sends. A leg's also counts the messages that it began with, and that many buffers are enough for the leg on any threads.
- If an event both fails and wouldn't fit, its failure is reported, and not the shortage.
- If the waiting messages alone don't fit, that's a shortage even if the leg has nothing to handle. It's at the time that the leg began, which is 0 for a new simulation, and a run that pauses there comes back unchanged, including what I may schedule.
- A run that fails returns no states and no paused run. The output that it released still stands.
- A leg never calls the handler for an event at its pause or later, even speculatively.
- A pause beyond `until` is at `until`. One at or before the run's own time handles nothing, even if it's negative.
- A paused run keeps its `until`, `max_sends` and `lookahead`. A move of the end changes only the end and which messages are waiting, and a move to the same end always succeeds.
- A pause at an event that didn't fit can be partway through an instant. Until a leg has moved the time on, a scheduled event and a new end both have to be later than that.
- An event that I schedule at a pause counts as scheduled after all the others.
- Scheduling for a process that doesn't exist is reported ahead of a time in the past. Replacing the state of one fails with `NoSuchProcess`.
- If more than 1,024 messages are cut off, only the first leg copies them, and later ones share that copy. Such a paused run can't be a constant. A new simulation can be one, with any number.
- Only the engine's own shortage pauses a run. A `Shortage` that the handler or `release` fails with is a failure like any other.
- A run uses at most one thread for each process and for each core, and accepts up to 256. Those that I ask for beyond the machine's cores aren't ignored, and each gets its own share of the processes. So the results and statistics don't depend on how many cores a run really gets.
- A run on one thread, or with one process, never speculates. It ignores `saved_states`, and all its statistics but `events` are 0.
- The "furthest-future" messages that cancelback returns are those that were sent latest. Each thread returns the later half of its own.
- An event that's due far ahead is run about ten times at most, if the run keeps a steady pace.
- The count of events rolled back includes those that were undone so that processes could move to another thread, or to pause at a shortage.
- The demo exits with 1 if its two runs differ, or on a shortage without `--grow`.
- With `--grow`, the demo prints each shortage and carries on with twice the buffers that were needed. Its statistics are those of all its legs, added up.
- The demo's `--pause-hours` counts from time 0, so a shortage doesn't shift the later pauses.
