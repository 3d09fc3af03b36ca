# Notes

## Open questions about the spec
None. The owner has settled these:
- An ordinary run may still crash or hang if its handler does so in a false state, which is one that only speculation reaches.
- Limits that the machine can't supply aren't a `Shortage`.
- Threads beyond the machine's cores aren't ignored. Each gets its own share of the processes.
- "Furthest-future" means latest sent. Each thread returns the later half of its own messages.
- The sequential run's memory is counted in buffers: the most messages that exist at once, including the one being handled and those that it sends.

## Rules that must always hold
1. I get the same events, output, final states and failures as from a plain sequential run, with any number of threads, with or without a lookahead, and cautious or not.
2. Simultaneous events happen in one fixed order, and nothing happens before its cause.
3. Output that I've been given is never taken back, repeated or out of order.
4. The engine's memory is fixed when a run starts, however long it runs.
5. With the stated margin over the sequential run's memory, my run finishes, even if a future that's rolled back would never have ended. With less, I'm told so, and it never hangs or drops a message.
6. A failure that happened only in a future that was rolled back never reaches me.
7. If my sequential run finishes, a cautious run never shows my handler a state and an event that it didn't, with any threads, buffers or saved states.
8. The work spent on an event with many sends doesn't grow with how long it waits for room.

## Other rules
- Time is a whole number from 0. A message that's due at `until` or later is dropped when it's sent, so it takes no buffer and doesn't count toward `max_sends`.
- A send to a process that doesn't exist, with a negative delay or beyond `max_sends` fails with a `SendError`. So does one that would make a chain of 2^32 sends at one instant.
- A send to another process with less delay than the lookahead fails too, even if it would be due at `until` or later. A bad process or a negative delay is reported ahead of that, and the other errors after it.
- If an event both fails and wouldn't fit, its failure is reported, and not the shortage.
- If the starting events alone don't fit, the shortage is at time 0.
- A run that fails returns no states. The output that it released still stands.
- A run uses at most one thread for each process and for each core, and accepts up to 256. Its results and statistics don't depend on how many cores it really gets.
- A run on one thread, or with one process, never speculates. It ignores `saved_states`, and all its statistics but `events` are 0.
- The count of events rolled back includes those that were undone so that processes could move to another thread.
- The demo exits with 1 on a shortage or if its two runs differ.
