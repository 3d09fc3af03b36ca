# Notes

## Open questions about the spec
- **Which messages are "furthest-future"?** We take those that were *sent* latest, as Jefferson's cancelback does, and each thread returns the later half of its own. A message that's due late but whose sender is already final can't go back, since its sender can't roll back.
- **What is "the sequential run's memory"?** We count message buffers: the most messages that exist at once, including the one being handled and those that it sends. The margin is then fixed when the run starts, and README.md states it.

## Rules that must always hold
1. I get the same events and final states as from a plain sequential run, with any number of threads.
2. Simultaneous events happen in one fixed order, and nothing happens before its cause.
3. Output that I've been given is never taken back, repeated or out of order.
4. The engine's memory is fixed when a run starts, however long it runs.
5. With the stated margin over the sequential run's memory, my run finishes. With less, I'm told so, and it never hangs or drops a message.
6. A failure that happened only in a future that was rolled back never reaches me.

## Other rules
- Time is a whole number from 0. A message that's due at `until` or later is dropped when it's sent, so it takes no buffer and doesn't count toward `max_sends`.
- A send to a process that doesn't exist, with a negative delay or beyond `max_sends` fails with a `SendError`. So does one that would make a chain of 2^32 sends at one instant.
- If an event both fails and wouldn't fit, its failure is reported, and not the shortage.
- If the starting events alone don't fit, the shortage is at time 0.
- A run that fails returns no states. The output that it released still stands.
- A run uses at most one thread for each process and for each core, and accepts up to 256. Its results and statistics don't depend on how many cores it really gets.
- A run on one thread, or with one process, never speculates. It ignores `saved_states`, and all its statistics but `events` are 0.
- The count of events rolled back includes those that were undone so that processes could move to another thread.
- The demo exits with 1 on a shortage or if its two runs differ.
