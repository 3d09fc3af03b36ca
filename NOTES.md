# Notes

## Open questions about the spec
- **Must a run match the sequential one even if its handler panics or loops on a state that only speculation reaches?** It doesn't: a model that's right on one thread can crash or hang on two, and README.md tells handlers to fail there instead. Stet only contains a panic in an isolated task, which can't change a worker in place. So a yes needs another design.
- **Is it a shortage if the machine can't supply the memory that the limits ask for?** We say no. Such a `max_sends`, `buffers` or `saved_states` runs the program out of memory as the run starts. The alternative is a limit in bytes, which `run` would check first.
- **Should threads beyond the machine's cores be ignored?** Each gets its own share of the processes, so that the statistics are the same on any machine. That can make a run over 100 times slower.
- **Which messages are "furthest-future"?** We take those that were *sent* latest, as Jefferson's cancelback does, and each thread returns the later half of its own. A message that's due late but whose sender is already final can't go back, since its sender can't roll back.
- **What is "the sequential run's memory"?** We count message buffers: the most messages that exist at once, including the one being handled and those that it sends. The margin is then fixed when the run starts, and README.md states it.

## Rules that must always hold
1. I get the same events and final states as from a plain sequential run, with any number of threads.
2. Simultaneous events happen in one fixed order, and nothing happens before its cause.
3. Output that I've been given is never taken back, repeated or out of order.
4. The engine's memory is fixed when a run starts, however long it runs.
5. With the stated margin over the sequential run's memory, my run finishes, even if a future that's rolled back would never have ended. With less, I'm told so, and it never hangs or drops a message.
6. A failure that happened only in a future that was rolled back never reaches me.

## Other rules
- Time is a whole number from 0. A message that's due at `until` or later is dropped when it's sent, so it takes no buffer and doesn't count toward `max_sends`.
- A send to a process that doesn't exist, with a negative delay or beyond `max_sends` fails with a `SendError`. So does one that would make a chain of 2^32 sends at one instant.
- If an event both fails and wouldn't fit, its failure is reported, and not the shortage.
- If the starting events alone don't fit, the shortage is at time 0.
- A run that fails returns no states. The output that it released still stands.
- A run uses at most one thread for each process and for each core, and accepts up to 256. Its results and statistics don't depend on how many cores it really gets.
- A run on one thread, or with one process, never speculates. It ignores `saved_states`, and all its statistics but `events` are 0.
- The count of events rolled back includes those that were undone so that processes could move to another thread.
- The demo exits with 1 on a shortage or if its two runs differ.
