# How the engine works
leg.stet chooses the engine for a leg. On one thread that's sequential.stet, which never runs ahead. On several it's coordinator.stet, with a worker.stet for each thread. Start by reading those four.

## Rounds
The workers run in *rounds*, and share nothing that changes during one. So even the statistics are the same on every run with the same limits. Between rounds, the coordinator does three things:
1. It finds *global virtual time* (GVT), the earliest of all the messages that are pending or in transit, including anti-messages. All that's before GVT is final.
2. It sets how far ahead the workers may run, by how much of their work has been rolled back lately. In a cautious run, that's one lookahead past GVT.
3. It hands over the mail, and has the budget share out the free memory.

Each worker then collects its *fossils*, which are its handled events that are now final. It takes its mail, rolls back any process that has a *straggler*, which is a message in its past, and runs ahead. If the buffers are full, it instead returns its furthest-future messages to their senders, which roll back. Afterward the coordinator merges the fossils' output and releases it.

No round goes beyond a pause, so once GVT is there, only pending messages are left. Before a pause at a shortage, and before processes move between workers, the workers undo all that isn't final.

## Where things are
| Job | Modules |
|-|-|
| What callers see | simulation, outbox, limits, results, errors and event |
| The messages that wait for a later end | cut_off |
| How far ahead to run | window, leash and setbacks |
| Sharing out the memory | budget and allowance |
| Which worker has which processes | partition and balancer |
| Saved states, for rolling back | history |
| Messages between workers | mailbag |
| Merging the output | finals and layout |
| The queue of pending messages | calendar, with chains, day_set and pool for storage, and batch, sorter and scale for those that are nearly due |
| Containers | crew and stack |

## Tests and speed
A module's own tests are beside it. In tests/, each .tests file tries one subject through the public functions, and the .stet files are the models and helpers that they share. Each program in tests/programs/ is built and run by the script in test/ that has its name.

tests/plain.stet, the spec functions and the table in tests/memory.tests share no code with what they check. Keep it that way, or one slip could change both.

package.counts is a profile that saves about 5% on one thread. After you change a hot loop, take it again as bench/train.sh says.
