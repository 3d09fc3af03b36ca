# timewarp
A Time Warp engine: it runs one discrete-event simulation on several threads, in fixed memory, and gives exactly the results of a sequential run.
