# Notes

## Open questions about the spec
- **May a waiting job push out a running one?** Here it never does. A big job gets its turn because
  later jobs stop starting, and the running ones end. So a calculation that hangs forever can keep
  it waiting until someone cancels that calculation. `why` names the jobs that are in the way.
- **Should a job run again after a reboot?** It may have finished just before, and nothing may start
  twice, so it's reported as lost and its owner decides.
- **Do processor cores limit what starts?** The spec only speaks of memory, so they don't.

## Rules that must always hold
1. A job starts beside others only if it fits with all the memory that they hold, paused or not.
2. When memory runs short, the jobs that are evicted are those that lose the least work.
3. Big jobs get their turn: once a job has waited long enough, later ones stop overtaking it.
4. The same job can't keep being sacrificed: it's evicted at most twice, and its pauses are limited.
5. Whenever the daemon crashes, no accepted job is forgotten and none is started twice.
6. No process is signaled unless it belongs to a job, even if it has a job's old process number.
7. Nobody runs a command as someone else, or cancels a colleague's job.
