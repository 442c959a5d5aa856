# Notes

## Rules that must always hold
README.md's limits list the known cases that fall short of these.

1. A job starts beside others only if it fits with all the memory that they hold, paused or not, and
   if together they have no more cores than the daemon was given.
2. All the memory that a job really holds is counted, whatever it declared, and what its processes
   share counts once.
3. Jobs are evicted only while they hold over 95% of the budget, and they're those that lose the least
   work. A stalled run loses none, so no working or paused job is evicted when the stalled runs that
   aren't protected could free enough. A checkpoint that's been seen to be gone saves nothing.
4. The same job can't keep being sacrificed: it's evicted at most twice, and its pauses are limited.
5. Big jobs get their turn: once a job is out of patience, later ones stop overtaking it, and no
   stalled run keeps it waiting.
6. A run that is working, or is idle only because it was paused, is never stopped for a waiting job.
7. A stalled run whose command has ended is never run again. So if it's evicted, and nobody knows
   whether its command had ended, it ends as stalled.
8. A run that reaches its time limit is stopped, and none is stopped as out of time before that.
9. A run that's asked to stop is killed once its grace is over or the budget is spent. No other is.
10. Whenever the daemon crashes, no accepted job is forgotten and none is started twice.
11. No accepted job fails or loses its place because the logs were cleared.
12. No process is signaled unless it belongs to a job, even if it has a job's old process number.
13. Nobody runs a command as someone else, or cancels a colleague's job.
14. A job runs under its submitter's limits, as far as the daemon's allow, and never under higher ones.

## Other rules
**Submitting**
- A command is run without a shell, but may begin with NAME=VALUE words, as it could in one.
- A job's limits are those of the process that connected, when its request arrived. A request can
  only lower the soft limit on open files. The hard limits that cap them are those of the daemon that
  starts each run, even if it's root. A job that was queued with no limits gets the daemon's.
- A submission is refused if its limits can't be found. `submit` starts a process for that, so it
  fails if its own limits leave no room for one.
- `OMP_NUM_THREADS` counts as set by the submitter even if it's empty. A job that gives `--cores` gets
  it whether or not the daemon has `--cores`.
- `--memory` is written as `--budget` is, so under 1M it's refused as having lost its unit.
- A job is only refused when it's submitted. After a restart with a smaller budget, a queued job that
  declared too much for it starts once the machine is empty.
- A request is at most 4 MiB, and a checkpoint's path 4,095 bytes. 64 clients are served at a time,
  and one that's silent for 10 seconds is dropped. Users have no shares of those, so one can shut the
  others out, though the jobs are still watched.

**Measuring and learning**
- A job's memory is its anonymous, shared and swapped pages. Cached files don't count, and nor does
  anything that wasn't submitted.
- Shared memory with no name (anonymous, memfd, System V, or a removed file in a tmpfs) counts for all
  that's been filled, even if the job has only mapped a part.
- Work is measured as time spent running, even idly, without pauses, and not as processor time.
- A run teaches nothing if it ended before its first sample, or went unwatched for over a twentieth of
  its time. It's unwatched while the daemon is down, or over a minute late with a sample. A method keeps
  60 runs, and at most three of one size.
- A learned curve whose peak is above the declared one stands whole, even where it's below that.

**Checkpoints**
- A checkpoint counts once its date has changed during this run. Resuming from it is up to the command,
  which is run again unchanged.
- From the first sample that finds a checkpoint missing, empty or impossible to look at, all of its
  run's work is unsaved. If the file that last counted comes back, it saves what it did before.
- Any other file that appears where there was none, or in place of a newer or a leftover one, counts
  by its date, with any pauses since then taken as work. So one from before this run saves nothing.
  A checkpoint whose date just moves on is taken as newly written, even if its disk's clock is wrong.
- A job hasn't begun with a checkpoint if that's a folder with no entries, or the daemon can't look at it.

**Stalls**
- A run's processor time includes its finished children's, and not its keeper's. A process that
  starts, ends or is waiting for a core counts as working.
- Time while the daemon is down counts toward a stall, if the run has used no processor time since the
  last save. Samples are saved every 30 seconds, and as soon as a run stalls. Time in which one of its
  processes is stopped doesn't count.
- A stalled run isn't paused. It doesn't make way if runs that are already being stopped will leave
  enough room. Once it's making way or being evicted, working again doesn't save it.
- A job can't ask to sit idle: one that only waits can be stopped for good as stalled, however much of
  its time limit is left.
- A job that's out of patience and protected holds back the queue while the protected run that it
  waits for is stalled or out of time, and not while that run works.
- The room that a stalled run leaves goes to the queue in order, so an earlier job that was evicted
  may take it first.
- A stalled run whose command has ended is shown as being evicted until it's gone, but that doesn't add
  to its job's count of evictions.

**Time limits**
- Time limits are checked at each sample, and before memory is. So a run can go over by one
  `--interval`, and one that's due for both ends as out of time and isn't evicted.
- Where the daemon can't know whether a run was working, its time limit errs in its favor. One that a
  new daemon finds stopped is charged nothing since the last save, and nor is one that's on record as
  paused and went on anyway.

**Stopping and ending**
- A job lasts until its last process has exited, and has its command's exit code. So a script may
  leave its calculation in the background, and a helper that it leaves behind keeps the job running.
- A command that has been asked to stop hasn't finished, even if it then exits with 0. One that ends
  within about 10 ms before the request counts as having been asked. If it had ended before that, `why`
  on the ended job says how, whether the job ended as stalled, out of time, canceled or too large.
- A run that's canceled while it's being stopped for any other reason ends as canceled.
- A run's grace begins when its first process gets SIGTERM, and goes on while the daemon is down. If
  the daemon dies before its next round has saved that, the next one asks again, with a new grace.
- A process that starts in a run's grace, or up to 10 ms before it, gets no SIGTERM, since it may be
  saving the run's work. It's killed with the rest.
- An evicted job keeps its place and its waiting time. It's expected to need its new peak from the
  moment that it restarts.
- A failed job isn't retried. Nor is a lost one, whose keeper was killed or whose machine restarted.
  A job also ends as lost if it was evicted or ran out of time while the daemon couldn't save, and the
  daemon then crashed.

**The daemon**
- It continues a job that someone stopped by hand. A paused job stays paused while the daemon is down.
- If it can't save, it accepts and starts nothing and has no stalled run make way, but still pauses,
  evicts and stops runs that are out of time. It refuses to start with a damaged state, or in a folder
  that anyone else can write in.
- A missing logs folder is made again in the next round, with mode 755. While that can't be done, or
  the folder is someone else's or writable by others, or the next job's log can't be opened, no job
  starts and no stalled run makes way. `status` and `why` give the cause.
- Its own log goes to standard error. Lines that aren't read in time are dropped.
- Anyone may see each job's owner, method, size and memory, but not its command or its output.
- `why` tells a waiting job that it's short of cores even if something else holds it back too.
- `why` remembers the last 1,000 jobs that ended, and `status` lists ten of them.
