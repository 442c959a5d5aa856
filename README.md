# memsched
A Linux daemon that shares one workstation's memory among calculations. It learns how each method
grows, starts the jobs that will fit, and pauses or evicts the cheapest when the budget gets tight.

## Try it
Build it with `stet build`, which writes tmp/main. It needs Linux 5.3 and GNU `env` 8.28, or later.

    cp tmp/main tmp/memsched && PATH=$PWD/tmp:$PATH
    cd "$(mktemp -d)" && export MEMSCHED_DIR=$PWD/state
    memsched serve --budget 500M --interval 100ms --grace 2s &
    sleep 1
    memsched submit --method ccsd --size 40 -- memsched pretend balloon --peak 300M
    memsched submit --method mp2 --size 90 --checkpoint mp2.chk -- \
      memsched pretend balloon --peak 300M --checkpoint mp2.chk --stubborn
    memsched submit --method hf --size 20 -- memsched pretend spike --peak 100M
    sleep 1; memsched why 3
    sleep 30; memsched status
    kill $!

| Command | What it does |
|-|-|
| `serve --budget 120G` | Runs the daemon. It also takes `--patience` (1h), `--stall-after` (1h), `--grace` (30s) and `--interval` (1s) |
| `submit --method NAME --size N [--checkpoint FILE] -- COMMAND…` | Queues a job and prints its number. It runs as you, in your folder, with your variables and umask |
| `status` | Lists the jobs. A `~` marks a predicted peak |
| `why JOB` | Says why a job is waiting, paused, stalled or over. Anyone may ask |
| `cancel JOB` | Stops a job of yours. Root may cancel any |
| `pretend steady\|balloon\|spike\|stall --peak 200M` | Acts like a calculation, and keeps a core busy while it works. `--stubborn` ignores polite signals |

The daemon's folder is `--dir`, `$MEMSCHED_DIR` or /var/lib/memsched, and a job's output is in its
logs/JOB.log. Run the daemon as root to serve a group. Otherwise it takes only its own user's jobs.
Killing it leaves the jobs running for the next one to find, so under systemd set `KillMode=process`.

## How it decides
**Prediction.** Each successful run leaves a curve of memory over working time. A new job gets the
worst of up to three runs of its method that are nearest in size, scaled by a fitted power law, plus
15%. Outside the known sizes it gets 50% more, and is assumed to need its peak throughout. A method
that has never finished is assumed to need 40% of the budget.

| Share of the budget | What happens |
|-|-|
| Up to 85% | A job starts if the predicted total stays under this for its whole run, so a short job can use the room that another won't need for hours. Paused jobs resume |
| Over 90% | Growing jobs are paused, cheapest first, but one job always goes on |
| Over 95% | The jobs with the least work since their checkpoints get SIGTERM, then SIGKILL after the grace, and are requeued. One that's over this by itself fails as too large |
| Over 100% | Jobs that were asked to stop are killed at once |

**Fairness.** Once a job has waited for `--patience`, nothing overtakes it, and on an empty machine
anything starts. A run is paused for at most `--patience` in all. A job that has been evicted twice
is *protected* from both pauses and eviction, and only one such job runs at a time.

**Stalls.** A run is *stalled* once none of its processes has used processor time for
`--stall-after`, not counting pauses, and until it works again. `status` and `why` show it. Nobody
can always tell hung from slow: a hang that spins or polls goes unnoticed, and a run that only waits
for a disk or another machine looks hung. Linux counts processor time in hundredths of a second, so
a run that uses less than that can look idle too.

A stalled run is left alone unless a job whose patience has run out could start if the stalled runs
were gone. Then they get SIGTERM, and SIGKILL after the grace, longest stalled first, until that job
can start. Protected ones do too. Such a run ends as `stalled`, isn't requeued and teaches nothing,
and `why` names the job that it made way for. That job still waits for the processes to be gone, so
one that even SIGKILL can't end keeps its room.

**Crashes.** Each run has a small *keeper* process, which adopts its orphans and saves its exit
code. The keeper starts the command only after the daemon has saved who the keeper is. A process is
known by its number, its start time and the boot, and never by its number alone.

The budget is kept by sampling, and not by the kernel. A job can overshoot it between two samples,
while the daemon is down, or while the daemon waits for a slow disk. So leave the machine some room,
and keep the daemon's folder off the scratch disk.

## What's proved
These are about the decisions, given the samples and the predictions.
- Each sample is counted: a run holds what it was seen to, in any state, and growth of a megabyte is
  noticed. The time since the last one counts toward every waiting job's patience, and as a run's
  work, pause or idleness.
- A job is cleared to join others only if all that they hold, paused or not, and its own predicted
  need at its start are within 85% of the budget. If the predictions come true, the total stays within
  85% at every moment of its run, up to three years ahead.
- A job is cleared whenever it's its turn and it fits in each period of its run, allowing for runs
  that go a quarter faster or slower. So the first job is never kept waiting if everyone's peaks fit
  together, unless it's protected and another protected job is running.
- No job is cleared ahead of one whose patience has run out, unless that one is protected and is
  waiting for another protected job that hasn't stalled. On an empty machine the first job is always
  cleared.
- A run is chosen to make way only if it isn't paused, has been idle for `--stall-after` and is the
  longest stalled, and only for a job that's out of patience and would be cleared without the stalled
  runs. A sample that shows work resets a run's idle time, and a pause adds nothing to it.
- If only stalled runs are left and the first job is out of patience, either it would be cleared
  beside them or one is chosen. Unless that run is seen to end by itself first, or is canceled, it
  ends as stalled and teaches nothing.
- A job is chosen for eviction only above 95%, and only if the evictable jobs that would lose less
  work can't free enough. Its count of evictions never passes two.
- Enough is evicted: once the pressure has been dealt with, the runs that aren't being stopped hold at
  most 95%. Two protected jobs never run together. A job is only stopped as too large if it's over 95%
  by itself.
- Over 90%, and only then, growing jobs are paused, cheapest first. The only ones that go on are those
  that are protected, have used up their patience or are the last one going.
- A paused job resumes at 85%, when it has used up its patience or when all jobs are paused, and not
  otherwise.
- The queue stays in the order of submission, and no job is in it twice, runs twice at once, or waits
  while it runs. A saved state is checked for that when it's read.
- The queue starts the first job that's cleared, and makes each pause, eviction and stop that's
  chosen, and changes nothing else. A round starts a command only for the job that the queue has just
  started, and only once no more pauses or evictions are called for.
- A run goes back in the queue only if it never started, or was being evicted and wasn't seen to end
  by itself first. It keeps its waiting time. Any other run that ends goes on record, with its own
  exit code, or why it was stopped, or as lost.
- A run is passed on to be learned from if its command exited with 0 by itself and the daemon watched
  nearly all of it. No other teaches anything: not one that failed, was lost, or was stopped.
- A keeper is told to start only after its run has been saved.
- In every round that can sample the runs, even if it can't save, SIGKILL is sent to each known process
  of a run that's being stopped, if its grace is over or the jobs hold over 100%. No other run gets it.
  The grace runs from the run's first SIGTERM. Pausing, resuming and asking to stop likewise reach
  each process that needs it, and no other.
- Signals go only to the exact number and start time of a run's keeper or of a process in its tree.
  A tree has the keeper's and its earlier members' descendants, with none left out of those that a
  scan saw. It takes in another process only if the keeper is gone and that process has the run's
  token. After a reboot, no old run is kept.
- A request is answered in the name that the kernel gave for its connection. A job gets that user and
  group, and the calling process's other groups, whatever the request says. A daemon that isn't root
  takes no other user's job. The job is saved before its number is given out.
- A keeper is sent the order that was read for its job. It starts one command at most, and asks Linux
  for exactly that order's user and groups, unless it already is that user.
- A cancel is allowed for the job's owner, root and the daemon's own user, and nobody else. It touches
  no other job.

## What's only tested
- The predictions. Generated workloads also check
  that every job that can fit finishes, whichever others hang.
- That just enough stalled runs are stopped, and that their stops survive crashes and disk errors.
- That each accepted job runs exactly once through crashes and disk errors, both in simulation and by
  killing the real daemon.
- Reading /proc, telling whether a run has worked, noticing checkpoints and reboots, finding a run
  whose keeper was killed, and that the signals carry out the decisions. The scripts in test/ use
  real processes and memory.
- Who a caller is, and which account their job gets. That's tested with fakes alone: no test really
  switches to a second user.
