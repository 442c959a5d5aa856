# memsched
memsched is a Linux daemon for a group that shares one workstation, where calculations sit small for
hours and then balloon. You give it a memory budget, and submit your commands to it as *jobs*. It learns
how each method grows, and starts the jobs that will fit. When memory gets tight all the same, it pauses
the jobs that are growing, or *evicts* the one that has the least work to lose, and runs that one again
later. Each attempt at a job is a *run*.

## Try it
Build it with `stet build`, which writes tmp/main. It needs Linux 5.3 and GNU coreutils 8.28, or later.
Then paste this into a shell in the project's folder. It takes 40 seconds, and gives three pretend
calculations a budget of 500M. The first two each balloon to 300M, so they can't both finish at once.

    cp tmp/main tmp/memsched && PATH=$PWD/tmp:$PATH
    cd "$(mktemp -d)" && export MEMSCHED_DIR=$PWD/state
    memsched serve --budget 500M --interval 100ms &
    sleep 1
    memsched submit --method ccsd --size 40 -- memsched pretend balloon --peak 300M --time 20s
    memsched submit --method mp2 --size 90 --checkpoint mp2.chk -- \
      memsched pretend balloon --peak 300M --time 20s --checkpoint mp2.chk
    memsched submit --method hf --size 20 -- memsched pretend spike --peak 100M --time 2s
    sleep 2; memsched why 3
    sleep 35; memsched status; cat state/logs/2.log
    kill $!

Each `submit` prints its job's number, and the daemon prints a line whenever a job's state changes.
It knows none of these methods yet, so it guesses 200M for each. Jobs 1 and 2 start, and `why` explains
what job 3 is waiting for:

    Job 3 has waited 2s. There isn't room for it.
    At once it could need 200M while the others need 400M, and jobs may plan on 425M in all. Right now:
      job 1 holds 31M (running)
      job 2 holds 31M (running)
    Its expected peak is 200M: a cautious guess, as no hf run has been learned from yet.

After about 15 seconds, both have grown and memory is tight. Job 2 saves a checkpoint every two seconds,
so it has less to lose, and it's paused and then evicted. Once job 1 is done, job 2 resumes from its
checkpoint, and job 3 runs last. `status` and job 2's log show the end, though your figures may differ
a little:

    Jobs hold 0M of 500M. They have booked 0 cores.
    JOB  USER  METHOD  SIZE  HOLDS  PEAK  CORES  STATE
    1    0     ccsd    40    -      306M  1      done
    2    0     mp2     90    -      306M  1      done
    3    0     hf      20    -      103M  1      done
    starting at 0%
    starting at 70%
    finished, with 300M

## Commands
| Command | What it does |
|-|-|
| `serve --budget 120G` | Runs the daemon. It also takes `--cores`, `--time-limit`, `--patience` (1h), `--stall-after` (1h), `--grace` (30s) and `--interval` (1s) |
| `submit --method NAME --size N [--checkpoint FILE] [--cores N] [--memory 12G] [--time-limit 48h] -- COMMAND…` | Queues a job and prints its number. It runs as you, in your folder, with your variables, umask and limits |
| `status` | Lists the jobs, and how many cores are booked. A `~` marks a predicted peak |
| `why JOB` | Says why a job is waiting, paused, stalled or over. Anyone may ask |
| `cancel JOB` | Stops a job of yours. Root and the daemon's own user may cancel any |
| `pretend steady\|balloon\|spike\|stall --peak 200M` | Acts like a calculation, and keeps a core busy while it works. `--stubborn` ignores polite signals |

The daemon's folder is `--dir`, `$MEMSCHED_DIR` or /var/lib/memsched, and a job's output is in its
logs/JOB.log. Run the daemon as root to serve a group. Otherwise it takes only its own user's jobs.
Killing it leaves the jobs running for the next one to find, so under systemd set `KillMode=process`.

A job gets the soft and hard limits (`ulimit`) that you had when you submitted it, on stack, open
files, core size, file size, data, address space, locked memory, processes and processor time. Any
that's above the daemon's own hard limit is lowered to that, so give the daemon generous ones.

## Saying what a job needs
    memsched serve --budget 120G --cores 32 --time-limit 24h
    memsched submit --method ccsd --size 400 --cores 8 --memory 12G --time-limit 48h -- ./benzene.sh

**`--cores`** is 1 unless given. If the daemon has `--cores`, a job starts beside others only if its
cores fit with theirs, and overtaking, patience and making way are as for memory. A run keeps its
cores until its last process is gone. They're booked and not enforced, but a job that gives `--cores`
gets `OMP_NUM_THREADS` set to that, unless you had set it. A restart with fewer cores stops no run,
and a queued job that then needs more than there are starts once the machine is empty.

**`--memory`** is the peak that you expect. The job is planned to need just that throughout, in place
of a guess or an extrapolation, though a higher prediction within its method's known sizes still
stands. It's no limit, and a run that holds more is counted at what it holds. After an eviction, the
job is expected to need at least what it declared, and at least a quarter more than it had reached.

**`--time-limit`** bounds the working time of each run. Pauses and waiting don't count, but idle time
does, and so does running while the daemon is down. A job that gives none gets the daemon's
`--time-limit` as of its submission, if there's one, and a job may ask for more than that. A run that
reaches its limit gets SIGTERM, and SIGKILL after the grace, even if it's protected. It ends as
`out of time`, isn't requeued and teaches nothing. `why` says how much a run has left.

`submit` refuses more cores than the daemon has, and more memory than 95% of the budget.

## How it decides
The daemon works in *rounds*, one each `--interval`. It samples the memory of each run's processes
through /proc, decides, and acts.

**Prediction.** Each successful run leaves a curve of memory over working time, unless its job began
with a checkpoint. A new job gets the worst of up to three runs of its method that are nearest in size,
scaled by a fitted power law, plus 15%. Outside the known sizes it gets 50% more, and is assumed to
need its peak throughout. If nothing has been learned from its method, it's assumed to need 40% of
the budget.

| Share of the budget | What happens |
|-|-|
| Up to 85% | A job starts if the predicted total stays under this for its whole run, so a short job can use the room that another won't need for hours. Paused jobs resume |
| Over 90% | Growing jobs are paused, cheapest first. One run is always left unpaused, though it may be a stalled one |
| Over 95% | Jobs are evicted, stalled ones first: they get SIGTERM, then SIGKILL after the grace, and are requeued. One that's over this by itself fails as too large |
| Over 100% | Jobs that were asked to stop are killed at once |

**The order of eviction.** Stalled runs come first, longest stalled first, whatever their checkpoints.
The others follow, starting with the one that has the least work since its checkpoint. In a tie, the
one that holds more comes first. The daemon goes only as far down that order as it must to get back to
95%, and spares any earlier run that then isn't needed. A stalled run's job gets a fresh start too,
unless its command had already ended and only left idle processes behind, or its keeper is gone and
can't say. Then it ends as `stalled`, and `why` says that it was stopped to free memory. A protected
job is never evicted, even if it has stalled.

**Fairness.** Once a job has waited for `--patience`, nothing overtakes it, and on an empty machine
anything starts. A run is paused for at most `--patience` in all, and if only paused runs are left, one
resumes. A job that has been evicted twice is *protected* from both pauses and eviction, and only one
such job runs at a time.

**Stalls.** A run is *stalled* once none of its processes has used processor time for
`--stall-after`, not counting pauses, and until it works again. `status` and `why` show it. Nobody
can always tell hung from slow: a hang that spins or polls is only caught by a time limit, and a run
that only waits for a disk or another machine looks hung. Linux counts processor time in hundredths
of a second, so a run that uses less than that can look idle too.

Unless it's evicted, a stalled run is left alone until a job whose patience has run out could start if
the stalled runs were gone. Then they get SIGTERM, and SIGKILL after the grace, longest stalled first,
until that job can start. Protected ones do too. Such a run ends as `stalled`, isn't requeued and
teaches nothing, and `why` names the job that it made way for. That job still waits for the processes
to be gone, so one that even SIGKILL can't end keeps its room. A helper that a script leaves behind
stalls its run too, and `why` then adds how the script itself had ended.

**Crashes.** Each run has a small *keeper* process, which adopts its orphans and saves its exit
code. The keeper starts the command only after the daemon has saved who the keeper is. A process is
known by its number, its start time and the boot, and never by its number alone. Once the keeper is
gone, a run's processes are found by a secret *token* in their variable `MEMSCHED_RUN`.

## Limits
**Keeping the budget**
- The budget is kept by sampling, and not by the kernel. A job can overshoot it between two samples,
  while the daemon is down, or while the daemon waits for a slow disk. So leave the machine some room,
  and keep the daemon's folder off the scratch disk.
- Time limits are kept by sampling too, so no run is stopped while the daemon is down.
- To count shared pages once, Linux has to walk them, so a large job whose processes share any is slow
  to sample. That takes about a second for 100G, for each process that has the pages. A 4G job took
  31 ms a round with one small child, and 262 ms with eight workers that shared it all.
- Shared memory that a job has mapped counts as far as it's been filled, even by processes that have
  gone. But Linux only tells that to a daemon that's root, with `CAP_SYS_ADMIN` (which a container often
  lacks) or `CAP_CHECKPOINT_RESTORE`, and that may look into the process. Otherwise only the pages that
  the job's living processes have touched count. The same goes for a file that still has a name in
  /dev/shm or another tmpfs.
- Shared memory and files in /dev/shm that a job hasn't mapped aren't counted, so the budget must leave
  room for scratch files there.
- A System V segment that an evicted run leaves behind is neither freed nor counted, so that eviction
  may free nothing.
- Memory that two jobs share counts for each, so one can be evicted when there's really plenty of room.
- Memory that a job has given back with `MADV_FREE` still counts, and can get it stopped as too large.

**Checkpoints**
- A checkpoint that's never left alone for a second never counts, as it can't be told from one long
  write. Nor does one count while it's missing, or is an empty file.
- If a checkpoint is a folder, making it or deleting what's in it counts as saving, so a job with
  nothing saved can look cheap to evict.
- While a checkpoint is being overwritten in place, its old contents still count, so its job can look
  cheap to evict just when that would ruin the file.
- Nobody can tell whether a command resumed, so a job teaches nothing if its checkpoint was there, and
  not empty, when its first run started. A method whose jobs always begin with one is never learned.
  One that resumes from a file that isn't its `--checkpoint` is taken for a whole run.

**Pauses and stalls**
- A working job can stay paused beside a hung one for all of its patience, with nothing working, though
  `why` says that it resumes when nothing else is running.
- A paused calculation that runs under a tracer such as `strace` is never resumed, and can then be
  stopped for good as stalled.
- A job can notice its pause: under `gdb -batch`, one quit as if it had crashed, and was shown as done.
- A paused calculation dies if its keeper is killed, unless it ignores SIGHUP.
- A hang that keeps stopping itself, as one that prompts from the background does, never counts as
  stalled, so it can hold up a big job until it's canceled or out of time.
- A run that hung shortly before the daemon crashed can look like a working one to the next daemon,
  which may then evict one that really is working.

**Stopping**
- An evicted job that finishes within its grace is run again. So is one whose command had already
  exited, if what it left running hadn't stalled.
- If `--interval` is longer than `--grace`, a process that started since the last sample can be killed
  with no SIGTERM when its job is canceled.
- A job that exits with 0 when a shutdown sends it SIGTERM is shown as done, however little it had done.

**What a job gets**
- A job's standard input is empty, and `submit` doesn't warn that it drops its own.
- A job has the daemon's priority, processors and OOM score, and not its submitter's.
- A job that's submitted by another job inherits that one's `OMP_NUM_THREADS`, whatever its `--cores`.

**Running the daemon**
- Old logs must be cleared by hand, and no job starts once they fill the disk. You may remove the whole
  logs folder, though that loses the running jobs' output. The daemon makes it again, and while it
  can't, jobs are accepted and wait in their places.
- A restart with a smaller budget ends for good each job that's too large for it, running or queued, so
  typing 120M for 120G can empty the whole queue.
- If the saved state is removed, job numbers start again, so a new job adds to an old one's log, and
  its owner can read what a colleague's job wrote there.

## What's proved
`stet prove` checks these promises for every input. They're about what the daemon decides and asks Linux
to do, given its samples and predictions. Whether those are right is only tested, and the limits above
have cases in which they aren't.

- **A job only joins others if it fits.** All that they hold, paused or not, and its own predicted need
  are within 85% of the budget, and its cores fit too. If the predictions come true, the total stays
  within 85% for its whole run, up to three years ahead.
- **Big jobs aren't overtaken forever.** No later job starts ahead of one whose patience has run out,
  unless that one is protected and is waiting for another protected job. On an empty machine, the first
  job in the queue may start, however big it is.
- **Eviction is a last resort, and follows the order above.** A job is evicted only over 95%, and only if
  the unprotected runs ahead of it in that order can't free enough. Enough is stopped that the other
  runs hold at most 95%.
- **The same job isn't sacrificed again and again.** None is evicted more than twice, and the daemon
  decides to resume a run once its pauses have used up its patience.
- **Only a stalled run makes way for a waiting job,** and only for one that's out of patience and could
  start without the stalled runs.
- **No run is stopped as out of time early.** Once the time that's counted against it reaches its limit,
  the next round that can sample the runs stops it, even if the disk is full.
- **No run is killed without cause.** SIGKILL goes only to a run that's being stopped, once its grace is
  over or the jobs hold over 100%. Each round that can sample the runs then sends it to every process
  that the run is known to have.
- **No stranger is signaled.** A signal goes only to a run's keeper or one of its processes, by number
  and start time. After a reboot, no old run is kept.
- **A job is saved before anything depends on it.** It's on disk before you get its number, and so is its
  run before its command starts. The queue never has a job twice, or one that's running.
- **A job is only run again if it was evicted or never started.** Any other ending goes on record, and a
  run whose end nobody saw is never taken for a success.
- **Only a success is learned from,** and only if the daemon watched nearly all of it, and the job wasn't
  found to have begun with a checkpoint.
- **Nobody can act as someone else.** A job is saved with the user and groups of the process that
  submitted it, and no higher limits. Its keeper asks Linux for just those, up to the daemon's limits,
  though a job of the daemon's own user keeps the daemon's groups. Only a job's owner, root and the
  daemon's user can cancel it.

## What's only tested
`stet test --scripts` runs the tests, which include simulated failures and real daemons with real jobs.

- Everything that's read from Linux is only tested. That includes how much memory a run holds, which every
  promise on memory rests on, and whether it has worked, has saved a checkpoint or began with one. /proc
  can't be read in an instant, so a sample can be low while processes that share memory come and go.
- So are the predictions, and which time counts against a limit around a late start or a restart.
- The proofs are each about one step. That the steps add up, so that every job that can fit gets started
  and finishes whichever others hang, is tested on generated workloads.
- That each accepted job runs exactly once through crashes and disk errors is tested in simulation, and by
  killing the real daemon. Tests also show that stalls and graces last through a restart, and that
  clearing the logs costs no job its run or its place.
- That signals and limits take effect, that a keeper reports the right ending, and that a command gets
  its words, folder, variables and umask are tested on real processes. slow/deep_recursion.sh tries a
  calculation that needs a large stack, and has to be run by hand.
- Reading the options, what `status` and `why` say, and keeping logs and tokens private are only tested.

No test really switches to a second user. Several users are tested together on fake sockets, and the
scripts check what the real kernel says of the one user that runs them.
