# memsched
A Linux daemon that shares one workstation's memory among calculations. It learns how each method
grows, starts the jobs that will fit, and pauses or evicts the cheapest when the budget gets tight.

## Try it
Build it with `stet build`, which writes tmp/main. It needs Linux 5.3 and GNU coreutils 8.28, or later.

    cp tmp/main tmp/memsched && PATH=$PWD/tmp:$PATH
    cd "$(mktemp -d)" && export MEMSCHED_DIR=$PWD/state
    memsched serve --budget 500M --cores 4 --interval 100ms --grace 2s &
    sleep 1
    memsched submit --method ccsd --size 40 -- memsched pretend balloon --peak 300M
    memsched submit --method mp2 --size 90 --checkpoint mp2.chk -- \
      memsched pretend balloon --peak 300M --time 20s --checkpoint mp2.chk --stubborn
    memsched submit --method hf --size 20 -- memsched pretend spike --peak 100M
    memsched submit --method dft --size 60 --cores 2 --memory 20M --time-limit 5s -- \
      sh -c 'while :; do :; done'
    sleep 1; memsched why 3; memsched why 4
    sleep 30; memsched status
    kill $!

The mp2 job saves every two seconds, which leaves each save alone for long enough to count. The dft
job is a hang that spins, and ends as `out of time`.

| Command | What it does |
|-|-|
| `serve --budget 120G` | Runs the daemon. It also takes `--cores`, `--time-limit`, `--patience` (1h), `--stall-after` (1h), `--grace` (30s) and `--interval` (1s) |
| `submit --method NAME --size N [--checkpoint FILE] [--cores N] [--memory 12G] [--time-limit 48h] -- COMMAND…` | Queues a job and prints its number. It runs as you, in your folder, with your variables, umask and limits |
| `status` | Lists the jobs, and how many cores are booked. A `~` marks a predicted peak |
| `why JOB` | Says why a job is waiting, paused, stalled or over. Anyone may ask |
| `cancel JOB` | Stops a job of yours. Root may cancel any |
| `pretend steady\|balloon\|spike\|stall --peak 200M` | Acts like a calculation, and keeps a core busy while it works. `--stubborn` ignores polite signals |

The daemon's folder is `--dir`, `$MEMSCHED_DIR` or /var/lib/memsched, and a job's output is in its
logs/JOB.log. Run the daemon as root to serve a group. Otherwise it takes only its own user's jobs.
Killing it leaves the jobs running for the next one to find, so under systemd set `KillMode=process`.

A job gets the soft and hard limits (`ulimit`) that you had when you submitted it, on stack, open
files, core size, file size, data, address space, locked memory, processes and processor time. Any
that's above the daemon's own hard limit is lowered to that, so give the daemon generous ones.

## Saying what a job needs
    memsched serve --budget 120G --cores 32 --time-limit 24h
    memsched submit --method ccsd --size 400 --cores 8 --memory 12G --time-limit 48h -- ./benzene.sh

**`--cores`** is 1 unless given. If the daemon has `--cores`, a job starts beside others only if its
cores fit with theirs, and overtaking, patience and making way are as for memory. A run keeps its
cores until its last process is gone. They're booked and not enforced, but a job that gives `--cores`
gets `OMP_NUM_THREADS` set to that, unless you had set it. A restart with fewer cores stops no run,
and a queued job that then needs more than there are starts once the machine is empty.

**`--memory`** is the peak that you expect. The job is planned to need just that throughout, in place
of a guess or an extrapolation, though a higher prediction within its method's known sizes still
stands. It's no limit, and a run that holds more is counted at what it holds. After an eviction, the
job is expected to need at least what it declared, and at least a quarter more than it had reached.

**`--time-limit`** bounds the working time of each run. Pauses and waiting don't count, but idle time
does, and so does running while the daemon is down. A job that gives none gets the daemon's
`--time-limit` as of its submission, if there's one, and a job may ask for more than that. A run that
reaches its limit gets SIGTERM, and SIGKILL after the grace, even if it's protected. It ends as
`out of time`, isn't requeued and teaches nothing. `why` says how much a run has left.

`submit` refuses more cores than the daemon has, and more memory than 95% of the budget.

## How it decides
**Prediction.** Each successful run leaves a curve of memory over working time, unless its job began
with a checkpoint. A new job gets the worst of up to three runs of its method that are nearest in size,
scaled by a fitted power law, plus 15%. Outside the known sizes it gets 50% more, and is assumed to
need its peak throughout. If nothing has been learned from its method, it's assumed to need 40% of
the budget.

| Share of the budget | What happens |
|-|-|
| Up to 85% | A job starts if the predicted total stays under this for its whole run, so a short job can use the room that another won't need for hours. Paused jobs resume |
| Over 90% | Growing jobs are paused, cheapest first. One run is always left unpaused, though it may be a stalled one |
| Over 95% | Jobs are evicted, stalled ones first: they get SIGTERM, then SIGKILL after the grace, and are requeued. One that's over this by itself fails as too large |
| Over 100% | Jobs that were asked to stop are killed at once |

**The order of eviction.** Stalled runs come first, longest stalled first, whatever their checkpoints.
The others follow, starting with the one that has the least work since its checkpoint. In a tie, the
one that holds more comes first. The daemon goes only as far down that order as it must to get back to
95%, and spares any earlier run that then isn't needed. A stalled run's job gets a fresh start too,
unless its command had already ended and only left idle processes behind, or its keeper is gone and
can't say. Then it ends as `stalled`, and `why` says that it was stopped to free memory. A protected
job is never evicted, even if it has stalled.

**Fairness.** Once a job has waited for `--patience`, nothing overtakes it, and on an empty machine
anything starts. A run is paused for at most `--patience` in all. A job that has been evicted twice
is *protected* from both pauses and eviction, and only one such job runs at a time.

**Stalls.** A run is *stalled* once none of its processes has used processor time for
`--stall-after`, not counting pauses, and until it works again. `status` and `why` show it. Nobody
can always tell hung from slow: a hang that spins or polls is only caught by a time limit, and a run
that only waits for a disk or another machine looks hung. Linux counts processor time in hundredths
of a second, so a run that uses less than that can look idle too.

Unless it's evicted, a stalled run is left alone until a job whose patience has run out could start if
the stalled runs were gone. Then they get SIGTERM, and SIGKILL after the grace, longest stalled first,
until that job can start. Protected ones do too. Such a run ends as `stalled`, isn't requeued and
teaches nothing, and `why` names the job that it made way for. That job still waits for the processes
to be gone, so one that even SIGKILL can't end keeps its room. A helper that a script leaves behind
stalls its run too, and `why` then adds how the script itself had ended.

**Crashes.** Each run has a small *keeper* process, which adopts its orphans and saves its exit
code. The keeper starts the command only after the daemon has saved who the keeper is. A process is
known by its number, its start time and the boot, and never by its number alone. Once the keeper is
gone, a run's processes are found by a secret *token* in their variable `MEMSCHED_RUN`.

## Limits
**Keeping the budget**
- The budget is kept by sampling, and not by the kernel. A job can overshoot it between two samples,
  while the daemon is down, or while the daemon waits for a slow disk. So leave the machine some room,
  and keep the daemon's folder off the scratch disk.
- Time limits are kept by sampling too, so no run is stopped while the daemon is down.
- To count shared pages once, Linux has to walk them, so a large job whose processes share any is slow
  to sample. That takes about a second for 100G, for each process that has the pages. A 4G job took
  31 ms a round with one small child, and 262 ms with eight workers that shared it all.
- Shared memory that a job has mapped counts as far as it's been filled, even by processes that have
  gone. But Linux only tells that to a daemon that's root, with `CAP_SYS_ADMIN` (which a container often
  lacks) or `CAP_CHECKPOINT_RESTORE`, and that may look into the process. Otherwise only the pages that
  the job's living processes have touched count. The same goes for a file that still has a name in
  /dev/shm or another tmpfs.
- Shared memory and files in /dev/shm that a job hasn't mapped aren't counted, so the budget must leave
  room for scratch files there.
- A System V segment that an evicted run leaves behind is neither freed nor counted, so that eviction
  may free nothing.
- Memory that two jobs share counts for each, so one can be evicted when there's really plenty of room.
- Memory that a job has given back with `MADV_FREE` still counts, and can get it stopped as too large.

**Checkpoints**
- A checkpoint that's never left alone for a second never counts, as it can't be told from one long
  write. Nor does one count while it's missing, or is an empty file.
- If a checkpoint is a folder, making it or deleting what's in it counts as saving, so a job with
  nothing saved can look cheap to evict.
- While a checkpoint is being overwritten in place, its old contents still count, so its job can look
  cheap to evict just when that would ruin the file.
- Nobody can tell whether a command resumed, so a job teaches nothing if its checkpoint was there, and
  not empty, when its first run started. A method whose jobs always begin with one is never learned.
  One that resumes from a file that isn't its `--checkpoint` is taken for a whole run.

**Pauses and stalls**
- A working job can stay paused beside a hung one for all of its patience, with nothing working, though
  `why` says that it resumes when nothing else is running.
- A paused calculation that runs under a tracer such as `strace` is never resumed, and can then be
  stopped for good as stalled.
- A job can notice its pause: under `gdb -batch`, one quit as if it had crashed, and was shown as done.
- A paused calculation dies if its keeper is killed, unless it ignores SIGHUP.
- A hang that keeps stopping itself, as one that prompts from the background does, never counts as
  stalled, so it can hold up a big job until it's canceled or out of time.
- A run that hung shortly before the daemon crashed can look like a working one to the next daemon,
  which may then evict one that really is working.

**Stopping**
- An evicted job that finishes within its grace is run again. So is one whose command had already
  exited, if what it left running hadn't stalled.
- If `--interval` is longer than `--grace`, a process that started since the last sample can be killed
  with no SIGTERM when its job is canceled.
- A job that exits with 0 when a shutdown sends it SIGTERM is shown as done, however little it had done.

**What a job gets**
- A job's standard input is empty, and `submit` doesn't warn that it drops its own.
- A job has the daemon's priority, processors and OOM score, and not its submitter's.
- A job that's submitted by another job inherits that one's `OMP_NUM_THREADS`, whatever its `--cores`.

**Running the daemon**
- Old logs must be cleared by hand, and no job starts once they fill the disk. You may remove the whole
  logs folder, though that loses the running jobs' output. The daemon makes it again, and while it
  can't, jobs are accepted and wait in their places.
- A restart with a smaller budget ends for good each job that's too large for it, running or queued, so
  typing 120M for 120G can empty the whole queue.
- If the saved state is removed, job numbers start again, so a new job adds to an old one's log, and
  its owner can read what a colleague's job wrote there.

## What's proved
The daemon works in *rounds*, one each `--interval`: it samples the runs, decides, and acts. A *run* is
one attempt at a job, and lasts until the last process in its *tree* has exited. A waiting job is
*cleared* when the daemon decides that it may start.

Each rule here is about one step of a round, and takes the predictions and the samples as given. So how
much a run holds, whether it has worked, which of its processes are stopped, and how much time has
passed are only tested. The limits have cases in which a sample is wrong.

**Starting**
- A job is cleared to join others only if their memory, plus its own predicted need at its start, is
  within 85% of the budget. All of their sampled memory counts, even if they're paused or declared less.
  If the predictions come true, the total stays within 85% throughout its run, up to three years ahead.
- No job starts beside others if together they'd have more cores than the daemon was given. Every run's
  cores count, whatever its state.
- A job is cleared whenever its turn has come, its cores fit, and its memory fits in each stretch of
  its run, even if runs go a quarter faster or slower. So the first job is always cleared if everyone's
  cores and peaks fit together, unless it's protected and another protected job is running.
- A job's expected peak is never below what it declared, or what was learned within its method's known
  sizes. Until it's evicted, a declared peak is used as it is, unless a learned one is higher.
- No job is cleared ahead of one whose patience has run out, unless that one is protected and is
  waiting for another protected job that hasn't stalled or run out of time. On an empty machine the
  first job is always cleared.
- Only the first job that's cleared can start next, and only once its run has been saved. None starts
  while a pause or an eviction is called for. That a cleared job does get started is only tested.
- No job starts, and no stalled run makes way, in a round whose check on the logs folder has failed.

**Pausing and evicting**
- A job is chosen for eviction only above 95%, and only if the unprotected jobs that are ahead of it in
  the order of eviction can't free enough. No job is evicted more than twice.
- No working or paused job is chosen while the stalled runs that aren't protected could free enough.
- Enough is evicted: the runs that aren't being stopped are left with at most 95%. Two protected jobs
  never run together. A job is only stopped as too large if it's over 95% by itself.
- Over 90%, and only then, growing jobs are paused, cheapest first. The only ones that go on are those
  that are protected, have used up their patience or are the last one unpaused.
- The daemon decides to resume a job at 85%, when it has used up its patience or when all runs are
  paused, and not otherwise. A stalled run counts as unpaused, so a job can stay paused beside a hung
  one for all of its patience, with nothing working.

**Stalls**
- Only the longest stalled run is chosen to make way, and never a working or a paused one.
- One is chosen when, and only when, a job is out of patience, would be cleared without the stalled
  runs, and needs more room than is already being made. A round that fails may choose none.
- If only stalled runs are left and the first job is out of patience, either it's cleared beside them
  or one of them is chosen.
- The chosen run ends as stalled, unless it's canceled or is seen to end by itself first.

**Time limits**
- A run is chosen as out of time only if the time that's been counted against it has reached its limit,
  and it isn't already being stopped. Every round that can sample the runs stops each such run, before
  it pauses or evicts any, and even if it can't save.
- A run that ends while it's being stopped for that goes on record as out of time, unless it's seen to
  have ended by itself first.

**The queue**
- Each pause, eviction and stop that's chosen is recorded for that run, and changes no other.
- The queue stays in the order of submission. No job is in it twice, runs twice at once, or waits while
  it runs. A saved state is checked for these rules when it's read, and for those on protection.
- A new job's method and checkpoint path, which are saved with it, come to 5,000 bytes at most.
- A new job is saved with the cores, memory and time limit that its request gives, or their defaults.
  None is made with more cores than the daemon has, or with over 95% of the budget declared.
- A run is counted at the memory that was read for its whole tree, even if it's paused or being
  stopped. Growth of a megabyte is noticed.
- The time between samples counts toward every waiting job's patience, and as a run's work or pause.
  A sample that shows work resets a run's idle time, an idle one adds to it, and a pause adds nothing.
- Once a sample says that a run's checkpoint is gone, all of its work is unsaved until one says that a
  file is back. The same file then saves what it did before.
- Short of a reboot, a run ends only once its keeper and all of its known processes are gone.
- A job goes back in the queue only if it never started, or was evicted and its run wasn't seen to end
  by itself. A run hasn't ended while a helper is left, so even a command that exited with 0 can be run
  again. The job keeps its waiting time, its checkpoint's path, its peak and its count of evictions.
- An eviction records whether the run was stalled. With that on record, the job goes back only if its
  keeper says that the command was cut short or never started. That the record lasts through the grace
  and through restarts is only tested.
- Any other run that ends goes on record, with its own exit code, or why it was stopped, or as lost.
  If its keeper says that the command had ended before the stop, that's on record too.
- A run is passed on to be learned from if it ended by itself with 0 and the daemon watched nearly all
  of it, unless its job is on record as having begun with a checkpoint. No other teaches anything: not
  one that failed, was lost, or was stopped. Making that record is only tested.

**Signals**
- In every round that can sample the runs, even if it can't save, SIGKILL is sent to each known process
  of a run that's being stopped, if its grace is over or the jobs hold over 100%. No other run gets it.
  A grace doesn't run until one of the run's processes has been sent SIGTERM.
- Each known process is likewise sent the signal to pause or stop when its run calls for that, and
  never otherwise. But a process that starts in its run's grace gets no SIGTERM.
- The signal to resume is sent to each process that the sample shows as stopped, unless its run is
  paused. One that's stopped under a tracer such as `strace` doesn't show that way, and isn't resumed.
- Signals go only to a run's keeper or a process in its tree, by exact number and start time. After a
  reboot, no old run is kept.
- A tree has every descendant that was seen of the keeper or of its own members, and they stay in it
  until they exit. Another process joins only if the keeper is gone and that process has the run's token.

**Accounts**
- A client is whoever the kernel says connected. Its job is saved with that user and group, and the
  calling process's other groups, whatever the request says. A daemon that isn't root takes no other
  user's job.
- A job is saved before its number is given out.
- A keeper starts one command at most, and asks Linux to run it with exactly the saved user and groups.
  The exception is a job of the daemon's own user, which keeps the daemon's groups.
- A job is saved with the limits that were read of the calling process, and a request can only lower
  the soft one on open files. Its keeper asks Linux for exactly those, up to the daemon's hard limits,
  and isn't bound by them itself.
- The queue lets a job be canceled by its owner, root and the daemon's own user, and nobody else. A
  cancel touches no other job.

## What's only tested
- The predictions, the extra quarter after an eviction, and what's learned from a run.
- That the steps add up: generated workloads check that every job that can fit finishes, whichever
  others hang.
- That each accepted job runs exactly once through crashes and disk errors, both in simulation and by
  killing the real daemon. Simulation also checks that a stalled run's stop survives them.
- That a run that's earlier in the order of eviction is spared if it isn't needed, which is compared
  with a plain model, and that a new daemon still knows which runs are stalled.
- Which time counts against a limit around a late start, a late resumption or a restart, and that what a
  job needs is read back after a restart.
- That clearing the logs at any moment costs no job its run or its place, and that a log is private.
- Reading the options, and setting `OMP_NUM_THREADS`.
- Reading /proc and the clock, telling whether a run has worked, and noticing checkpoints and reboots.
- How much a run holds, which every rule on memory rests on. /proc can't be read in an instant, so a
  sample can be low while processes that share memory come and go. That each shared page counts,
  and counts once, is tested on generated layouts and on real jobs.
- Counting the time for which a run went unwatched, and that other users can't find out a run's token.
- That a signal that's sent takes effect, that a keeper reports the right ending, and that a grace
  goes on through a restart. The scripts in test/ use real processes and memory.
- That each connection's bytes are credited to its own client, that a valid request is accepted, and
  that a command gets its order's words, folder, variables and umask.
- That limits are read rightly and take effect, and that `submit` finds its soft one on open files.
  slow/deep_recursion.sh tries a calculation that needs a large stack, and isn't part of the gate.
- What `status` and `why` say.

## What isn't tested
No test really switches to a second user. Several users are tested together on fake sockets, and the
scripts check what the real kernel says of the one user that runs them.
