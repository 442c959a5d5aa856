# Reviews
Fixed since: the first review's bugs 1, 3 and 4 and its gap 2, and the second's bug 1. On the first's
gap 3, the owner has decided that a hung run stays protected. The rest are open.

## 2027-01-07, at 008d158
I read the code, and ran the built daemon on real jobs. These held up:
- Four clients submitting through 60 kills of the daemon. Each of 307 accepted jobs ran exactly once.
- A queue of 5,000 jobs, a state that's cut short, a folder behind a link, a second daemon, and a job
  that submits another.
- Evicting a hung run, also a stubborn one with a crash in its grace. Time limits through a restart.
- Latin-1 words, folders and values, exported shell functions, words that look like options, NULs sent
  straight to the socket, the largest sizes and limits, and checkpoints with extreme dates.
- Pausing a calculation under `timeout`, `script` and `set -m`.

I didn't try a second user, swap or a real reboot. Every case below begins on a fresh
`serve --budget 400M --interval 100ms --grace 1s`, with any further options that it gives.

### Bugs, worst first
**1. Shared memory isn't counted once the workers that filled it have exited.** Submit
`python3 fill.py`, and three seconds later `pretend steady --peak 150M` with `--memory 150M`.

    import mmap, os, time
    c = 20 << 20
    table = mmap.mmap(-1, 30 * c)
    for i in range(30):
        if os.fork() == 0:
            table[i * c:(i + 1) * c] = b'x' * c
            os._exit(0)
        os.wait()
    time.sleep(10)

- Right: job 1 holds 600M, so it's stopped as too large, and nothing starts beside it. NOTES.md counts
  a job's shared pages, and rule 14 says all that it really holds. The exception for unmapped files in
  /dev/shm doesn't apply, since this is no file, and the parent has it mapped throughout.
- Seen: `Shmem` in /proc/meminfo rose by 600M and stayed there, while `status` said that job 1 held 7M.
  Job 2 started, so the jobs had about 760M of 400M, shown as 160M. Job 1 ended as done, having "held
  at most 47M". In a like run, the method's next job was then predicted to need 52M.

**2. A paused calculation that runs under `strace` is never resumed.** Serve with
`--stall-after 3s --patience 8s`. Submit `pretend steady --peak 250M --time 7s`, and 1.5s later
`strace -f -o trace memsched pretend balloon --peak 125M --time 4s`, both with `--memory 20M`. Once
job 1 is done, submit `true` with `--memory 350M`.
- Right: job 2 is paused over 90%, resumes when job 1 ends, and is done, as it is without `strace`.
  README.md says that paused jobs resume at 85%. Rule 9 says that a run that's idle only because it was
  paused is never stopped for a waiting job.
- Seen: the log said "job 2: running", but the calculation stayed stopped (`t` in `ps`) on an otherwise
  empty machine. It was shown as stalled, and then was killed for good to make way for job 3.

**3. A job that fits is killed as too large, as pages that it shares are counted twice.** Submit
`python3 fits.py`.

    import os, time
    small = b'x' * (14 << 20)
    if os.fork() == 0: time.sleep(3); os._exit(0)
    big = b'x' * (350 << 20); time.sleep(3)

- Right: it holds about 371M, under the 380M line, so it's done. NOTES.md says that a page that a job's
  processes share counts once.
- Seen: "too large for the budget, even alone. It held at most 392M." With `small` made just after the
  fork, which takes the same memory, it's done. A C program that held 366M was likewise killed at "386M".

**4. Clearing the logs by removing their folder throws away the whole queue.** Serve with `--cores 1`.
Submit `sleep 3`, and then `sleep 1` five times. While job 1 runs, `rm -r` the daemon's logs folder.
- Right: the five run, or wait until they can, as they do on a full disk. README.md tells the operator
  to clear old logs by hand, and nothing is wrong with these jobs.
- Seen: as soon as job 1 ended, all five ended as "couldn't start: …/logs/2.log: no such file or folder"
  and the like, and their saved commands were deleted. Each later job was accepted and failed too, until
  the daemon was restarted. The failed ones didn't come back.

**5. A paused calculation dies if its keeper is killed.** Serve with `--patience 30s`. Submit the two
jobs of bug 2, without `strace`. Once job 2 is paused, send SIGKILL to its keeper, as
`pkill -9 -f memsched` would to a real calculation's.
- Right: the calculation is found by its token, resumes and finishes, though its exit code is lost.
  README.md says that a run's processes are still followed once the keeper is gone, and a calculation
  whose keeper is killed before the pause does finish.
- Seen: it was dead within half a second, with its work unfinished. With `--stubborn` it survives.

### Gaps for the owner to decide
I saw each of these. Most are deliberate or already written down, but each can hurt a user.
1. **Should a working job be paused when the only other run has hung?** The last ticket's case 1 was run
   with `--patience 30s` in place of `0s`. Job 2 was paused at 368M, short of the 95% that would evict
   job 1, and nothing worked until its patience was over. By default that's an hour. Meanwhile `why`
   said that it resumes "when nothing else is running".
2. **Should a command that has exited with 0 be run again?** A script left an idle 150M helper, appended
   its result to a file and exited. It counted as stalled, was the first to be evicted, and ran again,
   so the file had the result twice. Evicting stalled runs first has made this likelier.
3. **Should a hung run be protected?** This is the open question in NOTES.md. A job that always hangs
   was evicted for two balloons in turn. The third balloon was then evicted beside it and lost its work,
   against the ticket's "must hold". The hung run was stopped anyway, to let that one start again.
4. **Should a hang that began shortly before a crash count?** With `--stall-after 2s --patience 0s`,
   a 150M run hung at 2s, and the daemon was down from 3s to 10s while another grew to 240M. The new
   daemon took the hung run for a working one, and evicted the one that was working.
5. **Should a job under a debugger be paused?** `gdb -batch -ex run -ex bt --args CALCULATION` took the
   pause for a crash, printed a backtrace and quit. The job was reported as done, part of the way
   through. README.md doesn't warn that a job can notice its pause.
6. **Should a checkpoint count while it's being overwritten in place?** Three seconds into such a
   rewrite, `why` still counted the old contents as saved work. So the job looks cheap to evict just
   when that would ruin its only checkpoint.

## 2027-01-07, a second look, at 9401a96
The code hasn't changed since the review above, so I left its findings alone. I read the code, and ran
the built daemon on real jobs. These held up:
- A job starts with no blocked or ignored signals, and none of the daemon's open files.
- A job of 4,000 processes, one with 120,000 words, and submitters with very low `ulimit`s.
- Time limits under a millisecond, the least and greatest budgets, and 30 cancels at about the moment
  of starting.
- A checkpoint behind a link that then dangles. Odd and very long names for the daemon's folder.
- Removing the program or the lock file under a running daemon. Huge, deep and malformed requests.

I didn't try a second user, swap, huge pages or a real reboot. Every case below begins on a fresh
`serve --budget 400M --interval 100ms --grace 1s`, with any other options that it gives.

### Bugs, worst first
**1. A resubmitted job that resumes from its checkpoint is learned as a whole run.** Serve with
`--patience 0s`. Submit this with `--time-limit 8.5s`, and once it's out of time, again without:

    --method mp2 --size 10 --checkpoint a -- memsched pretend spike --peak 300M --time 10s --checkpoint a

Once that's done, submit three more without a limit, with the new checkpoints `b`, `c` and `d`.
- Right: the second run did only the last fifth, so it doesn't show what a fresh one needs. The daemon
  saw the job hold 307M, and saw that the checkpoint was there before the second run. It allows for this
  after an eviction, and resubmitting is the only way to go on after a time limit or a reboot. If the
  first run is left to finish, the next is predicted at 353M, and the others wait.
- Seen: `why 3` said "Its expected peak is 36M: from past mp2 runs, which suggest 2s of work". All three
  started at once, to need 920M of 400M, and two were evicted.

**2. If a checkpoint is a folder, deleting what's in it counts as saving.** Serve with `--patience 0s`.
Submit this with `--memory 20M --checkpoint save`, and 5.5s later
`pretend balloon --peak 250M --time 5s` with `--memory 20M`.

    sh -c 'mkdir -p save; (sleep 2; echo x > save/w; sleep 5; rm save/w) &
      exec memsched pretend steady --peak 150M --time 14s'

- Right: job 1 has nothing saved and the most to lose, so job 2 is evicted, as it is when the checkpoint
  is the file itself. README.md says that a checkpoint doesn't count while it's missing or empty, and
  see rule 11. Refusing a folder, or never counting one, would be right too.
- Seen: with `save` empty, `why 1` said "It has worked for 8s, of which 0s isn't in a checkpoint". Job 1
  was evicted, and lost all of its work. In another run, just making the empty folder counted as a save.

**3. A job that's submitted by another job gets that one's thread count.** With `OMP_NUM_THREADS` unset,
submit this with `--cores 1`:

    memsched submit --method calc --size 1 --cores 4 -- printenv OMP_NUM_THREADS

- Right: job 2 prints 4. README.md says that a job that gives `--cores` gets that "unless you had set
  it", and only the daemon had. It does print 4 if job 1 gives no `--cores`.
- Seen: it printed 1, so a calculation would book four cores and use one, without warning. With the two
  numbers swapped, it printed 4 on one booked core.

**4. A job is evicted at 54% of the budget, as memory that two jobs share is counted for each.** Serve
with `--patience 0s`. Run `head -c 200M /dev/zero > /dev/shm/table`, and submit `python3 read.py` twice,
with `--memory 20M`.

    import mmap, os, time
    table = mmap.mmap(os.open('/dev/shm/table', os.O_RDONLY), 0, prot=mmap.PROT_READ)
    for _ in range(40): table.find(b'x'); time.sleep(0.1)

- Right: the two hold about 215M together, so neither is evicted, by rule 17.
- Seen: one was evicted at once, which could free only its own 7M, and it had to wait for the other to
  end. `Shmem` in /proc/meminfo showed a single copy. The earlier review's bug 3 is within one job.

**5. A canceled calculation can be killed with no SIGTERM, if the interval is longer than the grace.**
Serve with `--interval 5s --grace 2s`. Submit `sh -c 'sleep 6; sh calc; true'`, and cancel it a second
after its log says "begun". This is `calc`:

    trap 'echo saved; exit 1' TERM; echo begun; while :; do sleep .1; done

- Right: `calc` gets SIGTERM and its grace, and prints "saved", as it does if it's canceled five seconds
  after it began. NOTES.md only leaves out a process that starts in the grace, or 10 ms before it.
- Seen: it was killed without printing "saved". The default interval and grace aren't affected.

### Gaps for the owner to decide
I saw each of these.
1. **Should a hang that keeps stopping itself count as stalled?** NOTES.md says that time with a stopped
   process doesn't count, but that defeats rule 8. `script -qc 'timeout 1h head -1 /dev/tty; true' /dev/null`
   stands for a calculation that prompts from the background. With `--stall-after 2s --patience 1s`, it
   was still "running" after 20s with no work done, and a 350M job still waited behind it.
2. **Should the System V memory that an evicted run leaves be freed or counted?** A job that removes its
   150M segment only when it finishes was evicted. The segment stayed, counted for nobody, and the rerun
   made a second one. So the eviction freed nothing. README.md only warns of files in /dev/shm.
3. **Should a restart with a smaller budget end jobs for good?** Two 150M jobs were running and two were
   queued, all declared. Within three seconds of a restart with `--budget 100M`, all four had ended as
   too large. So typing 120M for 120G would empty the whole queue.
4. **Should `submit` warn that its input is dropped?** `memsched submit … -- wc -l < input` read nothing,
   and was reported as done. Many chemistry programs take their input that way, and README.md doesn't
   say that a job's is empty.
5. **Is a job done if a shutdown interrupted it?** I sent SIGTERM to the daemon, the keeper and the job
   together, as a shutdown does. A script that exits with 0 on SIGTERM was then shown as done, 3s into
   its 10s. It wouldn't be if the daemon had sent the signal.
6. **Should memory that a job has given back with `MADV_FREE` count?** Some allocators free it that way,
   and the kernel can take it as it can cached files. A job that gave back 200M and then took another
   200M was killed as too large, at 407M.
7. **Should jobs inherit the daemon's priority, processors and OOM score?** They do, and the submitter's
   `nice` is dropped. Under a daemon that was pinned to one processor, so was a job with `--cores 4`.
8. **Should job numbers start again if the state is removed?** That's the obvious way past a damaged
   state. The new job 1 then added to the old job 1's log. From the code, it also gives that log to the
   new job's owner, who could then read a colleague's output.
