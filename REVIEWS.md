# Reviews

## 2027-01-07, at 008d158
I read the code, and ran the built daemon on real jobs. These held up:
- Four clients submitting through 60 kills of the daemon. Each of 307 accepted jobs ran exactly once.
- A queue of 5,000 jobs, a state that's cut short, a folder behind a link, a second daemon, and a job
  that submits another.
- Evicting a hung run, also a stubborn one with a crash in its grace. Time limits through a restart.
- Latin-1 words, folders and values, exported shell functions, words that look like options, NULs sent
  straight to the socket, the largest sizes and limits, and checkpoints with extreme dates.
- Pausing a calculation under `timeout`, `script` and `set -m`.

I didn't try a second user, swap or a real reboot. Every case below begins on a fresh
`serve --budget 400M --interval 100ms --grace 1s`, with any further options that it gives.

### Bugs, worst first
**1. Shared memory isn't counted once the workers that filled it have exited.** Submit
`python3 fill.py`, and three seconds later `pretend steady --peak 150M` with `--memory 150M`.

    import mmap, os, time
    c = 20 << 20
    table = mmap.mmap(-1, 30 * c)
    for i in range(30):
        if os.fork() == 0:
            table[i * c:(i + 1) * c] = b'x' * c
            os._exit(0)
        os.wait()
    time.sleep(10)

- Right: job 1 holds 600M, so it's stopped as too large, and nothing starts beside it. NOTES.md counts
  a job's shared pages, and rule 14 says all that it really holds. The exception for unmapped files in
  /dev/shm doesn't apply, since this is no file, and the parent has it mapped throughout.
- Seen: `Shmem` in /proc/meminfo rose by 600M and stayed there, while `status` said that job 1 held 7M.
  Job 2 started, so the jobs had about 760M of 400M, shown as 160M. Job 1 ended as done, having "held
  at most 47M". In a like run, the method's next job was then predicted to need 52M.

**2. A paused calculation that runs under `strace` is never resumed.** Serve with
`--stall-after 3s --patience 8s`. Submit `pretend steady --peak 250M --time 7s`, and 1.5s later
`strace -f -o trace memsched pretend balloon --peak 125M --time 4s`, both with `--memory 20M`. Once
job 1 is done, submit `true` with `--memory 350M`.
- Right: job 2 is paused over 90%, resumes when job 1 ends, and is done, as it is without `strace`.
  README.md says that paused jobs resume at 85%. Rule 9 says that a run that's idle only because it was
  paused is never stopped for a waiting job.
- Seen: the log said "job 2: running", but the calculation stayed stopped (`t` in `ps`) on an otherwise
  empty machine. It was shown as stalled, and then was killed for good to make way for job 3.

**3. A job that fits is killed as too large, as pages that it shares are counted twice.** Submit
`python3 fits.py`.

    import os, time
    small = b'x' * (14 << 20)
    if os.fork() == 0: time.sleep(3); os._exit(0)
    big = b'x' * (350 << 20); time.sleep(3)

- Right: it holds about 371M, under the 380M line, so it's done. NOTES.md says that a page that a job's
  processes share counts once.
- Seen: "too large for the budget, even alone. It held at most 392M." With `small` made just after the
  fork, which takes the same memory, it's done. A C program that held 366M was likewise killed at "386M".

**4. Clearing the logs by removing their folder throws away the whole queue.** Serve with `--cores 1`.
Submit `sleep 3`, and then `sleep 1` five times. While job 1 runs, `rm -r` the daemon's logs folder.
- Right: the five run, or wait until they can, as they do on a full disk. README.md tells the operator
  to clear old logs by hand, and nothing is wrong with these jobs.
- Seen: as soon as job 1 ended, all five ended as "couldn't start: …/logs/2.log: no such file or folder"
  and the like, and their saved commands were deleted. Each later job was accepted and failed too, until
  the daemon was restarted. The failed ones didn't come back.

**5. A paused calculation dies if its keeper is killed.** Serve with `--patience 30s`. Submit the two
jobs of bug 2, without `strace`. Once job 2 is paused, send SIGKILL to its keeper, as
`pkill -9 -f memsched` would to a real calculation's.
- Right: the calculation is found by its token, resumes and finishes, though its exit code is lost.
  README.md says that a run's processes are still followed once the keeper is gone, and a calculation
  whose keeper is killed before the pause does finish.
- Seen: it was dead within half a second, with its work unfinished. With `--stubborn` it survives.

### Gaps for the owner to decide
I saw each of these. Most are deliberate or already written down, but each can hurt a user.
1. **Should a working job be paused when the only other run has hung?** The last ticket's case 1 was run
   with `--patience 30s` in place of `0s`. Job 2 was paused at 368M, short of the 95% that would evict
   job 1, and nothing worked until its patience was over. By default that's an hour. Meanwhile `why`
   said that it resumes "when nothing else is running".
2. **Should a command that has exited with 0 be run again?** A script left an idle 150M helper, appended
   its result to a file and exited. It counted as stalled, was the first to be evicted, and ran again,
   so the file had the result twice. Evicting stalled runs first has made this likelier.
3. **Should a hung run be protected?** This is the open question in NOTES.md. A job that always hangs
   was evicted for two balloons in turn. The third balloon was then evicted beside it and lost its work,
   against the ticket's "must hold". The hung run was stopped anyway, to let that one start again.
4. **Should a hang that began shortly before a crash count?** With `--stall-after 2s --patience 0s`,
   a 150M run hung at 2s, and the daemon was down from 3s to 10s while another grew to 240M. The new
   daemon took the hung run for a working one, and evicted the one that was working.
5. **Should a job under a debugger be paused?** `gdb -batch -ex run -ex bt --args CALCULATION` took the
   pause for a crash, printed a backtrace and quit. The job was reported as done, part of the way
   through. README.md doesn't warn that a job can notice its pause.
6. **Should a checkpoint count while it's being overwritten in place?** Three seconds into such a
   rewrite, `why` still counted the old contents as saved work. So the job looks cheap to evict just
   when that would ruin its only checkpoint.
