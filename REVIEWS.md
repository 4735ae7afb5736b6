# Reviews

## 2027-01-09, at feb04b2
I read the code and ran the built program on real processes. The count of out-of-memory kills,
restarts and the uptime were staged with test/staged_proc.py. No real out-of-memory kill was tried.

These went well:
- exit codes 128 to 193, odd names, huge limits, a main thread that ends early, and an exec from a thread
- extreme `--every` and `--keep`, closed or full output, and the program piped into itself
- an `--out` folder that's a link, or is moved, relinked, removed or replaced by a file during the watch
- a `.watch` that's cut short or empty, and a year's jump in the uptime
- 60 SIGKILLs to a resuming watcher as 300 displays died: each got exactly one account
- 2,000 deaths at once with `--resume`: all were saved in 1.4 s

### Bugs
**1. After a stall at the wrong moment, a kill from long after a death, or long before it, is blamed.**
The account gives no sign of the stall. The moments are brief, but a machine that's short of memory is
where a watcher stalls. The script below is `sh -c 'sleep 50; exit $?'`, watched by its pid.

- *A kill after the exit.* Watch it for 4 s, and SIGKILL its `sleep`. SIGSTOP the watcher just as it has
  noticed the exit: a hook on `/proc/PID/stat`, set just before the SIGKILL, does that. Count a kill
  5 s later, and send SIGCONT. A plain SIGSTOP within 1 ms of the exit also did it, in 38 of 40 tries,
  though staging slows the watcher and so makes that easier.
- *A kill 6 s before the exit.* As the watcher first opens the script's `/proc/PID/stat`, count a kill
  and hold that call for 5 s. SIGKILL the `sleep` 1 s after "watching". The same happens at a start with
  `--resume`, if the call that's held is the one for the script's parent.

  Right, in both: no "What may have led to that". TICKET.md and rule 16 in NOTES.md allow it only if
  "the machine counted a kill in the 3 seconds before", and README.md excepts only stalls under a second.
  Seen, in both:

      What may have led to that: an out-of-memory kill.
      Out-of-memory kill: well supported
        strongly for: the machine counted a kill in its last 3 seconds (number 8 since boot)

- *A display, with a kill 40 s after its death.* It grows by 100 MiB and gets SIGKILL, with no kill
  counted. Stop the watcher as in the first case, count a kill 40 s later, and send SIGCONT.
  Right: an unknown cause, since README.md and NOTES.md allow at most 30 seconds.
  Seen: "Cause: probably an out-of-memory kill", and "the machine counted a kill at that time".

**2. A process that a processor limit killed is said to have been unable to reach one.** The cause is
left unknown, which is fair, but the clue is false and sends the reader away from the real cause.
Right: a processor limit is at least possible, and neither clue below is given.

- A C program with one thread sets RLIMIT_CPU to 1 s, soft and hard, sleeps 2.1 s, and then spins in
  four threads, on four cores. The kernel kills it at the limit. Seen, in 4 of 4 runs: "Processor limit:
  unlikely", "strongly against: it had used 0.00 s of the 1 s allowed, and had no time to use the rest".
- A program sets RLIMIT_RTTIME, the processor limit for real-time work, to 0.2 s, sleeps 2 s, and spins
  under SCHED_FIFO. The kernel kills it at that limit. Seen: "Processor limit: unlikely", "strongly
  against: it had no limit that could kill it".

**3. With `--resume` and a low `--keep`, an old kill is a hint for a script.** The count of kills is
above 0 before the watch, and never changes. Watch the script for 10 s with `--out DIR --resume --keep 6`,
SIGKILL the watcher, SIGKILL the `sleep`, leave the script unreaped, and start the watcher again.

Right: "Out-of-memory kill: unlikely", as it is with the default `--keep`. TICKET.md says so if the
count is known not to have risen, and NOTES.md if the watcher had seen every kill 3 seconds before the end.
Seen: "Out-of-memory kill: possible", "for: the machine counted a kill, but it wasn't seen to come in
its last 3 seconds".

### For the owner to decide
I saw each of these. Most are limits that README.md or NOTES.md gives, but each could mislead someone.

A cause is missed:
- **Watching a script and its display can lose the kill from both accounts.** If the display is small
  and steady, as it can be under a control group's limit, its cause is unknown. The script's account
  still says that the kill has "been put down to another death". README.md says that the display's
  account "has the kill", but both only call it possible. The script alone would have named it.
- A script also loses its kill to an unrelated 2 MiB process that gets `kill -9` at that time, or to
  a watched wrapper script that passes the 137 on.
- With `--every 5s`, a kill at the very moment of a script's exit can be only possible.
- A display that its parent's SIGKILL takes with it, by a parent-death SIGKILL, gets an unknown cause.

The wrong thing is blamed:
- A program reserved 400 MiB once, under a 1 GiB limit, and exited with 0. Its account says "What may
  have led to that: its memory limit", and that it "had been using more and more".
- In a stall of 0.4 s, a kill after a script's exit led to it. In one of 10 s, a kill 10 s after
  a display's death was its cause.
- Two watchers, with a script each, both blamed the same kill.
- SIGHUP, sent by hand to a display that leads its session, is put down to a lost session.
- A launcher that catches a shared SIGTERM, and exits first, is blamed as a dying parent.
- A watcher that was killed 6 hours before the boot gives "probably a power cut or a restart".

An account is missing or doubled:
- **A slow reader holds up the watch, even with `--out`.** With 40 deaths at once, and a pipe that was
  read at 4 KB every 1.5 s, nothing was watched for 18 s. A display that ran for 5 s in that time got
  no account. Only a reader that stops altogether is given up on.
- `--name start-kds` never finds a script that begins `#!/usr/bin/env bash`, since its name in /proc is
  `bash`. Nothing says that no process matched.
- A damaged `.judged` discards a whole `.watch` too, so a saved display that has died gets no account.
  The damage is reported.
- A run without `--resume`, between two with it, gives one death two accounts.

## 2027-01-09, at aea7755
A second review of the same code, which looked where the first didn't: displays that draw frames,
launchers with threads, supervisors, a failing or slow disk, and limits on the watcher itself. It ran
the built program on real processes, and only the disk's faults were staged, with `strace -e inject`.
The bugs above are still open, and a real out-of-memory kill is still untried.

These went well:
- a process whose main thread has ended, reaped at once or automatically, and a terminal above pts/255
- a failure of each sync, rename or removal in turn, once or for good, with and without `--resume`:
  no account was doubled, and none was lost without exit code 3
- 4,800 deaths in a minute with `--resume`: 4,800 accounts, no descriptors left over, and 12 MB of memory
- resuming from a `.watch` of 69 MB, and 150 displays under descriptor limits from 16 to 268
- odd `--out` paths, a folder whose parent is removed, hidden files that are links, and all streams closed

### Bugs
**1. For a display with a steady frame rate, the processor limit is judged wrongly, in both directions.**
This display draws 50 frames a second, at 2 ms each. Run it alone, on an idle machine, with
`prlimit --cpu=2 python3 -S display.py`, and watch its pid. If it's still running after 35 s, `kill -9` it.

    import time
    due = time.monotonic()
    while True:
        end = time.monotonic() + 0.002
        while time.monotonic() < end: pass
        due += 0.02
        time.sleep(max(due - time.monotonic(), 0))

Which case comes up depends on the moment that it starts. All 12 runs were wrong, half of them with the
same loop in C. The kernel had `CONFIG_HZ=250` and `CONFIG_TICK_CPU_ACCOUNTING`.

- *A `kill -9` is blamed on the limit,* in 8 runs. Right: an unknown cause, as SPEC.md asks for weak
  evidence. The watcher had seen it run on for some 15 s after it seemed to pass its hard limit, and
  the count that the kernel enforces (`clock_gettime(~pid << 3)`) was between 0.02 s and 0.47 s. Seen:

      Cause: probably its processor limit.
      Processor limit: well supported
        strongly for: it had used 3.48 s of the 2 s allowed, and was on course to use the rest

- *A real death at the limit is dismissed,* in 4 runs. Right: the limit is at least possible. NOTES.md
  allows an unknown cause when the kernel's count runs ahead, "as it can on an overloaded machine", but
  this one was idle, and the clue is false. Seen:

      Processor limit: unlikely
        strongly against: it had used 1.00 s of the 2 s allowed, and had no time to use the rest

With a 3 s limit, real deaths were also dismissed at 10 frames a second (2 of 8) and at 30 (2 of 8).
At 60, all 8 were right. README.md calls it proved that the cause is never "a processor limit that was
over 0.1 s out of reach". That holds only for /proc's figure, and in the first case the limit was over
1.5 s out of reach.

**2. If a launcher has threads, its death is presented as a result of the display's.** A Python launcher
starts one idle thread, runs `setpriv --pdeathsig TERM sleep 50` from its main thread, and waits. Watch
the `sleep`, and SIGKILL the launcher. Nothing else is signalled.

Right: "Cause: probably its dying parent", as in 10 of 10 runs without the thread. The launcher's death
is what killed the display. Seen in 8 of 10 runs, and in 30 of 30 with a launcher in C that has four idle
threads and gets SIGSEGV:

    Cause: unknown. No explanation has strong enough evidence.
    Dying parent: possible
      for: its parent, ..., ended just after it, perhaps as a result (killed by SIGSEGV)

The kernel does report the launcher's end second, so this keeps to the letter of NOTES.md. But it turns
cause and effect around, for one of the three causes that SPEC.md names, and no limit mentions it.

**3. A supervisor that exits after the display hides the launcher's death.** A supervisor sets
`PR_SET_CHILD_SUBREAPER`, starts a launcher, and exits when it has no children left. The launcher is
`sh -c 'setpriv --pdeathsig TERM display; exit 1'`. On SIGTERM the display tidies up for 1 s, and then
raises the signal again. Watch the display, and SIGKILL the launcher.

Right: "Cause: probably its dying parent", with "its parent, sh (pid 3427), ended just before it (killed
by SIGKILL)". That's the account if the supervisor stays up, and what it does after the death can't
change the cause. Seen, in 3 of 3 runs: an unknown cause, and no word of the launcher's end. The only clue
about a parent is on the supervisor, which "ended just after it, perhaps as a result (exited with code 0)".

**4. Under a file size limit of 512 KiB or less, the watcher panics at its first message.** Run
`prlimit --fsize=524288 tmp/main PID 2>&1 | cat`. Right: it watches, since it has no file to write, or
else it exits with 1 and says why. Seen: "src/streams: write failed: the program has too many open files",
a panic, and exit code 101. A descriptor limit of 10, 12 or 14 also ends in 101. Few users will meet either.

### For the owner to decide
I saw each of these too.

An account is missing:
- **With `--resume` and several pids, one death stops the watch of the rest.** Watch two pids, kill the
  watcher and one process, and run the same command. It writes that account, says "still watching" of the
  other, and exits with 1, as it will at every later start. NOTES.md means that, but README.md says that
  it "goes on watching what's still running".
- **With `--resume`, a slow disk holds up the watch.** With each sync taking 1 s, as it might on a worn
  SD card, it was blind for up to 11 s at a time. Of 10 displays that ran for 3 s each, 6 got no account.
- A watcher in the background of a terminal with `stty tostop` is stopped by its first message, even with
  `--out`, and saves nothing.

A cause is missed:
- **A slow leak is only possible.** A display that leaked a descriptor every 70 s, and exited at its
  limit, got no "What may have led to that", since the default record covers 60 s.
- A watcher that may not trace a process gets no status if its parent takes 3 s to reap it, even from
  Linux 6.15. A SIGSEGV became an unknown cause. README.md gives such a limit only for older kernels.
- A display that catches SIGXCPU at its soft limit, and exits with 1, gets "Processor limit: ruled out
  by the exit status" and "it had no limit that could kill it".

The wrong thing is blamed:
- A display under `nohup` loses its terminal and its shell, and then gets SIGTERM, as a login manager
  may send. A lost session is "ruled out", despite two strong clues for it, and its parent is blamed.
- SIGHUP, sent by hand to a display whose start script leads a terminal's session, is put down to a lost
  session, though the terminal stayed open. README.md warns only of a display that leads its own.
