# Reviews

## 2027-01-09, at feb04b2
I read the code and ran the built program on real processes. The count of out-of-memory kills,
restarts and the uptime were staged with test/staged_proc.py. No real out-of-memory kill was tried.

These went well:
- exit codes 128 to 193, odd names, huge limits, a main thread that ends early, and an exec from a thread
- extreme `--every` and `--keep`, closed or full output, and the program piped into itself
- an `--out` folder that's a link, or is moved, relinked, removed or replaced by a file during the watch
- a `.watch` that's cut short or empty, and a year's jump in the uptime
- 60 SIGKILLs to a resuming watcher as 300 displays died: each got exactly one account
- 2,000 deaths at once with `--resume`: all were saved in 1.4 s

### Bugs
**1. After a stall at the wrong moment, a kill from long after a death, or long before it, is blamed.**
The account gives no sign of the stall. The moments are brief, but a machine that's short of memory is
where a watcher stalls. The script below is `sh -c 'sleep 50; exit $?'`, watched by its pid.

- *A kill after the exit.* Watch it for 4 s, and SIGKILL its `sleep`. SIGSTOP the watcher just as it has
  noticed the exit: a hook on `/proc/PID/stat`, set just before the SIGKILL, does that. Count a kill
  5 s later, and send SIGCONT. A plain SIGSTOP within 1 ms of the exit also did it, in 38 of 40 tries,
  though staging slows the watcher and so makes that easier.
- *A kill 6 s before the exit.* As the watcher first opens the script's `/proc/PID/stat`, count a kill
  and hold that call for 5 s. SIGKILL the `sleep` 1 s after "watching". The same happens at a start with
  `--resume`, if the call that's held is the one for the script's parent.

  Right, in both: no "What may have led to that". TICKET.md and rule 16 in NOTES.md allow it only if
  "the machine counted a kill in the 3 seconds before", and README.md excepts only stalls under a second.
  Seen, in both:

      What may have led to that: an out-of-memory kill.
      Out-of-memory kill: well supported
        strongly for: the machine counted a kill in its last 3 seconds (number 8 since boot)

- *A display, with a kill 40 s after its death.* It grows by 100 MiB and gets SIGKILL, with no kill
  counted. Stop the watcher as in the first case, count a kill 40 s later, and send SIGCONT.
  Right: an unknown cause, since README.md and NOTES.md allow at most 30 seconds.
  Seen: "Cause: probably an out-of-memory kill", and "the machine counted a kill at that time".

**2. A process that a processor limit killed is said to have been unable to reach one.** The cause is
left unknown, which is fair, but the clue is false and sends the reader away from the real cause.
Right: a processor limit is at least possible, and neither clue below is given.

- A C program with one thread sets RLIMIT_CPU to 1 s, soft and hard, sleeps 2.1 s, and then spins in
  four threads, on four cores. The kernel kills it at the limit. Seen, in 4 of 4 runs: "Processor limit:
  unlikely", "strongly against: it had used 0.00 s of the 1 s allowed, and had no time to use the rest".
- A program sets RLIMIT_RTTIME, the processor limit for real-time work, to 0.2 s, sleeps 2 s, and spins
  under SCHED_FIFO. The kernel kills it at that limit. Seen: "Processor limit: unlikely", "strongly
  against: it had no limit that could kill it".

**3. With `--resume` and a low `--keep`, an old kill is a hint for a script.** The count of kills is
above 0 before the watch, and never changes. Watch the script for 10 s with `--out DIR --resume --keep 6`,
SIGKILL the watcher, SIGKILL the `sleep`, leave the script unreaped, and start the watcher again.

Right: "Out-of-memory kill: unlikely", as it is with the default `--keep`. TICKET.md says so if the
count is known not to have risen, and NOTES.md if the watcher had seen every kill 3 seconds before the end.
Seen: "Out-of-memory kill: possible", "for: the machine counted a kill, but it wasn't seen to come in
its last 3 seconds".

### For the owner to decide
I saw each of these. Most are limits that README.md or NOTES.md gives, but each could mislead someone.

A cause is missed:
- **Watching a script and its display can lose the kill from both accounts.** If the display is small
  and steady, as it can be under a control group's limit, its cause is unknown. The script's account
  still says that the kill has "been put down to another death". README.md says that the display's
  account "has the kill", but both only call it possible. The script alone would have named it.
- A script also loses its kill to an unrelated 2 MiB process that gets `kill -9` at that time, or to
  a watched wrapper script that passes the 137 on.
- With `--every 5s`, a kill at the very moment of a script's exit can be only possible.
- A display that its parent's SIGKILL takes with it, by a parent-death SIGKILL, gets an unknown cause.

The wrong thing is blamed:
- A program reserved 400 MiB once, under a 1 GiB limit, and exited with 0. Its account says "What may
  have led to that: its memory limit", and that it "had been using more and more".
- In a stall of 0.4 s, a kill after a script's exit led to it. In one of 10 s, a kill 10 s after
  a display's death was its cause.
- Two watchers, with a script each, both blamed the same kill.
- SIGHUP, sent by hand to a display that leads its session, is put down to a lost session.
- A launcher that catches a shared SIGTERM, and exits first, is blamed as a dying parent.
- A watcher that was killed 6 hours before the boot gives "probably a power cut or a restart".

An account is missing or doubled:
- **A slow reader holds up the watch, even with `--out`.** With 40 deaths at once, and a pipe that was
  read at 4 KB every 1.5 s, nothing was watched for 18 s. A display that ran for 5 s in that time got
  no account. Only a reader that stops altogether is given up on.
- `--name start-kds` never finds a script that begins `#!/usr/bin/env bash`, since its name in /proc is
  `bash`. Nothing says that no process matched.
- A damaged `.judged` discards a whole `.watch` too, so a saved display that has died gets no account.
  The damage is reported.
- A run without `--resume`, between two with it, gives one death two accounts.
