# Notes

## Rules that must always hold
1. An exit status captured from the dead process outranks all circumstantial evidence. So an account
   of a captured exit always says "Cause: it exited by itself, as its exit status shows."
2. One recorded out-of-memory kill never serves as proof for two deaths, even a script's and its
   display's, and even in different runs that resume in one folder.
3. A process that's still running is never declared dead, even if it's unreadable or the watch resumes.
4. Weak evidence yields an unknown cause.
5. Each watched process that dies gets exactly one account, and a process that inherits its number is
   never mistaken for it. With `--resume`, each saved process that dies gets exactly one saved account,
   however often and at whatever moment the watcher is killed.
6. The record stays short, however long the watcher runs.
7. If the statuses show that the same signal killed a process and its parent, the parent is never given
   as the cause, and never keeps another well-supported cause from being named.
8. Wherever the watcher stalls, an out-of-memory kill from outside the allowed time is never blamed.
   One is said to have led to an exit only if the code is 137, and the machine counted a kill in the
   3 seconds before.
9. A processor limit that the kernel wasn't about to enforce is never given as the cause.
10. Nothing that happened while the watcher wasn't running is strongly for any explanation but a
    restart of the machine, and no other is well supported for a death that nobody saw.
11. If the watcher starts with `--out`, it could make a file in that folder at the time.
12. With `--out`, a terminal that nobody reads never stops the watch.
13. With `--resume`, one process's death never ends the watch of another.

## Other rules

### Watching
- `--name` matches the first 15 bytes of a process's name, as /proc/PID/comm has them. Helpers that
  share the name get accounts too.
- A pid on the command line can't be watched unless it can be read at the start, or is taken up by
  `--resume`. One that's hidden from /proc counts as not running.
- Each process takes up to four of the watcher's descriptors, and 16 are kept spare. When the rest run
  out, a process that has a wanted name is reported and tried again, and a relative isn't followed.
- The count of kills is read about once a second even if `--every` is longer, and a new kill brings
  the next sample forward.
- After SIGINT or SIGTERM, the watcher goes on for a second, and then writes the accounts that are left.
  If the wait for processes fails, the deaths that were already seen get theirs, and it exits with 1.

### Accounts and messages
- If the status names a cause, a well-supported explanation that fits is added as "what may have led
  to that", as when a leak of descriptors ends in an exit with code 1.
- Only the "Exit status" line names the signal that a shell means by a code.
- Accounts are saved as `TIME-pidN.txt`, in UTC, and are never replaced or removed.
- Before it watches, the watcher saves a small hidden file, `.trial-N`, in the `--out` folder, and
  removes it. If that fails, as it also does on a full disk, it gives the folder and the reason. A
  hidden file is left only if the watcher is killed just then, or if nothing can be removed from the
  folder, as after `chattr +a`.
- If the folder goes bad later, each account that can't be saved is reported once and still printed,
  and the watch goes on. A folder that has been cleared away is made again.
- With `--out`, printing stops for good if it fails, or once the reader has been given up on. A reader
  that comes back while the watcher is running gets the rest of that account. Without `--out`, a
  failure to print ends the watcher, and it waits for a reader that stalls, even after SIGINT or SIGTERM.
- A message on standard error waits a quarter of a second for its reader. After that, messages are
  dropped until it reads again. It then gets all of the one that waited in vain.

### Evidence of any kind
- Once a process is seen to be dying, a later kill or a parent's later end isn't blamed, and nor
  is an end that may have been later. Its use of a limit isn't forecast past that time, or more than
  a second into a stall of the watcher.
- A last sample that's over 30 seconds old only weakens the evidence about memory, limits and the
  session, and only for a death that was seen.

### An out-of-memory kill
- A counted kill is strong only if it came after the last sample, the counts on either side of the
  death were read at most 30 seconds apart, and the process looks like a victim. With SIGKILL, it held
  a tenth of the machine's memory (allowing for oom_score_adj), or grew by a quarter and at least 16 MiB
  during the record. With no status, it held that tenth, and either grew like that or the machine had
  under a tenth free.
- A process that can't be read, and is still running over a second after the watcher sees a kill
  counted, isn't taken for that kill's victim.
- If there are too few kills for the deaths at that time, a captured SIGKILL beats no status, and then
  a lead of a tenth of the machine's memory wins. Without a clear winner, nobody gets the kill.
- A process that could have had any of several kills takes one that no rival with as good a claim
  needs, if there is one.

An exit with code 137 is taken for a script's. These rules then replace the first three above:
- A kill is strong if the count rose, while the watcher was running, after it was read for a sample at
  most 3 seconds before the end was noticed. It doesn't matter that the script ran on, readable or not.
  If the watcher may have read the count over a second after the end, a sample has to show the kill.
- Any other kill is weak, unless the watcher had seen it counted 3 seconds before the end. If it had
  seen them all by then, the explanation is unlikely. A machine with under a tenth of its memory free
  is a hint.
- A script gives way to every process that's known to be dead or dying and may itself be the victim,
  and takes no kill that one of those could need. Of two scripts, one that could have had a later kill
  gives way. Otherwise neither gets a single kill.
- A kill that's contested, or has gone to another death, is weakly for the explanation, since that
  death may have been the script's command.

### A limit
- A limit is strong only if use had risen during the record, and would reach the limit by the death
  at twice its latest pace. That pace is carried on for at most twice the time between the last two
  samples. Sitting at a limit throughout the record is weak.
- For memory and descriptors, 99% counts as reaching the limit. One that was reached early in the
  record counts for as long as the record shows the rise.
- Processor time has to have risen in the record's last second, and come within 0.04 s of the limit,
  with no thread going faster than the clock. It also has to get there from the latest reading of the
  kernel's count, which goes on even if /proc can't be read.
- The clue says whose count it gives if the kernel's differs from /proc's by over 0.1 s. If the last
  sample lacks that count, as one that an older version saved does, the limit is only possible.
- The processor limit that counts is the hard one if the process got SIGKILL, if it ignores, catches
  or blocks SIGXCPU, or if its soft limit rose during the record. Otherwise it's the soft one.

### A parent or a session
- A parent's end is strong only if it came first, by at most 3 seconds, and a lost session doesn't
  explain both. A parent that ends just afterward may only be reacting.
- One parent is weighed. For an orphan that's the old one, unless the new one has ended too. If the old
  one may have ended in the last 3 seconds, the new one has to be seen to end before the orphan was
  dead or dying.
- If the same signal killed a process and its parent, the parent's end is weak at most, whichever ended
  first and whether or not either dumped core. The account says that one sender may have signalled
  both, unless they're known to have ended over 3 seconds apart.
- A parent or a session leader is looked at for threads with each round of samples. If it was ever seen
  with several, and is seen to end up to a second after the process, it "ended at about the same time,
  perhaps first". So did one that ended first, up to a second after the process was seen dying. That
  weighs no more than an end just afterward. If the watcher was over a second late to notice that end,
  it goes by the earliest that it may have come. If the two ends may have been over 3 seconds apart,
  the clue says that it isn't clear how long.
- A lost session is strong if the process lost its terminal, or had one and lost its session leader,
  at most 3 seconds before. With SIGHUP, it's also enough that its terminal was seen closed at most
  3 seconds after it was seen open, that it had one and the leader ended just afterward, or that a
  leader other than its parent ended just before.

### The hidden files of `--resume`
- What the watcher knows is in `.watch`. A newly watched process is saved before it's announced, and a
  death or its status at once. Samples alone wait until 2 seconds after the last save.
- An account goes into `.judged` first, and that file is removed once it's saved. One that can't be
  saved is tried in the next run too, which doesn't print it again. One that's moved out of the folder
  before `.judged` is removed is saved again if the watcher is killed just then.
- If saving the hidden files fails, the watcher says so once, and tries again every 2 seconds. It says
  so again only if they've been saved in between.
- Hidden files from an older version are taken up. Those that can't be read count as damaged. The
  watcher then says so and starts afresh, but still saves the accounts in `.judged` if that's whole.
- A second watcher waits 2 seconds for the folder, in case the first has just been killed. A watcher
  that can't read the machine's boot id, boot time or uptime exits with 1.

### Taking up a watch
- A saved process is still running if the boot id is the same, and the process with its pid has the
  same start time. From Linux 6.9 the kernel can also vouch for one that can't be read.
- A saved process that can't be followed, or told from another with its pid, is reported once, stays
  saved and is tried again. Meanwhile it counts as something to watch. If it turns out to be gone, it
  died unseen, and the account's second time is when that was found.
- The accounts at a start come in the order of the times that they're named for, and before any pid on
  the command line is reported. Within a second, deaths that were seen come first.
- A death that was seen is judged from the last save, so its status may be missing, and a parent that
  was running then is said to have outlived it.
- An unseen death takes no kill from another. What would be strongly for an explanation is only "for",
  and what's against it isn't weakened by the length of the break.
- Counts of kills and relatives aren't compared across a restart of the machine.
- No exit status rules out "Machine restart". It's unlikely if the boot id is the same, and otherwise
  at least possible. Any exit of the watcher's own is a stop in good order, even one with code 1 or 3,
  and the time from that to the boot is taken in whole seconds.
- For a process that runs on through a break and is then seen to die, these are weak:
  - a kill that was counted before the watch resumed, unless a script's earlier samples show it
  - growth during the break
  - a limit, if its use rose during a break and not afterward, or it hasn't been sampled since
  - a terminal, a session leader or a parent that may have gone during the break
