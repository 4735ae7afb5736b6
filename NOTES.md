# Notes

## Rules that must always hold
1. An exit status captured from the dead process outranks all circumstantial evidence. So an account
   of a captured exit always says "Cause: it exited by itself, as its exit status shows."
2. One recorded out-of-memory kill never serves as proof for two deaths, even a script's and its
   display's, and even in different runs that resume in one folder.
3. A process that's still running is never declared dead, even if it's unreadable or the watch resumes.
4. Weak evidence yields an unknown cause.
5. Each watched process that dies gets exactly one account, and a process that inherits its number is
   never mistaken for it. With `--resume`, each saved process that dies gets exactly one saved account,
   however often and at whatever moment the watcher is killed.
6. The record stays short, however long the watcher runs.
7. If the statuses show that the same signal killed a process and its parent, the parent is never given
   as the cause, and never keeps another well-supported cause from being named.
8. Wherever the watcher stalls, an out-of-memory kill from outside the allowed time is never blamed.
   One is said to have led to an exit only if the code is 137, and the machine counted a kill in the
   3 seconds before.
9. A processor limit that the kernel wasn't about to enforce is never given as the cause.
10. Nothing that happened while the watcher wasn't running is strongly for any explanation but a
    restart of the machine, and no other is well supported for a death that nobody saw.
11. If the watcher starts with `--out`, it could make a file in that folder at the time.
12. With `--out`, a terminal that nobody reads never stops the watch.
13. With `--resume`, one process's death never ends the watch of another.

## Other rules
- A captured SIGKILL, SIGTERM or SIGHUP says how a process died and not why, since anyone can send one.
- A doubtful case stays unknown. That loses a real victim that can't be read and takes over a second to
  die, and a real death at a processor limit that came in a burst of work after the last sample.
- One watcher serves a machine. A second would keep its own list of the out-of-memory kills that it has
  used, so give all the displays to one.
- Without `--resume`, the record is only in memory, so a power cut, or a SIGKILL to the watcher itself,
  leaves no account.
- `--name` matches the first 15 bytes of a process's name, as /proc/PID/comm has them. Helpers that
  share the name get accounts too. One that lives and dies between two samples is missed.
- A pid on the command line that isn't running, or can't be read at the start, is an error.
  `--resume` has exceptions, below.
- Each process takes up to four of the watcher's descriptors, and 16 are kept spare. When the rest run
  out, a process that has a wanted name is reported and tried again, and a relative isn't followed.
- An account comes a second after the death, so that its status and related deaths can be included.
  It doesn't wait 3 seconds for a parent. One that's still running then is said to have outlived the
  process, and nothing is said about one sender.
- After SIGINT or SIGTERM, the watcher goes on for a second, and then writes any that are left.
- If the status names a cause, a well-supported explanation that fits is added as "what may have led
  to that", as when a leak of descriptors ends in an exit with code 1.
- For an exit code from 129 to 192, the "Exit status" line names the signal that a shell would mean by
  it. A clue about a parent or a session leader gives just the code.
- Unless the process exited with 137, a counted out-of-memory kill is strong only if it came after the
  last sample and the process looks like a victim. With SIGKILL, it held a tenth of the machine's
  memory (allowing for oom_score_adj), or grew by a quarter and at least 16 MiB during the record. With
  no status, it held that tenth, and either grew like that or the machine had under a tenth free.
- A kill that's counted while the watcher is stalled is still strong, if the counts on either side of
  the death were read at most 30 seconds apart. An exit with 137 has its own rules, below.
- The count of kills is read about once a second even if `--every` is longer, and a new kill brings
  the next sample forward.
- A process that can't be read, and is still running over a second after the watcher sees a kill
  counted, isn't taken for that kill's victim.
- If there are too few kills for the deaths at that time, a captured SIGKILL beats no status, and then
  a lead of a tenth of the machine's memory wins. Without a clear winner, nobody gets the kill.
- A process that could have had any of several kills takes one that no rival with as good a claim
  needs, if there is one.
- A limit is strong only if use had risen during the record, and would reach the limit by the death
  at twice its latest pace. That pace is carried on for at most twice the time between the last two
  samples. Sitting at a limit throughout the record is weak. For memory and descriptors, 99% counts as
  reaching it. Processor time has to come within 0.04 s, with no thread going faster than the clock.
- A limit on memory or descriptors that was reached early in the record still counts, for as long as
  the record shows the rise. Processor time has to have risen in the record's last second.
- If a process has a processor limit, the kernel's count is also read about five times a second, even
  if /proc can't be. The limit is strong only if it would be reached from the latest of those too.
- A processor limit is weighed by the count that the kernel enforces, and not by /proc's figure, which
  "Last moments" shows. The clue says so if they differ by over 0.1 s. If the last sample lacks that
  count, as one that an older version saved does, the limit is only possible.
- The processor limit that counts is the hard one if the process got SIGKILL, if it ignores, catches
  or blocks SIGXCPU, or if its soft limit rose during the record. Otherwise it's the soft one.
- A parent's end is strong only if it came first, by at most 3 seconds, and a lost session doesn't
  explain both. A parent that ends just afterward may only be reacting.
- A parent or a session leader is looked at for threads with each round of samples. If it was ever seen
  with several, and is seen to end up to a second after the process, it "ended at about the same time,
  perhaps first". So did one that ended first, up to a second after the process was seen dying. If the
  watcher was over a second late to notice that end, it goes by the earliest that it may have come. If
  the two ends may have been over 3 seconds apart, the clue says that it isn't clear how long.
- One parent is weighed. For an orphan that's the old one, unless the new one has ended too. If the old
  one may have ended in the last 3 seconds, the new one has to be seen to end before the orphan was
  dead or dying.
- If the captured statuses show that the same signal killed a process and its parent, the parent's end
  is weak at most, whichever ended first and whether or not either dumped core. The account says that
  one sender may have signalled both, unless they're known to have ended over 3 seconds apart.
- A lost session is strong if the process lost its terminal, or had one and lost its session leader,
  at most 3 seconds before. With SIGHUP, it's also enough that its terminal was seen closed at most
  3 seconds after it was seen open, that it had one and the leader ended just afterward, or that a
  leader other than its parent ended just before.
- With SIGHUP, a closed terminal is strong even if the process led its session.
- Once a process is seen to be dying, a later kill or a parent's later end isn't blamed, and nor
  is an end that may have been later. Its use of a limit isn't forecast past that time, or more than
  a second into a stall of the watcher.
- If the last sample is more than 30 seconds old at a death that was seen, its evidence about memory,
  limits and the session is weak. So a long `--every` makes more causes unknown.
- Accounts are saved as `TIME-pidN.txt`, in UTC, and are never replaced or removed.
- Before it watches, the watcher saves a small hidden file, `.trial-N`, in the `--out` folder, and
  removes it. If that fails, as it also does on a full disk, it gives the folder and the reason, and
  exits with 1. A hidden file is left only if the watcher is killed just then, or if nothing can be
  removed from the folder, as after `chattr +a`.
- If the folder goes bad later, each account that can't be saved is reported, and the watch goes on.
  A folder that has been cleared away is made again.
- If the wait for processes fails, the deaths that were already seen get their accounts, and the
  watcher exits with 1.
- With `--out`, printing stops for good if it fails, or if the reader hasn't taken an account within
  2 seconds. That doesn't change the exit code. A reader that comes back while the watcher is running
  gets the rest of that account.
- Without `--out`, a failure to print ends the watcher, and it waits for a reader that stalls, even
  after SIGINT or SIGTERM.
- A message on standard error waits a quarter of a second for its reader. After that, messages are
  dropped until it reads again. It then gets all of the one that waited in vain.

### An exit with code 137
- The process is taken for a script whose command got SIGKILL. Its own memory and oom_score_adj count
  for nothing, even against a rival. A machine with under a tenth of its memory free is still a hint.
- A kill is strong if the count rose, while the watcher was running, after it was read for a sample at
  most 3 seconds before the end was noticed. It doesn't matter that the script ran on, readable or not.
- If the watcher may have read the count over a second after the end, a sample has to show the kill,
  which may otherwise have come later.
- Any other kill is weak, unless the watcher had seen it counted 3 seconds before the end. If it had
  seen them all by then, the explanation is unlikely.
- A script uses up its kill, as any death does. It gives way to every process that's known to be dead
  or dying and may itself be the victim, and takes no kill that one of those could need.
- Of two scripts, one that could have had a later kill gives way. Otherwise neither gets a single kill.
- A kill that's contested, or has gone to another death, is still weakly for the explanation, since
  that death may have been the script's command.

### With `--resume`
- It still takes a pid or a `--name`. A pid that it has taken up needn't be readable.
- Each pid that isn't running, or is hidden from /proc, is reported, and the rest are watched. The
  watcher exits with 1 for that only if there's no other running pid, no saved process that may still
  be running, and no `--name`.
- What the watcher knows is in `.watch`, at most 5 seconds behind. A newly watched process is saved
  before it's announced, and a death or its status at once. Samples alone wait until 2 seconds after
  the last save. An account goes into `.judged` first, and that file is removed once it's saved.
- If saving the hidden files fails, the watcher says so once, and tries again every 2 seconds. It says
  so again only if they've been saved in between.
- An account that can't be saved is reported once, printed, and tried again, in the next run too. The
  exit code is 3 only if one is still unsaved at the exit. A run doesn't print an account that an
  earlier one had finished.
- A second watcher waits 2 seconds for the folder, in case the first has just been killed, and then
  exits with 1. A watcher that can't read the machine's boot id, boot time or uptime exits with 1 too.
- Hidden files that can't be read count as damaged. The watcher says so and starts afresh, but still
  saves the accounts in `.judged` if that's whole.
- Hidden files from an older version are taken up, but an older version takes newer ones for damaged.
- A saved process is still running if the boot id is the same, and the process with its pid has the
  same start time. From Linux 6.9 the kernel can also vouch for one that can't be read.
- A saved process that can't be followed, or told from another with its pid, is reported once, stays
  saved and is tried again. If it's gone by then, it died unseen, and the account's second time is
  when that was found.
- A death that was seen is judged from the last save, so its status may be missing, and a parent that
  was running then is said to have outlived it.
- The accounts at a start come in the order of the times that they're named for, and before any pid on
  the command line is reported. Within a second, deaths that were seen come first.
- An unseen death takes no kill from another. What would be strongly for an explanation is only "for",
  and what's against it isn't weakened by the length of the break.
- Counts of kills and relatives aren't compared across a restart of the machine.
- "Machine restart" is tested only for an unseen death, and no exit status rules it out. It's unlikely
  if the boot id is the same. Otherwise it's well supported if the watcher was cut off, or if the
  machine booted from 0 to 5 minutes after it stopped, in whole seconds, and else it's possible.
- Any exit of the watcher's own is a stop in good order, even one with code 1 or 3.
- For a process that runs on through a break and is then seen to die, these are weak:
  - a kill that was counted before the watch resumed, unless a script's earlier samples show it
  - growth during the break
  - a limit, if its use rose during a break and not afterward, or it hasn't been sampled since
  - a terminal, a session leader or a parent that may have gone during the break
- An account that's moved out of the folder before `.judged` is removed is saved again if the watcher
  is killed just then.
