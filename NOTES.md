# Notes

## Open questions
- **Does a captured SIGKILL, SIGTERM or SIGHUP count as a cause?** Anyone can send those, so we take
  them to say how a process died and not why. They rule out every explanation that they don't fit,
  and the cause is unknown unless strong evidence points to one of the rest.
- **Should the record outlive the watcher?** It's kept in memory, so a power cut, or a SIGKILL to the
  watcher itself, leaves no account.
- **Can two watchers run on one machine?** They can, but each keeps its own list of the out-of-memory
  kills that it has used. Give all the displays to one watcher.

## Rules that must always hold
1. An exit status captured from the dead process outranks all circumstantial evidence.
2. One recorded out-of-memory kill never serves as proof for two deaths.
3. A process that merely becomes unreadable isn't declared dead.
4. Weak evidence yields an unknown cause.
5. Each watched process that dies gets exactly one account, and a process that inherits its number is
   never mistaken for it.
6. The record stays short, however long the watcher runs.
