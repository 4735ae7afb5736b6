#!/usr/bin/env python3
"""Real processes die as the machine counts out-of-memory kills. Only the count is staged."""
import errno
import os
import signal
import time
from pathlib import Path
from subprocess import PIPE

from harness import SLEEPER, accounts, expect, require_kept_statuses, start, watch
from staged_proc import StagedProc

require_kept_statuses()
proc = StagedProc()

BLAMED = "Cause: probably an out-of-memory kill."


def watch_displays(*adjustments):
    """Starts a process for each oom_score_adj. From 100 up, it looks like a victim."""
    displays = [start("sleep", "60") for _ in adjustments]
    for display, adjustment in zip(displays, adjustments):
        Path(f"/proc/{display.pid}/oom_score_adj").write_text(str(adjustment))
    return watch(*(display.pid for display in displays), "--every", "100ms", count=len(displays)), displays


def hide(watcher, displays):
    for display in displays:
        proc.hidden[display.pid] = errno.ENOENT
        expect(watcher.stderr.readline(), "can't be read")


def die_with_kills(kills, *adjustments, by=signal.SIGKILL):
    """Returns the accounts of processes that all die as `kills` are counted."""
    watcher, displays = watch_displays(*adjustments)

    # The kernel counts a kill and sends its signal at once, but here they're two steps. Hiding the
    # processes keeps a sample from falling in between, and finding that they survived the kill.
    hide(watcher, displays)
    proc.oom_kills += kills
    for display in displays:
        display.send_signal(by)
    for display in displays:
        display.wait()
    return accounts(watcher)


expect(die_with_kills(1, 300), BLAMED, "(number 1 since boot)")
expect(die_with_kills(0, 300), "Cause: unknown.", "counted no kill")
expect(die_with_kills(1, 300, by=signal.SIGTERM), "Cause: unknown.", "Out-of-memory kill: ruled out")

for kills, adjustments, blamed in [(1, (300, 300), 0), (1, (300, 350), 0), (1, (300, 900), 1), (2, (300, 300), 2)]:
    output = die_with_kills(kills, *adjustments)
    assert output.count(BLAMED) == blamed and output.count("Cause: unknown.") == 2 - blamed, output

# It ran on after the kill, though the watcher couldn't read it.
watcher, [display] = watch_displays(300)
hide(watcher, [display])
proc.oom_kills += 1
time.sleep(3)
display.kill()
expect(accounts(watcher), "Cause: unknown.", "but it ran on afterward")

# Its launcher got SIGKILL just before, which is no rival to the kill.
launcher = start("sh", "-c", f"{SLEEPER}; exit 1", stdout=PIPE)
pid = int(launcher.stdout.readline())
Path(f"/proc/{pid}/oom_score_adj").write_text("300")
watcher = watch(pid, "--every", "100ms")
proc.hidden[pid] = errno.ENOENT
expect(watcher.stderr.readline(), "can't be read")
launcher.kill()
time.sleep(0.2)
proc.oom_kills += 1
os.kill(pid, signal.SIGKILL)
del proc.hidden[pid]  # An orphan may not be reaped soon, and until then its status is only in /proc.
expect(accounts(watcher), BLAMED, "ended just before it (killed by SIGKILL)")
