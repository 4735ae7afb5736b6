#!/usr/bin/env python3
"""The watcher is held up as it looks at a real script, and a staged kill is counted meanwhile."""
import os
import signal
import threading
import time

from harness import accounts, expect, require_kept_statuses, start, start_script, watch
from staged_proc import StagedProc

require_kept_statuses()
proc = StagedProc()


def expect_no_blame(watcher):
    account = accounts(watcher)
    expect(account, "Exit status: exited with code 137, which is how a shell reports SIGKILL\n")
    assert "What may have led to that" not in account, account


# The kill comes 5 seconds after the exit.
script, display = start_script()
watcher = watch(script)
time.sleep(4.25)  # This is between two samples.
proc.stop_after_end(watcher, script)
os.kill(display, signal.SIGKILL)
time.sleep(5)
proc.oom_kills += 1
watcher.send_signal(signal.SIGCONT)
expect_no_blame(watcher)


def count_kill_and_stall(path, seconds):
    """Holds up the next opening of this file. Returns an event that's set when that's over."""
    over = threading.Event()

    def stall():
        proc.oom_kills += 1
        time.sleep(seconds)
        over.set()

    proc.hooks[path] = stall
    return over


# The kill comes 6 seconds before the exit.
script, display = start_script()
count_kill_and_stall(f"/proc/{script}/stat", 5)
watcher = watch(script)
time.sleep(1)
os.kill(display, signal.SIGKILL)
expect_no_blame(watcher)

# The watcher stalls between reading the count and sampling the script. That mustn't make a kill
# from the start of the stall look recent.
other = start("sleep", "50")
script, display = start_script()
watcher = watch(other.pid, script, count=2)
count_kill_and_stall(f"/proc/{other.pid}/limits", 4).wait()
time.sleep(0.7)
os.kill(display, signal.SIGKILL)
other.terminate()
expect_no_blame(watcher)
