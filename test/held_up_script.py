#!/usr/bin/env python3
"""The watcher is held up as it looks at a real script, and a staged kill is counted meanwhile."""
import os
import signal
import time

from harness import accounts, expect, require_kept_statuses, start_script, watch
from staged_proc import StagedProc

require_kept_statuses()
proc = StagedProc()


def expect_no_blame(watcher):
    account = accounts(watcher)
    expect(account, "exited with code 137")
    assert "What may have led to that" not in account, account


# The kill comes 5 seconds after the exit.
script, display = start_script()
watcher = watch(script)
time.sleep(4.25)  # This is between two samples.
proc.stop_after_end(watcher, script)
os.kill(display, signal.SIGKILL)
time.sleep(5)
proc.oom_kills += 1
watcher.send_signal(signal.SIGCONT)
expect_no_blame(watcher)


def count_kill_and_stall():
    proc.oom_kills += 1
    time.sleep(5)


# The kill comes 6 seconds before the exit.
script, display = start_script()
proc.hooks[f"/proc/{script}/stat"] = count_kill_and_stall
watcher = watch(script)
time.sleep(1)
os.kill(display, signal.SIGKILL)
expect_no_blame(watcher)
