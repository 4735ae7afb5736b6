#!/usr/bin/env python3
"""A real process that the watcher can't read isn't declared dead, and its real death isn't missed."""
import errno
import select

from harness import accounts, expect, require_kept_statuses, start, watch
from staged_proc import StagedProc

require_kept_statuses()
proc = StagedProc()

for error in [errno.ENOENT, errno.EACCES, errno.ESRCH]:
    display = start("sleep", "60")
    watcher = watch(display.pid, "--every", "100ms")
    proc.hidden[display.pid] = error
    expect(watcher.stderr.readline(), f"sleep (pid {display.pid}) is still running, but can't be read")

    # An account would come within a second and a bit.
    assert not select.select([watcher.stdout], [], [], 2)[0], "it printed an account, or exited"
    del proc.hidden[display.pid]
    expect(watcher.stderr.readline(), "can be read again")

    proc.hidden[display.pid] = error
    expect(watcher.stderr.readline(), "can't be read")
    display.terminate()
    display.wait()
    output = accounts(watcher)
    assert output.count("vanished at") == 1, output
    expect(output, "Exit status: killed by SIGTERM", "Cause: unknown.")
