#!/usr/bin/env python3
"""The exit status of a real process is captured, whether or not its parent has reaped it."""
import itertools
import signal
from subprocess import PIPE

from harness import accounts, expect, require_kept_statuses, start, watch

require_kept_statuses()

ENDS = [
    (0, "exited with code 0"),
    (3, "exited with code 3"),
    (-signal.SIGKILL, "killed by SIGKILL"),
    (-signal.SIGTERM, "killed by SIGTERM"),
]

for (code, status), is_reaped in itertools.product(ENDS, [True, False]):
    display = start("sh", "-c", f"read line; exit {abs(code)}", stdin=PIPE)
    watcher = watch(display.pid)
    if code < 0:
        display.send_signal(-code)
    else:
        display.stdin.close()
    if is_reaped:
        display.wait()
    expect(accounts(watcher), f"sh (pid {display.pid}) vanished", f"Exit status: {status}\n")
