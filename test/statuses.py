#!/usr/bin/env python3
"""The exit status of a real process is captured, whether or not its parent has reaped it."""
import itertools
import signal
import sys
from pathlib import Path
from subprocess import PIPE

from harness import accounts, expect, require_kept_statuses, start, wait_until, watch

require_kept_statuses()

ENDS = [
    (0, "exited with code 0"),
    (3, "exited with code 3"),
    (-signal.SIGKILL, "killed by SIGKILL"),
    (-signal.SIGTERM, "killed by SIGTERM"),
]

for (code, status), is_reaped in itertools.product(ENDS, [True, False]):
    display = start("sh", "-c", f"read line; exit {abs(code)}", stdin=PIPE)
    watcher = watch(display.pid)
    if code < 0:
        display.send_signal(-code)
    else:
        display.stdin.close()
    if is_reaped:
        display.wait()
    expect(accounts(watcher), f"sh (pid {display.pid}) vanished", f"Exit status: {status}\n")

# /proc shows this process as a zombie, but it's alive, since only its main thread has ended.
MAIN_THREAD_ENDS = """
import ctypes, threading, time
threading.Thread(target=time.sleep, args=[60]).start()
ctypes.CDLL(None).pthread_exit(None)
"""
display = start(sys.executable, "-c", MAIN_THREAD_ENDS)
wait_until(lambda: ") Z " in Path(f"/proc/{display.pid}/stat").read_text())
watcher = watch(display.pid)
display.terminate()
expect(accounts(watcher), "Exit status: killed by SIGTERM\n")
