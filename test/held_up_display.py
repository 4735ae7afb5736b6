#!/usr/bin/env python3
"""The watcher is held up as it notices a real display's death. A staged kill comes 40 seconds later."""
import signal
import sys
import time
from subprocess import PIPE

from harness import accounts, expect, require_kept_statuses, start, watch
from kitchen import DISPLAY
from staged_proc import StagedProc

require_kept_statuses()
proc = StagedProc()

display = start(sys.executable, "-Sc", DISPLAY, stdin=PIPE)
watcher = watch(display.pid)
print(100 << 20, file=display.stdin, flush=True)
time.sleep(2.25)  # This is between two samples.
proc.stop_after_end(watcher, display.pid)
display.kill()
time.sleep(40)
proc.oom_kills += 1
watcher.send_signal(signal.SIGCONT)
expect(accounts(watcher), "Cause: unknown.", "Out-of-memory kill: possible", "it had grown from")
