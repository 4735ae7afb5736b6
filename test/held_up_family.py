#!/usr/bin/env python3
"""The watcher is held up while a real launcher and its display die, so it can't tell how close together that was."""
import os
import signal
import time

from harness import accounts, expect, launch, require_kept_statuses, watch

require_kept_statuses()

# The signals differ, since a shared one would make the cause unknown by itself.
launcher, display = launch()
watcher = watch(display)
watcher.send_signal(signal.SIGSTOP)
launcher.kill()
time.sleep(4)
os.kill(display, signal.SIGTERM)
watcher.send_signal(signal.SIGCONT)
expect(accounts(watcher), "Cause: unknown.", "ended before it, but it isn't clear how long before")
