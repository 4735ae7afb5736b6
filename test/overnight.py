#!/usr/bin/env python3
"""The watcher finds a display by name, outlives its own terminal, and saves the accounts."""
import atexit
import os
import pty
import signal
from subprocess import PIPE

from harness import PROGRAM, expect, is_watching, own_name_for, reset_signals, saved_accounts, start, wait_until

NAME = own_name_for("sh")

watcher, terminal = pty.fork()
if watcher == 0:
    reset_signals()
    os.execv(PROGRAM, [PROGRAM, "--name", NAME, "--out", "accounts", "--every", "50ms"])


def kill_watcher():
    os.kill(watcher, signal.SIGKILL)


def start_display():
    return start(f"./{NAME}", "-c", "read line", stdin=PIPE)


atexit.register(kill_watcher)
first = start_display()
with open(terminal) as screen:
    expect(screen.readline(), f"watching {NAME} (pid {first.pid})")

first.kill()
wait_until(saved_accounts)
expect(saved_accounts()[0], f"{NAME} (pid {first.pid}) vanished", "Cause: unknown.")

second = start_display()
wait_until(lambda: is_watching(watcher, second.pid))
os.kill(watcher, signal.SIGTERM)
status = os.waitpid(watcher, 0)[1]
atexit.unregister(kill_watcher)
assert status == 0, status
assert len(saved_accounts()) == 1, "the second display is still running"
