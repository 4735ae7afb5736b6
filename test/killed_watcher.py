#!/usr/bin/env python3
"""A real watcher with --resume gets SIGKILL, and is started again."""
import os
import random
import re
import signal
import subprocess
import time

from harness import PROGRAM, expect, expect_soon, require_kept_statuses
from kitchen import Kitchen, watch_for_a_while

require_kept_statuses()
running, crashed, zombie, shared = map(Kitchen, ["run", "crash", "zombie", "share"])
crowd = Kitchen("crowd", 40)
watch_for_a_while()

# The display outlives the watcher. The next one starts without waiting for that to be gone.
running.watcher.kill()
running.start_watcher()
running.await_message(f"still watching {running.label}")
time.sleep(1)
assert not running.accounts()
running.end_display(signal.SIGTERM)
account = running.only_account("vanished at", "Exit status: killed by SIGTERM")
assert "Machine restart" not in account
assert 7 < float(re.search(r"^ *([\d.]+) s ", account, re.M)[1]) < 60, account

# The watcher saw the death, but was killed before it wrote the account.
crashed.end_display(signal.SIGSEGV)
time.sleep(0.5)
crashed.kill_watcher()
for _ in range(2):
    crashed.start_watcher()
    crashed.only_account("vanished at", "Exit status: killed by SIGSEGV", "Cause: it crashed, as its exit status shows.")

# Nobody saw the death, but nobody has reaped the display either.
zombie.kill_watcher()
zombie.display.send_signal(signal.SIGSEGV)
os.waitid(os.P_PID, zombie.display.pid, os.WEXITED | os.WNOWAIT)
zombie.start_watcher()
zombie.only_account("vanished between", "Cause: it crashed, as its exit status shows.", "Machine restart: unlikely")

# Many die together, and the watcher is killed again and again.
for display in crowd.displays:
    display.terminate()
for display in crowd.displays:
    display.wait()
moments = sorted(random.uniform(0, 3) for _ in range(5))
for earlier, moment in zip([0] + moments, moments):
    time.sleep(moment - earlier)
    crowd.kill_watcher()
    crowd.start_watcher()
expect_soon(lambda: len(crowd.accounts()) >= 40, f"an account is missing after kills at {moments}")
time.sleep(2)
crowd.stop_watcher()
pids = [int(re.match(r"\S+ \(pid (\d+)\) vanished", account)[1]) for account in crowd.accounts()]
assert sorted(pids) == sorted(display.pid for display in crowd.displays), moments
assert all(re.search(r"Last moments:\n.*\d\n\Z", account, re.S) for account in crowd.accounts()), moments

# One watcher has a folder at a time, and rubbish in its files is no death.
assert subprocess.run([PROGRAM, "--name", "kds", "--resume"], capture_output=True).returncode == 2
second = subprocess.run(shared.command, capture_output=True, text=True, timeout=20)
assert second.returncode == 1 and shared.watcher.poll() is None, second
expect(second.stderr, str(shared.folder))
shared.kill_watcher()
for path in shared.folder.iterdir():
    path.write_bytes(os.urandom(500))
shared.start_watcher()
shared.await_message(f"watching {shared.label}")
shared.stop_watcher()
assert "damaged" in shared.messages() and "still" not in shared.messages() and not shared.accounts()
