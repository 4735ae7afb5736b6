#!/usr/bin/env python3
"""Many processes die at once. Each gets one account, and the watcher closes all that it opened."""
import os
from pathlib import Path
from subprocess import PIPE

from harness import PROGRAM, own_name_for, pids_of, saved_accounts, start, wait_until

COUNT = int(os.environ.get("COUNT", 300))
NAME = own_name_for("sh")

reader, writer = os.pipe()
displays = [start(f"./{NAME}", "-c", "read line", stdin=reader) for _ in range(COUNT)]
with open("out", "w") as out, open("log", "w") as log:
    watcher = start(PROGRAM, "--name", NAME, stdout=out, stderr=log)
wait_until(lambda: Path("log").read_text().count("watching") == COUNT)


def has_pidfds():
    try:
        return any("pidfd" in os.readlink(path) for path in Path(f"/proc/{watcher.pid}/fd").iterdir())
    except FileNotFoundError:  # It closed one as we looked.
        return True


assert has_pidfds()
os.close(writer)
wait_until(lambda: not has_pidfds())
watcher.terminate()
assert watcher.wait() == 0
assert pids_of(Path("out").read_text()) == sorted(display.pid for display in displays)

# Nobody reads the output, so its pipe fills up. The accounts are still saved.
reader, writer = os.pipe()
displays = [start(f"./{NAME}", "-c", "read line", stdin=reader) for _ in range(COUNT)]
with open("log", "w") as log:
    watcher = start(PROGRAM, "--name", NAME, "--out", "accounts", stdout=PIPE, stderr=log)
wait_until(lambda: Path("log").read_text().count("watching") == COUNT)
os.close(writer)
wait_until(lambda: len(saved_accounts()) == COUNT)
watcher.terminate()
assert watcher.wait() == 0, watcher.returncode
