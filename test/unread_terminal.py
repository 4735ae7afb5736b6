#!/usr/bin/env python3
"""With --out, both streams go to a terminal that nobody reads, and that fills up during the watch."""
import pty
import time

from harness import PROGRAM, WITHOUT_OVERRIDE, expect_soon, is_watching, own_name_for, saved_accounts, start
from readers import locked

NAME = own_name_for("sleep")


def start_displays():
    return [start(f"./{NAME}", "100") for _ in range(40)]


def end_once_watched(displays, watcher):
    time.sleep(2)
    expect_soon(lambda: all(is_watching(watcher.pid, one.pid) for one in displays), "a display wasn't watched")
    for display in displays:
        display.terminate()


# On an ordinary terminal, an account is cut short. Every one was saved, so that's no failure.
_, writer = pty.openpty()
displays = start_displays()
watcher = start(PROGRAM, *(str(one.pid) for one in displays), "--out", "ordinary", stdout=writer, stderr=writer)
end_once_watched(displays, watcher)
assert watcher.wait(20) == 0, watcher.returncode
assert len(saved_accounts("ordinary")) == 40

# The watcher may not open this terminal by name.
_, writer = locked(*pty.openpty())
watcher = start(*WITHOUT_OVERRIDE, PROGRAM, "--name", NAME, "--out", "locked", stdout=writer, stderr=writer)
end_once_watched(start_displays(), watcher)
time.sleep(6)
end_once_watched(start_displays(), watcher)
expect_soon(lambda: len(saved_accounts("locked")) == 80, "an account is missing")
watcher.terminate()
assert watcher.wait(20) == 0, watcher.returncode
