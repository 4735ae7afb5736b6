#!/usr/bin/env python3
"""Nobody reads the watcher's output or its messages. Whatever kind of stream they go to, it still
keeps every account, still stops, and only reports a failure if an account was lost."""
import itertools
import os
import time
from pathlib import Path

from harness import PROGRAM, WITHOUT_OVERRIDE, expect_soon, is_watching, own_name_for, saved_accounts, start
from readers import full_pipe, full_socket, locked, paused_terminal, unread_pipe, unread_terminal

NAME = own_name_for("sleep")

STREAMS = [paused_terminal, unread_terminal, full_pipe, unread_pipe, full_socket]


def start_watcher(stalled, is_locked, *options, stdout=None):
    _, writer = locked(*stalled()) if is_locked else stalled()
    return start(*WITHOUT_OVERRIDE, PROGRAM, "--name", NAME, *options, stdout=stdout or writer, stderr=writer)


# Each watcher is known by the folder that its accounts go to.
watchers = {}
for stalled, is_locked in itertools.product(STREAMS, [False, True]):
    folder = Path(f"{'locked_' if is_locked else ''}{stalled.__name__}")
    every = "100ms" if stalled is unread_pipe else "500ms"  # This makes its accounts long.
    watchers[folder] = start_watcher(stalled, is_locked, "--out", folder, "--every", every)

    # This one has no --out, and prints its accounts to a file.
    folder = Path(f"{folder}_for_messages")
    folder.mkdir()
    with open(folder / "printed.txt", "w") as printed:
        watchers[folder] = start_watcher(stalled, is_locked, stdout=printed)

# These lose their accounts, since a file takes the place of their folder.
losers = [start_watcher(unread_terminal, is_locked, "--out", "lost") for is_locked in [False, True]]


def count_accounts(folder):
    return "".join(saved_accounts(folder)).count("vanished at")


def start_displays(count):
    displays = [start(f"./{NAME}", "100") for _ in range(count)]
    for folder, watcher in [*watchers.items(), *(("lost", loser) for loser in losers)]:
        expect_soon(
            lambda: all(is_watching(watcher.pid, display.pid) for display in displays),
            f"{folder}: a display wasn't watched",
        )
    return displays


def end(displays, deaths):
    for display in displays:
        display.kill()
        display.wait()
    for folder in watchers:
        expect_soon(lambda: count_accounts(folder) == deaths, f"{folder}: an account is missing")


# The first accounts are long enough, and many enough, to fill each stream.
displays = start_displays(16)
os.rmdir("lost")
Path("lost").touch()
time.sleep(5)
end(displays, deaths=16)
end(start_displays(1), deaths=17)

for watcher in [*watchers.values(), *losers]:
    watcher.terminate()
for folder, watcher in watchers.items():
    assert watcher.wait(20) == 0, (folder, watcher.returncode)
assert [loser.wait(20) for loser in losers] == [3, 3]
