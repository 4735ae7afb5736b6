#!/usr/bin/env python3
"""Once a message has waited in vain, later ones don't hold up the watch. They come again when the
reader does."""
import os
import termios
import time
from subprocess import DEVNULL

from harness import PROGRAM, WITHOUT_OVERRIDE, expect_soon, own_name_for, saved_accounts, start
from readers import locked, paused_terminal, read_until

NAME = own_name_for("sleep")

# One terminal is ordinary, and the watcher may not open the other by name.
terminals = {"ordinary": paused_terminal(), "locked": locked(*paused_terminal())}
displays = [start(f"./{NAME}", "100") for _ in range(40)]
watchers = [
    start(*WITHOUT_OVERRIDE, PROGRAM, "--name", NAME, "--out", folder, stdout=DEVNULL, stderr=writer)
    for folder, (_, writer) in terminals.items()
]

# If each "watching" line waited a quarter of a second, only 12 displays would be watched by then.
time.sleep(3)
for display in displays:
    display.terminate()
for folder in terminals:
    expect_soon(lambda: len(saved_accounts(folder)) == 40, f"{folder}: an account is missing")

for reader, writer in terminals.values():
    assert os.get_blocking(writer), "the terminal was changed for the others that share it"
    termios.tcflow(writer, termios.TCOON)
    read_until(reader, "watching")  # This is the one that waited in vain.

display = start(f"./{NAME}", "100")
for reader, _ in terminals.values():
    read_until(reader, f"watching {NAME} (pid {display.pid})")

for watcher in watchers:
    watcher.terminate()
    assert watcher.wait(20) == 0, watcher.returncode
