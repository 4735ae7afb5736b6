#!/usr/bin/env python3
"""Once a message has waited in vain, later ones don't hold up the watch. They come again when the
reader does."""
import os
import shutil
import termios
import time
from pathlib import Path
from subprocess import DEVNULL

from harness import PROGRAM, expect_soon, start
from readers import paused_terminal, read_until

NAME = f"kds{os.getpid()}"
shutil.copy(shutil.which("sleep"), NAME)

reader, writer = paused_terminal()
displays = [start(f"./{NAME}", "100") for _ in range(40)]
watcher = start(PROGRAM, "--name", NAME, "--out", "accounts", stdout=DEVNULL, stderr=writer)

# If each "watching" line waited a quarter of a second, only 12 displays would be watched by then.
time.sleep(3)
for display in displays:
    display.terminate()
expect_soon(lambda: len(list(Path("accounts").glob("*.txt"))) == 40, "an account is missing")

termios.tcflow(writer, termios.TCOON)
display = start(f"./{NAME}", "100")
read_until(reader, f"watching {NAME} (pid {display.pid})")

watcher.terminate()
assert watcher.wait(20) == 0, watcher.returncode
