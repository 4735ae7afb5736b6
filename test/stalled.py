#!/usr/bin/env python3
"""Nobody reads the watcher's output or its messages. It still keeps every account, and still stops."""
import os
import shutil
from pathlib import Path

from harness import PROGRAM, expect_soon, is_watching, start
from readers import full_pipe, full_socket, paused_terminal

NAME = f"kds{os.getpid()}"
shutil.copy(shutil.which("sleep"), NAME)

# Each watcher is known by the folder that its accounts go to.
watchers = {}
for stalled in [paused_terminal, full_pipe, full_socket]:
    _, writer = stalled()
    folder = Path(stalled.__name__)
    watchers[folder] = start(PROGRAM, "--name", NAME, "--out", folder, stdout=writer, stderr=writer)

    # This one has no --out, and prints its accounts to a file.
    folder = Path(f"{folder}_for_messages")
    folder.mkdir()
    with open(folder / "printed.txt", "w") as printed:
        watchers[folder] = start(PROGRAM, "--name", NAME, stdout=printed, stderr=writer)


def count_accounts(folder):
    return sum(path.read_text().count("vanished at") for path in folder.glob("*.txt"))


for deaths in [1, 2]:
    display = start(f"./{NAME}", "100")
    for folder, watcher in watchers.items():
        expect_soon(lambda: is_watching(watcher.pid, display.pid), f"{folder}: a display wasn't watched")
    display.kill()
    display.wait()
    for folder in watchers:
        expect_soon(lambda: count_accounts(folder) == deaths, f"{folder}: an account is missing")

for folder, watcher in watchers.items():
    watcher.terminate()
    assert watcher.wait(20) == 0, (folder, watcher.returncode)
