#!/usr/bin/env python3
"""Nobody reads the watcher's output or its messages. It still keeps every account, and still stops."""
import contextlib
import os
import pty
import shutil
import socket
import termios
import time
from pathlib import Path

from harness import PROGRAM, is_watching, start

NAME = f"kds{os.getpid()}"
shutil.copy(shutil.which("sleep"), NAME)


def expect_soon(condition, failure):
    deadline = time.monotonic() + 20
    while not condition():
        assert time.monotonic() < deadline, failure
        time.sleep(0.02)


def paused_terminal():
    """This is what Ctrl-S does."""
    reader, writer = pty.openpty()
    termios.tcflow(writer, termios.TCOOFF)
    return reader, writer


def filled(reader, writer):
    os.set_blocking(writer, False)
    with contextlib.suppress(BlockingIOError):
        while True:
            os.write(writer, b"x")
    os.set_blocking(writer, True)
    return reader, writer


def full_pipe():
    return filled(*os.pipe())


def full_socket():
    """A service's output goes to the system's journal through one of these."""
    return filled(*(end.detach() for end in socket.socketpair()))


# Each watcher is known by the folder that its accounts go to.
watchers = {}
for stalled in [paused_terminal, full_pipe, full_socket]:
    _, writer = stalled()
    folder = Path(stalled.__name__)
    watchers[folder] = start(PROGRAM, "--name", NAME, "--out", folder, stdout=writer, stderr=writer)

    # This one has no --out, and prints its accounts to a file.
    folder = Path(f"{folder}_for_messages")
    folder.mkdir()
    with open(folder / "printed.txt", "w") as printed:
        watchers[folder] = start(PROGRAM, "--name", NAME, stdout=printed, stderr=writer)


def count_accounts(folder):
    return sum(path.read_text().count("vanished at") for path in folder.glob("*.txt"))


for deaths in [1, 2]:
    display = start(f"./{NAME}", "100")
    for folder, watcher in watchers.items():
        expect_soon(lambda: is_watching(watcher.pid, display.pid), f"{folder}: a display wasn't watched")
    display.kill()
    display.wait()
    for folder in watchers:
        expect_soon(lambda: count_accounts(folder) == deaths, f"{folder}: an account is missing")

for folder, watcher in watchers.items():
    watcher.terminate()
    assert watcher.wait(20) == 0, (folder, watcher.returncode)
