#!/usr/bin/env python3
"""Nobody reads the watcher's output or its messages. It still saves every account, and still stops."""
import os
import pty
import shutil
import termios
import time
from pathlib import Path

from harness import PROGRAM, is_watching, start

NAME = f"kds{os.getpid()}"
shutil.copy(shutil.which("sleep"), NAME)


def expect_soon(condition, failure):
    deadline = time.monotonic() + 20
    while not condition():
        assert time.monotonic() < deadline, failure
        time.sleep(0.02)


def paused_terminal():
    """This is what Ctrl-S does."""
    reader, writer = pty.openpty()
    termios.tcflow(writer, termios.TCOOFF)
    return reader, writer


for stalled in [paused_terminal]:
    _, writer = stalled()
    folder = Path(stalled.__name__)
    watcher = start(PROGRAM, "--name", NAME, "--out", folder, stdout=writer, stderr=writer)
    for deaths in [1, 2]:
        display = start(f"./{NAME}", "100")
        expect_soon(lambda: is_watching(watcher.pid, display.pid), f"{folder}: a display wasn't watched")
        display.kill()
        display.wait()
        expect_soon(lambda: len(list(folder.glob("*.txt"))) == deaths, f"{folder}: an account wasn't saved")

    watcher.terminate()
    assert watcher.wait(20) == 0, (folder, watcher.returncode)
