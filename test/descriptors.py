#!/usr/bin/env python3
"""There are more displays than the watcher has descriptors for. Wherever its limit falls, it reports
those that it can't watch, and does its whole job for the rest."""
import os
import re
import time
from pathlib import Path
from subprocess import DEVNULL

from harness import PROGRAM, own_name_for, pids_of, saved_accounts, start, wait_until

NAME = own_name_for("sleep")

displays = [start(f"./{NAME}", "100") for _ in range(40)]
watchers = {}
for limit in range(40, 50):
    with open(f"log{limit}", "w") as log:
        command = ["prlimit", f"--nofile={limit}", PROGRAM, "--name", NAME, "--out", f"accounts{limit}"]
        watchers[limit] = start(*command, stdout=DEVNULL, stderr=log)


def log_of(limit):
    text = Path(f"log{limit}").read_text()
    assert watchers[limit].poll() in (None, 0), text
    return text


def pids_in(text, pattern):
    return sorted(int(pid) for pid in re.findall(pattern, text))


for limit in watchers:
    wait_until(lambda: set(pids_in(log_of(limit), r"pid (\d+)")) == {display.pid for display in displays})

# The first display dies alone, so that its account is saved while the others hold their descriptors.
time.sleep(1.5)
first, *others = sorted(displays, key=lambda display: str(display.pid))
for group in [[first], others]:
    for display in group:
        display.kill()
    time.sleep(2)

for limit, watcher in watchers.items():
    watcher.terminate()
    assert watcher.wait() == 0, log_of(limit)
    log = log_of(limit)
    assert "can't watch pid" in log and "can't be read" not in log and "can't look" not in log, log

    saved = "".join(saved_accounts(f"accounts{limit}"))
    watched = pids_in(log, r"watching .* \(pid (\d+)\)")
    assert len(watched) >= 4 and pids_of(saved) == watched, log
    assert len(os.listdir(f"accounts{limit}")) == len(watched), "something else was left in the folder"
    assert saved.count("Exit status: killed by SIGKILL") == len(watched), saved
