#!/usr/bin/env python3
"""Real shells exit as their displays are killed. Only the count of out-of-memory kills is staged."""
import os
import re
import signal
import time
from subprocess import DEVNULL, PIPE

from harness import PROGRAM, accounts, expect, require_kept_statuses, saved_accounts, start, start_script, watch
from staged_proc import StagedProc

require_kept_statuses()
proc = StagedProc()
proc.oom_kills = 7

OWN_EXIT = "Cause: it exited by itself, as its exit status shows.\n"
KILLED = "Exit status: exited with code 137, which is how a shell reports SIGKILL\n"
LED_BY_KILL = "What may have led to that: an out-of-memory kill.\n"


def watch_script(*text):
    script, display = start_script(*text)
    return watch(script), display


def expect_account(text, status, standing):
    expect(text, status, OWN_EXIT, f"Out-of-memory kill: {standing}\n", "Processor limit: ruled out by the exit status")
    assert re.findall("What may have led.*\n", text) == ([LED_BY_KILL] if standing == "well supported" else []), text


uncounted, crashed, killed, late = (watch_script() for _ in range(4))
tidy = watch_script("sleep 50; code=$?; sleep 1.5; exit $code")
time.sleep(4)

for (watcher, display), kills, delay, standing in [
    (uncounted, 0, 0, "unlikely"),
    (killed, 1, 0, "well supported"),
    (late, 1, 6, "unlikely"),
    (tidy, 1, 0, "well supported"),
]:
    proc.oom_kills += kills
    time.sleep(delay)
    os.kill(display, signal.SIGKILL)
    account = accounts(watcher)
    expect_account(account, KILLED, standing)
    assert "it held" not in account, account

watcher, display = crashed
proc.oom_kills += 1
os.kill(display, signal.SIGSEGV)
status = "Exit status: exited with code 139, which is how a shell reports SIGSEGV\n"
expect_account(accounts(watcher), status, "ruled out by the exit status")

# The kill comes while the watcher is down, and nobody reaps the script.
script, display = start_script()
arguments = [str(script), "--out", "accounts", "--resume"]
watcher = watch(*arguments)
time.sleep(4)
watcher.kill()
watcher.wait()
proc.oom_kills += 1
os.kill(display, signal.SIGKILL)
os.waitid(os.P_PID, script, os.WEXITED | os.WNOWAIT)
start(PROGRAM, *arguments, stdout=DEVNULL, stderr=DEVNULL).wait()
[account] = saved_accounts()
expect(account, "vanished between")
expect_account(account, KILLED, "possible")

# These scripts choose their codes.
REPORTS = ", which is how a shell reports"
ENDINGS = {128: "", 129: f"{REPORTS} SIGHUP", 192: f"{REPORTS} SIGRT30", 193: "", 255: ""}
scripts = [start("sh", "-c", f"read line; exit {code}", stdin=PIPE) for code in ENDINGS]
watcher = watch(*(script.pid for script in scripts), count=len(scripts))
for script in scripts:
    script.stdin.close()
expect(accounts(watcher), *(f"Exit status: exited with code {code}{ending}\n{OWN_EXIT}" for code, ending in ENDINGS.items()))
