#!/usr/bin/env python3
"""Real processes go down with their parents and their terminals, or only seem to."""
import os
import pty
import signal
import sys
import time
from subprocess import PIPE

from harness import SLEEPER, accounts, expect, launch, require_kept_statuses, reset_signals, start, watch

require_kept_statuses()

launcher, display = launch(f"setpriv --pdeathsig TERM {SLEEPER}")
watcher = watch(display)
launcher.kill()
expect(accounts(watcher), "Exit status: killed by SIGTERM", "Cause: probably its dying parent.")

# Here the launcher exits because the display died, and not the other way around.
launcher, display = launch(f"{SLEEPER} 2> /dev/null")
watcher = watch(display)
os.kill(display, signal.SIGKILL)
expect(accounts(watcher), "Cause: unknown.", "ended just after it")

launcher, display = launch(f"{SLEEPER} 2> /dev/null")
watcher = watch(display)
os.kill(display, signal.SIGTERM)
expect(accounts(watcher), "ended just after it, perhaps as a result (exited with code 1)")

# The display is signalled as the launcher's main thread ends, and usually beats its other threads.
THREADED_LAUNCHER = """
import subprocess, sys, threading, time
for _ in range(4): threading.Thread(target=time.sleep, args=[30], daemon=True).start()
subprocess.run(["setpriv", "--pdeathsig", "TERM", "sh", "-c", "echo $$; exec sleep 30"])
"""
launchers = [start(sys.executable, "-c", THREADED_LAUNCHER, stdout=PIPE, start_new_session=True) for _ in range(6)]
watchers = [watch(int(launcher.stdout.readline())) for launcher in launchers]
time.sleep(1)
for launcher in launchers:
    launcher.kill()
    launcher.wait()
for account in map(accounts, watchers):
    assert "ended just after it" not in account, account
    if "Cause: probably its dying parent." not in account:
        expect(account, "Cause: unknown.", "ended at about the same time, perhaps first (killed by SIGKILL)")

# A supervisor adopts the display as it tidies up, and exits once it has no children left.
SUPERVISOR = """
import ctypes, os, subprocess, sys
ctypes.CDLL(None).prctl(36, 1)  # PR_SET_CHILD_SUBREAPER
launcher = subprocess.Popen(["sh", "-c", 'setpriv --pdeathsig TERM "$@"; exit 1', "sh", *sys.argv[1:]])
try:
    while True: os.wait()
except ChildProcessError: pass
"""
TIDY_DISPLAY = """
import os, signal, time
def tidy_up(*_):
    signal.signal(signal.SIGTERM, signal.SIG_IGN)
    time.sleep(1)
    signal.signal(signal.SIGTERM, signal.SIG_DFL)
    signal.raise_signal(signal.SIGTERM)
signal.signal(signal.SIGTERM, tidy_up)
print(os.getppid(), os.getpid(), flush=True)
time.sleep(30)
"""
supervisor = start(sys.executable, "-c", SUPERVISOR, sys.executable, "-c", TIDY_DISPLAY, stdout=PIPE, start_new_session=True)
launcher, display = map(int, supervisor.stdout.readline().split())
watcher = watch(display)
os.kill(launcher, signal.SIGKILL)
expect(
    accounts(watcher),
    "Cause: probably its dying parent.", f"sh (pid {launcher}), ended just before it (killed by SIGKILL)",
)

# One signal goes to the whole group. Either of the two may end first.
for number in [signal.SIGTERM, signal.SIGKILL]:
    launcher, display = launch()
    watcher = watch(display)
    os.killpg(launcher.pid, number)
    expect(accounts(watcher), "Cause: unknown.", "one sender may have signalled both")

# The launcher is sure to end first here.
for number, cause in [(signal.SIGTERM, "Cause: unknown."), (signal.SIGKILL, "Cause: probably its dying parent.")]:
    launcher, display = launch()
    watcher = watch(display)
    launcher.send_signal(number)
    time.sleep(0.2)
    os.kill(display, signal.SIGTERM)
    expect(accounts(watcher), cause, "ended just before it")

# The display is the leader of a terminal's session, or else a job of that leader.
for command in [f"exec {SLEEPER}", f"{SLEEPER}; exit 1"]:
    leader, terminal = pty.fork()
    if leader == 0:
        reset_signals()
        os.execvp("sh", ["sh", "-c", command])
    with open(terminal) as screen:
        watcher = watch(int(screen.readline()))
    expect(accounts(watcher), "Exit status: killed by SIGHUP", "Cause: probably a lost session.")
