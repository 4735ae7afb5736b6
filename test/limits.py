#!/usr/bin/env python3
"""Real processes run into real resource limits."""
import sys
from subprocess import DEVNULL, PIPE

from harness import accounts, expect, require_kept_statuses, start, watch

require_kept_statuses()


def account_of(limit, program):
    """Runs a Python program under a limit. It begins its work once it's being watched."""
    source = f"import os, time\nprint(flush=True)\ninput()\n{program}"
    display = start("prlimit", limit, sys.executable, "-c", source, stdin=PIPE, stdout=PIPE, stderr=DEVNULL)
    display.stdout.readline()
    watcher = watch(display.pid, "--every", "100ms")
    display.communicate("\n")
    return accounts(watcher)


SPIN = "while True: pass"
expect(account_of("--cpu=1:5", SPIN), "SIGXCPU", "Cause: it reached its processor limit")
expect(account_of("--cpu=2:2", SPIN), "SIGKILL", "Cause: probably its processor limit.")

LEAK_DESCRIPTORS = """
try:
    while True: os.dup(0); time.sleep(0.02)
except OSError: time.sleep(0.3); os._exit(1)
"""
expect(account_of("--nofile=40", LEAK_DESCRIPTORS), "exited with code 1", "led to that: its descriptor limit.")

LEAK_MEMORY = """
blocks = []
try:
    while True: blocks.append(bytes(300_000)); time.sleep(0.003)
except MemoryError: time.sleep(0.3); os._exit(1)
"""
expect(account_of("--as=100000000", LEAK_MEMORY), "exited with code 1", "led to that: its memory limit.")

# However a process survives its soft limit, the account weighs the hard one. While a thread waits for
# a signal, /proc doesn't show that it's blocked.
BLOCK = "signal.pthread_sigmask(signal.SIG_BLOCK, [signal.SIGXCPU])"
SURVIVORS = [
    "signal.signal(signal.SIGXCPU, signal.SIG_IGN); work()",
    "signal.signal(signal.SIGXCPU, lambda *_: None); work()",
    f"{BLOCK}; work()",
    f"{BLOCK}; threading.Thread(target=work).start()\nwhile True: signal.sigwait([signal.SIGXCPU])",
]
WORK = """
import signal, threading
def work():
    while time.process_time() < 1.5: pass
    os.kill(os.getpid(), signal.SIGTERM)
"""
for survivor in SURVIVORS:
    expect(account_of("--cpu=1:60", WORK + survivor), "killed by SIGTERM", "of the 60 s allowed")
