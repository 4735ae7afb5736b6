#!/usr/bin/env python3
"""A real watcher resumes with the same pids, though their processes die one by one."""
import signal
import time
from subprocess import DEVNULL, PIPE

from harness import PROGRAM, expect, require_kept_statuses, saved_accounts, start

require_kept_statuses()
first, second = start("sleep", "60"), start("sleep", "60")


def start_watcher(*phrases):
    """Returns once it has given a message for each phrase."""
    arguments = [str(first.pid), str(second.pid), "--out", "accounts", "--resume"]
    watcher = start(PROGRAM, *arguments, stdout=DEVNULL, stderr=PIPE)
    expect("".join(watcher.stderr.readline() for _ in phrases), *phrases)
    return watcher


def kill(process, number=signal.SIGKILL):
    process.send_signal(number)
    process.wait()


def missing(process):
    return f"can't find a running process with pid {process.pid}\n"


watcher = start_watcher(f"watching sleep (pid {first.pid})", f"watching sleep (pid {second.pid})")
kill(watcher)
kill(first)

for _ in range(2):
    kill(watcher)
    watcher = start_watcher(f"still watching sleep (pid {second.pid})", missing(first))
    time.sleep(2)
    assert watcher.poll() is None, watcher.returncode
    assert len(saved_accounts(pid=first.pid)) == len(saved_accounts()) == 1

kill(second, signal.SIGSEGV)
assert watcher.wait() == 0, watcher.returncode
expect(saved_accounts(pid=second.pid)[0], "vanished at", "killed by SIGSEGV")

assert start_watcher(missing(first), missing(second)).wait() == 1
assert len(saved_accounts()) == 2
