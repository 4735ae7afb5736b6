#!/usr/bin/env python3
"""A real watcher resumes, and finds a staged machine: one that has restarted, has counted a kill,
or hides the display."""
import errno
import signal
import time

from harness import require_kept_statuses
from kitchen import Kitchen, watch_for_a_while
from staged_proc import StagedProc

require_kept_statuses()
proc = StagedProc()

POWER_CUT = ["Machine restart: well supported", "Cause: probably a power cut or a restart of the machine."]
NO_CAUSE = ["Machine restart: possible", "Cause: unknown."]


def resume_after_boot(kitchen, booted):
    """The display is left running, so it stands for a new one with the same pid and start time."""
    proc.texts = {"/proc/sys/kernel/random/boot_id": "another", "/proc/stat": f"btime {int(booted)}"}
    kitchen.start_watcher()
    kitchen.await_message(f"watching {kitchen.label}")
    assert "still" not in kitchen.messages()
    proc.texts = {}


swollen, hidden, cut = map(Kitchen, ["swell", "hide", "cut"])
stopped = {delay: Kitchen(f"stop{at}") for at, delay in enumerate([60, 3600, -3600])}

print(100 << 20, file=swollen.display.stdin, flush=True)
watch_for_a_while()

swollen.kill_watcher()
proc.oom_kills += 1
swollen.end_display(signal.SIGKILL)
swollen.start_watcher()
swollen.only_account(
    "vanished between", "Exit status: not captured", "Cause: unknown.",
    "Out-of-memory kill: possible", "it had grown from", "Machine restart: unlikely",
)

cut.kill_watcher()
resume_after_boot(cut, time.time())
cut.only_account("vanished between", *POWER_CUT)

for delay, kitchen in stopped.items():
    kitchen.stop_watcher()
    resume_after_boot(kitchen, time.time() + delay)
    kitchen.only_account(*(POWER_CUT if delay == 60 else NO_CAUSE))

hidden.kill_watcher()
proc.hidden[hidden.display.pid] = errno.ENOENT
hidden.start_watcher()
hidden.await_message(f"still watching {hidden.label}")
time.sleep(5)
assert not hidden.accounts()
proc.hidden.clear()
time.sleep(2)
hidden.end_display(signal.SIGTERM)
hidden.only_account("vanished at", "Exit status: killed by SIGTERM")
