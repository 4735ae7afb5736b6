#!/usr/bin/env python3
"""Real displays draw frames under a processor limit. The kernel charges each tick of its clock to
whoever is running just then, so its count can be far from the time that /proc shows."""
import re
import sys
import time

from harness import accounts, expect, require_kept_statuses, start, watch

require_kept_statuses()

# It works for a tenth of each frame, and its schedule begins this far from one tick to the next.
DISPLAY = """
import sys, time
rate, phase = map(float, sys.argv[1:])
TICKS = 6  # CLOCK_MONOTONIC_COARSE
last_tick = time.clock_gettime(TICKS)
while time.clock_gettime(TICKS) == last_tick: pass
due = time.monotonic() + phase * time.clock_getres(TICKS)
while True:
    time.sleep(max(due - time.monotonic(), 0))
    end = time.monotonic() + 0.1 / rate
    while time.monotonic() < end: pass
    due += 1 / rate
"""


def counted_time(pid):
    return time.clock_gettime(~pid << 3)


def start_display(rate, phase):
    display = start("prlimit", "--cpu=2", sys.executable, "-Sc", DISPLAY, str(rate), str(phase))
    return display, watch(display.pid)


def processor_finding(account):
    return re.search(r"^Processor limit: .*\n(  .*\n)*", account, re.M)[0]


runs = [start_display(50, eighth / 8) for eighth in range(8)] + [start_display(30, half / 2) for half in range(2)]
time.sleep(35)

# On a busy machine, a count can stop at any figure. A kill by hand may pass for a limit that's close.
for display, watcher in runs:
    if display.poll() is not None:
        account = accounts(watcher)
        assert re.match("Processor limit: (well supported|possible)", processor_finding(account)), account
        assert "had no time to use the rest" not in account, account
    elif counted_time(display.pid) < 1.7:
        display.kill()
        display.wait()
        account = accounts(watcher)
        expect(account, "Cause: unknown.")
        assert "well supported" not in processor_finding(account), account
