#!/usr/bin/env python3
"""A real kernel thread's pid ends a watch with --resume, and a start without it takes that watch up."""
import subprocess
from pathlib import Path

from harness import PROGRAM, expect, saved_accounts, skip, start

KERNEL_THREAD = 2
name = Path(f"/proc/{KERNEL_THREAD}/comm")
if not name.exists() or name.read_text() != "kthreadd\n":
    skip("no kernel thread can be seen from here")

display = start("sleep", "60")
command = [PROGRAM, "--out", "accounts", "--resume", str(display.pid)]
refused = subprocess.run([*command, str(KERNEL_THREAD)], capture_output=True, text=True, timeout=20)
assert refused.returncode == 1 and not saved_accounts(), refused
expect(refused.stderr, f"can't watch pid {KERNEL_THREAD}")

watcher = start(*command, stdout=subprocess.DEVNULL, stderr=subprocess.PIPE)
expect(watcher.stderr.readline(), f"still watching sleep (pid {display.pid})")
display.terminate()
assert watcher.wait(20) == 0, watcher.returncode
assert len(saved_accounts(pid=display.pid)) == len(saved_accounts()) == 1
