#!/usr/bin/env python3
"""The watcher only starts if its folder takes files, and finding that out leaves no trace."""
import shutil
import subprocess
from pathlib import Path

from harness import PROGRAM, accounts, expect, own_name_for, start, watch

NAME = own_name_for("sleep")

# Not even root can make a file in these.
display = start(f"./{NAME}", "100")
for bad in ["/proc", "/proc/sys"]:
    for target in [[str(display.pid)], ["--name", NAME]]:
        refused = subprocess.run([PROGRAM, *target, "--out", bad], capture_output=True, text=True, timeout=10)
        assert (refused.returncode, refused.stdout) == (1, ""), refused
        [message] = refused.stderr.splitlines()
        expect(message, f'"{bad}"', "access is denied")

folder = Path("accounts")
folder.mkdir()
earlier = folder / "2027-01-08T173234Z-pid7948.txt"
earlier.write_text("an earlier account")
changed = earlier.stat().st_ctime_ns

watcher = watch(display.pid, "--out", folder)
assert list(folder.iterdir()) == [earlier]
assert (earlier.read_text(), earlier.stat().st_ctime_ns) == ("an earlier account", changed)
display.terminate()
accounts(watcher)
assert len(list(folder.iterdir())) == 2

# A folder that's cleared away during the watch is made again.
display = start(f"./{NAME}", "100")
watcher = watch(display.pid, "--out", folder)
shutil.rmtree(folder)
display.terminate()
accounts(watcher)
[saved] = folder.iterdir()
expect(saved.read_text(), f"(pid {display.pid}) vanished")
