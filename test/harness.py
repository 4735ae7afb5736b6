"""Helpers for the scripts that run the built program, $PROGRAM, on real processes."""
import atexit
import os
import re
import shutil
import signal
import subprocess
import sys
import time
from pathlib import Path

PROGRAM = os.environ["PROGRAM"]

# Put before a command, this makes it obey a file's mode even if it runs as root.
WITHOUT_OVERRIDE = ["setpriv", "--bounding-set=-dac_override,-dac_read_search"] if os.geteuid() == 0 else []

# A display that prints its pid, and ends by itself if the test fails to end it.
SLEEPER = "sh -c 'echo $$; exec sleep 30'"

# Ends a script that hangs, and cleans up after it.
signal.signal(signal.SIGALRM, lambda *_: sys.exit("the script took too long"))
signal.alarm(120)


def skip(reason):
    with open(os.environ["SKIP_FILE"], "w") as file:
        file.write(reason)
    sys.exit(0)


def require_kept_statuses():
    """Skips the script on a kernel that forgets a status once the process is reaped."""
    if tuple(map(int, re.findall(r"\d+", os.uname().release)[:2])) < (6, 15):
        skip("this needs Linux 6.15 or later")


def reset_signals():
    """Keeps a child from inheriting signals that whoever ran the tests had ignored."""
    for number in (signal.SIGHUP, signal.SIGINT, signal.SIGTERM, signal.SIGXCPU):
        signal.signal(number, signal.SIG_DFL)


def start(*command, **options):
    process = subprocess.Popen(command, text=True, preexec_fn=reset_signals, **options)
    atexit.register(process.kill)
    return process


def own_name_for(program, title="kds"):
    """Links the program into this folder, under a name that no other script's processes have, and returns that."""
    name = f"{title}{os.getpid()}"
    os.symlink(shutil.which(program), name)
    return name


def wait_until(condition):
    while not condition():
        time.sleep(0.02)


def expect_soon(condition, failure):
    deadline = time.monotonic() + 20
    while not condition():
        assert time.monotonic() < deadline, failure
        time.sleep(0.02)


def watch(*arguments, count=1):
    """Starts the watcher, and returns once it's watching `count` processes."""
    watcher = start(PROGRAM, *map(str, arguments), stdout=subprocess.PIPE, stderr=subprocess.PIPE)
    for _ in range(count):
        expect(watcher.stderr.readline(), "watching")
    return watcher


def child_of(pid):
    for path in Path("/proc").glob("[0-9]*"):
        try:
            if f"\nPPid:\t{pid}\n".encode() in (path / "status").read_bytes():
                return int(path.name)
        except OSError:  # That process has just ended.
            pass


def start_script(text="sleep 50; exit $?"):
    """Returns the pids of the script and its display."""
    script = start("sh", "-c", text, stdout=subprocess.DEVNULL, stderr=subprocess.DEVNULL)
    wait_until(lambda: child_of(script.pid))
    return script.pid, child_of(script.pid)


def launch(command=SLEEPER):
    """Returns a launcher that leads a session, and the pid that the display which it starts has printed."""
    launcher = start("sh", "-c", f"{command}; exit 1", stdout=subprocess.PIPE, start_new_session=True)
    return launcher, int(launcher.stdout.readline())


def is_watching(watcher_pid, pid):
    """Says whether the watcher has a pidfd for this process."""
    def info(path):
        try:
            return path.read_text()
        except OSError:  # The watcher has just closed that descriptor.
            return ""

    return any(f"Pid:\t{pid}\n" in info(path) for path in Path(f"/proc/{watcher_pid}/fdinfo").iterdir())


def accounts(watcher):
    """Waits for the watcher to finish, and returns what it printed."""
    output, errors = watcher.communicate()
    assert watcher.returncode == 0, (watcher.returncode, errors)
    return output


def saved_accounts(folder="accounts", pid=None):
    """Returns the accounts that are in the folder so far. It fails on any other file that isn't hidden."""
    paths = sorted(Path(folder).glob("[!.]*"))
    assert all(path.suffix == ".txt" for path in paths), paths
    return [path.read_text() for path in paths if pid is None or path.stem.endswith(f"-pid{pid}")]


def pids_of(text):
    """Returns the pid that each account in the text is about, lowest first."""
    return sorted(int(pid) for pid in re.findall(r"\(pid (\d+)\) vanished", text))


def expect(text, *phrases):
    for phrase in phrases:
        assert phrase in text, f"expected {phrase!r} in:\n{text}"
