"""Helpers for the scripts that try --resume."""
import sys
import time
from pathlib import Path
from subprocess import DEVNULL, PIPE

from harness import PROGRAM, expect, expect_soon, own_name_for, saved_accounts, start

# A display grows by the number of bytes that it's sent.
DISPLAY = "kept = b'x' * int(input()); input()"


class Kitchen:
    """Displays with a name of their own, and a watcher that resumes in a folder of its own."""

    def __init__(self, title, count=1):
        self.name = own_name_for(sys.executable, title)
        self.folder = Path(f"accounts-{title}")
        self.log = Path(f"log-{title}")
        self.command = [PROGRAM, "--name", self.name, "--out", str(self.folder), "--resume"]

        self.displays = [start(f"./{self.name}", "-Sc", DISPLAY, stdin=PIPE) for _ in range(count)]
        self.display = self.displays[0]
        self.label = f"{self.name} (pid {self.display.pid})"
        self.start_watcher()
        expect_soon(lambda: self.messages().count("watching") == count, "a display isn't watched")

    def saved_watch(self):
        path = self.folder / ".watch"
        return path.read_bytes() if path.exists() else None

    def start_watcher(self):
        self.earlier_watch = self.saved_watch()
        with self.log.open("w") as log:
            self.watcher = start(*self.command, stdout=DEVNULL, stderr=log)

    def kill_watcher(self):
        self.watcher.kill()
        self.watcher.wait()

    def stop_watcher(self):
        # Until it's under way, SIGTERM would simply kill it.
        expect_soon(lambda: self.saved_watch() != self.earlier_watch, "the watcher has saved nothing")
        self.watcher.terminate()
        assert self.watcher.wait() == 0, (self.watcher.returncode, self.messages())

    def end_display(self, number):
        self.display.send_signal(number)
        self.display.wait()

    def messages(self):
        return self.log.read_text()

    def await_message(self, words):
        expect_soon(lambda: words in self.messages(), f"it didn't say {words!r}")

    def accounts(self):
        return saved_accounts(self.folder)

    def only_account(self, *phrases):
        """Waits for an account, stops the watcher, and checks that there's just that one."""
        expect_soon(self.accounts, "there's no account")
        self.stop_watcher()
        [account] = self.accounts()
        expect(account, *phrases)
        return account


def watch_for_a_while():
    time.sleep(7)
