"""Changes what the built program finds in /proc, without changing the machine.

The program opens its files with openat2, which Python and the shell don't use. A seccomp filter
hands this script each such call that its children make. Most go on to the real file.
"""
import ctypes
import fcntl
import os
import signal
import struct
import threading

from harness import skip

SECCOMP = {"x86_64": 317, "aarch64": 277}
OPENAT2 = 437

# These are from linux/prctl.h and linux/seccomp.h.
NO_NEW_PRIVS = 38
SET_FILTER, NEW_LISTENER = 1, 8
RECEIVE, SEND, ADD_FD = 0xC0502100, 0xC0182101, 0x40182103
GO_ON, AS_RESULT = 1, 2

FILTER = [
    (0x20, 0, 0, 0),           # Load the call's number.
    (0x15, 0, 1, OPENAT2),     # If it's openat2,
    (0x06, 0, 0, 0x7FC00000),  # ask the listener,
    (0x06, 0, 0, 0x7FFF0000),  # and otherwise allow it.
]


def listen():
    if os.geteuid() != 0:
        skip("only root can see which file the program is opening")
    seccomp = SECCOMP.get(os.uname().machine) or skip("this needs x86-64 or ARM64")

    libc = ctypes.CDLL(None, use_errno=True)
    code = ctypes.create_string_buffer(b"".join(struct.pack("HBBI", *step) for step in FILTER))
    libc.prctl(NO_NEW_PRIVS, 1, 0, 0, 0)
    listener = libc.syscall(seccomp, SET_FILTER, NEW_LISTENER, struct.pack("HP", len(FILTER), ctypes.addressof(code)))
    if listener < 0:
        skip(f"seccomp: {os.strerror(ctypes.get_errno())}")
    return listener


def read_path(thread, address):
    with open(f"/proc/{thread}/mem", "rb", buffering=0) as memory:
        return os.path.normpath(os.pread(memory.fileno(), 4096, address).split(b"\0")[0].decode())


class StagedProc:
    """Applies to every program that's started after it's made."""

    def __init__(self):
        self.oom_kills = 0  # what /proc/vmstat says
        self.hidden = {}    # for a pid, the errno that opening its files gives
        self.texts = {}     # for a path, what it says
        self.hooks = {}     # for a path, what to do once before it's next opened
        self.listener = listen()
        threading.Thread(target=self.serve, daemon=True).start()

    def serve(self):
        while True:
            try:
                self.answer_next()
            except (FileNotFoundError, ProcessLookupError, InterruptedError):
                pass  # The caller has died, or a signal has interrupted its call.

    def answer_next(self):
        request = bytearray(80)
        fcntl.ioctl(self.listener, RECEIVE, request)
        call, thread, path_address = struct.unpack_from("QI28xQ", request)
        path = read_path(thread, path_address)
        self.hooks.pop(path, lambda: None)()
        text = f"oom_kill {self.oom_kills}" if path == "/proc/vmstat" else self.texts.get(path)
        if text is not None:
            with open(os.memfd_create("staged"), "w") as file:
                print(text, file=file, flush=True)
                fcntl.ioctl(self.listener, ADD_FD, struct.pack("QIIII", call, AS_RESULT, file.fileno(), 0, 0))
            return

        error = next((error for pid, error in self.hidden.copy().items() if path.startswith(f"/proc/{pid}/")), 0)
        fcntl.ioctl(self.listener, SEND, struct.pack("QqiI", call, 0, -error, 0 if error else GO_ON))

    def stop_after_end(self, watcher, pid):
        """Stops the watcher as it first opens the stat of this child of ours once that has ended."""
        path = f"/proc/{pid}/stat"

        def stop_if_ended():
            if os.waitid(os.P_PID, pid, os.WEXITED | os.WNOWAIT | os.WNOHANG):
                watcher.send_signal(signal.SIGSTOP)
            else:
                self.hooks[path] = stop_if_ended

        self.hooks[path] = stop_if_ended
