"""Streams whose readers have stalled. Each is a pair of the reader's end and the writer's."""
import contextlib
import fcntl
import os
import pty
import select
import socket
import termios


def paused_terminal():
    """This is what Ctrl-S does."""
    reader, writer = pty.openpty()
    termios.tcflow(writer, termios.TCOOFF)
    return reader, writer


def unread_terminal():
    """This one takes some output, and then fills up in the middle of an account."""
    return pty.openpty()


def locked(reader, writer):
    """Keeps a program that's run WITHOUT_OVERRIDE from opening the stream by name, as su does."""
    os.fchmod(writer, 0)
    return reader, writer


def filled(reader, writer):
    os.set_blocking(writer, False)
    with contextlib.suppress(BlockingIOError):
        while True:
            os.write(writer, b"x")
    os.set_blocking(writer, True)
    return reader, writer


def full_pipe():
    return filled(*os.pipe())


def unread_pipe():
    """An account that's longer than a page is cut short here."""
    reader, writer = os.pipe()
    fcntl.fcntl(writer, fcntl.F_SETPIPE_SZ, 4096)
    return reader, writer


def full_socket():
    """A service's output goes to the system's journal through one of these."""
    return filled(*(end.detach() for end in socket.socketpair()))


def read_until(reader, phrase):
    """Reads again, and fails unless the phrase comes soon. Returns all that came."""
    text = b""
    while phrase.encode() not in text:
        assert select.select([reader], [], [], 20)[0], f"expected {phrase!r} after {text[-200:]!r}"
        text += os.read(reader, 65536)
    return text.decode()
