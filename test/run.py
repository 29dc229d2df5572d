#!/usr/bin/env python3
"""Clears a page in the built program, $PROGRAM, on a pseudo-terminal, and checks what it shows."""
import fcntl
import os
import pty
import select
import struct
import subprocess
import termios
import time

usage = subprocess.check_output([os.environ["PROGRAM"], "--help"], text=True, timeout=30)
assert "With --gentle, a one-digit number takes 200 ms longer" in usage, usage

keyboard, terminal = pty.openpty()
fcntl.ioctl(terminal, termios.TIOCSWINSZ, struct.pack("4H", 24, 80, 0, 0))

# With this seed, one step up lures the first page's twins together, so no key needs timing.
game = subprocess.Popen([os.environ["PROGRAM"], "--seed", "84"], stdin=terminal, stdout=terminal)
unread = b""


def wait_for(text):
    global unread
    deadline = time.monotonic() + 30
    while text.encode() not in unread:
        assert time.monotonic() < deadline, f"it didn't show {text!r}, but {unread[-2000:]!r}"
        if select.select([keyboard], [], [], 1)[0]:
            unread += os.read(keyboard, 4096)
    unread = unread.split(text.encode(), 1)[1]


try:
    wait_for("Page 1 of 10")
    os.write(keyboard, b"w")
    wait_for("4 − 4 = 0")
    wait_for("Good dog!")
    os.write(keyboard, b"\r")
    wait_for("Page 2 of 10")
    os.write(keyboard, b"q")
    wait_for("Quit? y quits, n stays")
    os.write(keyboard, b"y")
    wait_for("Page 1: Taking away\r\n  4 − 4 = 0\r\n")
    wait_for("use --seed 84")
    assert game.wait(timeout=30) == 0
finally:
    game.kill()
