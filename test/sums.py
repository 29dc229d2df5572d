#!/usr/bin/env python3
"""Gives the built program, $PROGRAM, files of sums that a fake disk can't stand in for."""
import fcntl
import os
import pty
import select
import struct
import subprocess
import tempfile
import termios
import time

program = os.path.abspath(os.environ["PROGRAM"])


def refusal(name):
    run = subprocess.run(
        [program, "--sums", name], stdin=subprocess.DEVNULL, capture_output=True, timeout=60
    )
    assert run.returncode == 2 and run.stdout == b"", run
    return run.stderr.decode().splitlines()


def check_refusals():
    os.mkfifo("pipe")
    for name in ["pipe", "/dev/zero", "."]:
        assert refusal(name) == [f"{name}: it can't be read, since it isn't an ordinary file"]
    assert refusal("missing") == ["missing: it can't be read: no such file or folder"]

    with open("huge.txt", "wb") as file:
        file.write(b"7 x 8 = 54\n")
        file.truncate(200_000_000)
    assert refusal("huge.txt") == [
        "huge.txt:1: the total is 56, not 54",
        "huge.txt:2: the line has more than 60 characters",
    ]


def play_last_page():
    with open("thirty.txt", "w") as file:
        file.write("-9999 x 99 + -9999 - 99\n" * 29 + "# padding\r\n" * 1_000_000 + "4 - 4")

    keyboard, terminal = pty.openpty()
    fcntl.ioctl(terminal, termios.TIOCSWINSZ, struct.pack("4H", 24, 80, 0, 0))
    unread = b""

    def wait_for(text):
        nonlocal unread
        deadline = time.monotonic() + 30
        while text.encode() not in unread:
            assert time.monotonic() < deadline, f"it didn't show {text!r}, but {unread[-2000:]!r}"
            if select.select([keyboard], [], [], 1)[0]:
                unread += os.read(keyboard, 4096)
        unread = unread.split(text.encode(), 1)[1]

    # With this seed, one step up lures the last page's twins together, so no key needs timing.
    command = [program, "--sums", "thirty.txt", "--page", "30", "--seed", "37"]
    game = subprocess.Popen(command, stdin=terminal, stdout=terminal)
    try:
        wait_for("Page 30 of 30: Set at home")
        os.write(keyboard, b"w")
        wait_for("Good dog!")
        os.write(keyboard, b"\r")
        wait_for("3 of 90 stars.")
        os.write(keyboard, b"q")
        wait_for("Page 30: Set at home\r\n  4 − 4 = 0\r\n")
        wait_for("To get the same homework again, use --sums thirty.txt --seed 37\r\n")
        assert game.wait(timeout=30) == 0
    finally:
        game.kill()


with tempfile.TemporaryDirectory() as folder:
    os.chdir(folder)
    check_refusals()
    play_last_page()
