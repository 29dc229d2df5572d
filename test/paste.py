#!/usr/bin/env python3
"""Pastes the last line of the built program, $PROGRAM, into real shells, for every kind of name."""
import fcntl
import os
import pty
import select
import struct
import subprocess
import tempfile
import termios
import time
from concurrent.futures import ThreadPoolExecutor

program = os.path.abspath(os.environ["PROGRAM"])

marks = [bytes([code]) for code in range(1, 128) if not chr(code).isalnum() and chr(code) != "/"]
names = [mark + b"7" + mark + b"8" for mark in marks]
names += [b"~", b"{7,8}", b"[7]", b"'", b"7''", b"- 7", b"--gentle", b"7\\", "café".encode()]
names.append("café".encode("latin-1"))  # A name needn't be UTF-8.


def printed_options(name, folder):
    keyboard, terminal = pty.openpty()
    fcntl.ioctl(terminal, termios.TIOCSWINSZ, struct.pack("4H", 24, 80, 0, 0))
    modes = termios.tcgetattr(terminal)
    modes[1] &= ~termios.OPOST  # Otherwise a line break in a name would gain a carriage return.
    termios.tcsetattr(terminal, termios.TCSANOW, modes)
    unread = b""

    def read_until(text):
        nonlocal unread
        deadline = time.monotonic() + 60
        while text not in unread:
            assert time.monotonic() < deadline, f"it didn't show {text!r}, but {unread[-2000:]!r}"
            if select.select([keyboard], [], [], 1)[0]:
                unread += os.read(keyboard, 4096)
        before, unread = unread.split(text, 1)
        return before + text

    # With this seed, one step down lures the twins together, so no key needs timing.
    command = [program, b"--sums=" + name, "--seed", "61"]
    game = subprocess.Popen(command, stdin=terminal, stdout=terminal, cwd=folder)
    try:
        read_until(b"Page 1 of 1")
        os.write(keyboard, b"s")
        read_until(b"All gone!")
        os.write(keyboard, b"qy")
        read_until(b"To get the same homework again, use ")
        options = read_until(b" --seed 61\n")
        assert game.wait(timeout=60) == 0
        return options
    finally:
        game.kill()


def can_be_pasted(name):
    with tempfile.TemporaryDirectory() as folder:
        # Any other file that the shell might come up with is bad or missing, and so is refused.
        for each, text in [(name, "4-4\n"), (b"7", "oops\n"), (b"0708", "oops\n")]:
            with open(os.path.join(os.fsencode(folder), each), "w") as file:
                file.write(text)

        # The game only asks for a terminal once it has accepted its options and its file.
        line = b'"$0" ' + printed_options(name, folder)
        for shell in ["sh", "bash"]:
            run = subprocess.run(
                [shell, "-c", line, program],
                cwd=folder,
                stdin=subprocess.DEVNULL,
                capture_output=True,
                start_new_session=True,
                timeout=60,
            )
            if run.returncode != 1 or not run.stderr.startswith(b"homework: can't use the terminal"):
                return False
        return True


with ThreadPoolExecutor(24) as pool:
    wrong = [name for name, is_right in zip(names, pool.map(can_be_pasted, names)) if not is_right]
assert not wrong, f"{len(wrong)} of {len(names)} names can't be pasted: {wrong}"
