"""Runs the built program, $PROGRAM, on a pseudo-terminal of 80 by 24, for the other scripts."""
import fcntl
import os
import pty
import select
import struct
import subprocess
import termios
import time

program = os.path.abspath(os.environ["PROGRAM"])


class Game:
    """A running game, which is killed at the end of its `with` block.

    Each wait may take `patience` seconds. A terminal puts a carriage return before every line
    break, unless `raw_output` is set.
    """

    def __init__(self, arguments, folder=None, patience=30, raw_output=False):
        self.patience = patience
        self.unread = b""
        self.keyboard, self.terminal = pty.openpty()
        fcntl.ioctl(self.terminal, termios.TIOCSWINSZ, struct.pack("4H", 24, 80, 0, 0))
        if raw_output:
            modes = termios.tcgetattr(self.terminal)
            modes[1] &= ~termios.OPOST
            termios.tcsetattr(self.terminal, termios.TCSANOW, modes)

        self.process = subprocess.Popen(
            [program, *arguments], stdin=self.terminal, stdout=self.terminal, cwd=folder
        )

    def __enter__(self):
        return self

    def __exit__(self, *_):
        self.process.kill()
        self.process.wait()
        os.close(self.keyboard)
        os.close(self.terminal)

    def press(self, keys):
        os.write(self.keyboard, keys.encode())

    def wait_for(self, text):
        """Returns the bytes that have come since the last wait, up to the end of `text`."""
        wanted = text.encode()
        deadline = time.monotonic() + self.patience
        while wanted not in self.unread:
            if time.monotonic() >= deadline:
                raise AssertionError(f"it didn't show {text!r}, but {self.unread[-2000:]!r}")
            if select.select([self.keyboard], [], [], 1)[0]:
                self.unread += os.read(self.keyboard, 4096)

        before, self.unread = self.unread.split(wanted, 1)
        return before + wanted

    def exit_status(self):
        return self.process.wait(timeout=self.patience)
