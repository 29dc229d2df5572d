#!/usr/bin/env python3
"""Pastes the last line of the built program, $PROGRAM, into real shells, for every kind of name."""
import os
import subprocess
import tempfile
from concurrent.futures import ThreadPoolExecutor

from pseudo_terminal import Game, program

marks = [bytes([code]) for code in range(1, 128) if not chr(code).isalnum() and chr(code) != "/"]
names = [mark + b"7" + mark + b"8" for mark in marks]
names += [b"~", b"{7,8}", b"[7]", b"'", b"7''", b"- 7", b"--gentle", b"7\\", "café".encode()]
names.append("café".encode("latin-1"))  # A name needn't be UTF-8.


def printed_options(name, folder):
    # With this seed, one step down lures the twins together, so no key needs timing.
    arguments = [b"--sums=" + name, "--seed", "61"]

    # The output is raw, since a line break in a name would otherwise gain a carriage return.
    with Game(arguments, folder, patience=60, raw_output=True) as game:
        game.wait_for("Page 1 of 1")
        game.press("s")
        game.wait_for("All gone!")
        game.press("qy")
        game.wait_for("To get the same homework again, use ")
        options = game.wait_for(" --seed 61\n")
        assert game.exit_status() == 0
        return options


def can_be_pasted(name):
    with tempfile.TemporaryDirectory() as folder:
        # Any other file that the shell might come up with is bad or missing, and so is refused.
        for each, text in [(name, "4-4\n"), (b"7", "oops\n"), (b"0708", "oops\n")]:
            with open(os.path.join(os.fsencode(folder), each), "w") as file:
                file.write(text)

        # The game only asks for a terminal once it has accepted its options and its file.
        line = b'"$0" ' + printed_options(name, folder)
        for shell in ["sh", "bash"]:
            run = subprocess.run(
                [shell, "-c", line, program],
                cwd=folder,
                stdin=subprocess.DEVNULL,
                capture_output=True,
                start_new_session=True,
                timeout=60,
            )
            if run.returncode != 1 or not run.stderr.startswith(b"homework: can't use the terminal"):
                return False
        return True


with ThreadPoolExecutor(24) as pool:
    wrong = [name for name, is_right in zip(names, pool.map(can_be_pasted, names)) if not is_right]
assert not wrong, f"{len(wrong)} of {len(names)} names can't be pasted: {wrong}"
