#!/usr/bin/env python3
"""Gives the built program, $PROGRAM, files of sums that a fake disk can't stand in for."""
import os
import subprocess
import tempfile

from pseudo_terminal import Game, program


def refusal(name):
    run = subprocess.run(
        [program, "--sums", name], stdin=subprocess.DEVNULL, capture_output=True, timeout=60
    )
    assert run.returncode == 2 and run.stdout == b"", run
    return run.stderr.decode().splitlines()


def check_refusals():
    os.mkfifo("pipe")
    for name in ["pipe", "/dev/zero", "."]:
        assert refusal(name) == [f"{name}: it can't be read, since it isn't an ordinary file"]
    assert refusal("missing") == ["missing: it can't be read: no such file or folder"]

    with open("huge.txt", "wb") as file:
        file.write(b"7 x 8 = 54\n")
        file.truncate(200_000_000)
    assert refusal("huge.txt") == [
        "huge.txt:1: the total is 56, not 54",
        "huge.txt:2: the line has more than 60 characters",
    ]


def play_last_page():
    with open("thirty.txt", "w") as file:
        file.write("-9999 x 99 + -9999 - 99\n" * 29 + "# padding\r\n" * 1_000_000 + "4 - 4")

    # With this seed, one step up lures the last page's twins together, so no key needs timing.
    with Game(["--sums", "thirty.txt", "--page", "30", "--seed", "37"]) as game:
        game.wait_for("Page 30 of 30: Set at home")
        game.press("w")
        game.wait_for("Good dog!")
        game.press("\r")
        game.wait_for("3 of 90 stars.")
        game.press("q")
        game.wait_for("Page 30: Set at home\r\n  4 − 4 = 0\r\n")
        game.wait_for("To get the same homework again, use --sums thirty.txt --seed 37\r\n")
        assert game.exit_status() == 0


with tempfile.TemporaryDirectory() as folder:
    os.chdir(folder)
    check_refusals()
    play_last_page()
