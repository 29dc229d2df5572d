#!/usr/bin/env python3
"""Clears a page in the built program, $PROGRAM, on a pseudo-terminal, and checks what it shows."""
import subprocess

from pseudo_terminal import Game, program

usage = subprocess.check_output([program, "--help"], text=True, timeout=30)
assert "With --gentle, a one-digit number takes 200 ms longer" in usage, usage

# With this seed, one step up lures the first page's twins together, so no key needs timing.
seed = "84"

with Game(["--seed", seed]) as game:
    game.wait_for("Page 1 of 10")
    game.press("w")
    game.wait_for("4 − 4 = 0")
    game.wait_for("Good dog!")
    game.press("\r")
    game.wait_for("Page 2 of 10")
    game.press("q")
    game.wait_for("Quit? y quits, n stays")
    game.press("y")
    game.wait_for("Page 1: Taking away\r\n  4 − 4 = 0\r\n")
    game.wait_for(f"use --seed {seed}")
    assert game.exit_status() == 0
