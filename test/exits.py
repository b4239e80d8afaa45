#!/usr/bin/env python3
"""Tries programs that exit without reading their notices, which resets a real connection."""
import time
from rig import GREEN, RED, eventually, join, lit, wall


def club_wall():
    return wall(["--controls", "Sam", "Mere"], panels=2, side=32)


def a_last_line_needs_no_newline(mistake, seconds):
    with club_wall() as panels:
        with join("Sam", f"dot 0 0 red\n{mistake}show"):
            time.sleep(seconds)
        eventually(f"the dot before {mistake!r}", lambda: lit(panels) == {(0, 0): RED}, 2)


def half_a_line_counts_only_if_its_program_has_ended():
    with club_wall() as panels:
        for x in range(32):
            with join("Sam", f"dot {x} 0 red\ndot 1 1 rde\nshow"):
                time.sleep(0.05)
        row = {(x, 0): RED for x in range(32)}
        eventually("32 programs with a typo", lambda: lit(panels) == row, 2)
        with join("Sam", "dot 0 1 red\nshow"):
            join("Sam", "dot 1 1 green\nshow\n").close()
            eventually("the next program", lambda: lit(panels) == {**row, (1, 1): GREEN}, 2)


a_last_line_needs_no_newline("dot 1 1 rde\n", seconds=1)
a_last_line_needs_no_newline("dot 64 0 red\n", seconds=1)
a_last_line_needs_no_newline("", seconds=6)
half_a_line_counts_only_if_its_program_has_ended()
