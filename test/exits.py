#!/usr/bin/env python3
"""Tries programs that exit without reading their notices, which resets a real connection."""
import fcntl, socket, termios, time
from rig import GREEN, RED, club_wall, eventually, join, lit, run_away, wall


def a_last_line_needs_no_newline(mistake, seconds):
    with club_wall() as (_, panels):
        with join("Sam", f"dot 0 0 red\n{mistake}show"):
            time.sleep(seconds)
        eventually(f"the dot before {mistake!r}", lambda: lit(panels) == {(0, 0): RED}, 2)


def half_a_line_counts_only_if_its_program_has_ended():
    with club_wall() as (_, panels):
        for x in range(32):
            with join("Sam", f"dot {x} 0 red\ndot 1 1 rde\nshow"):
                time.sleep(0.05)
        row = {(x, 0): RED for x in range(32)}
        eventually("32 programs with a typo", lambda: lit(panels) == row, 2)
        with join("Sam", "dot 0 1 red\nshow"):
            join("Sam", "dot 1 1 green\nshow\n").close()
            eventually("the next program", lambda: lit(panels) == {**row, (1, 1): GREEN}, 2)


def has_sent_everything(program):
    return fcntl.ioctl(program, termios.TIOCOUTQ, bytes(4)) == bytes(4)


def a_mistake_costs_a_longer_program_only_that_line(dots):
    picture = {(at % 64, at // 64): RED for at in range(dots)}
    lines = "".join(f"dot {x} {y} red\n" for x, y in picture)
    for seconds in [0, 0.01, 0.03, 0.05, 0.1]:
        with club_wall() as (_, panels):
            with join("Sam", f"dot 64 0 red\n{lines}show\n") as sam:
                while not has_sent_everything(sam):
                    time.sleep(0.001)
                time.sleep(seconds)
            eventually(f"{dots} dots, {seconds} s", lambda: lit(panels) == picture, 2)


def a_mistake_costs_nothing_to_a_program_that_is_almost_too_fast():
    # At 16 lines a turn, these end just before and just after they're told that they're too fast.
    lengths = range(1560, 1680, 8)
    names = [f"{kind}{dots}" for dots in lengths for kind in ["blank", "typo"]]
    with wall(names, panels=1, side=32, options=["--turn", "128"]) as (_, [panel]):
        for x, dots in enumerate(lengths):
            for y, (kind, line) in enumerate([("blank", ""), ("typo", "oops")]):
                join(f"{kind}{dots}", f"{line}\n" + f"dot {x} {y} red\n" * dots + "show\n").close()
        eventually("the shortest is drawn", lambda: panel.at(0, 0) == panel.at(0, 1) == RED, 10)
        time.sleep(1)
        assert all(panel.at(x, 1) == RED for x in range(32) if panel.at(x, 0) == RED)


def a_loop_with_a_mistake_stops_when_it_is_killed(seconds):
    with club_wall() as (_, panels):
        shows = []
        panels[0].on_show = lambda _: shows.append(time.monotonic())
        with run_away("Sam", "dot 64 0 red\nrect 0 0 64 32 red\nshow\nclear\nshow\n") as sam:
            time.sleep(seconds)
            sam.shutdown(socket.SHUT_WR)  # Closing alone wouldn't interrupt its thread.
        killed = time.monotonic()
        eventually("the wall is still", lambda: time.monotonic() - shows[-1] > 1, seconds=8)
        assert shows[-1] - killed < 6


a_last_line_needs_no_newline("dot 1 1 rde\n", seconds=1)
a_last_line_needs_no_newline("dot 64 0 red\n", seconds=1)
a_last_line_needs_no_newline("", seconds=6)
half_a_line_counts_only_if_its_program_has_ended()
for dots in [2040, 1010, 1500, 2048]:
    a_mistake_costs_a_longer_program_only_that_line(dots)
a_mistake_costs_nothing_to_a_program_that_is_almost_too_fast()
a_loop_with_a_mistake_stops_when_it_is_killed(seconds=1)
a_loop_with_a_mistake_stops_when_it_is_killed(seconds=3)
