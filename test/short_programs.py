#!/usr/bin/env python3
"""Tries short programs that replace each other on real sockets, from two up to a flood."""
import os, signal, threading, time
from rig import (
    BLACK, BLUE, GREEN, RED, SQUARE_FRAME, club_wall, eventually, has_square, join, lit, reset,
    run_away, wall,
)

PADDINGS = ["\n" * 997, "oops\n" * 997, "dot 64 0 red\n" * 997, "show\n" * 997, "x" * 9000 + "\n"]


def a_connection_for_each_dot_loses_none():
    with club_wall() as (_, [panel, _]):
        for y in range(32):
            for x in range(32):
                join("Mere", f"dot {x} {y} red\nshow\n").close()
            eventually(f"row {y}", lambda: all(panel.at(x, y) == RED for x in range(32)), 1)


def programs_in_quick_succession_lose_nothing(programs, lights):
    for is_paused in [False, True] * 3:
        with club_wall() as (worker, panels):
            if is_paused:
                worker.send_signal(signal.SIGSTOP)
            for lines in programs:
                join("Sam", lines).close()
            worker.send_signal(signal.SIGCONT)
            picture = dict.fromkeys(lights, RED)
            eventually(f"{len(programs)} programs", lambda: lit(panels) == picture, 2)


def two_childrens_floods_each_stay_in_order():
    blank_lines = "\n" * 900
    with club_wall() as (worker, panels):
        worker.send_signal(signal.SIGSTOP)
        for n in range(40):
            color = "blue" if n % 2 else "red"
            join("Sam", f"slide 1 0\ndot 0 0 {color}\nshow\n{blank_lines}").close()
            join("Mere", f"dot {n} 1 green\nshow\n{blank_lines}").close()
        worker.send_signal(signal.SIGCONT)
        picture = {(x, 0): RED if x % 2 else BLUE for x in range(40)}
        picture |= {(x, 1): GREEN for x in range(40)}
        eventually("two floods at once", lambda: lit(panels) == picture, 4)


def programs_that_run_one_after_another_stay_in_order():
    # One that was let in ahead of its turn could be replaced before it had sent its dot.
    with club_wall() as (_, [panel, _]):
        for y in range(8):
            for x in range(32):
                with join("Mere") as program:
                    program.sendall(f"rect {x} {y} 2 1 red\ndot {x} {y} green\n".encode())
                    program.sendall(b"show\n")
            eventually(f"row {y}", lambda: all(panel.at(x, y) == GREEN for x in range(32)), 1)


def a_new_program_does_not_wait_for_an_endless_line():
    with club_wall() as (_, [panel, _]):
        with run_away("Mere", "show" * 10_000):
            time.sleep(0.5)
            join("Mere", "dot 0 0 green\nshow\n").close()
            eventually("the dot after an endless line", lambda: panel.at(0, 0) == GREEN, 1)


def a_new_program_skips_to_the_last_frame(pause):
    with club_wall() as (_, [panel, _]):
        join("Mere", SQUARE_FRAME * 300 + "dot 1 0 green\nshow\ndot 2 0 green\n").close()
        time.sleep(pause)
        with join("Mere", "dot 0 0 blue\nshow\n"):
            eventually("the second program's dot", lambda: has_square(panel, BLUE, GREEN, BLACK), 1)


def peak_megabytes(worker):
    with open(f"/proc/{worker.pid}/status") as status:
        return next(int(line.split()[1]) for line in status if line.startswith("VmHWM")) // 1024


def a_flood_of_programs_leaves_a_child_their_turn_and_does_not_pile_up(lines):
    def flood():
        while time.monotonic() < end:
            reset(join("Sam", lines))

    with wall(["Sam", "Mere"], panels=2, side=32) as (worker, [panel, _]):
        end = time.monotonic() + 3
        sam = threading.Thread(target=flood)
        sam.start()
        for _ in range(20):
            time.sleep(0.1)
            assert len(os.listdir(f"/proc/{worker.pid}/fd")) < 200
        with join("Mere", "dot 0 0 green\nshow\n"):
            eventually("a dot gets past a flood", lambda: panel.at(0, 0) == GREEN, seconds=2)
        sam.join()
        assert peak_megabytes(worker) < 50


def nobody_is_turned_away_for_waiting_behind_a_flood():
    with club_wall() as (worker, panels):
        worker.send_signal(signal.SIGSTOP)
        for x in range(64):
            for _ in range(50):
                reset(join("Sam", "dot 1 1 red\n" * 999))
            join("Mere", f"dot {x} 0 green\nshow\n").close()

        # As on a very busy computer, the worker stays behind with letting them in, for six seconds.
        for _ in range(60):
            worker.send_signal(signal.SIGCONT)
            time.sleep(0.001)
            worker.send_signal(signal.SIGSTOP)
            time.sleep(0.1)
        worker.send_signal(signal.SIGCONT)
        picture = {(x, 0): GREEN for x in range(64)}
        eventually("every dot behind a flood", lambda: lit(panels) == picture, 10)


a_connection_for_each_dot_loses_none()
programs_in_quick_succession_lose_nothing(
    ["".join(f"dot {x} {y} red\nshow\n" for x in range(64)) for y in range(12)],
    [(x, y) for x in range(64) for y in range(12)],
)
programs_in_quick_succession_lose_nothing(
    ["dot 0 0 red\nshow\n" + "\n" * 990, "dot 1 0 red\nshow\n" * 10, "dot 2 0 red\nshow\n"],
    [(0, 0), (1, 0), (2, 0)],
)
programs_in_quick_succession_lose_nothing(
    [f"{PADDINGS[at % 5]}dot {at % 64} {at // 64} red\nshow" + "\n" * (at % 2) for at in range(400)]
    + [""],
    [(at % 64, at // 64) for at in range(400)],
)
two_childrens_floods_each_stay_in_order()
programs_that_run_one_after_another_stay_in_order()
a_new_program_does_not_wait_for_an_endless_line()
a_new_program_skips_to_the_last_frame(pause=0.5)
a_new_program_skips_to_the_last_frame(pause=3)
for lines in [
    "line 0 1 63 31 red\nshow\n",
    "line 0 1 63 31 red\nshow\n" * 499,
    "dot 1 1 red\n" * 999,
    "dot 1 1 rde\n" * 998 + "show\n",
    ("x" * 60 + "\n") * 998 + "show\n",
]:
    a_flood_of_programs_leaves_a_child_their_turn_and_does_not_pile_up(lines)
nobody_is_turned_away_for_waiting_behind_a_flood()
