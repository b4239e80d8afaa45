#!/usr/bin/env python3
"""Tries programs that exit without reading their notices, which resets a real connection."""
import fcntl, socket, termios, time
from rig import (
    BLACK, GREEN, RED, SQUARE_FRAME, ask, club_wall, eventually, has_square, join, lit, noise,
    reset, run_away, wall,
)


def a_short_program_that_exits_gets_its_last_frame(frames, blank_lines, seconds):
    with club_wall() as (_, [panel, _]):
        join("Mere", SQUARE_FRAME * frames + "\n" * blank_lines + "dot 0 0 green\nshow\n").close()
        eventually(f"the dot after {frames} frames", lambda: has_square(panel, GREEN), seconds)


def whole_lines_count_however_a_program_ends():
    paddings = ["", "oops\n" * 996, "x" * 50_000 + "\n"]
    with club_wall() as (_, [panel, _]):
        for y, padding in enumerate(paddings):
            for x, end in enumerate([reset, socket.socket.close, lambda _: None]):
                program = join("Mere", f"{padding}dot {x} {y} red\nshow\ndot 9 9 red\n")
                end(program)
                join("Mere", "show\n").close()
                eventually(f"the dot at {x} {y}", lambda: panel.at(x, y) == RED, 2)
        assert panel.at(9, 9) == BLACK


def a_last_line_needs_no_newline(mistake, seconds):
    with club_wall() as (_, panels):
        with join("Sam", f"dot 0 0 red\n{mistake}show"):
            time.sleep(seconds)
        eventually(f"the dot before {mistake!r}", lambda: lit(panels) == {(0, 0): RED}, 2)


def half_a_line_counts_only_if_its_program_has_ended():
    with club_wall() as (_, panels):
        for x in range(32):
            with join("Sam", f"dot {x} 0 red\ndot 1 1 rde\nshow"):
                time.sleep(0.05)
        row = {(x, 0): RED for x in range(32)}
        eventually("32 programs with a typo", lambda: lit(panels) == row, 2)
        with join("Sam", "dot 0 1 red\nshow"):
            join("Sam", "dot 1 1 green\nshow\n").close()
            eventually("the next program", lambda: lit(panels) == {**row, (1, 1): GREEN}, 2)


def a_program_need_not_listen():
    with wall(["Mere"], panels=2, side=32) as (_, panels):
        # The notice about the first line resets the connection, while most of the rest is unread.
        lines, lights = noise(64, 32)
        join("Mere", f"oops\n{lines}show\n").close()
        eventually("it's all drawn", lambda: [panel.lights for panel in panels] == lights, 10)


def has_sent_everything(program):
    return fcntl.ioctl(program, termios.TIOCOUTQ, bytes(4)) == bytes(4)


def a_mistake_costs_a_longer_program_only_that_line(dots):
    picture = {(at % 64, at // 64): RED for at in range(dots)}
    lines = "".join(f"dot {x} {y} red\n" for x, y in picture)
    for seconds in [0, 0.01, 0.03, 0.05, 0.1]:
        with club_wall() as (_, panels):
            with join("Sam", f"dot 64 0 red\n{lines}show\n") as sam:
                while not has_sent_everything(sam):
                    time.sleep(0.001)
                time.sleep(seconds)
            eventually(f"{dots} dots, {seconds} s", lambda: lit(panels) == picture, 2)


def a_mistake_costs_nothing_to_a_program_that_is_almost_too_fast():
    # At 16 lines a turn, these end just before and just after they're told that they're too fast.
    lengths = range(1560, 1680, 8)
    names = [f"{kind}{dots}" for dots in lengths for kind in ["blank", "typo"]]
    with wall(names, panels=1, side=32, options=["--turn", "128"]) as (_, [panel]):
        for x, dots in enumerate(lengths):
            for y, (kind, line) in enumerate([("blank", ""), ("typo", "oops")]):
                join(f"{kind}{dots}", f"{line}\n" + f"dot {x} {y} red\n" * dots + "show\n").close()
        eventually("the shortest is drawn", lambda: panel.at(0, 0) == panel.at(0, 1) == RED, 10)
        time.sleep(1)
        assert all(panel.at(x, 1) == RED for x in range(32) if panel.at(x, 0) == RED)


def a_hidden_program_need_not_listen(dots, pause, ending):
    # The simulated network doesn't reset a connection that's closed with a notice unread.
    with club_wall() as (worker, [panel, _]):
        assert ask(worker, "hide Mere") == "ok"
        with join("Mere") as mere:
            time.sleep(pause)
            mere.sendall(("dot 1 1 red\n" * dots + "dot 0 0 green\nshow" + ending).encode())
        time.sleep(0.1)
        assert ask(worker, "unhide Mere") == "ok"
        eventually(f"{dots} dots that were hidden", lambda: panel.at(0, 0) == GREEN, seconds=5)


def hiding_does_not_drop_the_backlog_of_a_program_that_has_gone():
    with wall(["Sam"], panels=1, side=6, options=["--controls"]) as (worker, [panel]):
        with join("Sam", "dot 0 0 green\n" * 1200 + "show\n") as sam:  # 5.3 s of turns
            assert sam.recv(200).startswith(b"Whoa")
        assert ask(worker, "hide Sam") == "ok" and ask(worker, "unhide Sam") == "ok"
        eventually("the last frame of a long program", lambda: panel.at(0, 0) == GREEN, seconds=15)


def a_stopped_runaway_stops_drawing():
    with wall(["Sam"], panels=1, side=8) as (_, [panel]):
        shows = [time.monotonic()]
        panel.on_show = lambda _: shows.append(time.monotonic())
        program = join("Sam", "rect 0 0 8 8 red\nshow\nclear\nshow\n" * 2000)
        assert program.recv(100).startswith(b"Whoa")
        program.close()
        eventually("the wall is still", lambda: time.monotonic() - shows[-1] > 1, seconds=20)


def a_runaway_that_is_stopped_after_its_last_line_is_dropped():
    # The simulated network doesn't report a reset after a half close, so this is tried here.
    with wall(["Sam"], panels=1, side=5) as (_, [panel]):
        program = join("Sam", "dot 0 0 green\n" * 999 + "show\n")  # 6.5 s of turns
        program.shutdown(socket.SHUT_WR)
        assert program.recv(4, socket.MSG_PEEK) == b"Whoa"
        program.close()  # With the notice unread, this resets the connection.
        time.sleep(6)
        assert panel.at(0, 0) == BLACK


def a_loop_with_a_mistake_stops_when_it_is_killed(seconds):
    with club_wall() as (_, panels):
        shows = []
        panels[0].on_show = lambda _: shows.append(time.monotonic())
        with run_away("Sam", "dot 64 0 red\nrect 0 0 64 32 red\nshow\nclear\nshow\n") as sam:
            time.sleep(seconds)
            sam.shutdown(socket.SHUT_WR)  # Closing alone wouldn't interrupt its thread.
        killed = time.monotonic()
        eventually("the wall is still", lambda: time.monotonic() - shows[-1] > 1, seconds=8)
        assert shows[-1] - killed < 6


a_short_program_that_exits_gets_its_last_frame(frames=60, blank_lines=0, seconds=5)
a_short_program_that_exits_gets_its_last_frame(frames=80, blank_lines=757, seconds=6)
whole_lines_count_however_a_program_ends()
a_last_line_needs_no_newline("dot 1 1 rde\n", seconds=1)
a_last_line_needs_no_newline("dot 64 0 red\n", seconds=1)
a_last_line_needs_no_newline("", seconds=6)
half_a_line_counts_only_if_its_program_has_ended()
a_program_need_not_listen()
for dots in [2040, 1010, 1500, 2048]:
    a_mistake_costs_a_longer_program_only_that_line(dots)
a_mistake_costs_nothing_to_a_program_that_is_almost_too_fast()
a_hidden_program_need_not_listen(dots=3, pause=0.3, ending="")
a_hidden_program_need_not_listen(dots=2040, pause=0.3, ending="\n")
a_hidden_program_need_not_listen(dots=15_000, pause=0, ending="\n")
hiding_does_not_drop_the_backlog_of_a_program_that_has_gone()
a_stopped_runaway_stops_drawing()
a_runaway_that_is_stopped_after_its_last_line_is_dropped()
a_loop_with_a_mistake_stops_when_it_is_killed(seconds=1)
a_loop_with_a_mistake_stops_when_it_is_killed(seconds=3)
