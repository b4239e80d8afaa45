#!/usr/bin/env python3
"""Tries the built worker with bad panels, runaway loops and the largest frames."""
import os, socket, time
from rig import BLACK, GREEN, eventually, join, run_away, wall


def noise(width, side):
    """A frame of random dots, and what each panel in one row should then show."""
    rows = [os.urandom(3 * width) for _ in range(side)]
    lines = [
        f"dot {x} {y} #{row[3 * x : 3 * x + 3].hex()}\n"
        for y, row in enumerate(rows)
        for x in range(width)
    ]
    lefts = range(0, 3 * width, 3 * side)
    return "".join(lines), [b"".join(row[at : at + 3 * side] for row in rows) for at in lefts]


def slow_lossy_panels_show_only_whole_frames():
    with wall(["Mere"], panels=2, side=32, delay=0.005, loss=0.15) as (_, panels):
        frames = [noise(64, 32) for _ in range(5)]
        shown = []
        panels[0].on_show = shown.append
        program = join("Mere", "".join(lines + "show\n" for lines, _ in frames) + "clear\n")
        panels[1].restart()
        is_right = lambda: [panel.lights for panel in panels] == frames[-1][1]
        eventually("the last frame is shown", is_right)
        panels[0].restart()
        eventually("a restarted panel is repainted", is_right)
        assert set(shown) <= {BLACK * 1024, *(lights[0] for _, lights in frames)}
        program.close()


def thirty_runaways_leave_a_child_their_turn():
    loops = ["rect 0 0 64 32 red\nshow\nclear\nshow\n", "oops\n", "\n", "clear\n", "dot 1 1 red\n"]
    names = [f"loop{number}" for number in range(30)]
    with wall([*names, "Mere"], panels=2, side=32, delay=0.005) as (_, panels):
        programs = [run_away(name, loops[at % 5]) for at, name in enumerate(names)]
        assert programs[0].recv(100).startswith(b"Whoa")
        mere = join("Mere", "dot 5 5 green\nshow\n")
        eventually("a dot gets past 30 runaways", lambda: panels[0].at(5, 5) == GREEN, seconds=5)
        mere.close()


def a_program_need_not_listen():
    with wall(["Mere"], panels=2, side=32) as (_, panels):
        # The notice about the first line resets the connection, while most of the rest is unread.
        lines, lights = noise(64, 32)
        join("Mere", f"oops\n{lines}show\n").close()
        eventually("it's all drawn", lambda: [panel.lights for panel in panels] == lights, 10)


def a_stopped_runaway_stops_drawing():
    with wall(["Sam"], panels=1, side=8) as (_, [panel]):
        shows = [time.monotonic()]
        panel.on_show = lambda _: shows.append(time.monotonic())
        program = join("Sam", "rect 0 0 8 8 red\nshow\nclear\nshow\n" * 2000)
        assert program.recv(100).startswith(b"Whoa")
        program.close()
        eventually("the wall is still", lambda: time.monotonic() - shows[-1] > 1, seconds=20)


def a_runaway_that_is_stopped_after_its_last_line_is_dropped():
    # The simulated network doesn't report a reset after a half close, so this is tried here.
    with wall(["Sam"], panels=1, side=5) as (_, [panel]):
        program = join("Sam", "dot 0 0 green\n" * 999 + "show\n")  # 6.5 s of turns
        program.shutdown(socket.SHUT_WR)
        assert program.recv(4, socket.MSG_PEEK) == b"Whoa"
        program.close()  # With the notice unread, this resets the connection.
        time.sleep(6)
        assert panel.at(0, 0) == BLACK


def the_largest_panels_take_a_frame_of_noise():
    with wall(["Mere"], panels=2, side=255) as (_, panels):
        lines, lights = noise(510, 255)
        program = join("Mere", lines + "show")
        program.shutdown(socket.SHUT_WR)
        eventually("130,050 dots", lambda: [panel.lights for panel in panels] == lights)


def the_largest_panels_slide_beside_runaways_that_slide():
    names = [f"loop{number}" for number in range(30)]
    with wall([*names, "Mere"], panels=2, side=255) as (_, panels):
        programs = [run_away(name, "slide 1 0\nslide -1 1\nshow\n") for name in names]
        assert programs[0].recv(100).startswith(b"Whoa")
        lines, lights = noise(510, 255)
        with join("Mere", "dot 0 0 green\nslide 509 254\nshow\n") as mere:
            eventually("a slide gets past 30 runaways", lambda: panels[1].at(254, 254) == GREEN, 5)
            for program in programs:
                program.shutdown(socket.SHUT_RDWR)
            mere.sendall(f"{lines}slide 255 1\nshow\n".encode())
            moved = [BLACK * 255**2, BLACK * 255 + lights[0][: -3 * 255]]
            eventually("130,050 dots slide", lambda: [panel.lights for panel in panels] == moved)


slow_lossy_panels_show_only_whole_frames()
thirty_runaways_leave_a_child_their_turn()
a_program_need_not_listen()
a_stopped_runaway_stops_drawing()
a_runaway_that_is_stopped_after_its_last_line_is_dropped()
the_largest_panels_take_a_frame_of_noise()
the_largest_panels_slide_beside_runaways_that_slide()
