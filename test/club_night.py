#!/usr/bin/env python3
"""Tries the built worker with bad panels, runaway loops and the largest frames."""
import socket
from rig import BLACK, GREEN, eventually, join, noise, run_away, wall


def slow_lossy_panels_show_only_whole_frames():
    with wall(["Mere"], panels=2, side=32, delay=0.005, loss=0.15) as (_, panels):
        frames = [noise(64, 32) for _ in range(5)]
        shown = []
        panels[0].on_show = shown.append
        program = join("Mere", "".join(lines + "show\n" for lines, _ in frames) + "clear\n")
        panels[1].restart()
        is_right = lambda: [panel.lights for panel in panels] == frames[-1][1]
        eventually("the last frame is shown", is_right)
        panels[0].restart()
        eventually("a restarted panel is repainted", is_right)
        assert set(shown) <= {BLACK * 1024, *(lights[0] for _, lights in frames)}
        program.close()


def thirty_runaways_leave_a_child_their_turn():
    loops = ["rect 0 0 64 32 red\nshow\nclear\nshow\n", "oops\n", "\n", "clear\n", "dot 1 1 red\n"]
    names = [f"loop{number}" for number in range(30)]
    with wall([*names, "Mere"], panels=2, side=32, delay=0.005) as (_, panels):
        programs = [run_away(name, loops[at % 5]) for at, name in enumerate(names)]
        assert programs[0].recv(100).startswith(b"Whoa")
        mere = join("Mere", "dot 5 5 green\nshow\n")
        eventually("a dot gets past 30 runaways", lambda: panels[0].at(5, 5) == GREEN, seconds=5)
        mere.close()


def the_largest_panels_take_a_frame_of_noise():
    with wall(["Mere"], panels=2, side=255) as (_, panels):
        lines, lights = noise(510, 255)
        program = join("Mere", lines + "show")
        program.shutdown(socket.SHUT_WR)
        eventually("130,050 dots", lambda: [panel.lights for panel in panels] == lights)


def the_largest_panels_slide_beside_runaways_that_slide():
    names = [f"loop{number}" for number in range(30)]
    with wall([*names, "Mere"], panels=2, side=255) as (_, panels):
        programs = [run_away(name, "slide 1 0\nslide -1 1\nshow\n") for name in names]
        assert programs[0].recv(100).startswith(b"Whoa")
        lines, lights = noise(510, 255)
        with join("Mere", "dot 0 0 green\nslide 509 254\nshow\n") as mere:
            eventually("a slide gets past 30 runaways", lambda: panels[1].at(254, 254) == GREEN, 5)
            for program in programs:
                program.shutdown(socket.SHUT_RDWR)
            mere.sendall(f"{lines}slide 255 1\nshow\n".encode())
            moved = [BLACK * 255**2, BLACK * 255 + lights[0][: -3 * 255]]
            eventually("130,050 dots slide", lambda: [panel.lights for panel in panels] == moved)


slow_lossy_panels_show_only_whole_frames()
thirty_runaways_leave_a_child_their_turn()
the_largest_panels_take_a_frame_of_noise()
the_largest_panels_slide_beside_runaways_that_slide()
