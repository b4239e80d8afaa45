#!/usr/bin/env python3
"""Tries the leader's controls on real pipes and sockets."""
import contextlib, threading, time
from rig import (
    BLACK, BLUE, GREEN, RED, ask, club_wall, consistently, eventually, join, lit, run_away, type_in,
)

THREE = ["Sam", "Mere", "Tāne"]
WIPED = b"Your leader has wiped your layer. Start your program again to draw.\n"


def is_dark(panels):
    return all(panel.lights == BLACK * 1024 for panel in panels)


def a_wiped_runaway_is_hung_up_on():
    with club_wall(THREE) as (worker, panels):
        with run_away("Tāne", "rect 0 0 64 32 red\nshow\n") as tane:
            time.sleep(3)
            assert panels[1].at(0, 0) == RED and ask(worker, "wipe Tāne") == "ok"
            tane.settimeout(1)
            assert tane.makefile("rb").read().endswith(WIPED)
            eventually("the wall is dark", lambda: is_dark(panels), seconds=1)
            time.sleep(1)
            assert is_dark(panels)


def a_wiped_loop_that_never_listens_is_stopped():
    with club_wall(THREE) as (worker, [panel, _]), join("Tāne", "dot 0 0 red\nshow\n") as tane:
        eventually("the loop has begun", lambda: panel.at(0, 0) == RED, seconds=1)
        assert ask(worker, "wipe Tāne") == "ok"
        start = time.monotonic()
        with contextlib.suppress(ConnectionError):
            while True:
                tane.sendall(b"dot 0 0 red\nshow\n")
        assert time.monotonic() - start < 3 and panel.at(0, 0) == BLACK


def a_wipe_drops_a_flood_that_has_not_been_read():
    typos = "dot 1 1 rde\n" * 996
    with club_wall() as (worker, panels):
        join("Mere", "dot 0 31 green\nshow\n").close()
        for at in range(400):
            join("Sam", f"dot {at % 64} {at // 64} red\n{typos}show\n").close()
        with join("Sam", "oops\n") as sam, sam.makefile("rb") as notices:
            assert notices.readline().startswith(b"Oops, I skipped line 2.")
            assert ask(worker, "wipe Sam") == "ok"
            assert notices.read() == WIPED
        meres = {(0, 31): GREEN}
        eventually("only Mere's dot is lit", lambda: lit(panels) == meres, seconds=1)
        consistently("only Mere's dot is lit", lambda: lit(panels) == meres, seconds=3)
        join("Sam", "dot 5 5 blue\nshow\n").close()
        eventually("Sam starts again", lambda: lit(panels) == {**meres, (5, 5): BLUE}, seconds=1)


def a_flood_of_commands_leaves_a_child_their_turn():
    def read_answers():
        answers.extend(worker.stdout.readline() for _ in range(200_000))

    with club_wall() as (worker, [panel, _]), join("Mere") as mere:
        answers, reader = [], threading.Thread(target=read_answers, daemon=True)
        reader.start()
        flood = "front Sam\nback Sam\n" * 100_000
        threading.Thread(target=type_in, args=(worker, flood), daemon=True).start()
        for x in range(32):
            mere.sendall(f"dot {x} 0 green\nshow\n".encode())
            eventually("a dot gets past the leader", lambda: panel.at(x, 0) == GREEN, seconds=1)
        reader.join(40)
        assert answers == [b"ok\n"] * 200_000


def unread_answers_hold_up_nothing_else():
    def flood():
        with contextlib.suppress(OSError):
            type_in(worker, "list\n" * 100_000)

    with club_wall() as (worker, [panel, _]):
        threading.Thread(target=flood, daemon=True).start()
        time.sleep(0.5)
        join("Mere", "dot 0 0 green\nshow\n").close()
        eventually("a dot gets past unread answers", lambda: panel.at(0, 0) == GREEN, seconds=1)
        worker.terminate()
        assert worker.wait(1) == 0


def commands_work_when_nobody_hears_the_answers():
    with club_wall() as (worker, [panel, _]):
        join("Mere", "dot 0 0 green\nshow\n").close()
        eventually("the dot is shown", lambda: panel.at(0, 0) == GREEN, seconds=1)
        worker.stdout.close()
        type_in(worker, "list\nhide Mere\n")
        eventually("the dot is hidden", lambda: panel.at(0, 0) == BLACK, seconds=1)


def a_huge_line_is_refused_and_a_silent_input_does_not_delay_stopping():
    with club_wall(THREE) as (worker, _):
        assert ask(worker, "x" * 100_000_000).startswith("sorry: ")
        assert ask(worker, "list") == "ok: Sam, Mere, Tāne"
        type_in(worker, "wipe Sa")
        worker.terminate()
        assert worker.wait(1) == 0 and worker.stdout.read() == b""


a_wiped_runaway_is_hung_up_on()
a_wiped_loop_that_never_listens_is_stopped()
a_wipe_drops_a_flood_that_has_not_been_read()
a_flood_of_commands_leaves_a_child_their_turn()
unread_answers_hold_up_nothing_else()
commands_work_when_nobody_hears_the_answers()
a_huge_line_is_refused_and_a_silent_input_does_not_delay_stopping()
