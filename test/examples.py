#!/usr/bin/env python3
"""Runs a program from examples/, as a child would."""
import pathlib, subprocess, sys
from rig import PORT, ask, club_wall, eventually, lit

EXAMPLES = pathlib.Path(__file__).resolve().parent.parent / "examples"


def a_latecomer_with_a_space_in_her_name_draws_the_maunga():
    with club_wall() as (worker, panels):
        assert ask(worker, "add Te Aroha") == "ok"
        command = [sys.executable, "-B", EXAMPLES / "maunga.py", "Te Aroha", f"127.0.0.1:{PORT}"]
        result = subprocess.run(command, capture_output=True, timeout=60)
        assert (result.returncode, result.stdout, result.stderr) == (0, b"", b"")
        eventually("no light is dark", lambda: len(lit(panels)) == 64 * 32, seconds=1)
        colors = [lit(panels)[light].hex() for light in [(0, 0), (27, 6), (0, 31)]]
        assert colors == ["1432be", "ffffff", "003080"]
        assert ask(worker, "who 63 31") == "ok: Te Aroha"


a_latecomer_with_a_space_in_her_name_draws_the_maunga()
