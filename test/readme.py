#!/usr/bin/env python3
"""Runs README.md's first example, which has to print what the page shows."""
import os
import re
import subprocess
from pathlib import Path

from harness import PROGRAM, run_checks


def the_example_runs_as_shown():
    page = (Path(__file__).parent.parent / "README.md").read_text()
    script, printed = re.findall(r"^```\w+\n(.*?)^```", page, re.DOTALL | re.MULTILINE)[:2]
    folder = os.environ["BUS_DIR"]
    Path(folder, "bus").symlink_to(Path(PROGRAM).resolve())
    env = os.environ | {"PATH": f"{folder}:{os.environ['PATH']}", "TMPDIR": folder}
    for shell in ["sh", "bash"] * 3:
        # It waits for the daemon too, and `timeout` stops them both if it hangs.
        command = ["timeout", "60", shell, "-c", script + "wait $!"]
        result = subprocess.run(command, env=env, capture_output=True, text=True)
        assert (result.returncode, result.stdout, result.stderr) == (0, printed, ""), result


run_checks()
