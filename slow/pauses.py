#!/usr/bin/env python3
"""Pauses for over a minute before reading. Run it with the built program's path in PROGRAM."""
import os
import sys
import time
from pathlib import Path
from subprocess import PIPE

sys.path.insert(0, str(Path(__file__).parent.parent / "test"))
from harness import numbered, run, run_checks, serve, start, subscribe_and_leave

# One of each has a reply that just fills the pipe and the socket, though which varies by machine.
SIZES = {
    "park": range(24_000, 33_000, 1000),
    "retry": range(13_000, 22_000, 1000),
    "parked": range(275, 400, 15),
}


def a_long_pause_changes_nothing():
    cases = [(command, count) for command, counts in SIZES.items() for count in counts]
    top, commands = os.environ["BUS_DIR"], []
    for command, count in cases:
        # Each has its own bus, since a reply's size depends on the messages' numbers.
        os.environ["BUS_DIR"] = f"{top}/{command}{count}"
        serve()
        subscribe_and_leave("j", "--name", "w")
        text = (b"x" * 1000 + b"\n") * count if command == "parked" else numbered(count)
        run("publish", "j", "--lines", input=text)
        if command != "park":
            run("park", "w")
        commands.append(start(command, "w", stdout=PIPE, stderr=PIPE))

    time.sleep(70)
    failures = []
    for (command, count), process in zip(cases, commands):
        output, errors = process.communicate(timeout=120)
        if (process.returncode, output.count(b"\n"), errors) != (0, count, b""):
            failures.append((command, count, process.returncode, errors))
    assert failures == [], failures


run_checks()
