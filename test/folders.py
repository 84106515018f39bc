#!/usr/bin/env python3
"""Checks which folder the environment gives the bus."""
import os
import subprocess
from pathlib import Path

from harness import PROGRAM, run_checks, serve

# Each variable, in order of precedence, with where it puts the socket.
SOCKETS = {"BUS_DIR": "socket", "XDG_STATE_HOME": "bus/socket", "HOME": ".local/state/bus/socket"}


def the_first_variable_that_is_set_places_the_socket():
    names = list(SOCKETS)
    for index, first in enumerate(names):
        top = Path(os.environ["BUS_DIR"], str(index))
        folders = {name: top / name for name in names[index:]}
        for folder in folders.values():
            folder.mkdir(parents=True)
        serve(env=folders)
        assert list(top.rglob("socket")) == [folders[first] / SOCKETS[first]]


def with_none_of_them_a_command_asks_for_bus_dir():
    result = subprocess.run([PROGRAM, "status"], env={}, capture_output=True, timeout=60)
    assert result.returncode == 2 and b"BUS_DIR" in result.stderr, result


run_checks()
