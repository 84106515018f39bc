#!/usr/bin/env python3
"""Runs listeners whose output is a real terminal, and takes that away from them."""
import os
import pty
import subprocess
import time
from pathlib import Path

from harness import queues, run, run_checks, serve, started, within_a_second


def connections():
    return [queue.split()[1] for queue in queues()]


def type_and_close(*lines):
    """Types these into bash, each of which starts a listener, and then exits and hangs up."""
    screen, terminal = pty.openpty()
    streams = {"stdin": terminal, "stdout": terminal, "stderr": terminal}
    bash = ["setsid", "--ctty", "bash", "--norc", "+o", "history", "-i"]
    started.append(shell := subprocess.Popen(bash, **streams))
    os.close(terminal)
    for count, line in enumerate(lines, 1):
        os.write(screen, f"\"$PROGRAM\" {line}\n".encode())
        assert any(
            within_a_second(lambda: connections() == ["connected=1"] * count) for _ in range(10)
        )
    os.write(screen, b"exit\n")
    shell.wait(10)
    os.close(screen)


def background_listeners_leave_with_their_terminal():
    serve()
    type_and_close("listen j --name w &", "listen e --group g --exec cat &")
    assert within_a_second(lambda: connections() == ["connected=0"] * 2), queues()
    run("listen", "j", "--name", "w", "-n", "0")
    run("publish", "e", "--lines", input=b"a\nb\nc\n")
    assert queues()[1] == "QUEUE connected=0 backlog=3 bytes=306 group=g slow=keep match=e"


def a_listener_that_prints_to_a_file_stays():
    serve()
    type_and_close("listen j --name w >out &")
    time.sleep(2)
    run("publish", "j", "a")
    assert within_a_second(lambda: Path("out").read_text() == "1 j a\n")
    assert connections() == ["connected=1"]


run_checks(
    background_listeners_leave_with_their_terminal,
    a_listener_that_prints_to_a_file_stays,
)
