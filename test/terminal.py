#!/usr/bin/env python3
"""Runs listeners whose output is a real terminal, and takes that away from them."""
import itertools
import os
import pty
import subprocess
import time
from pathlib import Path
from subprocess import PIPE

from harness import MAX_BODY, listen, queues, run, run_checks, serve, started, subscribe_and_leave
from harness import within_a_second


def _connections():
    return [queue.split()[1] for queue in queues()]


def _type_and_close(*lines):
    """Types these into bash, each of which starts a listener, and then exits and hangs up."""
    screen, terminal = pty.openpty()
    streams = {"stdin": terminal, "stdout": terminal, "stderr": terminal}
    bash = ["setsid", "--ctty", "bash", "--norc", "+o", "history", "-i"]
    started.append(shell := subprocess.Popen(bash, **streams))
    os.close(terminal)
    for count, line in enumerate(lines, 1):
        os.write(screen, f"\"$PROGRAM\" {line}\n".encode())
        assert any(
            within_a_second(lambda: _connections() == ["connected=1"] * count) for _ in range(10)
        )
    os.write(screen, b"exit\n")
    shell.wait(10)
    os.close(screen)


def background_listeners_leave_with_their_terminal():
    serve()
    _type_and_close("listen j --name w &", "listen e --group g --exec cat &")
    assert within_a_second(lambda: _connections() == ["connected=0"] * 2), queues()
    subscribe_and_leave("j", "--name", "w")
    run("publish", "e", "--lines", input=b"a\nb\nc\n")
    assert queues()[1] == "QUEUE connected=0 backlog=3 bytes=306 group=g slow=keep match=e"


def a_listener_that_prints_to_a_file_stays():
    serve()
    _type_and_close("listen j --name w >out &")
    time.sleep(2)
    run("publish", "j", "a")
    assert within_a_second(lambda: Path("out").read_text() == "1 j a\n")
    assert _connections() == ["connected=1"]


def _paused_terminal():
    screen, terminal = pty.openpty()
    os.write(screen, b"\x13")  # Ctrl-S
    return screen, terminal


# Each returns a reader's end and a writer's.
OUTPUTS = [os.pipe, pty.openpty, _paused_terminal]

# What a listener can be busy with: the size of the message that it has, if any, and its options.
ACTIVITIES = {
    "waiting": (None, []),
    "waiting for a job": (None, ["--exec", "cat"]),
    "printing": (MAX_BODY, []),
    "waiting for a confirmation": (1, ["--confirm"]),
    "running a quiet command": (1, ["--tries", "1", "--exec", "sleep 30"]),
    "running a command that prints": (1, ["--tries", "1", "--exec", "exec yes 2>/dev/null"]),
    "waiting to try again": (1, ["--retry-delay", "60000", "--exec", "false"]),
}


def _check_leaving(make_output, size, options, is_gone_at_start):
    subscribe_and_leave("j", "--name", "w")
    if size is not None:
        run("publish", "j", "--lines", input=b"x" * size)
    untouched = queues()

    reading, writing = make_output()
    if is_gone_at_start:
        os.close(reading)
    listener = listen("j", "--name", "w", *options, stdin=PIPE, stdout=writing)
    os.close(writing)
    if not is_gone_at_start:
        time.sleep(0.3)
        assert _connections() == ["connected=1"]
        os.close(reading)

    assert listener.wait(1) == 141
    assert queues() == untouched
    run("forget", "w")


def whatever_a_listener_is_doing_it_leaves_with_its_output_and_costs_no_message():
    serve()
    for output, activity, is_gone in itertools.product(OUTPUTS, ACTIVITIES, [False, True]):
        try:
            _check_leaving(output, *ACTIVITIES[activity], is_gone)
        except Exception as failure:
            raise AssertionError(output.__name__, activity, is_gone) from failure


def a_terminal_that_is_paused_or_typed_at_has_not_gone():
    serve()
    screen, terminal = _paused_terminal()
    listener = listen("j", "-n", "2", stdout=terminal)
    os.write(screen, b"\x04")  # Ctrl-D
    time.sleep(1.2)
    run("publish", "j", "--lines", input=b"a\nb\n")
    time.sleep(1.2)
    assert _connections() == ["connected=1"]
    os.write(screen, b"\x11")  # Ctrl-Q
    assert listener.wait(1) == 0
    assert within_a_second(lambda: os.read(screen, 99).endswith(b"2 j b\r\n"))


run_checks()
