#!/usr/bin/env python3
"""Kills the real daemon partway through its work."""
import select
import time
from subprocess import DEVNULL, PIPE

from harness import bodies, numbered, queues, run, run_checks, serve, start, subscribe_and_leave
from harness import used_bytes


def a_long_backlog_outlasts_a_kill():
    daemon = serve()
    subscribe_and_leave("log.*", "**", "--name", "archive")
    run("publish", "log.line", "--lines", input=numbered(50_000))
    first = run("listen", "**", "--name", "archive", "-n", "12345")
    daemon.kill()
    daemon.wait()

    daemon = serve()
    rest = run("listen", "**", "--name", "archive", "-n", "37655")
    assert bodies(first + rest) == numbered(50_000).split()
    assert used_bytes() == 0
    daemon.terminate()
    assert daemon.wait(10) == 0


def what_park_has_printed_outlasts_a_kill():
    daemon = serve()
    for name in ["w", "k"]:
        subscribe_and_leave("j", "--name", name)
    run("publish", "j", "--lines", input=numbered(100_000))

    # Its output doesn't fit in the pipe and the socket, so it's still at work when the daemon dies.
    parker = start("park", "w", stdout=PIPE, stderr=DEVNULL)
    printed = parker.stdout.readline()
    daemon.kill()
    daemon.wait()
    printed += parker.stdout.read()
    assert parker.wait(10) == 1

    serve()
    parked = b"".join(body + b"\n" for body in bodies(run("parked", "w")))
    assert parked.startswith(printed)
    assert parked + run("park", "w") == numbered(100_000)
    assert " backlog=0 " in queues()[0] and " backlog=100000 " in queues()[1]


def park_fails_if_the_daemon_goes_while_its_reader_pauses():
    daemon = serve()
    subscribe_and_leave("j", "--name", "w")
    run("publish", "j", "--lines", input=numbered(200_000))
    parker = start("park", "w", stdout=PIPE, stderr=PIPE)
    assert select.select([parker.stdout], [], [], 60)[0]
    time.sleep(1)
    daemon.kill()
    printed, errors = parker.communicate(timeout=60)
    assert (parker.returncode, errors) == (1, b"bus: the connection to the daemon was lost\n")
    assert printed == numbered(printed.count(b"\n")) != numbered(200_000)


run_checks()
