#!/usr/bin/env python3
"""Stops listeners by a signal, which has to leave whole lines and repeat nothing."""
import os
import random
import select
import signal
import time
from subprocess import PIPE

from harness import bodies, listen, quiet_exit_code, run, run_checks, serve, subscribe_and_leave
from harness import used_bytes


def a_confirmation_counts_before_a_signal():
    serve()
    for _ in range(20):
        listener = listen("w", "--name", "ann", "--confirm", stdin=PIPE)
        run("publish", "w", "job")
        listener.stdout.readline()
        os.write(listener.stdin.fileno(), b"done\n")
        listener.terminate()
        assert quiet_exit_code(listener) == -signal.SIGTERM
        assert used_bytes() == 0


def _check_stop_behind_a_full_pipe(messages, *options):
    subscribe_and_leave("w", *options)
    run("publish", "w", "--lines", input=b"\n".join(messages) + b"\n")
    listener = listen("w", *options)
    assert select.select([listener.stdout], [], [], 60)[0]
    time.sleep(0.3)  # It's now stuck in a print.
    listener.terminate()
    assert listener.wait(10) == -signal.SIGTERM

    output, errors = listener.communicate()
    assert output.endswith(b"\n") and errors == b"", (output[-40:], errors)
    rest = run("listen", "w", *options, "-n", str(len(messages) - len(bodies(output))))
    assert bodies(output + rest) == messages
    assert used_bytes() == 0


def a_signal_leaves_a_slow_reader_whole_lines():
    serve()
    _check_stop_behind_a_full_pipe([b"%100d" % number for number in range(3000)], "--name", "ann")


def whatever_fills_the_pipe_the_next_run_carries_on():
    serve()
    rng = random.Random(1)
    for _ in range(12):
        longest = rng.choice([100, 700, 4000])  # A pipe may take just part of a line over 4 KiB.
        sizes = [rng.randrange(longest) for _ in range(400_000 // longest)]
        messages = [(b"%d" % number).ljust(size, b"x") for number, size in enumerate(sizes)]
        owner, prefetch = rng.choice(["--name", "--group"]), rng.choice(["1", "30", "256"])
        _check_stop_behind_a_full_pipe(messages, owner, "ann", "--prefetch", prefetch)


run_checks()
