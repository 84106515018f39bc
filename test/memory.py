#!/usr/bin/env python3
"""Clears backlogs that are larger than the daemon's memory."""
import os
from subprocess import PIPE

from harness import queues, run, run_checks, serve, start, used_bytes


def serve_in(memory):
    return serve(env=os.environ | {"STET_MEMORY": memory})


def publish(sizes):
    publisher = start("publish", "j", "--lines", stdin=PIPE)
    for size in sizes:
        publisher.stdin.write(b"x" * size + b"\n")
    publisher.stdin.close()
    assert publisher.wait(120) == 0


def check_forget(memory, sizes):
    serve_in(memory)
    run("listen", "j", "--name", "w", "-n", "0")
    publish(sizes)
    run("forget", "w")
    assert used_bytes() == 0 and queues() == []


def forget_300_mb_in_256():
    check_forget("256M", [300_000] * 1000)


def forget_a_gigabyte_in_one():
    check_forget("1G", [1_000_000] * 1000)


run_checks(
    forget_300_mb_in_256,
    forget_a_gigabyte_in_one,
)
