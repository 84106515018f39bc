#!/usr/bin/env python3
"""Gives the real daemon the largest messages, many listeners, and listeners that are stuck."""
from subprocess import PIPE

from harness import MAX_BODY, bodies, listen, numbered, run, run_checks, serve, start
from harness import subscribe_and_leave, used_bytes


def the_largest_messages_fill_the_storage():
    serve("--max-storage", "64M")
    topic = "t" * 1024
    body = (bytes(byte for byte in range(256) if byte != 10) * 5000)[:MAX_BODY]
    subscribe_and_leave(topic, "--name", "archive")
    run("publish", topic, "--lines", input=body + b"x", code=1)
    run("publish", topic, "--lines", input=body * 3, code=1)
    run("publish", topic, "--lines", input=(body + b"\n") * 64, code=5)
    assert bodies(run("listen", topic, "--name", "archive", "-n", "63")) == [body] * 63
    assert used_bytes() == 0


def many_listeners_share_the_bus():
    serve()
    listeners = [listen("job.*", "-n", "400") for _ in range(100)]
    workers = [listen("job.*", "--group", "workers", "-n", "100") for _ in range(4)]
    publishers = [start("publish", f"job.{i}", "--lines", stdin=PIPE) for i in range(4)]
    for publisher in publishers:
        publisher.stdin.write(numbered(100))
        publisher.stdin.close()

    def ids(process):
        output, _ = process.communicate(timeout=120)
        assert process.returncode == 0
        return [int(line.split()[0]) for line in output.splitlines()]

    everything = list(range(1, 401))
    assert all(ids(listener) == everything for listener in listeners)
    shares = [ids(worker) for worker in workers]
    assert all(share == sorted(share) for share in shares)
    assert sorted(sum(shares, [])) == everything


def stuck_listeners_each_get_what_they_chose():
    serve()
    count = 20_000
    keep = listen("n", "-n", str(count))
    latest = listen("n", "--slow", "latest")
    strict = listen("n", "--slow", "disconnect")
    run("publish", "n", "--lines", input=numbered(count))  # Nobody is reading their pipes yet.

    assert bodies(keep.communicate(timeout=120)[0]) == numbered(count).split()
    before_the_cut = bodies(strict.communicate(timeout=120)[0])
    assert strict.returncode == 6 and before_the_cut == numbered(len(before_the_cut)).split()
    seen = [0]
    while seen[-1] != count:
        seen.append(int(latest.stdout.readline().split()[2]))
    assert seen == sorted(set(seen)) and len(seen) < count / 2


run_checks()
