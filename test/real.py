#!/usr/bin/env python3
"""Runs the built program, for what a simulation can't show: real sockets, signals and sizes."""
import contextlib
import os
import subprocess
import tempfile
from subprocess import PIPE

PROGRAM = os.environ["PROGRAM"]
MAX_BODY = 1 << 20
started = []


def start(*arguments, **streams):
    started.append(subprocess.Popen([PROGRAM, *arguments], **streams))
    return started[-1]


def run(*arguments, input=b"", code=0):
    result = subprocess.run([PROGRAM, *arguments], input=input, capture_output=True, timeout=120)
    assert result.returncode == code, (arguments, result.returncode, result.stderr)
    return result.stdout


def serve(*options):
    daemon = start("serve", *options, stdout=PIPE)
    assert daemon.stdout.readline() == b"ready\n"
    return daemon


def listen(*arguments):
    listener = start("listen", "-v", *arguments, stdout=PIPE, stderr=PIPE)
    assert listener.stderr.readline() == b"bus: listening\n"
    return listener


def numbered(count):
    return b"".join(b"%d\n" % number for number in range(1, count + 1))


def bodies(output):
    return [line.split(b" ", 2)[2] for line in output.split(b"\n")[:-1]]


def used_bytes():
    return int(run("status").split()[1].removeprefix(b"used="))


@contextlib.contextmanager
def new_bus():
    with tempfile.TemporaryDirectory() as folder:
        os.environ["BUS_DIR"] = folder
        try:
            yield
        finally:
            while started:
                process = started.pop()
                process.kill()
                process.wait()


def a_long_backlog_outlasts_a_kill():
    daemon = serve()
    run("listen", "log.*", "**", "--name", "archive", "-n", "0")
    run("publish", "log.line", "--lines", input=numbered(50_000))
    first = run("listen", "**", "--name", "archive", "-n", "12345")
    daemon.kill()
    daemon.wait()

    daemon = serve()
    rest = run("listen", "**", "--name", "archive", "-n", "37655")
    assert bodies(first + rest) == numbered(50_000).split()
    assert used_bytes() == 0
    daemon.terminate()
    assert daemon.wait(10) == 0


def the_largest_messages_fill_the_storage():
    serve("--max-storage", "64M")
    topic = "t" * 1024
    body = (bytes(byte for byte in range(256) if byte != 10) * 5000)[:MAX_BODY]
    run("listen", topic, "--name", "archive", "-n", "0")
    run("publish", topic, "--lines", input=body + b"x", code=1)
    run("publish", topic, "--lines", input=body * 3, code=1)
    run("publish", topic, "--lines", input=(body + b"\n") * 64, code=5)
    assert bodies(run("listen", topic, "--name", "archive", "-n", "63")) == [body] * 63
    assert used_bytes() == 0


def many_listeners_share_the_bus():
    serve()
    listeners = [listen("job.*", "-n", "400") for _ in range(100)]
    workers = [listen("job.*", "--group", "workers", "-n", "100") for _ in range(4)]
    publishers = [start("publish", f"job.{i}", "--lines", stdin=PIPE) for i in range(4)]
    for publisher in publishers:
        publisher.stdin.write(numbered(100))
        publisher.stdin.close()

    def ids(process):
        output, _ = process.communicate(timeout=120)
        assert process.returncode == 0
        return [int(line.split()[0]) for line in output.splitlines()]

    everything = list(range(1, 401))
    assert all(ids(listener) == everything for listener in listeners)
    shares = [ids(worker) for worker in workers]
    assert all(share == sorted(share) for share in shares)
    assert sorted(sum(shares, [])) == everything


def stuck_listeners_each_get_what_they_chose():
    serve()
    count = 20_000
    keep = listen("n", "-n", str(count))
    latest = listen("n", "--slow", "latest")
    strict = listen("n", "--slow", "disconnect")
    run("publish", "n", "--lines", input=numbered(count))  # Nobody is reading their pipes yet.

    assert bodies(keep.communicate(timeout=120)[0]) == numbered(count).split()
    before_the_cut = bodies(strict.communicate(timeout=120)[0])
    assert strict.returncode == 6 and before_the_cut == numbered(len(before_the_cut)).split()
    seen = [0]
    while seen[-1] != count:
        seen.append(int(latest.stdout.readline().split()[2]))
    assert seen == sorted(set(seen)) and len(seen) < count / 2


for check in [
    a_long_backlog_outlasts_a_kill,
    the_largest_messages_fill_the_storage,
    many_listeners_share_the_bus,
    stuck_listeners_each_get_what_they_chose,
]:
    with new_bus():
        check()
    print("ok:", check.__name__, flush=True)
