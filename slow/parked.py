#!/usr/bin/env python3
"""Parks the most and the largest messages. Run it with the built program's path in PROGRAM."""
import contextlib
import sys
import time
from pathlib import Path

sys.path.insert(0, str(Path(__file__).parent.parent / "test"))
from harness import MAX_BODY, Connection, bodies, numbered, queues, run, run_checks, serve
from harness import subscribe_and_leave, used_bytes


@contextlib.contextmanager
def _timed(what, limit):
    began = time.monotonic()
    yield
    seconds = time.monotonic() - began
    print(f"{what}: {seconds:.2f} s", flush=True)
    assert seconds < limit


def _park_as_a_listener(count):
    listener = Connection()
    assert listener.ask(b"SUB name=w match=j\nMORE %d\n" % count, 1) == [b"OK"]
    for done in range(0, count, 256):
        ids = [listener.lines.readline().split(b" ", 2)[1] for _ in range(min(256, count - done))]
        listener.send(b"".join(b"PARK %s\n" % id for id in ids))
    assert listener.ask_last(b"BYE\n") == b"OK\n"


def _check_parking(text):
    count = text.count(b"\n")
    serve()
    subscribe_and_leave("j", "--name", "w")
    run("publish", "j", "--lines", input=text)
    with _timed("park", 120):
        _park_as_a_listener(count)

    run("publish", "j", "next")
    with _timed("resume behind them", 1):
        assert bodies(run("listen", "j", "--name", "w", "-n", "1")) == [b"next"]
    with _timed("list", 120):
        assert bodies(run("parked", "w")) == text.split(b"\n")[:-1]

    before = used_bytes()
    with _timed("retry", 120):
        moves = run("retry", "w")
    assert moves == b"".join(b"%d %d\n" % (id, id + count + 1) for id in range(1, count + 1))
    assert used_bytes() == before and f" backlog={count} " in queues()[0]

    with _timed("park by hand", 120):
        numbers = run("park", "w")
    assert numbers.split() == moves.split()[1::2]
    assert used_bytes() == before and " backlog=0 " in queues()[0]
    with _timed("pass over them", 120):
        assert run("park", "w") == b""

    with _timed("forget", 120):
        run("forget", "w")
    assert used_bytes() == 0


def a_million_short_messages():
    _check_parking(numbered(1_000_000))


def a_bus_that_is_full_of_the_largest():
    _check_parking((b"x" * MAX_BODY + b"\n") * 1023)


run_checks()
