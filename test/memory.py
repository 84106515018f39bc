#!/usr/bin/env python3
"""Clears large backlogs, which mustn't take memory in proportion."""
import contextlib
import os
import random
import time
from pathlib import Path
from subprocess import PIPE

from harness import MAX_BODY, Connection, queues, run, run_checks, serve, start
from harness import subscribe_and_leave, used_bytes, within_a_second

MOST_HELD = 256


def _publish(sizes):
    publisher = start("publish", "j", "--lines", stdin=PIPE)
    for size in sizes:
        publisher.stdin.write(b"x" * size + b"\n")
    publisher.stdin.close()
    assert publisher.wait(120) == 0


def _check_forget(memory, sizes):
    serve(env=os.environ | {"STET_MEMORY": memory})
    subscribe_and_leave("j", "--name", "w")
    _publish(sizes)
    run("forget", "w")
    assert used_bytes() == 0 and queues() == []


def forget_300_mb_in_256():
    _check_forget("256M", [300_000] * 1000)


def forget_a_gigabyte_in_one():
    _check_forget("1G", [1_000_000] * 1000)


# The rest try each way to delete many messages at once. Each deletes at least as many of the
# largest as a listener can hold, and has to do that in less memory than those take.


def _memory_of(daemon, figure):
    status = Path(f"/proc/{daemon.pid}/status").read_text()
    return int(status.partition(f"{figure}:")[2].split()[0]) << 10


def _check_peak(daemon):
    peak = _memory_of(daemon, "VmHWM")
    assert peak < MOST_HELD * MAX_BODY, f"{peak >> 20} MB"


def _wait_until_idle(daemon):
    """Lets it finish merging the store's files, and give back the memory that took."""
    before = None
    while before != (before := Path(f"/proc/{daemon.pid}/stat").read_text().split()[13:15]):
        time.sleep(0.5)
    assert _eventually(lambda: _memory_of(daemon, "VmRSS") < 100 << 20)


@contextlib.contextmanager
def _in_little_memory(daemon):
    _wait_until_idle(daemon)
    Path(f"/proc/{daemon.pid}/clear_refs").write_text("5")  # This resets the peak.
    yield
    _check_peak(daemon)


def _subscribe(options):
    listener = Connection()
    assert listener.ask(b"SUB match=* %s\nMORE %d\n" % (options, MOST_HELD), 1) == [b"OK"]
    return listener


def _eventually(condition):
    return any(within_a_second(condition) for _ in range(30))


def a_name_is_forgotten_whatever_the_sizes():
    rng = random.Random(1)
    runs = [[rng.randrange(1 << rng.randrange(1, 17))] * rng.randrange(3000) for _ in range(8)]
    runs.insert(rng.randrange(8), [MAX_BODY] * 2 * MOST_HELD)
    daemon = serve()
    subscribe_and_leave("j", "--name", "w")
    _publish(sum(runs, []))
    with _in_little_memory(daemon):
        run("forget", "w")
    assert used_bytes() == 0 and queues() == []


def an_unnamed_listener_leaves():
    daemon = serve()
    guest = _subscribe(b"slow=keep")
    _publish([MAX_BODY] * MOST_HELD)
    with _in_little_memory(daemon):
        guest.close()
        assert _eventually(lambda: queues() == [])
    assert used_bytes() == 0


def a_listener_settles_all_that_it_holds():
    daemon = serve()
    for first, verb in [(1, b"ACK"), (1 + MOST_HELD, b"PARK")]:  # With no name, parking discards.
        guest = _subscribe(b"slow=keep")
        _publish([MAX_BODY] * MOST_HELD)
        assert guest.ask(b"", MOST_HELD) == [b"MSG"] * MOST_HELD
        settled = b"".join(b"%s %d\n" % (verb, first + count) for count in range(MOST_HELD))
        with _in_little_memory(daemon):
            assert guest.ask(settled + b"BYE\n", 1) == [b"OK"]
        assert used_bytes() == 0


def a_listener_leaves_with_outdated_messages():
    daemon = serve()
    listener = _subscribe(b"name=w slow=latest")
    run("publish", "newest", "x")
    _publish([MAX_BODY] * (MOST_HELD - 1) + [0])
    with _in_little_memory(daemon):
        listener.close()
        assert _eventually(lambda: "connected=0" in queues()[0])
    assert used_bytes() == 208
    assert run("listen", "j", "--name", "w", "-n", "2") == b"1 newest x\n257 j \n"


def the_daemon_restarts_with_outdated_messages():
    daemon = serve()
    _members = [_subscribe(b"group=g slow=latest") for _ in range(2)]
    _publish([MAX_BODY] * 2 * MOST_HELD + [0])
    _wait_until_idle(daemon)
    daemon.kill()
    daemon.wait()
    _check_peak(serve())
    assert used_bytes() == 101


def short_messages_replace_long_ones():
    daemon = serve()
    subscribe_and_leave("*", "--name", "w", "--slow", "latest")
    publisher = Connection()
    topics = [b"%03d" % number for number in range(MOST_HELD)]
    for topic in topics:
        assert publisher.ask(b"PUB %s %s\n" % (topic, b"x" * MAX_BODY), 1) == [b"OK"]
    with _in_little_memory(daemon):
        replies = publisher.ask(b"".join(b"PUB %s\n" % topic for topic in topics), len(topics))
    assert replies == [b"OK"] * len(topics) and used_bytes() == 103 * len(topics)


def a_batch_that_replaces_long_messages_still_stops_where_storage_is_full():
    serve("--max-storage", "21M")
    subscribe_and_leave("*", "--name", "w", "--slow", "latest")
    subscribe_and_leave("*", "--name", "k")  # This keeps the replaced ones stored.
    publisher = Connection()
    topics = [b"%02d" % number for number in range(20)]
    for topic in topics:
        assert publisher.ask(b"PUB %s %s\n" % (topic, b"x" * MAX_BODY), 1) == [b"OK"]
    room = (21 << 20) - used_bytes()
    run("publish", "j", "--lines", input=b"x" * (room - 101 - 12 * 102))
    replies = publisher.ask(b"".join(b"PUB %s\n" % topic for topic in topics), 13)
    assert replies == [b"OK"] * 12 + [b"ERR"] and b" last_id=33\n" in run("status")


run_checks()
