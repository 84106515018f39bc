#!/usr/bin/env python3
"""Ends a listener's script or closes its output, which has to free its name and lose nothing."""
import os
import pty
import random
import select
import signal
import socket
import subprocess
import tempfile
import time
from dataclasses import dataclass, replace
from subprocess import DEVNULL, PIPE

from harness import MAX_BODY, bodies, listen, numbered, queues, quiet_exit_code, run, run_checks
from harness import serve, start, started, subscribe_and_leave, used_bytes, within_a_second


def _pipe_into_head(listener):
    started.append(subprocess.Popen(["head", "-n", "1"], stdin=listener.stdout, stdout=PIPE))
    listener.stdout.close()
    return started[-1]


def a_pipeline_ends_with_its_reader():
    serve()
    listener = listen("w")
    head = _pipe_into_head(listener)
    run("publish", "w", "done")
    assert head.stdout.read() == b"1 w done\n"
    assert quiet_exit_code(listener) == 141
    assert queues() == []


def a_name_comes_free_on_a_quiet_topic():
    serve()
    listener = listen("w", "--name", "ann")
    listener.stdout.close()
    assert quiet_exit_code(listener) == 141
    run("publish", "w", "one")
    assert run("listen", "w", "--name", "ann", "-n", "1") == b"1 w one\n"


def a_killed_script_gives_up_its_name():
    serve()
    source = """
        coproc "$PROGRAM" listen w --name ann --confirm -v
        while read -r line <&"${COPROC[0]}"; do echo done >&"${COPROC[1]}"; echo "$line"; done
    """
    script = subprocess.Popen(["bash", "-c", source], stdout=PIPE, stderr=PIPE)
    started.append(script)
    assert script.stderr.readline() == b"bus: listening\n"
    run("publish", "w", "one")
    assert script.stdout.readline() == b"1 w one\n"
    script.kill()
    assert within_a_second(lambda: queues()[0].startswith("QUEUE connected=0 backlog=0 "))
    run("forget", "ann")


def a_last_confirmation_counts():
    serve()
    subscribe_and_leave("w", "--name", "ann")
    for first in range(1, 60, 2):
        run("publish", "w", "--lines", input=b"one\ntwo\n")
        listener = listen("w", "--name", "ann", "--confirm", stdin=PIPE)
        confirm_one = ["bash", "-c", "read -r; echo"]
        subprocess.run(confirm_one, stdin=listener.stdout, stdout=listener.stdin)
        listener.stdout.close()
        listener.stdin.close()
        assert quiet_exit_code(listener) in (0, 141)  # It's 0 if the second was printed in time.
        assert run("listen", "w", "--name", "ann", "-n", "1") == b"%d w two\n" % (first + 1)


def a_group_carries_on_without_a_member():
    serve()
    first, second = listen("w", "--group", "g"), listen("w", "--group", "g")
    first.stdout.close()
    assert within_a_second(lambda: queues()[0].startswith("QUEUE connected=1 "))
    run("publish", "w", "one")
    run("publish", "w", "two")
    assert [second.stdout.readline() for _ in range(2)] == [b"1 w one\n", b"2 w two\n"]


def taking_every_message_is_a_success():
    serve()
    for _ in range(30):
        listener = listen("w", "-n", "1")
        _pipe_into_head(listener)
        run("publish", "w", "done")
        assert quiet_exit_code(listener) == 0


def a_slow_reader_has_not_gone():
    serve()
    ann = listen("w", "--name", "ann")
    listen("w", "--name", "bo", stdin=DEVNULL, stdout=DEVNULL)
    time.sleep(3)
    assert [queue.split()[1] for queue in queues()] == ["connected=1"] * 2
    run("publish", "w", "one")
    assert ann.stdout.readline() == b"1 w one\n"


@dataclass
class Script:
    """What a script asks of its listener, and how it ends."""

    owner: list  # its --name or --group, if it has one
    policy: str
    has_socket: bool  # whether it reads a socket, as Node's scripts do, and not a pipe
    confirms: bool
    finished: int  # how many messages it's done with
    holds_one: bool  # whether it has read one more, without confirming it
    count: int | None  # its -n
    closes: list  # which of the listener's streams it closes, in order
    is_sudden: bool  # whether its last confirmation and its end reach the listener all at once
    kill: signal.Signals | None = None  # what it stops the listener with, if it closes nothing

    def expected_code(self):
        if self.kill:
            return -self.kill
        took_all = self.count == self.finished
        return 0 if took_all or (self.holds_one and "input" in self.closes) else 141


def _draw_script(rng):
    confirms = rng.random() < 0.7
    finished = rng.randrange(3)
    holds_one = confirms and rng.random() < 0.4
    return Script(
        owner=rng.choice([[], ["--name", "ann"], ["--group", "ann"]]),
        policy=rng.choice(["keep", "latest", "disconnect"]),
        has_socket=rng.random() < 0.3,
        confirms=confirms,
        finished=finished,
        holds_one=holds_one,
        count=rng.choice([None, None, finished + holds_one, finished + holds_one + 1]),
        closes=rng.choice([["output"], ["output", "input"], ["input", "output"]]),
        is_sudden=rng.random() < 0.5,
    )


def _draw_script_that_kills(rng):
    kill = rng.choice([signal.SIGINT, signal.SIGTERM, signal.SIGHUP])
    return replace(_draw_script(rng), count=None, closes=[], kill=kill)


def _check_departure(script):
    subscription = ["w.*", "--slow", script.policy, *script.owner]
    options = ["--confirm"] * script.confirms
    options += [] if script.count is None else ["-n", str(script.count)]
    reading, writing = [s.detach() for s in socket.socketpair()] if script.has_socket else os.pipe()
    listener = listen(*subscription, *options, stdin=PIPE, stdout=writing)
    os.close(writing)
    streams = {"input": listener.stdin, "output": open(reading, "rb")}

    messages = numbered(script.finished + script.holds_one).split()
    for index, message in enumerate(messages):
        run("publish", b"w." + message, message)
        assert bodies(streams["output"].readline()) == [message]
        if script.is_sudden and message == messages[-1]:
            listener.send_signal(signal.SIGSTOP)
        if script.confirms and index < script.finished:
            os.write(listener.stdin.fileno(), b"done\n")

    for name in script.closes:
        streams[name].close()
    if script.kill:
        listener.send_signal(script.kill)
    listener.send_signal(signal.SIGCONT)
    assert quiet_exit_code(listener) == script.expected_code()

    if script.owner:
        owed = messages[script.finished :] + [b"next"]
        run("publish", "w.next", "next")
        assert bodies(run("listen", *subscription, "-n", str(len(owed)))) == owed
        run("forget", "ann")
    assert within_a_second(lambda: queues() == [])


def however_a_script_ends_it_can_resume():
    serve()
    rng = random.Random(1)
    for draw in [_draw_script] * 200 + [_draw_script_that_kills] * 50:
        script = draw(rng)
        try:
            _check_departure(script)
        except Exception as failure:
            raise AssertionError(script) from failure


def a_script_may_go_before_it_has_subscribed():
    daemon = serve()
    daemon.send_signal(signal.SIGSTOP)
    reading, writing = socket.socketpair()
    listener = start("listen", "w", "--name", "ann", stdout=writing, stderr=PIPE)
    time.sleep(1)  # It's now waiting for the daemon's answer.
    reading.close()
    daemon.send_signal(signal.SIGCONT)
    assert quiet_exit_code(listener) == 141
    run("forget", "ann")


def a_backlog_does_not_delay_leaving():
    serve()
    count = 300  # This is more than a listener holds at once.
    subscribe_and_leave("w", "--name", "ann")
    run("publish", "w", "--lines", input=(b"x" * MAX_BODY + b"\n") * count)
    listener = listen("w", "--name", "ann")
    assert select.select([listener.stdout], [], [], 60)[0]
    time.sleep(0.5)  # It's now stuck in its first print, which is more than a pipe holds.
    listener.stdout.close()
    assert quiet_exit_code(listener) == 141
    assert queues()[0].startswith(f"QUEUE connected=0 backlog={count} ")


def other_outputs_are_not_taken_for_closed():
    serve()
    file = tempfile.TemporaryFile()
    screen, terminal = pty.openpty()
    journal, unix = socket.socketpair()
    with socket.create_server(("127.0.0.1", 0)) as server:
        tcp = socket.create_connection(server.getsockname())
        netcat, _ = server.accept()

    journal.shutdown(socket.SHUT_WR)  # These two readers have nothing to send.
    listeners = [listen("w", "-n", "1", stdout=output) for output in [file, terminal, unix, tcp]]
    netcat.shutdown(socket.SHUT_WR)
    time.sleep(1)

    run("publish", "w", "one")
    assert [quiet_exit_code(listener) for listener in listeners] == [0] * 4
    assert os.pread(file.fileno(), 99, 0) == journal.recv(99) == netcat.recv(99) == b"1 w one\n"
    assert os.read(screen, 99).rstrip() == b"1 w one"


def the_longest_patterns_do_not_delay_leaving():
    serve()
    patterns = [("*." * 31 + str(number)).ljust(1024, "w") for number in range(256)]
    for name in ["ann", "bo"]:
        subscribe_and_leave(*patterns, "--name", name)
    listener = listen("w", "--name", "cy")
    first = listen("build.**", "-n", "1")
    publisher = start("publish", "build.app.log", "--lines", stdin=PIPE)
    publisher.stdin.write(numbered(3000))
    publisher.stdin.close()
    assert first.stdout.readline() == b"1 build.app.log 1\n"

    listener.stdout.close()
    assert quiet_exit_code(listener) == 141
    run("forget", "cy")

    assert publisher.wait(120) == 0
    topic = patterns[-1].replace("*", "a")
    run("publish", topic, "x")
    assert run("listen", *patterns, "--name", "ann", "-n", "1").decode() == f"3001 {topic} x\n"


def outdated_messages_do_not_delay_leaving():
    serve()
    for size, count in [(100, 256), (60_000, 256), (500_000, 256), (MAX_BODY, 128)]:
        options = ["--name", "ann", "--slow", "latest", "--confirm", "--prefetch", str(count)]
        listener = listen("w", *options, stdin=PIPE)
        run("publish", "w", "--lines", input=(b"x" * size + b"\n") * count + b"last\n")
        assert f" backlog={count + 1} " in queues()[0]

        killed_at = time.monotonic()
        listener.kill()
        assert within_a_second(lambda: queues()[0].startswith("QUEUE connected=0 "))
        assert time.monotonic() - killed_at < 1, size  # A busy daemon holds up `status` too.
        assert used_bytes() == 105
        assert bodies(run("listen", "w", "--name", "ann", "-n", "1")) == [b"last"]


run_checks()
