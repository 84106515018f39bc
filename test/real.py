#!/usr/bin/env python3
"""Runs the built program, for what a simulation can't show: real sockets, signals and sizes."""
import os
import pty
import random
import select
import signal
import socket
import subprocess
import tempfile
import time
from dataclasses import dataclass, replace
from subprocess import DEVNULL, PIPE

from harness import MAX_BODY, PROGRAM, Connection, bodies, listen, numbered, queues, run
from harness import run_checks, serve, start, started, subscribe_and_leave, used_bytes
from harness import within_a_second


def _quiet_exit_code(listener):
    code = listener.wait(1)
    assert listener.stderr.read() == b""
    return code


def _pipe_into_head(listener):
    started.append(subprocess.Popen(["head", "-n", "1"], stdin=listener.stdout, stdout=PIPE))
    listener.stdout.close()
    return started[-1]


def a_long_backlog_outlasts_a_kill():
    daemon = serve()
    subscribe_and_leave("log.*", "**", "--name", "archive")
    run("publish", "log.line", "--lines", input=numbered(50_000))
    first = run("listen", "**", "--name", "archive", "-n", "12345")
    daemon.kill()
    daemon.wait()

    daemon = serve()
    rest = run("listen", "**", "--name", "archive", "-n", "37655")
    assert bodies(first + rest) == numbered(50_000).split()
    assert used_bytes() == 0
    daemon.terminate()
    assert daemon.wait(10) == 0


def what_park_has_printed_outlasts_a_kill():
    daemon = serve()
    for name in ["w", "k"]:
        subscribe_and_leave("j", "--name", name)
    run("publish", "j", "--lines", input=numbered(100_000))

    # Its output doesn't fit in the pipe and the socket, so it's still at work when the daemon dies.
    parker = start("park", "w", stdout=PIPE, stderr=DEVNULL)
    printed = parker.stdout.readline()
    daemon.kill()
    daemon.wait()
    printed += parker.stdout.read()
    assert parker.wait(10) == 1

    serve()
    parked = b"".join(body + b"\n" for body in bodies(run("parked", "w")))
    assert parked.startswith(printed)
    assert parked + run("park", "w") == numbered(100_000)
    assert " backlog=0 " in queues()[0] and " backlog=100000 " in queues()[1]


def park_fails_if_the_daemon_goes_while_its_reader_pauses():
    daemon = serve()
    subscribe_and_leave("j", "--name", "w")
    run("publish", "j", "--lines", input=numbered(200_000))
    parker = start("park", "w", stdout=PIPE, stderr=PIPE)
    assert select.select([parker.stdout], [], [], 60)[0]
    time.sleep(1)
    daemon.kill()
    printed, errors = parker.communicate(timeout=60)
    assert (parker.returncode, errors) == (1, b"bus: the connection to the daemon was lost\n")
    assert printed == numbered(printed.count(b"\n")) != numbered(200_000)


def the_largest_messages_fill_the_storage():
    serve("--max-storage", "64M")
    topic = "t" * 1024
    body = (bytes(byte for byte in range(256) if byte != 10) * 5000)[:MAX_BODY]
    subscribe_and_leave(topic, "--name", "archive")
    run("publish", topic, "--lines", input=body + b"x", code=1)
    run("publish", topic, "--lines", input=body * 3, code=1)
    run("publish", topic, "--lines", input=(body + b"\n") * 64, code=5)
    assert bodies(run("listen", topic, "--name", "archive", "-n", "63")) == [body] * 63
    assert used_bytes() == 0


def many_listeners_share_the_bus():
    serve()
    listeners = [listen("job.*", "-n", "400") for _ in range(100)]
    workers = [listen("job.*", "--group", "workers", "-n", "100") for _ in range(4)]
    publishers = [start("publish", f"job.{i}", "--lines", stdin=PIPE) for i in range(4)]
    for publisher in publishers:
        publisher.stdin.write(numbered(100))
        publisher.stdin.close()

    def ids(process):
        output, _ = process.communicate(timeout=120)
        assert process.returncode == 0
        return [int(line.split()[0]) for line in output.splitlines()]

    everything = list(range(1, 401))
    assert all(ids(listener) == everything for listener in listeners)
    shares = [ids(worker) for worker in workers]
    assert all(share == sorted(share) for share in shares)
    assert sorted(sum(shares, [])) == everything


def stuck_listeners_each_get_what_they_chose():
    serve()
    count = 20_000
    keep = listen("n", "-n", str(count))
    latest = listen("n", "--slow", "latest")
    strict = listen("n", "--slow", "disconnect")
    run("publish", "n", "--lines", input=numbered(count))  # Nobody is reading their pipes yet.

    assert bodies(keep.communicate(timeout=120)[0]) == numbered(count).split()
    before_the_cut = bodies(strict.communicate(timeout=120)[0])
    assert strict.returncode == 6 and before_the_cut == numbered(len(before_the_cut)).split()
    seen = [0]
    while seen[-1] != count:
        seen.append(int(latest.stdout.readline().split()[2]))
    assert seen == sorted(set(seen)) and len(seen) < count / 2


def a_pipeline_ends_with_its_reader():
    serve()
    listener = listen("w")
    head = _pipe_into_head(listener)
    run("publish", "w", "done")
    assert head.stdout.read() == b"1 w done\n"
    assert _quiet_exit_code(listener) == 141
    assert queues() == []


def a_name_comes_free_on_a_quiet_topic():
    serve()
    listener = listen("w", "--name", "ann")
    listener.stdout.close()
    assert _quiet_exit_code(listener) == 141
    run("publish", "w", "one")
    assert run("listen", "w", "--name", "ann", "-n", "1") == b"1 w one\n"


def a_killed_script_gives_up_its_name():
    serve()
    source = """
        coproc "$PROGRAM" listen w --name ann --confirm -v
        while read -r line <&"${COPROC[0]}"; do echo done >&"${COPROC[1]}"; echo "$line"; done
    """
    script = subprocess.Popen(["bash", "-c", source], stdout=PIPE, stderr=PIPE)
    started.append(script)
    assert script.stderr.readline() == b"bus: listening\n"
    run("publish", "w", "one")
    assert script.stdout.readline() == b"1 w one\n"
    script.kill()
    assert within_a_second(lambda: queues()[0].startswith("QUEUE connected=0 backlog=0 "))
    run("forget", "ann")


def a_last_confirmation_counts():
    serve()
    subscribe_and_leave("w", "--name", "ann")
    for first in range(1, 60, 2):
        run("publish", "w", "--lines", input=b"one\ntwo\n")
        listener = listen("w", "--name", "ann", "--confirm", stdin=PIPE)
        confirm_one = ["bash", "-c", "read -r; echo"]
        subprocess.run(confirm_one, stdin=listener.stdout, stdout=listener.stdin)
        listener.stdout.close()
        listener.stdin.close()
        assert _quiet_exit_code(listener) in (0, 141)  # It's 0 if the second was printed in time.
        assert run("listen", "w", "--name", "ann", "-n", "1") == b"%d w two\n" % (first + 1)


def a_group_carries_on_without_a_member():
    serve()
    first, second = listen("w", "--group", "g"), listen("w", "--group", "g")
    first.stdout.close()
    assert within_a_second(lambda: queues()[0].startswith("QUEUE connected=1 "))
    run("publish", "w", "one")
    run("publish", "w", "two")
    assert [second.stdout.readline() for _ in range(2)] == [b"1 w one\n", b"2 w two\n"]


def taking_every_message_is_a_success():
    serve()
    for _ in range(30):
        listener = listen("w", "-n", "1")
        _pipe_into_head(listener)
        run("publish", "w", "done")
        assert _quiet_exit_code(listener) == 0


def a_slow_reader_has_not_gone():
    serve()
    ann = listen("w", "--name", "ann")
    listen("w", "--name", "bo", stdin=DEVNULL, stdout=DEVNULL)
    time.sleep(3)
    assert [queue.split()[1] for queue in queues()] == ["connected=1"] * 2
    run("publish", "w", "one")
    assert ann.stdout.readline() == b"1 w one\n"


@dataclass
class Script:
    """What a script asks of its listener, and how it ends."""

    owner: list  # its --name or --group, if it has one
    policy: str
    has_socket: bool  # whether it reads a socket, as Node's scripts do, and not a pipe
    confirms: bool
    finished: int  # how many messages it's done with
    holds_one: bool  # whether it has read one more, without confirming it
    count: int | None  # its -n
    closes: list  # which of the listener's streams it closes, in order
    is_sudden: bool  # whether its last confirmation and its end reach the listener all at once
    kill: signal.Signals | None = None  # what it stops the listener with, if it closes nothing

    def expected_code(self):
        if self.kill:
            return -self.kill
        took_all = self.count == self.finished
        return 0 if took_all or (self.holds_one and "input" in self.closes) else 141


def _draw_script(rng):
    confirms = rng.random() < 0.7
    finished = rng.randrange(3)
    holds_one = confirms and rng.random() < 0.4
    return Script(
        owner=rng.choice([[], ["--name", "ann"], ["--group", "ann"]]),
        policy=rng.choice(["keep", "latest", "disconnect"]),
        has_socket=rng.random() < 0.3,
        confirms=confirms,
        finished=finished,
        holds_one=holds_one,
        count=rng.choice([None, None, finished + holds_one, finished + holds_one + 1]),
        closes=rng.choice([["output"], ["output", "input"], ["input", "output"]]),
        is_sudden=rng.random() < 0.5,
    )


def _draw_script_that_kills(rng):
    kill = rng.choice([signal.SIGINT, signal.SIGTERM, signal.SIGHUP])
    return replace(_draw_script(rng), count=None, closes=[], kill=kill)


def _check_departure(script):
    subscription = ["w.*", "--slow", script.policy, *script.owner]
    options = ["--confirm"] * script.confirms
    options += [] if script.count is None else ["-n", str(script.count)]
    reading, writing = [s.detach() for s in socket.socketpair()] if script.has_socket else os.pipe()
    listener = listen(*subscription, *options, stdin=PIPE, stdout=writing)
    os.close(writing)
    streams = {"input": listener.stdin, "output": open(reading, "rb")}

    messages = numbered(script.finished + script.holds_one).split()
    for index, message in enumerate(messages):
        run("publish", b"w." + message, message)
        assert bodies(streams["output"].readline()) == [message]
        if script.is_sudden and message == messages[-1]:
            listener.send_signal(signal.SIGSTOP)
        if script.confirms and index < script.finished:
            os.write(listener.stdin.fileno(), b"done\n")

    for name in script.closes:
        streams[name].close()
    if script.kill:
        listener.send_signal(script.kill)
    listener.send_signal(signal.SIGCONT)
    assert _quiet_exit_code(listener) == script.expected_code()

    if script.owner:
        owed = messages[script.finished :] + [b"next"]
        run("publish", "w.next", "next")
        assert bodies(run("listen", *subscription, "-n", str(len(owed)))) == owed
        run("forget", "ann")
    assert within_a_second(lambda: queues() == [])


def however_a_script_ends_it_can_resume():
    serve()
    rng = random.Random(1)
    for draw in [_draw_script] * 200 + [_draw_script_that_kills] * 50:
        script = draw(rng)
        try:
            _check_departure(script)
        except Exception as failure:
            raise AssertionError(script) from failure


def a_script_may_go_before_it_has_subscribed():
    daemon = serve()
    daemon.send_signal(signal.SIGSTOP)
    reading, writing = socket.socketpair()
    listener = start("listen", "w", "--name", "ann", stdout=writing, stderr=PIPE)
    time.sleep(1)  # It's now waiting for the daemon's answer.
    reading.close()
    daemon.send_signal(signal.SIGCONT)
    assert _quiet_exit_code(listener) == 141
    run("forget", "ann")


def a_backlog_does_not_delay_leaving():
    serve()
    count = 300  # This is more than a listener holds at once.
    subscribe_and_leave("w", "--name", "ann")
    run("publish", "w", "--lines", input=(b"x" * MAX_BODY + b"\n") * count)
    listener = listen("w", "--name", "ann")
    assert select.select([listener.stdout], [], [], 60)[0]
    time.sleep(0.5)  # It's now stuck in its first print, which is more than a pipe holds.
    listener.stdout.close()
    assert _quiet_exit_code(listener) == 141
    assert queues()[0].startswith(f"QUEUE connected=0 backlog={count} ")


def other_outputs_are_not_taken_for_closed():
    serve()
    file = tempfile.TemporaryFile()
    screen, terminal = pty.openpty()
    journal, unix = socket.socketpair()
    with socket.create_server(("127.0.0.1", 0)) as server:
        tcp = socket.create_connection(server.getsockname())
        netcat, _ = server.accept()

    journal.shutdown(socket.SHUT_WR)  # These two readers have nothing to send.
    listeners = [listen("w", "-n", "1", stdout=output) for output in [file, terminal, unix, tcp]]
    netcat.shutdown(socket.SHUT_WR)
    time.sleep(1)

    run("publish", "w", "one")
    assert [_quiet_exit_code(listener) for listener in listeners] == [0] * 4
    assert os.pread(file.fileno(), 99, 0) == journal.recv(99) == netcat.recv(99) == b"1 w one\n"
    assert os.read(screen, 99).rstrip() == b"1 w one"


def a_confirmation_counts_before_a_signal():
    serve()
    for _ in range(20):
        listener = listen("w", "--name", "ann", "--confirm", stdin=PIPE)
        run("publish", "w", "job")
        listener.stdout.readline()
        os.write(listener.stdin.fileno(), b"done\n")
        listener.terminate()
        assert _quiet_exit_code(listener) == -signal.SIGTERM
        assert used_bytes() == 0


def _check_stop_behind_a_full_pipe(messages, *options):
    subscribe_and_leave("w", *options)
    run("publish", "w", "--lines", input=b"\n".join(messages) + b"\n")
    listener = listen("w", *options)
    assert select.select([listener.stdout], [], [], 60)[0]
    time.sleep(0.3)  # It's now stuck in a print.
    listener.terminate()
    assert listener.wait(10) == -signal.SIGTERM

    output, errors = listener.communicate()
    assert output.endswith(b"\n") and errors == b"", (output[-40:], errors)
    rest = run("listen", "w", *options, "-n", str(len(messages) - len(bodies(output))))
    assert bodies(output + rest) == messages
    assert used_bytes() == 0


def a_signal_leaves_a_slow_reader_whole_lines():
    serve()
    _check_stop_behind_a_full_pipe([b"%100d" % number for number in range(3000)], "--name", "ann")


def whatever_fills_the_pipe_the_next_run_carries_on():
    serve()
    rng = random.Random(1)
    for _ in range(12):
        longest = rng.choice([100, 700, 4000])  # A pipe may take just part of a line over 4 KiB.
        sizes = [rng.randrange(longest) for _ in range(400_000 // longest)]
        messages = [(b"%d" % number).ljust(size, b"x") for number, size in enumerate(sizes)]
        owner, prefetch = rng.choice(["--name", "--group"]), rng.choice(["1", "30", "256"])
        _check_stop_behind_a_full_pipe(messages, owner, "ann", "--prefetch", prefetch)


def an_argument_that_is_not_utf8_is_refused():
    serve()
    run("publish", b"file.caf\xe9", "x", code=2)
    run("listen", b"caf\xe9.*", "-n", "0", code=2)
    run("listen", "x", "--name", b"n\xff", "-n", "0", code=2)
    run("listen", "x", "--group", b"n\xff", "-n", "0", code=2)
    run("forget", b"n\xff", code=2)
    assert run("status").endswith(b" last_id=0\n")

    listener = listen("**", "-n", "1")
    run("publish", "file.café".encode(), b"caf\xe9")
    assert listener.stdout.read() == "1 file.café".encode() + b" caf\xe9\n"


def a_private_use_character_is_left_alone():
    serve()
    listener = listen("**", "-n", "1")
    run("publish", b"a\xf4\x8f\xbb\xbf", "x")
    assert listener.stdout.read() == b"1 a\xf4\x8f\xbb\xbf x\n"

    assert Connection().ask_last(b"SUB match=x name=n\xf4\x8f\xbb\xbf\nBYE\n") == b"OK\nOK\n"
    assert b" name=n\xf4\x8f\xbb\xbf " in run("status")
    run("forget", b"n\xf4\x8f\xbb\xbf")
    assert queues() == []


def _draw_word(rng, max_size):
    """Returns bytes that may not be UTF-8, and may be just within a limit or just over it."""

    def piece():
        if rng.random() < 0.15:
            stray = bytes([rng.randrange(0x80, 0x100)])
            return rng.choice([stray, b"\xc0\xaf", b"\xed\xa0\x80", b"\xf4\x8f\xbb"])
        anything, last = rng.randrange(0xE000, 0x110000), rng.randrange(0x10FE00, 0x10FF01)
        odd = rng.choice("a=é\x85\xa0\u2028\ufffd")
        return rng.choice([chr(anything), chr(last), odd]).encode()

    word = b"".join(piece() for _ in range(rng.randrange(1, 4)))
    return word.rjust(rng.choice([0, 0, max_size, max_size, max_size + 1]), b"w")


def _is_refused(word, max_size, *commands):
    """Checks that each command refuses a bad word, and names the argument."""
    is_utf8 = word.decode(errors="ignore").encode() == word
    if is_utf8 and len(word) <= max_size:
        return False
    for argument, *command in commands:
        result = subprocess.run([PROGRAM, *command], capture_output=True, timeout=120)
        complaint = argument + (b": has to be" if is_utf8 else b": isn't UTF-8")
        assert result.returncode == 2 and complaint in result.stderr, result
    return True


def a_topic_or_a_name_comes_back_as_given_or_is_refused():
    serve()
    rng = random.Random(1)
    for _ in range(200):
        topic, name = _draw_word(rng, 1024), _draw_word(rng, 255)
        owner = rng.choice([b"--name", b"--group"])
        if _is_refused(
            topic,
            1024,
            [b"TOPIC", "publish", topic],
            [b"PATTERNS", "listen", "w", topic, "-n", "0"],
        ):
            topic = b"w"
        if _is_refused(
            name,
            255,
            [b"NAME", "forget", name],
            [owner, "listen", "w", owner, name, "-n", "0"],
        ):
            name = b"ann"

        body = _draw_word(rng, 0)
        subscribe_and_leave(topic, owner, name)
        [_, queue] = run("status").splitlines()
        assert queue.endswith(b" %s=%s slow=keep match=%s" % (owner[2:], name, topic)), queue
        run("publish", topic, body)
        assert run("listen", topic, owner, name, "-n", "1").split()[1:] == [topic, body]
        run("forget", name)


def the_longest_patterns_do_not_delay_leaving():
    serve()
    patterns = [("*." * 31 + str(number)).ljust(1024, "w") for number in range(256)]
    for name in ["ann", "bo"]:
        subscribe_and_leave(*patterns, "--name", name)
    listener = listen("w", "--name", "cy")
    first = listen("build.**", "-n", "1")
    publisher = start("publish", "build.app.log", "--lines", stdin=PIPE)
    publisher.stdin.write(numbered(3000))
    publisher.stdin.close()
    assert first.stdout.readline() == b"1 build.app.log 1\n"

    listener.stdout.close()
    assert _quiet_exit_code(listener) == 141
    run("forget", "cy")

    assert publisher.wait(120) == 0
    topic = patterns[-1].replace("*", "a")
    run("publish", topic, "x")
    assert run("listen", *patterns, "--name", "ann", "-n", "1").decode() == f"3001 {topic} x\n"


def outdated_messages_do_not_delay_leaving():
    serve()
    for size, count in [(100, 256), (60_000, 256), (500_000, 256), (MAX_BODY, 128)]:
        options = ["--name", "ann", "--slow", "latest", "--confirm", "--prefetch", str(count)]
        listener = listen("w", *options, stdin=PIPE)
        run("publish", "w", "--lines", input=(b"x" * size + b"\n") * count + b"last\n")
        assert f" backlog={count + 1} " in queues()[0]

        killed_at = time.monotonic()
        listener.kill()
        assert within_a_second(lambda: queues()[0].startswith("QUEUE connected=0 "))
        assert time.monotonic() - killed_at < 1, size  # A busy daemon holds up `status` too.
        assert used_bytes() == 105
        assert bodies(run("listen", "w", "--name", "ann", "-n", "1")) == [b"last"]


run_checks()
