#!/usr/bin/env python3
"""Gives the commands odd bytes as topics and names, which have to come back or be refused."""
import random
import subprocess

from harness import PROGRAM, Connection, listen, queues, run, run_checks, serve, subscribe_and_leave


def an_argument_that_is_not_utf8_is_refused():
    serve()
    run("publish", b"file.caf\xe9", "x", code=2)
    run("listen", b"caf\xe9.*", "-n", "0", code=2)
    run("listen", "x", "--name", b"n\xff", "-n", "0", code=2)
    run("listen", "x", "--group", b"n\xff", "-n", "0", code=2)
    run("forget", b"n\xff", code=2)
    assert run("status").endswith(b" last_id=0\n")

    listener = listen("**", "-n", "1")
    run("publish", "file.café".encode(), b"caf\xe9")
    assert listener.stdout.read() == "1 file.café".encode() + b" caf\xe9\n"


def a_private_use_character_is_left_alone():
    serve()
    listener = listen("**", "-n", "1")
    run("publish", b"a\xf4\x8f\xbb\xbf", "x")
    assert listener.stdout.read() == b"1 a\xf4\x8f\xbb\xbf x\n"

    assert Connection().ask_last(b"SUB match=x name=n\xf4\x8f\xbb\xbf\nBYE\n") == b"OK\nOK\n"
    assert b" name=n\xf4\x8f\xbb\xbf " in run("status")
    run("forget", b"n\xf4\x8f\xbb\xbf")
    assert queues() == []


def _draw_word(rng, max_size):
    """Returns bytes that may not be UTF-8, and may be just within a limit or just over it."""

    def piece():
        if rng.random() < 0.15:
            stray = bytes([rng.randrange(0x80, 0x100)])
            return rng.choice([stray, b"\xc0\xaf", b"\xed\xa0\x80", b"\xf4\x8f\xbb"])
        anything, last = rng.randrange(0xE000, 0x110000), rng.randrange(0x10FE00, 0x10FF01)
        odd = rng.choice("a=é\x85\xa0\u2028\ufffd")
        return rng.choice([chr(anything), chr(last), odd]).encode()

    word = b"".join(piece() for _ in range(rng.randrange(1, 4)))
    return word.rjust(rng.choice([0, 0, max_size, max_size, max_size + 1]), b"w")


def _is_refused(word, max_size, *commands):
    """Checks that each command refuses a bad word, and names the argument."""
    is_utf8 = word.decode(errors="ignore").encode() == word
    if is_utf8 and len(word) <= max_size:
        return False
    for argument, *command in commands:
        result = subprocess.run([PROGRAM, *command], capture_output=True, timeout=120)
        complaint = argument + (b": has to be" if is_utf8 else b": isn't UTF-8")
        assert result.returncode == 2 and complaint in result.stderr, result
    return True


def a_topic_or_a_name_comes_back_as_given_or_is_refused():
    serve()
    rng = random.Random(1)
    for _ in range(200):
        topic, name = _draw_word(rng, 1024), _draw_word(rng, 255)
        owner = rng.choice([b"--name", b"--group"])
        if _is_refused(
            topic,
            1024,
            [b"TOPIC", "publish", topic],
            [b"PATTERNS", "listen", "w", topic, "-n", "0"],
        ):
            topic = b"w"
        if _is_refused(
            name,
            255,
            [b"NAME", "forget", name],
            [owner, "listen", "w", owner, name, "-n", "0"],
        ):
            name = b"ann"

        body = _draw_word(rng, 0)
        subscribe_and_leave(topic, owner, name)
        [_, queue] = run("status").splitlines()
        assert queue.endswith(b" %s=%s slow=keep match=%s" % (owner[2:], name, topic)), queue
        run("publish", topic, body)
        assert run("listen", topic, owner, name, "-n", "1").split()[1:] == [topic, body]
        run("forget", name)


run_checks()
