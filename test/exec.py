#!/usr/bin/env python3
"""Runs `listen --exec` with a real shell, for what a fake one can't show."""
import os
import subprocess
from pathlib import Path

from harness import MAX_BODY, PROGRAM, listen, queues, run, run_checks, serve, used_bytes
from harness import within_a_second


def work(command, *options, **settings):
    arguments = [PROGRAM, "listen", "**", "--name", "w", "--exec", command, *options]
    return subprocess.run(arguments, capture_output=True, timeout=60, **settings)


def enqueue(*messages):
    """Subscribes w, and publishes these for it."""
    run("listen", "**", "--name", "w", "-n", "0")
    run("publish", "j", "--lines", input=b"".join(message + b"\n" for message in messages))


def is_running(pid):
    try:
        return Path(f"/proc/{pid}/stat").read_text().rpartition(") ")[2][0] not in "ZX"
    except (FileNotFoundError, ProcessLookupError):
        return False


def a_message_is_input_and_never_code():
    serve()
    run("listen", "job.*", "--name", "w", "-n", "0")
    run("publish", "job.a", "one")
    run("publish", "job.b", "$(touch x); two")
    result = work('echo "$BUS_NUMBER $BUS_TOPIC $BUS_TRY $(cat)"', "-n", "2")
    assert result.stdout == b"1 job.a 1 one\n2 job.b 1 $(touch x); two\n", result
    assert result.returncode == 0 and result.stderr == b"" and not os.path.exists("x")


def the_largest_message_may_be_read_or_not():
    serve()
    body = (bytes(byte for byte in range(256) if byte != 10) * 5000)[:MAX_BODY]
    for command, output in [("true", b""), ("head -c 3", body[:3]), ("cat", body + b"\n")]:
        enqueue(body)
        result = work(command, "-n", "1")
        assert (result.returncode, result.stdout, result.stderr) == (0, output, b""), command
        assert used_bytes() == 0


def a_topic_and_a_command_reach_the_shell_byte_for_byte():
    serve()
    enqueue()
    topic = b"$(touch${IFS}x).caf\xc3\xa9.\xf4\x8f\xbb\xbf".ljust(1024, b"w")
    run("publish", topic)
    result = work(b'printf %s "$BUS_TOPIC \xe9 \xf4\x8f\xbb\xbf"', "-n", "1")
    assert result.stdout == topic + b" \xe9 \xf4\x8f\xbb\xbf", result


def a_command_gets_what_any_child_would():
    serve()
    enqueue(b"")
    os.makedirs("folder", exist_ok=True)
    probe = """
        pwd; umask; printf '%s\n' "$COLOR"; echo error >&2
        grep '^Sig[BI]' /proc/self/status; grep -h flags /proc/self/fdinfo/[012]
    """
    settings = {"cwd": "folder", "umask": 0o002, "env": os.environb | {b"COLOR": b"r\xe9d"}}
    plain = subprocess.run(["sh", "-c", probe], input=b"", capture_output=True, **settings)
    result = work(probe, "-n", "1", **settings)
    assert (result.stdout, result.stderr) == (plain.stdout, plain.stderr), (result, plain)

    enqueue(b"")
    outer = os.environ | {"BUS_NUMBER": "9", "BUS_TRY": "9"}
    assert work("echo $BUS_NUMBER $BUS_TRY", "-n", "1", env=outer).stdout == b"2 1\n"


def a_failing_message_is_parked_and_can_be_retried():
    daemon = serve()
    enqueue(b"a", b"bad", b"c")
    command = "read m; echo $m $BUS_TRY; [ $m != bad ]"
    result = work(command, "--tries", "2", "--retry-delay", "0", "-n", "3")
    assert (result.returncode, result.stdout) == (0, b"a 1\nbad 1\nbad 2\nc 1\n"), result
    daemon.kill()
    daemon.wait()

    serve()
    assert used_bytes() == 104 and run("parked", "w") == b"2 j bad\n"
    assert queues() == ["QUEUE connected=0 backlog=0 bytes=104 parked=1 name=w slow=keep match=**"]
    assert run("retry", "w") == b"2 4\n"
    result = work("echo $BUS_NUMBER $BUS_TRY; kill -9 $$", "--tries", "1", "-n", "1")
    assert result.stdout == b"4 1\n" and b"4 failed on try 1 of 1, killed by signal 9" in result.stderr
    assert run("parked", "w") == b"4 j bad\n"


def only_the_shell_is_waited_for():
    serve()
    enqueue(b"x" * MAX_BODY)
    worker = listen("**", "--name", "w", "-n", "1", "--exec", "exec 3<&0; sleep 30 <&3 & echo $!")
    pid = int(worker.stdout.readline())
    assert worker.wait(5) == 0 and used_bytes() == 0
    assert is_running(pid)
    os.kill(pid, 9)


def without_a_shell_the_message_stays():
    serve()
    enqueue(b"one")
    result = work("true", "-n", "1", env=os.environ | {"PATH": "/nowhere"})
    assert result.returncode == 1 and b"can't start sh" in result.stderr, result
    assert queues()[0].startswith("QUEUE connected=0 backlog=1 bytes=104 name=w ")


run_checks(
    a_message_is_input_and_never_code,
    the_largest_message_may_be_read_or_not,
    a_topic_and_a_command_reach_the_shell_byte_for_byte,
    a_command_gets_what_any_child_would,
    a_failing_message_is_parked_and_can_be_retried,
    only_the_shell_is_waited_for,
    without_a_shell_the_message_stays,
)
