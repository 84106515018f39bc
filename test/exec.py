#!/usr/bin/env python3
"""Runs `listen --exec` with a real shell, for what a fake one can't show."""
import itertools
import os
import random
import resource
import signal
import socket
import subprocess
from pathlib import Path
from subprocess import PIPE

from harness import MAX_BODY, PROGRAM, listen, queues, run, run_checks, serve, start
from harness import subscribe_and_leave, used_bytes, within_a_second


def _work(command, *options, **settings):
    arguments = [PROGRAM, "listen", "**", "--name", "w", "--exec", command, *options]
    return subprocess.run(arguments, capture_output=True, timeout=60, **settings)


def _enqueue(*messages):
    """Subscribes w, and publishes these for it."""
    subscribe_and_leave("**", "--name", "w")
    run("publish", "j", "--lines", input=b"".join(message + b"\n" for message in messages))


def _limit(what, most):
    return lambda: resource.setrlimit(what, (most, most))


def _is_running(pid):
    try:
        return Path(f"/proc/{pid}/stat").read_text().rpartition(") ")[2][0] not in "ZX"
    except (FileNotFoundError, ProcessLookupError):
        return False


def a_message_is_input_and_never_code():
    serve()
    subscribe_and_leave("job.*", "--name", "w")
    run("publish", "job.a", "one")
    run("publish", "job.b", "$(touch x); two")
    result = _work('echo "$BUS_NUMBER $BUS_TOPIC $BUS_TRY $(cat)"', "-n", "2")
    assert result.stdout == b"1 job.a 1 one\n2 job.b 1 $(touch x); two\n", result
    assert result.returncode == 0 and result.stderr == b"" and not os.path.exists("x")


def the_largest_message_may_be_read_or_not():
    serve()
    body = (bytes(byte for byte in range(256) if byte != 10) * 5000)[:MAX_BODY]
    for command, output in [("true", b""), ("head -c 3", body[:3]), ("cat", body + b"\n")]:
        _enqueue(body)
        result = _work(command, "-n", "1")
        assert (result.returncode, result.stdout, result.stderr) == (0, output, b""), command
        assert used_bytes() == 0


def a_topic_and_a_command_reach_the_shell_byte_for_byte():
    serve()
    _enqueue()
    topic = b"$(touch${IFS}x).caf\xc3\xa9.\xf4\x8f\xbb\xbf".ljust(1024, b"w")
    run("publish", topic)
    result = _work(b'printf %s "$BUS_TOPIC \xe9 \xf4\x8f\xbb\xbf"', "-n", "1")
    assert result.stdout == topic + b" \xe9 \xf4\x8f\xbb\xbf", result


def a_command_gets_what_any_child_would():
    serve()
    _enqueue(b"")
    os.makedirs("folder", exist_ok=True)
    probe = """
        pwd; umask; printf '%s\n' "$COLOR"; echo error >&2
        grep '^Sig[BI]' /proc/self/status; grep -h flags /proc/self/fdinfo/[012]
    """
    settings = {"cwd": "folder", "umask": 0o002, "env": os.environb | {b"COLOR": b"r\xe9d"}}
    plain = subprocess.run(["sh", "-c", probe], input=b"", capture_output=True, **settings)
    result = _work(probe, "-n", "1", **settings)
    assert (result.stdout, result.stderr) == (plain.stdout, plain.stderr), (result, plain)

    _enqueue(b"")
    outer = os.environ | {"BUS_NUMBER": "9", "BUS_TRY": "9"}
    assert _work("echo $BUS_NUMBER $BUS_TRY", "-n", "1", env=outer).stdout == b"2 1\n"


def a_command_does_not_get_the_runtimes_variables():
    serve()
    _enqueue(b"")
    outer = os.environ | {"STET_X": "1", "OTHER": "2"}
    assert _work('echo "[$STET_X][$OTHER]"', "-n", "1", env=outer).stdout == b"[][2]\n"


def a_failing_message_is_parked_and_can_be_retried():
    daemon = serve()
    _enqueue(b"a", b"bad", b"c")
    command = "read m; echo $m $BUS_TRY; [ $m != bad ]"
    result = _work(command, "--tries", "2", "--retry-delay", "0", "-n", "3")
    assert (result.returncode, result.stdout) == (0, b"a 1\nbad 1\nbad 2\nc 1\n"), result
    daemon.kill()
    daemon.wait()

    serve()
    assert used_bytes() == 104 and run("parked", "w") == b"2 j bad\n"
    assert queues() == ["QUEUE connected=0 backlog=0 bytes=104 parked=1 name=w slow=keep match=**"]
    assert run("retry", "w") == b"2 4\n"
    result = _work("echo $BUS_NUMBER $BUS_TRY; kill -9 $$", "--tries", "1", "-n", "1")
    assert result.stdout == b"4 1\n"
    assert b"4 failed on try 1 of 1, killed by signal 9" in result.stderr
    assert run("parked", "w") == b"4 j bad\n"


def only_the_shell_is_waited_for():
    serve()
    _enqueue(b"x" * MAX_BODY)
    worker = listen("**", "--name", "w", "-n", "1", "--exec", "exec 3<&0; sleep 30 <&3 & echo $!")
    pid = int(worker.stdout.readline())
    assert worker.wait(5) == 0 and used_bytes() == 0
    assert _is_running(pid)
    os.kill(pid, 9)


def a_detached_job_gets_its_whole_message():
    serve()
    sizes = [65_535, 65_536, 100_000, MAX_BODY]
    _enqueue(*[b"x" * size for size in sizes])
    for size in sizes:
        result = _work("setsid -f wc -c", "-n", "1")
        assert (result.returncode, result.stdout) == (0, b"%d\n" % (size + 1)), (size, result)
    assert " backlog=0 " in queues()[0]


def a_job_may_read_its_message_after_the_listener_has_left():
    serve()
    _enqueue(b"x" * MAX_BODY)
    command = "exec 3<&0; (sleep 3; wc -c <&3 >count) &"
    worker = listen("**", "--name", "w", "-n", "1", "--exec", command)
    assert worker.wait(2.5) == 0 and used_bytes() == 0 and not os.path.exists("count")
    worker.stderr.read()  # This ends when the job does.
    assert Path("count").read_text() == f"{MAX_BODY + 1}\n"


# What the shell does once it has started its job, and the signal that its listener then gets.
ENDINGS = [
    ("exit 0", None),
    ("exit 1", None),
    ("trap 'exit 0' TERM; echo ready; sleep 30 & wait", signal.SIGTERM),
    ("echo ready; exec sleep 30", signal.SIGTERM),
    ("echo ready; exec sleep 30", signal.SIGKILL),
]


def _check_input(body, shell_reads, is_late, ending, kill):
    _enqueue(body)
    gate = "read -r go <&4; " if is_late else ""
    command = f"""
        exec 3<&0 4<>gate
        dd bs=1 count={shell_reads} status=none >got
        echo "$(setsid -f sh -c 'echo started; exec >>got; {gate}exec cat <&3')"
        {ending}
    """
    worker = listen("**", "--name", "w", "-n", "1", "--tries", "1", "--exec", command)
    assert worker.stdout.readline() == b"started\n"
    if kill:
        assert worker.stdout.readline() == b"ready\n"
        worker.send_signal(kill)
    assert worker.wait(5) == (-kill if kill else 0)
    if is_late:
        Path("gate").write_text("go\n")
    worker.communicate(timeout=10)  # This ends when the job does.
    assert Path("got").read_bytes() == body + b"\n"
    assert within_a_second(lambda: "connected=0" in queues()[0])
    run("forget", "w")


def whoever_reads_the_input_and_whenever_it_is_the_whole_message():
    serve()
    os.mkfifo("gate")
    rng = random.Random(1)
    for (ending, kill), is_late in itertools.product(ENDINGS, [False, True]):
        near_a_buffer = (1 << rng.randrange(12, 20)) - rng.randrange(3)
        for size in [rng.randrange(100), near_a_buffer, rng.randrange(MAX_BODY), MAX_BODY]:
            body = rng.randbytes(size).replace(b"\n", b" ")
            shell_reads = rng.choice([0, 1, 5000])
            try:
                _check_input(body, shell_reads, is_late, ending, kill)
            except Exception as failure:
                raise AssertionError(size, shell_reads, is_late, ending, kill) from failure


def an_input_is_private_and_leaves_nothing_behind():
    serve()
    _enqueue(*[b"x", b"x" * MAX_BODY] * 40)
    folder = os.environ["BUS_DIR"]
    before = os.listdir(folder)
    command = "stat -L -c '%F %a %h' /dev/stdin; ls /proc/$$/fd"
    result = _work(command, "-n", "80", preexec_fn=_limit(resource.RLIMIT_NOFILE, 32))
    assert result.stdout == b"fifo 600 1\n0\n1\n2\nregular file 600 0\n0\n1\n2\n" * 40, result
    assert os.listdir(folder) == before


def a_message_stays_if_only_part_of_it_can_be_kept():
    serve()
    _enqueue(b"short", b"x" * MAX_BODY)
    result = _work("wc -c", "-n", "2", preexec_fn=_limit(resource.RLIMIT_FSIZE, MAX_BODY))
    assert (result.returncode, result.stdout) == (1, b"6\n"), result
    assert b"can't start sh: there's nowhere to keep its input" in result.stderr, result
    assert " backlog=1 " in queues()[0] and "parked" not in queues()[0]


def without_a_shell_the_message_stays():
    serve()
    _enqueue(b"one")
    result = _work("true", "-n", "1", env=os.environ | {"PATH": "/nowhere"})
    assert result.returncode == 1 and b"can't start sh" in result.stderr, result
    assert queues()[0].startswith("QUEUE connected=0 backlog=1 bytes=104 name=w ")


# Each prints the id of a sleep that ignores SIGTERM. Only the first one's shell ignores it too.
STUBBORN = [
    'trap "" TERM; sleep 30 & echo $!; wait',
    """sh -c 'trap "" TERM; echo $$; exec sleep 30'; :""",
]


def a_member_hands_its_message_on_only_once_its_command_has_gone():
    serve()
    for number, command in enumerate(STUBBORN, 1):
        first = listen("j", "--group", "g", "--tries", "1", "--exec", command)
        run("publish", "j")
        pid = int(first.stdout.readline())
        probe = f"echo $BUS_NUMBER $BUS_TRY; [ ! -e /proc/{pid} ]"
        second = listen("j", "--group", "g", "--adopt", "-n", "1", "--exec", probe)
        first.terminate()
        assert first.wait(1) == -signal.SIGTERM and not _is_running(pid)
        assert second.communicate(timeout=5) == (b"%d 1\n" % number, b"")
        assert first.stderr.read() == b"" and used_bytes() == 0


def however_a_worker_is_stopped_its_command_goes_and_its_message_stays():
    daemon = serve()
    _enqueue(b"x" * MAX_BODY)
    for how, code in [("INT", -2), ("HUP", -1), ("reader", 141), ("daemon", 1)]:
        worker = listen("**", "--name", "w", "--tries", "1", "--exec", STUBBORN[0])
        pid = int(worker.stdout.readline())
        if how == "reader":
            worker.stdout.close()
        elif how == "daemon":
            daemon.kill()
        else:
            worker.send_signal(signal.Signals["SIG" + how])
        assert worker.wait(1) == code and within_a_second(lambda: not _is_running(pid)), how
        assert b"failed" not in worker.stderr.read(), how

    daemon.wait()
    serve()
    assert " backlog=1 " in queues()[0] and "parked" not in queues()[0]


def a_command_may_finish_while_it_is_being_stopped():
    serve()
    _enqueue(b"x" * MAX_BODY, b"next")
    command = "trap 'wc -c; exit 0' TERM; sleep 30 & echo ready; wait"
    worker = listen("**", "--name", "w", "--prefetch", "2", "--exec", command)
    assert worker.stdout.readline() == b"ready\n"
    worker.terminate()
    assert worker.communicate(timeout=5) == (b"%d\n" % (MAX_BODY + 1), b"")
    assert worker.returncode == -signal.SIGTERM and used_bytes() == 105


def what_the_shell_runs_has_time_to_clean_up():
    serve()
    _enqueue(b"")
    command = """(trap 'sleep 0.05; echo clean; exit' TERM; sleep 30 & echo ready; wait); :"""
    worker = listen("**", "--name", "w", "--exec", command)
    assert worker.stdout.readline() == b"ready\n"
    worker.terminate()
    assert worker.communicate(timeout=5)[0] == b"clean\n"


def what_has_left_the_group_is_spared_and_does_not_hold_the_name():
    serve()
    _enqueue(b"")
    worker = listen("**", "--name", "w", "--exec", "setsid sh -c 'echo $$; exec sleep 30' & wait")
    pid = int(worker.stdout.readline())
    worker.stdout.close()
    assert worker.wait(1) == 141 and _is_running(pid)
    os.kill(pid, 9)


def a_command_that_dies_with_its_reader_has_not_failed():
    serve()
    _enqueue(b"")
    for _ in range(30):
        worker = listen("**", "--name", "w", "--tries", "1", "--exec", "echo $$; exec yes")
        pid = int(worker.stdout.readline())
        worker.send_signal(signal.SIGSTOP)  # It finds out about both at once.
        worker.stdout.close()
        assert within_a_second(lambda: not _is_running(pid))
        worker.send_signal(signal.SIGCONT)
        assert worker.wait(1) == 141 and worker.stderr.read() == b""
    assert "parked" not in queues()[0]


def a_killed_worker_takes_its_shell_along():
    serve()
    _enqueue(b"")
    worker = listen("**", "--name", "w", "--exec", 'trap "" TERM HUP; echo $$; exec sleep 30')
    pid = int(worker.stdout.readline())
    worker.kill()
    assert within_a_second(lambda: not _is_running(pid))
    assert within_a_second(lambda: queues()[0].startswith("QUEUE connected=0 backlog=1 "))


def a_worker_asks_for_one_and_starts_nothing_once_it_is_cut_off():
    for ending, code in [(b"ERR too_slow \n", 6), (b"", 1)]:
        with socket.socket(socket.AF_UNIX) as daemon:
            daemon.bind(os.environ["BUS_DIR"] + "/socket")
            daemon.listen()
            # Without a shell, even trying to start one would be reported.
            no_shell = os.environ | {"PATH": "/nowhere"}
            worker = start("listen", "j", "--exec", "true", stderr=PIPE, env=no_shell)
            with daemon.accept()[0] as connection:
                connection.recv(99)
                connection.sendall(b"OK\n")
                assert connection.recv(99) == b"MORE 1\n"
                worker.send_signal(signal.SIGSTOP)
                connection.sendall(b"MSG 1 j \n" + ending)
            worker.send_signal(signal.SIGCONT)
            assert worker.wait(1) == code and b"can't start" not in worker.stderr.read()
            os.remove(daemon.getsockname())


run_checks()
