"""Helpers for the scripts that run the built program."""
import ast
import contextlib
import os
import signal
import socket
import subprocess
import sys
import tempfile
import time
from pathlib import Path
from subprocess import PIPE

PROGRAM = os.environ["PROGRAM"]
MAX_BODY = 1 << 20
started = []

# If these are ignored, as under nohup or a shell's &, the listeners would ignore them too.
for inherited in [signal.SIGINT, signal.SIGHUP]:
    signal.signal(inherited, signal.default_int_handler)


def start(*arguments, **streams):
    started.append(subprocess.Popen([PROGRAM, *arguments], **streams))
    return started[-1]


def run(*arguments, input=b"", code=0):
    result = subprocess.run([PROGRAM, *arguments], input=input, capture_output=True, timeout=120)
    assert result.returncode == code, (arguments, result.returncode, result.stderr)
    return result.stdout


def serve(*options, env=None):
    daemon = start("serve", *options, stdout=PIPE, env=env)
    assert daemon.stdout.readline() == b"ready\n"
    return daemon


def listen(*arguments, stdin=None, stdout=PIPE):
    listener = start("listen", "-v", *arguments, stdin=stdin, stdout=stdout, stderr=PIPE)
    assert listener.stderr.readline() == b"bus: listening\n"
    return listener


def subscribe_and_leave(*arguments):
    run("listen", *arguments, "-n", "0")


class Connection:
    """A client that speaks the protocol itself."""

    def __init__(self):
        self.socket = socket.socket(socket.AF_UNIX)
        self.socket.settimeout(120)
        self.socket.connect(os.environ["BUS_DIR"] + "/socket")
        self.lines = self.socket.makefile("rb")

    def send(self, requests):
        self.socket.sendall(requests)

    def ask(self, requests, count):
        """Returns the first word of each of the next `count` lines."""
        self.send(requests)
        return [self.lines.readline()[:9].split()[0] for _ in range(count)]

    def ask_last(self, requests):
        """Returns all that the daemon says until it closes the connection."""
        self.send(requests)
        replies = self.lines.read()
        self.close()
        return replies

    def close(self):
        self.lines.close()
        self.socket.close()


def numbered(count):
    return b"".join(b"%d\n" % number for number in range(1, count + 1))


def bodies(output):
    return [line.split(b" ", 2)[2] for line in output.split(b"\n")[:-1]]


def used_bytes():
    return int(run("status").split()[1].removeprefix(b"used="))


def queues():
    return run("status").decode().splitlines()[1:]


def quiet_exit_code(listener):
    code = listener.wait(1)
    assert listener.stderr.read() == b""
    return code


def within_a_second(condition):
    deadline = time.monotonic() + 1
    while not condition():
        if time.monotonic() > deadline:
            return False
        time.sleep(0.01)
    return True


@contextlib.contextmanager
def new_bus():
    with tempfile.TemporaryDirectory() as folder:
        os.environ["BUS_DIR"] = folder
        try:
            yield
        finally:
            while started:
                process = started.pop()
                process.kill()
                process.wait()


def run_checks():
    """Runs each of the script's functions on a new bus, but for the helpers, which begin with _.

    The names come from its source, so that one that's defined too late, or twice, is an error.
    """
    script = sys.modules["__main__"]
    source = ast.parse(Path(script.__file__).read_bytes())
    names = [node.name for node in source.body if isinstance(node, ast.FunctionDef)]
    assert len(set(names)) == len(names), "two functions have the same name"
    for name in names:
        if not name.startswith("_"):
            with new_bus():
                getattr(script, name)()
            print("ok:", name, flush=True)
