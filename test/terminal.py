#!/usr/bin/env python3
"""Moves a tree under a writer that was started from an interactive shell, and reads the keyboard."""
import atexit
import contextlib
import os
import pty
import signal
import subprocess
import sys

sys.dont_write_bytecode = True
from helpers import *

WRITER = b"""
import os, sys, threading, time
threading.Thread(target=sys.stdin.readline).start()  # "Press Enter to stop"
os.symlink(str(os.getpid()), "pid")
for frame in range(6000):
    open(f"link/{frame}", "w").close()
    time.sleep(0.02)
os._exit(0)
"""


class Terminal:
    """An interactive shell, and the writer that a line typed into it starts."""

    def __init__(self, line):
        write("writer.py", WRITER)
        self.shell, self.keyboard = pty.fork()
        if self.shell == 0:
            os.execvpe("bash", ["bash", "--norc", "-i"], {**os.environ, "HISTFILE": ""})
        self.started = [self.shell]
        atexit.register(self.close)
        self.type(line.replace("WRITER", f"{sys.executable} writer.py") + "\n")
        wait_until(lambda: os.path.islink("pid"))
        self.pid = int(os.readlink("pid"))
        self.started.append(self.pid)

    def type(self, keys):
        os.write(self.keyboard, keys.encode())

    def close(self):
        while self.started:
            with contextlib.suppress(ProcessLookupError):
                os.kill(self.started.pop(), signal.SIGKILL)


def expect_more_frames():
    count = len(os.listdir("link"))
    wait_until(lambda: len(os.listdir("link")) > count + 5, 10)


def is_warned(output):
    before_copy = output[: output.index("pass 1")]
    return any(line.startswith("warning:") and "Ctrl-Z" in line for line in before_copy.splitlines())


# However it was started, the microscope is still taking frames after a move.
for number, (line, code) in enumerate(
    [
        ("WRITER", 3),
        ("sh -c 'exec WRITER'", 3),
        ("bash --norc -i\nWRITER", 3),
        ("WRITER < /dev/null &", 0),
        ("sh -c 'WRITER; true'", 0),  # The shell only watches the wrapper, which isn't frozen.
        ("exec WRITER", 0),
    ]
):
    new_lab(f"lab{number}")
    writer = Terminal(line)
    output = expect(code, move_command(writer, "--patience", "0s" if code else "1m"), "foreground" if code else "")
    assert is_warned(output) == (code == 3), (line, output)
    assert code == 0 or "woke the writer" not in output, (line, output)
    expect_more_frames()
    assert is_switched() == (code == 0), line
    writer.close()

# The way out that the message gives.
new_lab("sent to the background")
writer = Terminal("WRITER < /dev/null")
expect(3, move_command(writer, "--patience", "0s"), "Ctrl-Z")
writer.type("\x1a")
wait_until(lambda: is_stopped(writer.pid))
writer.type("bg\n")
expect_more_frames()
expect(0, move_command(writer))
expect_more_frames()

# A move that's waiting takes that way out too.
new_lab("sent there during the move")
writer = Terminal("WRITER < /dev/null")
migrator = start(move_command(writer, "--patience", "1m"), stdout=subprocess.PIPE)
assert any(line.startswith("waiting: the writer is in the foreground") for line in migrator.stdout)
writer.type("\x1a")
wait_until(lambda: is_stopped(writer.pid))
writer.type("bg\n")
assert migrator.wait(timeout=120) == 0 and is_switched()
expect_more_frames()
