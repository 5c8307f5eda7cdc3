#!/usr/bin/env python3
"""Moves a tree under a writer that was started from an interactive shell, and reads the keyboard."""
import subprocess
import sys

sys.dont_write_bytecode = True
from helpers import *

# Its second thread is a "Press Enter to stop".
WRITER = frame_writer(
    SAVE_FRAME,
    "time.sleep(0.02)",
    setup="import threading; threading.Thread(target=sys.stdin.readline).start()",
    ending="os._exit(0)",
)


def is_warned(output):
    before_copy = output[: output.index("pass 1")]
    return any(line.startswith("warning:") and "Ctrl-Z" in line for line in before_copy.splitlines())


# However it was started, the microscope is still taking frames after a move.
for number, (line, code) in enumerate(
    [
        ("WRITER", 3),
        ("sh -c 'exec WRITER'", 3),
        ("bash --norc -i\nWRITER", 3),
        ("WRITER < /dev/null &", 0),
        ("sh -c 'WRITER; true'", 0),  # The shell only watches the wrapper, which isn't frozen.
        ("exec WRITER", 0),
    ]
):
    new_lab(f"lab{number}")
    writer = Terminal(line, WRITER)
    output = expect(code, move_command(writer, "--patience", "0s" if code else "1m"), "foreground" if code else "")
    assert is_warned(output) == (code == 3), (line, output)
    assert code == 0 or "woke the writer" not in output, (line, output)
    expect_more_frames()
    assert is_switched() == (code == 0), line
    writer.close()

# The way out that the message gives.
new_lab("sent to the background")
writer = Terminal("WRITER < /dev/null", WRITER)
expect(3, move_command(writer, "--patience", "0s"), "Ctrl-Z")
writer.type("\x1a")
wait_until(lambda: is_stopped(writer.pid))
writer.type("bg\n")
expect_more_frames()
expect(0, move_command(writer))
expect_more_frames()

# A move that's waiting takes that way out too.
new_lab("sent there during the move")
writer = Terminal("WRITER < /dev/null", WRITER)
migrator = start(move_command(writer, "--patience", "1m"), stdout=subprocess.PIPE)
assert any(line.startswith("waiting: the writer is in the foreground") for line in migrator.stdout)
writer.type("\x1a")
wait_until(lambda: is_stopped(writer.pid))
writer.type("bg\n")
assert migrator.wait(timeout=120) == 0 and is_switched()
expect_more_frames()
