#!/usr/bin/env python3
"""Moves a tree that has a named pipe, which the writer feeds and a viewer reads."""
import os
import sys

sys.dont_write_bytecode = True
from helpers import *

FEEDS_PREVIEW = frame_writer(
    SAVE_FRAME, 'with open("link/preview", "w") as pipe: print(frame, file=pipe)', "time.sleep(0.1)"
)

VIEWER = """
pipe = os.open("link/preview", os.O_RDONLY)
while True:
    os.read(pipe, 4096)
    time.sleep(0.01)
"""


def pipe_warnings(output):
    return [line for line in output.splitlines() if line.startswith("warning:") and "named pipe" in line]


def expect_one_warning(output):
    warnings = pipe_warnings(output)
    assert len(warnings) == 1 and "preview" in warnings[0], output
    assert output.index(warnings[0]) < output.index("pass 1"), output


new_lab("viewed")
os.mkfifo("old/preview")
viewer, writer = start_python(VIEWER), start_python(FEEDS_PREVIEW)
expect_more_frames()
output = expect(3, move_command(writer, "--patience", "3s"))
expect_one_warning(output)
reason = output.partition("backed off: ")[2]
assert reason.startswith(f"process {viewer.pid} ") and "old/preview" in reason, output
assert not is_switched()
expect_more_frames()
viewer.kill()
writer.kill()

new_lab("idle")
os.mkfifo("old/preview")
expect_one_warning(expect(0, move_command(start(["sleep", "600"]), "--patience", "3s")))
assert is_switched() and describe("new") == describe("old")
