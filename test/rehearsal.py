#!/usr/bin/env python3
"""Moves a tree under the pretend microscope, and under writers that would keep using the old one."""
import os
import signal
import subprocess
import sys
import tempfile
import time

sys.dont_write_bytecode = True
from helpers import *

new_lab("tidy")
microscope = start_microscope()
time.sleep(0.5)
expect(0, move_command(microscope), "switched: the writer was paused for")
left = describe("old")
time.sleep(0.5)
stop_microscope(microscope)
assert is_switched() and describe("old") == left and len(describe("new")) > len(left)

# /dev/shm is another file system, as a real destination is.
new_lab("disks")
with tempfile.TemporaryDirectory(dir="/dev/shm" if os.access("/dev/shm", os.W_OK) else ".") as disk:
    microscope = start_microscope()
    time.sleep(0.3)
    expect(0, move_command(microscope, destination=f"{disk}/new"))
    time.sleep(0.3)
    stop_microscope(microscope)

# The helper does the writing, so it has to be frozen too.
new_lab("helper")
parent = start(
    ["sh", "-c", '"$PROGRAM" microscope link --interval 2ms --frame-kib 4 --frames 100000; exit $?'],
    stdout=subprocess.PIPE,
)
helper = int(parent.stdout.readline().split()[-1])
start(["sleep", "600"], cwd="old")  # A bystander's working folder is no obstacle.
try:
    expect(0, move_command(parent))
finally:
    os.kill(helper, signal.SIGTERM)
assert parent.wait() == 0


def expect_backing_off(writer, reason, *options):
    expect(3, move_command(writer, "--patience", "0s", *options), reason)
    assert not is_switched() and not os.path.exists("new") and not is_stopped(writer.pid)
    assert not os.path.lexists("link.relocating")


new_lab("log")
microscope = start_microscope("--habit", "keeps-log-open")
expect_backing_off(microscope, "frames.csv open, and would go on using the old tree")
stop_microscope(microscope)

new_lab("holds")
write("old/stack.raw", bytes(8192))
expect_backing_off(start(["sleep", "600"], cwd="link"), "as its working folder")


def start_holder(code):
    """Returns a process that has run the code, and then sleeps."""
    return start_when_ready(f"{code}\nprint(flush=True)\ntime.sleep(600)")


for code, reason in [
    ("os.open('link', os.O_RDONLY)", "old open"),
    ("os.open('link', os.O_TMPFILE | os.O_WRONLY)", "has no name yet"),
    (
        "import ctypes; file = os.open('link/stack.raw', os.O_RDWR)\n"
        "ctypes.CDLL(None).mmap(None, 4096, 3, 1, file, 0); os.close(file)",
        "mapped into its memory",
    ),
]:
    writer = start_holder(code)
    expect_backing_off(writer, reason)
    writer.kill()
    writer.wait()

# /proc answers for a thread's id too, and htop shows those as if they were pids.
threaded = start_holder("import threading; threading.Thread(target=time.sleep, args=[600]).start()")
(thread,) = set(os.listdir(f"/proc/{threaded.pid}/task")) - {str(threaded.pid)}
expect(2, [PROGRAM, "move", "old", "other", "--link", "link", "--pid", thread], "thread")
assert not os.path.exists("other.relocation")

idle = start(["sleep", "600"])
stranger = start_holder("os.open('link/stack.raw', os.O_WRONLY)")
expect_backing_off(idle, f"process {stranger.pid}")
stranger.kill()
stranger.wait()
expect_backing_off(idle, "--max-pause has to allow", "--max-pause", "10us")

idle.send_signal(signal.SIGSTOP)
wait_until(lambda: is_stopped(idle.pid))
expect(3, move_command(idle, "--patience", "0s"), "someone else has stopped")
assert is_stopped(idle.pid)
idle.send_signal(signal.SIGCONT)

# Once the obstacles are gone, the copy that was kept needs no more work.
expect(0, move_command(idle), "pass 1: 0 B in 0 entries to copy")
assert describe("new") == describe("old")

# /proc can't show this habit, so it's reported after the switch.
new_lab("remembered")
microscope = start_microscope("--habit", "remembers-real-path")
expect(4, move_command(microscope, "--watch", "2s"), "changed in the old tree")
expect(4, [PROGRAM, "status", "new"], "frames.csv")
stop_microscope(microscope, code=1)
