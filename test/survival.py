#!/usr/bin/env python3
"""Moves a tree under writers that may not outlive the switch, and checks what the manager is told."""
import os
import signal
import subprocess
import sys
import tempfile
import threading

sys.dont_write_bytecode = True
from helpers import *

OTHER_DISK = "warning: the destination is on another disk"

# Saves each frame beside the tree, and then renames it in.
RENAMES_IN = frame_writer(
    'open("incoming", "w").close()', 'os.rename("incoming", f"link/{frame}.tif")', "time.sleep(0.1)"
)

# Runs until the link has been switched.
AWAITS_SWITCH = """
while not os.path.realpath("link").endswith("/new"):
    time.sleep(0.01)
"""


def expect_status(destination, writer, health):
    lines = expect(0, [PROGRAM, "status", destination]).splitlines()
    assert lines[0].startswith("moved:") and lines[1] == f"the writer (process {writer.pid}) {health}", lines


def move_to_other_disk(is_collected):
    new_lab(f"other disk {is_collected}")
    writer = start_python(RENAMES_IN, stderr=subprocess.DEVNULL)  # It dies with a traceback.
    if is_collected:
        threading.Thread(target=writer.wait, daemon=True).start()
    with tempfile.TemporaryDirectory(dir="/dev/shm") as disk:
        new = f"{disk}/new"
        command = move_command(writer, "--watch", "3s", destination=new)
        output = expect(5, command, f"the writer (process {writer.pid}) has exited since the switch")
        assert os.path.realpath("link") == os.path.realpath(new), output
        assert output.count(OTHER_DISK) == 1 and output.index(OTHER_DISK) < output.index("pass 1"), output
        expect_status(new, writer, "has exited")


new_lab("same disk")
writer = start_python(RENAMES_IN)
assert OTHER_DISK not in expect(0, move_command(writer, "--watch", "1s"))
expect_status("new", writer, "is running")
writer.send_signal(signal.SIGSTOP)
wait_until(lambda: is_stopped(writer.pid))
expect_status("new", writer, "is stopped")
assert is_stopped(writer.pid)

new_lab("child exits")
writer = start_python(f"if os.fork():\n    os.wait(); os.mkdir('collected'); time.sleep(600)\n{AWAITS_SWITCH}")
expect(0, move_command(writer, "--watch", "3s"))
assert os.path.exists("collected")

new_lab("last write")
writer = start_python(f"{AWAITS_SWITCH}\nopen('old/last.tif', 'w').close()")
output = expect(5, move_command(writer, "--watch", "3s"), "has exited since the switch")
assert "changed in the old tree: last.tif" in output and is_switched(), output

if os.access("/dev/shm", os.W_OK) and os.stat("/dev/shm").st_dev != os.stat(".").st_dev:
    move_to_other_disk(is_collected=False)
    move_to_other_disk(is_collected=True)
