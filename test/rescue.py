#!/usr/bin/env python3
"""Verifies and rescues after real moves, under the pretend microscope."""
import os
import shutil
import signal
import subprocess
import sys
import time

sys.dont_write_bytecode = True
from helpers import *

VERIFY, RESCUE = [PROGRAM, "verify", "new"], [PROGRAM, "rescue", "new"]


def listed(output, word):
    return [line.removeprefix(f"{word}: ") for line in output.splitlines() if line.startswith(f"{word}: ")]


def overwrite_first_byte(path, keeps_time):
    before = os.stat(path)
    os.chmod(path, 0o644)
    with open(path, "r+b") as file:
        first = file.read(1)
        file.seek(0)
        file.write(bytes([first[0] ^ 1]))
    os.chmod(path, before.st_mode)
    if keeps_time:
        os.utime(path, ns=(before.st_atime_ns, before.st_mtime_ns))


def stacks(run):
    return sorted(name for name in os.listdir(run) if name.startswith("t") and "." not in name)


def wait_for_stacks(run, count):
    wanted = len(stacks(run)) + count
    wait_until(lambda: len(stacks(run)) >= wanted)


def move_in_mid_stack():
    """Returns a microscope, its folder's name, and a stack that was unfinished at the switch.

    It had two frames or more, so it still holds a safe file once one is damaged.
    """
    for attempt in range(20):
        new_lab(f"tidy{attempt}")
        microscope = start_microscope("--interval", "40ms")
        run = f"run-{microscope.pid}"
        wait_for_stacks(f"old/{run}", 2)
        time.sleep(0.04 * attempt)
        expect(0, move_command(microscope))
        for name in os.listdir(f"old/{run}"):
            if name.endswith(".acquiring") and len(os.listdir(f"old/{run}/{name}")) >= 2:
                return microscope, run, name.removesuffix(".acquiring")
        microscope.kill()
    raise AssertionError("no move was made in the middle of a stack")


microscope, run, stack = move_in_mid_stack()
untouched = change_times("old")
wait_for_stacks(f"new/{run}", 2)
assert expect(0, VERIFY).endswith(" safe, 0 edited, 0 late, 0 damaged, 0 missing\nThe original can be deleted.\n")

overwrite_first_byte(f"new/{run}/mosaic.raw", keeps_time=False)
assert listed(expect(0, VERIFY), "edited") == [f"{run}/mosaic.raw"]

# The new frames are likely to get the inode numbers of the deleted ones.
overwrite_first_byte(f"new/{run}/{stack}/z0.raw", keeps_time=True)
shutil.rmtree(f"new/{run}/t0000")
wait_for_stacks(f"new/{run}", 2)
frame, deleted = f"{run}/{stack}.acquiring/z0.raw", [f"{run}/t0000/z{number}.raw" for number in range(1, 10)]
output = expect(4, VERIFY, "1 edited, 0 late, 1 damaged, 9 missing")
assert listed(output, "damaged") == [frame] and listed(output, "missing") == deleted
rescued = [f"{path} -> {path}" for path in deleted] + [f"{frame} -> {run}/{stack}/z0.raw.rescued"]
output = expect(0, RESCUE)
assert listed(output, "rescued") == rescued, output
expect(0, VERIFY, "The original can be deleted.")
assert change_times("old") == untouched and not is_stopped(microscope.pid)
microscope.kill()

new_lab("remembered")
microscope = start_microscope("--habit", "remembers-real-path")
run = f"run-{microscope.pid}"
wait_for_stacks(f"old/{run}", 1)
expect(4, move_command(microscope, "--watch", "1s"), "relocate verify")
wait_for_stacks(f"old/{run}", 2)
expect(4, VERIFY, "keep the original")
stop_microscope(microscope, code=1)

last = stacks(f"old/{run}")[-1]
log, first_frame, keyframe = f"{run}/frames.csv", f"{run}/{last}/z0.raw", f"{run}/keyframes/{last}.raw"
late = listed(expect(4, VERIFY, "0 damaged, 0 missing"), "late")
assert {log, f"{run}/mosaic.raw", first_frame, keyframe} <= set(late)
rescued = dict(line.split(" -> ") for line in listed(expect(0, RESCUE), "rescued"))
assert list(rescued) == late and rescued[log] == f"{log}.rescued"
assert os.path.samefile(f"new/{first_frame}", f"new/{keyframe}")
assert describe(f"new/{run}/{last}") == describe(f"old/{run}/{last}")
assert os.stat(f"new/{run}/mosaic.raw.rescued").st_blocks <= os.stat(f"old/{run}/mosaic.raw").st_blocks
expect(0, VERIFY, "warning: the original has been written to since the switch. Check that this has stopped")
assert expect(0, RESCUE) == "nothing to rescue\n"
expect(4, [PROGRAM, "status", "new"], "frames.csv")

with open(f"old/{log}", "a") as file:
    file.write("one more\n")
assert expect(0, RESCUE) == f"rescued: {log} -> {log}.rescued-2\n"
with open(f"old/{log}", "a"):
    assert listed(expect(4, VERIFY), "late") == [log]
    assert listed(expect(4, RESCUE), "busy") == [log]

# Every first frame has a second name that comes much later, so a kill leaves some half placed.
new_lab("linked")
os.makedirs("old/run/zeroth")
for number in range(30):
    os.mkdir(f"old/run/t{number}")
    for depth in range(100):
        write(f"old/run/t{number}/z{depth}", os.urandom(2000))
    os.link(f"old/run/t{number}/z0", f"old/run/zeroth/t{number}")
expect(0, move_command(start(["sleep", "600"])))
untouched = change_times("old")
shutil.rmtree("new/run")
os.symlink(os.path.abspath("old/run"), "new/run")
expect(4, VERIFY, "the symbolic link run leads into the old tree")
expect(4, VERIFY, "0 safe, 0 edited, 0 late, 0 damaged, 3030 missing")

# Nobody reads its output, so it can't finish before it's killed.
rescuer = start(RESCUE, stdout=subprocess.PIPE, pipesize=4096)
wait_until(lambda: os.path.exists("new/run.rescued/t0/z0"))
expect(2, RESCUE, "another rescue")
rescuer.kill()
assert rescuer.wait() == -signal.SIGKILL and not os.path.exists("new/run.rescued/zeroth")
expect(0, RESCUE)
assert sorted(os.listdir("new")) == ["run", "run.rescued"] and describe("new/run.rescued") == describe("old/run")
assert change_times("old") == untouched and not os.path.exists("new.relocation/rescuing")
expect(0, VERIFY, "3030 safe")

# A writer that does nothing but rename can't make a file seem lost.
new_lab("restless")
for number in range(20):
    os.makedirs(f"old/{number}/stack")
    for depth in range(20):
        write(f"old/{number}/stack/z{depth}", os.urandom(20_000))
expect(0, move_command(start(["sleep", "600"])))
renamer = start_python("""
import itertools
names = {number: str(number) for number in range(20)}
for turn in itertools.count():
    os.rename(f"new/{names[turn % 20]}", f"new/{turn % 20}.{turn}")
    names[turn % 20] = f"{turn % 20}.{turn}"
    time.sleep(0.001)
""")
wait_until(lambda: not os.path.exists("new/19"))
for _ in range(5):
    expect(0, VERIFY, "400 safe")
    assert expect(0, RESCUE) == "nothing to rescue\n"
renamer.kill()

# Every file begins with all the bytes of an empty one, but a new frame isn't its copy.
new_lab("reused")
write("old/done")
expect(0, move_command(start(["sleep", "600"])))
os.remove("new/done")
for number in range(100):
    write(f"new/{number}", b"pixels")
expect(4, VERIFY, "missing: done")
