#!/usr/bin/env python3
"""Moves real trees without root's powers, so that modes and owners bind as they do for any user.

Root stays the same user here, and gives up every capability for itself and all that it starts.
"""
import ctypes
import os
import struct
import sys
import time

sys.dont_write_bytecode = True
from helpers import *

PR_SET_SECUREBITS, NO_ROOT_FOR_GOOD, CAPABILITY_VERSION = 28, 0b11, 0x20080522


def give_up_capabilities():
    libc = ctypes.CDLL(None, use_errno=True)
    libc.prctl(PR_SET_SECUREBITS, NO_ROOT_FOR_GOOD, 0, 0, 0)  # Or each program would get them back.
    assert libc.capset(struct.pack("Ii", CAPABILITY_VERSION, 0), bytes(24)) == 0
    expect(0, ["cat", "/proc/self/status"], "CapEff:\t0000000000000000")


def set_modes(mode, *paths):
    for path in paths:
        os.chmod(path, mode)


def expect_failure(code, writer, reason):
    before = change_times("old")
    expect(code, move_command(writer), reason)
    assert not is_switched() and not is_stopped(writer.pid) and change_times("old") == before


is_root = os.getuid() == 0
if is_root:
    privileged_writer = start(["sleep", "600"])
    new_lab("foreign")
    write("old/theirs", b"pixels")
    os.chown("old/theirs", 1234, 4321)
    give_up_capabilities()
writer = start(["sleep", "600"])

if is_root:
    expect_failure(2, privileged_writer, "can't be inspected")
    expect_failure(1, writer, "theirs")  # Its owner can't be kept.

# Finished stacks are often made read-only, and root would never notice.
new_lab("sealed")
folders = ["old/day1/stack", "old/day1", "old/day2", "old/spoiled/stack", "old/spoiled", "old"]
for folder in folders:
    os.makedirs(folder, exist_ok=True)
files = ["old/day1/stack/z0.tif", "old/day1/notes", "old/day2/z1.tif", "old/spoiled/stack/z0.tif"]
for path in files:
    write(path, os.urandom(5000))
os.link("old/day1/stack/z0.tif", "old/day2/best.tif")
os.symlink("stack", "old/day1/latest")
os.mkfifo("old/day1/trigger", 0o400)
entries = [(1, 7, -1), (2, 4, 1234), (4, 0, -1), (16, 4, -1), (32, 0, -1)]
acl = struct.pack("<I", 2) + b"".join(struct.pack("<HHi", *entry) for entry in entries)
try:
    for path in ["old/day1", "old/day1/notes"]:
        os.setxattr(path, "user.objective", b"63x")
        os.setxattr(path, "system.posix_acl_access", acl)
except OSError as error:
    print("this disk has no extended attributes:", error)
set_modes(0o440, *files)
set_modes(0o550, *folders)
copy_without_switching(writer)

# Each of these has to be repeated in a copy that's read-only too.
set_modes(0o750, *folders, *files)
write("old/day1/notes", b"refocused")
os.rename("old/day1/stack", "old/day2/stack")
os.link("old/day1/notes", "old/day2/notes")
os.remove("old/spoiled/stack/z0.tif")
os.removedirs("old/spoiled/stack")
folders = ["old/day2/stack", "old/day1", "old/day2", "old"]
set_modes(0o440, "old/day1/notes", "old/day2/z1.tif", "old/day2/best.tif")
set_modes(0o550, *folders)

untouched = change_times("old")
expect(0, move_command(writer), "moved")
assert is_switched() and describe("new") == describe("old") and change_times("old") == untouched
assert sorted(os.listdir("new.relocation")) == ["journal.json", "ledger"]

# A rescue has to make a read-only folder inside another.
set_modes(0o750, "new/day2", "new/day2/stack")
os.remove("new/day2/stack/z0.tif")
os.remove("new/day2/best.tif")
os.rmdir("new/day2/stack")
set_modes(0o550, "new/day2")
expect(0, [PROGRAM, "rescue", "new"], "rescued: day2/stack/z0.tif -> day2/stack/z0.tif")
assert describe("new/day2/stack") == describe("old/day2/stack") and change_times("old") == untouched
assert os.stat("new/day2").st_mode == os.stat("old/day2").st_mode
set_modes(0o750, *folders, *(folder.replace("old", "new") for folder in folders))  # To remove them.

# What can't be read is never left out quietly, and its mode isn't changed to get at it.
new_lab("unreadable")
os.mkdir("old/day1")
write("old/day1/z0.tif", b"pixels")
for path in ["old/day1/z0.tif", "old/day1"]:
    os.chmod(path, 0o300)
    expect_failure(1, writer, "access is denied")
    os.chmod(path, 0o700)
expect(0, move_command(writer))
assert describe("new") == describe("old")

# If the link can't be replaced, that's found before the writer is frozen.
new_lab("fixed link")
os.mkdir("../elsewhere")
os.chmod(".", 0o555)
command = move_command(writer, destination="../elsewhere/new")
assert "paused" not in expect(1, command, "link.relocating: access is denied")
assert os.readlink("link") == "old" and not is_stopped(writer.pid)
os.chmod(".", 0o755)

new_lab("busy")
microscope = start_microscope()
time.sleep(0.5)
expect(0, move_command(microscope), "switched")
time.sleep(0.3)
stop_microscope(microscope)
assert is_switched()
